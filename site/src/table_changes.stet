// The pairings and the changed marks between two revisions of a table.
import messages
import ../../share/comparison { Changes }

table Say                      | text: Literal? {
  since_approval               | `In the table, since this story was last approved`
  row(was: Text, now: Text)    | `The row “{was}” was renamed “{now}”.`
  column(was: Text, now: Text) | `The column “{was}” was renamed “{now}”.`
  marked(row: Text)            | `“{row}” was marked as a summary.`
  unmarked(row: Text)          | `“{row}” is no longer marked as a summary.`
}

Say is translated

pub view ChangesSinceApproval(changes: Changes) {
  <TableChanges heading={say(:since_approval)} changes={changes}/>
}

pub view TableChanges(heading: Text, changes: Changes) {
  if changes.pairings.is_empty() and changes.marks.is_empty() { return }
  <div class="reading table-changes">
    <small>{heading}</small>
    <ul>
      for at, it in changes.pairings key at {
        <li>
          {say(if it.axis is :row { :row(it.was, it.now) } else { :column(it.was, it.now) })}
        </li>
      }
      for row in changes.marks key row.name {
        <li>
          {say(if row.is_summary { :marked(row.name) } else { :unmarked(row.name) })}
        </li>
      }
    </ul>
  </div>
}
