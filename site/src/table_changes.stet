// The pairings between two revisions of a table, and the changes to which rows are summaries.
import messages
import ../../share/comparison { Changes }

table Say                      | text: Literal? {
  since_approval               | `In the table, since this story was last approved`
  row(was: Text, now: Text)    | `The row “{was}” was renamed “{now}”.`
  column(was: Text, now: Text) | `The column “{was}” was renamed “{now}”.`
  now_summary(row: Text)       | `“{row}” was marked as a summary.`
  now_ordinary(row: Text)      | `“{row}” is no longer marked as a summary.`
}

Say is translated

pub view ChangesSinceApproval(changes: Changes) {
  <TableChanges heading={say(:since_approval)} changes={changes}/>
}

pub view TableChanges(heading: Text, changes: Changes) {
  if changes.pairings.is_empty() and changes.reclassified.is_empty() { return }
  <div class="reading table-changes">
    <small>{heading}</small>
    <ul>
      for at, it in changes.pairings key at {
        <li>
          {say(if it.axis is :row { :row(it.was, it.now) } else { :column(it.was, it.now) })}
        </li>
      }
      for row in changes.reclassified key row.name {
        <li>
          {say(if row.is_summary { :now_summary(row.name) } else { :now_ordinary(row.name) })}
        </li>
      }
    </ul>
  </div>
}
