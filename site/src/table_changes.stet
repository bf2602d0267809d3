// The pairings and the changed marks between two revisions of a table.
import messages
import ../../share/pairings { changed_marks, Pairing }
import ../../share/sheet { Sheet }

table Say                      | text: Literal? {
  row(was: Text, now: Text)    | `The row “{was}” was renamed “{now}”.`
  column(was: Text, now: Text) | `The column “{was}” was renamed “{now}”.`
  marked(row: Text)            | `“{row}” was marked as a summary.`
  unmarked(row: Text)          | `“{row}” is no longer marked as a summary.`
}

Say is translated

pub view TableChanges(heading: Text, earlier: Sheet, since: List<Pairing>, later: Sheet) {
  live rows = changed_marks(earlier, since, later)

  if since.is_empty() and @rows.is_empty() { return }
  <div class="reading table-changes">
    <small>{heading}</small>
    <ul>
      for at, it in since key at {
        <li>
          {say(if it.axis is :row { :row(it.was, it.now) } else { :column(it.was, it.now) })}
        </li>
      }
      for row in @rows key row.name {
        <li>
          {say(if row.is_summary { :marked(row.name) } else { :unmarked(row.name) })}
        </li>
      }
    </ul>
  </div>
}
