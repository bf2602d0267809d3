// One revision of a table, with what it changed.
import calls
import locale
import messages
import router
import extra/data_table
import widgets/dialog
import ../../share/comparison { Changes, Comparison }
import ../../share/numbers { cell_text }
import ../../share/pairings { Lineage }
import ../../share/sheet { max_rows, Number, Sheet }
import ../../src/tables { Saving, TableView }
import ./grid_rows { grid_row, letters }
import ./layout { Newsroom }
import ./routine_approval { RoutineApproval }
import ./table_changes { TableChanges }
import ./tied_stories { TiedStories }

table Say               | text: Literal? {
  revise                | `Revise the numbers`
  stories               | `Stories tied to it`
  delete                | `Delete the table`
  confirm_delete        | `Delete this table and all its revisions?`
  yes_delete            | `Delete`
  history               | `Revisions`
  revision(number: Int) | `Revision {number}`
  is_old(number: Int)   | `This is revision {number}, which has since been replaced.`
  changes               | `In this revision`
  removed(names: Text)  | `Removed in this revision: {names}`
  missing               | `missing`
  summary               | `summary`
  added                 | `new`
}

Say is translated

view TableScreen(id: Text, revision: Int? = none) at "/tables/{id}" in Newsroom {
  live shown = await Server.tables.get(id, revision)
  live stories = await Server.tables.tied_stories(id)
  live previous = revision_before(@shown)

  <title>{@shown.sheet.title}</title>
  <header>
    <hgroup><h1>{@shown.sheet.title}</h1><p>{@shown.sheet.source}</p></hgroup>
    if @shown.may_delete { <DeleteButton id={id} latest={@shown.history.size}/> }
    if @shown.number == @shown.history.size { <RoutineApproval table_id={id}/> }
    <a class="button primary" href="/tables/{id}/revise">{say(:revise)}</a>
  </header>
  if @shown.number < @shown.history.size {
    <p class="alert warning">{say(:is_old(@shown.number))}</p>
  }
  <div class="with-aside">
    <div class="stack">
      <TableChanges heading={say(:changes)} changes={@previous.changes}/>
      <Numbers key={@shown.number} sheet={@shown.sheet} previous={@previous.renamed}/>
    </div>
    <aside class="stack">
      if not @stories.is_empty() and @shown.number == @shown.history.size {
        <h2>{say(:stories)}</h2>
        <TiedStories stories={@stories} sheet={@shown.sheet}/>
      }
      <h2>{say(:history)}</h2>
      <History id={id} history={@shown.history} current={@shown.number}/>
    </aside>
  </div>
}

// The numbers that a revision replaced, under its own names, and what it changed.
data Previous { renamed: Sheet, changes: Changes }

fn revision_before(shown: TableView) -> Previous {
  (before, lineage) = (shown.previous else shown.sheet, Lineage { pairings: shown.pairings })
  compared = Comparison(before, shown.sheet, lineage)
  Previous {
    renamed: compared.renamed() else panic("a paired name is a new one"),
    changes: compared.changes(),
  }
}

view DeleteButton(id: Text, latest: Int) {
  live decision = calls.deciding_on(latest)

  fn delete() {
    if await dialog.confirm(say(:confirm_delete), accept: say(:yes_delete), is_destructive: true) {
      await Server.tables.delete(id, @decision.seen)
      router.replace("/tables")
    }
  }

  <button class="ghost" on.click={await delete()}>{say(:delete)}</button>
}

view Numbers(sheet: Sheet, previous: Sheet) {
  live columns = [data_table.column("name", sheet.row_heading)] + List.filled_by(
    sheet.columns.size,
    at => data_table.column(letters[at], sheet.columns[at], numeric: true),
  )
  live rows = List.filled_by(
    sheet.rows.size,
    at => grid_row(at, sheet.rows[at].name, sheet.rows[at].cells, none),
  )

  // All the rows are on one page. In a list that scrolls, a long number would be cut off.
  var query = data_table.Query { page_size: max_rows }
  live list = data_table.table(@rows, row => row.name, @columns, @query, on.query: @query = value)
  live removed = previous.names_not_in(sheet)

  if not @removed.is_empty() {
    <p class="alert">{say(:removed(locale.list(@removed)))}</p>
  }
  <data_table.Table
    table={@list}
    label={sheet.title}
    cards={false}
    class="pin-first"
    style.max-height="75vh"
  >
    view cell(row, field) {
      if letters.find(field) is some(at) {
        if previous.cell(row.name, sheet.columns[at]) is some(was) and was != row.cells()[at] {
          <del class="muted"><Cell number={was}/></del> " "
          <ins><Cell number={row.cells()[at]}/></ins>
        } else {
          <Cell number={row.cells()[at]}/>
        }
      } else {
        <RowName name={row.name} is_summary={sheet.rows[row.id].is_summary}/>
        if previous.find_row(row.name) is none { " " <span class="badge">{say(:added)}</span> }
      }
    }
  </data_table.Table>
}

pub view RowName(name: Text, is_summary: Bool) {
  {name}
  if is_summary {
    " " <span class="badge primary summary-badge">{say(:summary)}</span>
  }
}

pub view Cell(number: Number?) {
  if number is none { <span class="missing">{say(:missing)}</span> } else { {cell_text(number)} }
}

view History(id: Text, history: List<Saving>, current: Int) {
  <ol class="list" aria-label={say(:history)}>
    for saving in history {
      <li>
        <div>
          if saving.number == current {
            <strong>{say(:revision(saving.number))}</strong>
          } else {
            <a href="/tables/{id}?revision={saving.number}">{say(:revision(saving.number))}</a>
          }
          <small>"{saving.by} · {locale.date_time(saving.at)}"</small>
        </div>
      </li>
    }
  </ol>
}
