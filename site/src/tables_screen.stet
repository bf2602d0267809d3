// The list of the newsroom's tables.
import messages
import extra/data_table { DataTable }
import ../../src/tables
import ./layout { Newsroom }

table Say   | text: Literal? {
  tables    | `Tables`
  table     | `Table`
  source    | `Source`
  rows      | `Rows`
  revision  | `Revision`
  saved     | `Last saved`
  about     | `When an agency revises its numbers, revise them here, and every story is checked again.`
  new_table | `New table`
  no_tables | `There are no tables yet.`
}

Say is translated

view TablesScreen() at "/tables" in Newsroom {
  live listed = await Server.tables.list()
  live columns = [
    data_table.column("title", say(:table), cell_class: "wrap"),
    data_table.column("source", say(:source), cell_class: "wrap"),
    data_table.column("rows", say(:rows)),
    data_table.column("revision", say(:revision)),
    data_table.column("saved_at", say(:saved)),
  ]
  live list = data_table.table(@listed, row => row.id, @columns, default_sort: "-saved_at")

  <title>{say(:tables)}</title>
  <header>
    <hgroup><h1>{say(:tables)}</h1><p>{say(:about)}</p></hgroup>
    <a class="button primary" href="/tables/new">{say(:new_table)}</a>
  </header>
  <DataTable table={@list} label={say(:tables)} empty={say(:no_tables)}>
    view cell(row, field) {
      match field {
        "title" => <a class="row-link" href="/tables/{row.id}">{row.title}</a>
        else => "{@list.cell_text(row, field)}"
      }
    }
  </DataTable>
}
