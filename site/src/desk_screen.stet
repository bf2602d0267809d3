// The newsroom's first screen, which shows what revised numbers have done to every story.
import messages
import router
import extra/data_table { DataTable, FilterOption }
import ../../share/story_file { Status }
import ../../share/wording { Outcome }
import ../../src/desk { DeskRow }
import ../../src/example
import ./layout { Newsroom }
import ./outcome_views { Tally, Totals }
import ./status_badge { status_text, StatusBadge }

table Say    | text: Literal? {
  desk       | `Desk`
  about      | `Every published statement, checked against the latest numbers.`
  new_story  | `New story`
  story      | `Story`
  author     | `Author`
  status     | `Status`
  check      | `Since it was approved`
  example    | `Try it with an example`
  no_stories | `There are no stories yet. Add a table, write a story from it, and tie its figures to the numbers.`
}

Say is translated

view DeskScreen() at "/desk" in Newsroom {
  live rows = await Server.desk.overview()

  <title>{say(:desk)}</title>
  <header>
    <hgroup><h1>{say(:desk)}</h1><p>{say(:about)}</p></hgroup>
    <a class="button primary" href="/desk/new">{say(:new_story)}</a>
  </header>
  if @rows.is_empty() {
    <div class="empty">
      <p>{say(:no_stories)}</p>
      <button
        on.click={
          id = await Server.example.load()
          router.push("/desk/{id}")
        }
      >
        {say(:example)}
      </button>
    </div>
  } else {
    <Totals outcomes={@rows.flat_map(row => row.outcomes)}/>
    <Stories rows={@rows}/>
  }
}

view Stories(rows: List<DeskRow>) {
  live statuses =
    Status.all.map(status => FilterOption { value: status.name, label: status_text(status) })
  live columns = [
    data_table.column("headline", say(:story), cell_class: "wrap", also_shows: ["table_title"]),
    data_table.column("outcomes", say(:check), cell_class: "wrap", has_data: false),
    data_table.column("status", say(:status), options: @statuses),
    data_table.column("author", say(:author), filter: true),
  ]
  live list = data_table.table(rows, row => row.id, @columns)

  <DataTable table={@list} label={say(:desk)}>
    view cell(row, field) {
      match field {
        "headline" => <div class="story-cell">
          <a class="row-link" href="/desk/{row.id}">{row.headline}</a>
          <small class="muted">{row.table_title}</small>
        </div>
        "outcomes" => <Tally outcomes={row.outcomes}/>
        "status" => <StatusBadge status={row.status}/>
        else => "{row.author}"
      }
    }
  </DataTable>
}
