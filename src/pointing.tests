// Scenes in which a press on the grid could land on another cell.
import test_tabs { BrowserTab, css, in_row, role, wait }
import server/scenarios { TestClient }
import ../share/sheet { homes_of, Name, Number, Row, Sheet }
import ./cast { Cast }
import ./example
import ./main { play }
import ./people { invited }
import ./stories
import ./tables

with scenarios, test_tabs

const states: List<Name> = [
  "Aguascalientes", "Baja California", "Baja California Sur", "Campeche", "Coahuila", "Colima",
  "Chiapas", "Chihuahua", "Ciudad de México", "Durango", "Guanajuato", "Guerrero", "Hidalgo",
  "Jalisco", "México", "Michoacán", "Morelos", "Nayarit", "Nuevo León", "Oaxaca", "Puebla",
  "Querétaro", "Quintana Roo", "San Luis Potosí", "Sinaloa", "Sonora", "Tabasco", "Tamaulipas",
  "Tlaxcala", "Veracruz", "Yucatán", "Zacatecas",
]

// The states have 101 to 132, in order.
fn homes() -> Sheet {
  rows = List.filled_by(states.size, at => (states[at], some(Number(101 + at))))
  homes_of(rows, column: "Viviendas")
}

data Screen { ana: TestClient, tab: BrowserTab, height: Int = 800 }

fn revising(numbers: Sheet = homes(), width: Int = 1_280, height: Int = 800) -> Screen {
  (ana, _) = invited("ana", :reporter)
  tab = ana.open_tab("/tables/{ana.send(Server.tables.add(numbers))}/revise")
  tab.resize(width, height)
  Screen { ana, tab, height }
}

fn Screen.save(self) -> Sheet {
  @tab.click("Save the table")
  id = @tab.address().strip_prefix("/tables/") else panic("a save leads to the table's page")
  @ana.send(Server.tables.get(id)).sheet
}

// Saves, and gives each state whose number is no longer the one in `homes`.
fn Screen.save_changes(self) -> List<(Name, Number?)> {
  (before, after) = (homes().rows, @save().rows)
  expect after.size == before.size
  var changes = List<(Name, Number?)>()
  for at, row in after {
    if row.cells != before[at].cells { changes.push((row.name, row.cells[0])) }
  }

  changes
}

// The top and the bottom of the band of the window where rows show, with nothing over them.
fn Screen.band(self) -> (F64, F64) {
  [grid, headings, bar, nav] = [
    ".sheet-grid", "th.table-select", ".shell > header", ".shell nav",
  ].map(selector => @tab.bounding_box(css(selector))) else panic("there are four")
  foot = if nav.overlaps(bar) { F64(@height) } else { nav.y }  // A phone has it at the bottom.
  (max(headings.y + headings.height, bar.height), min(grid.y + grid.height, foot))
}

fn Screen.is_in_view(self, target: Str) -> Bool {
  (box, (top, bottom)) = (@tab.bounding_box(target), @band())
  top <= box.y.ceil() and (box.y + box.height).floor() <= bottom
}

fn showing(text: Str) -> Text { css("td", text: text) }

const open_cell = css("td input:not([type=checkbox])")

// Types wherever the keys go, and presses Enter.
fn enter(tab: BrowserTab, digits: Str) {
  for digit in digits.chars { tab.press("{digit}") }

  tab.press("enter")
}

test "on a laptop, a click on Jalisco's rent changes Jalisco's rent" {
  play(() => {
    (ana, elena) = (invited("ana", :reporter).0, invited("elena", :editor).0)
    story_id = ana.send(Server.example.load())
    published = ana.send(Server.stories.get(story_id))
    team = Cast { ana, elena, table_id: published.table_id, story_id }
    team.approve()

    tab = ana.open_tab("/tables/{team.table_id}")
    tab.resize(1_366, 650)
    tab.click("Revise the numbers")
    tab.click(showing("14,930"))
    enter(tab, "15000")
    tab.click("Save the table")

    var wanted = published.sheet
    wanted.rows[2] = Row { name: "Jalisco", cells: [547_300, 13_400, 15_000] }
    expect team.file().sheet == wanted
    expect tab.texts(css(".tally .flagged")) == ["1 changed figure"]

    (was, now) = (published.manuscript.wording, team.file().manuscript.wording)
    expect now.headline == was.headline and now.body == was.body.replace("4|11.4", "4|11.9")
  })
}

test "what's typed after a click goes to the state that was clicked" {
  (width, height, held) =
    each((1_280, 800, 0ms), (1_280, 800, 150ms), (1_920, 1_080, 0ms), (390, 800, 0ms))

  play(() => {
    screen = revising(width: width, height: height)
    screen.tab.hover(showing("102"))
    screen.tab.pointer_down()
    wait(held)
    screen.tab.pointer_up()
    enter(screen.tab, "999")
    expect screen.save_changes() == [("Baja California", 999)]
  })
}

test "so it does in a new table" {
  play(() => {
    (ana, _) = invited("ana", :reporter)
    tab = ana.open_tab("/tables/new")
    for field in ["Title", "Source"] { tab.type(field, field) }

    lines = List.filled_by(states.size, at => "{states[at]},{101 + at}")
    tab.click("Paste a whole table")
    tab.paste("Cells from a spreadsheet, or CSV", "Estado,Viviendas\n{lines.join("\n")}")
    tab.click("Use these cells")
    tab.click(showing("102"))
    enter(tab, "999")
    expect Screen { ana, tab }.save_changes() == [("Baja California", 999)]
  })
}

test "a double click opens the cell that was clicked" {
  play(() => {
    tab = revising().tab
    tab.double_click(showing("102"))
    expect tab.value(in_row("Baja California", open_cell)) == "102"
  })
}

test "Delete blanks just the cell that was clicked" {
  play(() => {
    screen = revising()
    screen.tab.click(showing("102"))
    screen.tab.press("delete")
    expect screen.save_changes() == [("Baja California", none)]
  })
}

test "Delete blanks just the cells that were dragged over" {
  play(() => {
    screen = revising()
    screen.tab.drag(showing("102"), showing("104"))
    screen.tab.press("delete")
    expect screen.save_changes()
      == [("Baja California", none), ("Baja California Sur", none), ("Campeche", none)]
  })
}

test "one click ticks a row" {
  play(() => {
    screen = revising()
    screen.tab.click("Select Baja California")
    screen.tab.click("Mark as summaries")
    expect screen.save().rows.filter(row => row.is_summary).map(row => row.name)
      == ["Baja California"]
  })
}

test "the down arrow brings the last state into view" {
  play(() => {
    screen = revising()
    screen.tab.click(showing("102"))
    for _ in 0..30 { screen.tab.press("arrowdown") }

    expect screen.is_in_view(showing("132"))
    enter(screen.tab, "999")
    expect screen.save_changes() == [("Zacatecas", 999)]
  })
}
