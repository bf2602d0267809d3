// Scenes in which a press on the grid could land on another cell.
import test_tabs { BrowserTab, css, in_row, role, wait }
import server/scenarios { TestClient }
import ../share/sheet { homes_of, max_columns, Name, Number, Row, Sheet }
import ./cast { Cast }
import ./example
import ./grid { cell, open_cell, paste_table, showing, type_and_leave_open }
import ./main { play }
import ./people { invited }
import ./stories
import ./tables

with scenarios, test_tabs

const states: List<Name> = [
  "Aguascalientes", "Baja California", "Baja California Sur", "Campeche", "Coahuila", "Colima",
  "Chiapas", "Chihuahua", "Ciudad de México", "Durango", "Guanajuato", "Guerrero", "Hidalgo",
  "Jalisco", "México", "Michoacán", "Morelos", "Nayarit", "Nuevo León", "Oaxaca", "Puebla",
  "Querétaro", "Quintana Roo", "San Luis Potosí", "Sinaloa", "Sonora", "Tabasco", "Tamaulipas",
  "Tlaxcala", "Veracruz", "Yucatán", "Zacatecas",
]

// The states have 101 to 132, in order.
fn all_states() -> Sheet {
  rows = List.filled_by(states.size, at => (states[at], some(Number(101 + at))))
  homes_of(rows, column: "Viviendas")
}

data Screen { ana: TestClient, tab: BrowserTab, height: Int = 800 }

fn revising(numbers: Sheet = all_states(), width: Int = 1_280, height: Int = 800) -> Screen {
  (ana, _) = invited("ana", :reporter)
  tab = ana.open_tab("/tables/{ana.send(Server.tables.add(numbers))}/revise")
  tab.resize(width, height)
  Screen { ana, tab, height }
}

fn Screen.save(self) -> Sheet {
  @tab.click("Save the table")
  id = @tab.address().strip_prefix("/tables/") else panic("a save leads to the table's page")
  @ana.send(Server.tables.get(id)).sheet
}

// Saves, and gives each state whose number is no longer the one in `all_states`.
fn Screen.save_changes(self) -> List<(Name, Number?)> {
  (before, after) = (all_states().rows, @save().rows)
  expect after.size == before.size
  var changes = List<(Name, Number?)>()
  for at, row in after {
    if row.cells != before[at].cells { changes.push((row.name, row.cells[0])) }
  }

  changes
}

// The top and the bottom of the band of the window where rows show, with nothing over them.
fn Screen.band(self) -> (F64, F64) {
  [grid, headings, bar, nav] = [
    ".sheet-grid", "th.table-select", ".shell > header", ".shell nav",
  ].map(selector => @tab.bounding_box(css(selector))) else panic("there are four")
  foot = if nav.overlaps(bar) { F64(@height) } else { nav.y }  // A phone has it at the bottom.
  (max(headings.y + headings.height, bar.height), min(grid.y + grid.height, foot))
}

// A browser scrolls by whole pixels, so a fraction of one may stay hidden.
fn Screen.is_in_view(self, target: Str) -> Bool {
  (box, (top, bottom)) = (@tab.bounding_box(target), @band())
  top - 1.0 < box.y and box.y + box.height < bottom + 1.0
}

// Types wherever the keys go.
fn type_digits(tab: BrowserTab, digits: Str) {
  for digit in digits.chars { tab.press("{digit}") }
}

fn enter(tab: BrowserTab, digits: Str) {
  type_digits(tab, digits)
  tab.press("enter")
}

test "on a laptop, a click on Jalisco's rent changes Jalisco's rent" {
  play(() => {
    (ana, elena) = (invited("ana", :reporter).0, invited("elena", :editor).0)
    story_id = ana.send(Server.example.load())
    published = ana.send(Server.stories.get(story_id))
    team = Cast { ana, elena, table_id: published.table_id, story_id }
    team.approve()

    tab = ana.open_tab("/tables/{team.table_id}")
    tab.resize(1_366, 650)
    tab.click("Revise the numbers")
    tab.click(showing("14,930"))
    enter(tab, "15000")
    tab.click("Save the table")

    var wanted = published.sheet
    wanted.rows[2] = Row { name: "Jalisco", cells: [547_300, 13_400, 15_000] }
    expect team.file().sheet == wanted
    expect tab.texts(css(".tally .flagged")) == ["1 changed figure"]

    (was, now) = (published.manuscript.wording, team.file().manuscript.wording)
    expect now.headline == was.headline and now.body == was.body.replace("4|11.4", "4|11.9")
  })
}

test "what's typed after a click goes to the state that was clicked" {
  (width, height, held) =
    each((1_280, 800, 0ms), (1_280, 800, 150ms), (1_920, 1_080, 0ms), (390, 800, 0ms))

  play(() => {
    screen = revising(width: width, height: height)
    screen.tab.hover(showing("102"))
    screen.tab.pointer_down()
    wait(held)
    screen.tab.pointer_up()
    enter(screen.tab, "999")
    expect screen.save_changes() == [("Baja California", 999)]
  })
}

test "in a new table, what's typed after a click goes to the state that was clicked" {
  play(() => {
    (ana, _) = invited("ana", :reporter)
    tab = ana.open_tab("/tables/new")
    for field in ["Title", "Source"] { tab.type(field, field) }

    lines = List.filled_by(states.size, at => "{states[at]},{101 + at}")
    paste_table(tab, "Estado,Viviendas\n{lines.join("\n")}")
    tab.click(showing("102"))
    enter(tab, "999")
    expect Screen { ana, tab }.save_changes() == [("Baja California", 999)]
  })
}

test "what's typed without Enter is kept by a click on another cell, and by a save" {
  play(() => {
    screen = revising()
    for (was, now) in [("102", "555"), ("106", "999")] {
      screen.tab.click(showing(was))
      type_digits(screen.tab, now)
    }

    expect screen.save_changes() == [("Baja California", 555), ("Colima", 999)]
  })
}

test "a double click opens the cell that was clicked" {
  play(() => {
    tab = revising().tab
    tab.double_click(showing("102"))
    expect tab.value(in_row("Baja California", open_cell)) == "102"
  })
}

test "Delete blanks just the cell that was clicked" {
  play(() => {
    screen = revising()
    screen.tab.click(showing("102"))
    screen.tab.press("delete")
    expect screen.save_changes() == [("Baja California", none)]
  })
}

test "Delete blanks just the cells that were dragged over" {
  play(() => {
    screen = revising()
    screen.tab.drag(showing("102"), showing("104"))
    screen.tab.press("delete")
    expect screen.save_changes()
      == [("Baja California", none), ("Baja California Sur", none), ("Campeche", none)]
  })
}

test "one click ticks a row" {
  play(() => {
    screen = revising()
    screen.tab.click("Select Baja California")
    screen.tab.click("Mark as summaries")
    expect screen.save().rows.filter(row => row.is_summary).map(row => row.name)
      == ["Baja California"]
  })
}

test "a click that closes a retyped name chooses the number that was clicked" {
  (height, name) = each((1_400, "Ags."), (2_000, "Ags."), (1_400, "Estado Libre de Aguascalientes"))
  play(() => {
    screen = revising(height: height)
    type_and_leave_open(screen.tab, showing("Aguascalientes"), name)
    screen.tab.click(showing("111"))
    enter(screen.tab, "999")
    expect screen.tab.is_visible("Row “Aguascalientes”")
    expect screen.save_changes() == [("Guanajuato", 999)]
  })
}

test "a double click that closes a cell opens another at the foot of a phone" {
  play(() => {
    screen = revising(width: 390)
    type_and_leave_open(screen.tab, showing("101"), "555")
    screen.tab.scroll_by(css(".shell > header"), 0.0, -9_999.0)
    screen.tab.double_click(showing("103"))
    expect screen.tab.value(in_row("Baja California Sur", open_cell)) == "103"
    expect not screen.tab.has_text(css("body"), "may not have been saved")
  })
}

test "scrolling with a finger leaves the cell that was tapped as the only one chosen" {
  play(() => {
    screen = revising()
    screen.tab.tap(showing("102"))
    screen.tab.finger_down(showing("106"), 20.0, 20.0)
    screen.tab.finger_move(showing("106"), 20.0, -40.0)
    screen.tab.finger_up()
    screen.tab.press("delete")
    expect screen.save_changes() == [("Baja California", none)]
  })
}

test "the down arrow brings the last state into view" {
  play(() => {
    screen = revising()
    screen.tab.click(showing("102"))
    for _ in 0..30 { screen.tab.press("arrowdown") }

    expect screen.is_in_view(showing("132"))
    enter(screen.tab, "999")
    expect screen.save_changes() == [("Zacatecas", 999)]
  })
}

// ## Any window, scrolled anywhere

const windows: List<(Int, Int)> = [
  (1_280, 800), (1_366, 650), (1_920, 1_080), (390, 800), (844, 390),
]

// With the most columns, it's wider than any of those windows' grids.
fn all_states_in(columns: Size) -> Sheet {
  rows = all_states().rows.map(row => Row { ..row, cells: List.filled(columns, row.cells[0]) })
  Sheet { ..all_states(), columns: List.filled_by(columns, at => Name("Año {at}")), rows }
}

// Scrolls the rows by `within`, and then the page, to put the grid's top as near `top` as it goes.
fn Screen.scroll(self, top: F64, within: F64) {
  (bar, grid) = (css(".shell > header"), css(".sheet-grid"))
  @tab.scroll_by(grid, -9_999.0, -9_999.0)
  @tab.scroll_by(grid, 0.0, within)
  @tab.scroll_by(bar, 0.0, @tab.bounding_box(grid).y - top)
}

// A point of the window, and the row and the column of numbers that a person sees there.
data Spot { x: F64, y: F64, row: Int, column: Int }

fn Screen.spot(self, x: F64, y: F64) -> Spot {
  names = css("tbody tr[aria-rowindex] > :nth-child(2)")
  drawn = @tab.bounding_boxes(names).count(box => box.y <= y)
  name = @tab.texts(names)[drawn - 1]
  row = states.find_where(state => name == state or name == "{state} summary")
    else panic("a state's name was typed over")
  Spot { x, y, row, column: @tab.bounding_boxes(css("th.numeric")).count(box => box.x <= x) - 1 }
}

// This goes by the window, as a hand does, and doesn't follow a cell that has moved.
fn Screen.point_at(self, spot: Spot) {
  page = @tab.bounding_box(css("html"))
  @tab.point_at(css("html"), spot.x - page.x, spot.y - page.y)
}

type Gesture = click | double_click | drag | tick

// Makes a gesture, acts on what it chose, and does to `wanted` what the person meant to do.
// Only a drag goes as far as `end`.
fn Screen.act(self, gesture: Gesture, start: Spot, end: Spot, edit wanted: Sheet) {
  typed = 900 + Int(gesture)
  match gesture {
    :click => @press(start, start)
    :drag => @press(start, end)
    :double_click => {
      @point_at(start)
      @tab.double_click(css("html"))
      @tab.press("control+a")
    }
    :tick => {
      box = @tab.bounding_box("Select {states[start.row]}")
      middle = Spot { ..start, x: box.x + box.width / 2.0, y: box.y + box.height / 2.0 }
      @press(middle, middle)
    }
  }

  match gesture {
    :click | :double_click => {
      enter(@tab, "{typed}")
      wanted.rows[start.row].cells[start.column] = Number(typed)
    }
    :drag => {
      @tab.press("delete")
      for row in min(start.row, end.row)..=max(start.row, end.row) {
        for column in min(start.column, end.column)..=max(start.column, end.column) {
          wanted.rows[row].cells[column] = none
        }
      }
    }
    :tick => {
      @tab.click("Mark as summaries")
      wanted.rows[start.row].is_summary = true
    }
  }
}

// A hand is never quite still, and a browser then looks again at what's under it.
fn Screen.press(self, start: Spot, end: Spot) {
  @point_at(start)
  @tab.pointer_down()
  for shake in [1.0, 0.0] { @point_at(Spot { ..end, x: end.x + shake }) }

  @tab.pointer_up()
}

test "a press at either edge of what's in view reaches just the cells that were pressed" {
  set_time_limit(2m)
  (width, height) = each(windows)
  (share_above, within) = each((0.6, 0.0), (-0.1, 200.0))

  play(() => {
    screen = revising(all_states_in(max_columns), width, height)
    var wanted = all_states_in(max_columns)
    for gesture in [Gesture.drag, :click, :double_click, :tick] {
      for is_at_top in [true, false] {
        screen.scroll(share_above * F64(height), within)
        (grid, (top, bottom)) = (screen.tab.bounding_box(css(".sheet-grid")), screen.band())

        // A cell needs only a sliver in view, but a tick box is in the middle of its row.
        inset = if gesture is :tick { 20.0 } else { 3.0 }
        x = grid.x + grid.width - if gesture is :double_click { 125.0 } else { 15.0 }
        (first, last) = (screen.spot(x, top + inset), screen.spot(x, bottom - inset))
        (start, end) = if is_at_top { (first, last) } else { (last, first) }
        screen.act(gesture, start, end, edit wanted)
      }
    }

    expect screen.save() == wanted
  })
}

test "a cell that's reached with the keys comes into view, wherever the last click left the page" {
  (width, height) = each(windows)
  play(() => {
    screen = revising(all_states_in(max_columns), width, height)
    (tab, current) = (screen.tab, css("td[aria-selected=true]"))
    for key in ["arrowdown", "pagedown", "end", "control+end", "arrowup", "control+home"] {
      screen.scroll(0.6 * F64(height), 200.0)
      grid = tab.bounding_box(css(".sheet-grid"))
      spot = screen.spot(grid.x + grid.width - 15.0, screen.band().1 - 3.0)
      screen.press(spot, spot)
      tab.press(key)

      box = tab.bounding_box(current)
      expect screen.is_in_view(current)
      expect grid.x <= box.x and (box.x + box.width).floor() <= grid.x + grid.width
    }
  })
}

// ## A page that changes under the pointer

// What's in the open cell when the next press closes it.
type Retyping = new_name | old_name | long_number | long_name

test "a press that closes a cell reaches just the cells that were pressed, whatever that moves" {
  set_time_limit(2m)
  (width, height) = each((1_280, 2_000), (1_366, 650), (390, 800))
  gesture = each(Gesture.all)
  play(() => {
    var wanted = all_states_in(2)
    screen = revising(wanted, width, height)
    for at, retyping in Retyping.all {
      (column, text) = match retyping {
        :new_name => (0, "Ags.")
        :old_name => (0, "Aguascalientes")
        :long_number => (1, "12345678901234")
        :long_name => (0, "Estado Libre de Aguascalientes")
      }

      type_and_leave_open(screen.tab, cell(0, column), text)
      screen.scroll(0.2 * F64(height), 0.0)
      if column == 0 { wanted.rows[0].name = Name(text) }
      if column == 1 { wanted.rows[0].cells[0] = 12_345_678_901_234 }

      // It's near a cell's left edge, which a wider column would push past it.
      box = screen.tab.bounding_box(cell(at + 1, column + 1))
      (start, end) = (screen.spot(box.x + 9.0, box.y + 9.0), screen.spot(box.x + 9.0, box.y + 45.0))
      screen.act(gesture, start, end, edit wanted)
      expect screen.tab.texts(role(:alert)).all(alert => alert.is_empty())
    }

    expect screen.save() == wanted
  })
}

test "a colleague's revision that arrives in the middle of a click doesn't move it" {
  play(() => {
    screen = revising()
    id = screen.ana.send(Server.tables.list())[0].id
    box = screen.tab.bounding_box(showing("106"))
    screen.point_at(screen.spot(box.x + 9.0, box.y + 9.0))
    screen.tab.pointer_down()
    screen.ana.send(Server.tables.revise(id, 1, Sheet { ..all_states(), source: "Otra" }))
    wait(2s)
    screen.point_at(screen.spot(box.x + 10.0, box.y + 9.0))
    screen.tab.pointer_up()
    enter(screen.tab, "999")
    screen.tab.click("Keep my numbers")
    expect screen.save_changes() == [("Colima", 999)]
  })
}

test "a column widens for its new text once a second click can no longer follow" {
  play(() => {
    tab = revising().tab
    type_and_leave_open(tab, showing("Coahuila"), "Coahuila de Zaragoza, norte")
    tab.click(showing("102"))
    before = tab.bounding_box(showing("Colima")).width
    wait(1s)
    expect tab.bounding_box(showing("Colima")).width > before
  })
}

// ## After the press

type Choice = by_click | by_tap | by_drag_that_leaves
type Passing = hover | swipe | slide_from_heading | slide_from_tick_box

test "once a press is over, passing over other cells chooses none of them" {
  choice = each(Choice.all)
  play(() => {
    tab = revising().tab
    (chosen, other) = (showing("102"), showing("106"))
    for passing in Passing.all {
      match choice {
        :by_click => tab.click(chosen)
        :by_tap => tab.tap(chosen)
        :by_drag_that_leaves => {
          tab.hover(chosen)
          tab.pointer_down()
          tab.point_at(chosen, 400.0, 10.0)
          tab.pointer_up()
        }
      }

      match passing {
        :hover => tab.hover(other)
        :swipe => {
          tab.finger_down(other, 20.0, 20.0)
          tab.finger_move(other, 20.0, -20.0)
          tab.finger_up()
        }
        :slide_from_heading => tab.drag(css("th.numeric"), other)
        :slide_from_tick_box => tab.drag("Select Colima", other)
      }

      expect (passing, tab.texts(css("td[aria-selected=true]"))) == (passing, ["102"])
    }
  })
}
