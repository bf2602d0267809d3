// Scenes in which a summary could lose its mark on the revise screen, and be added to a total.
import test_tabs { BrowserTab, css, in_row, role, wait }
import server/scenarios
import ../share/measures { Measure }
import ../share/sheet { homes_of, Name, Number, Sheet, three_states }
import ../share/ties { Tie }
import ../share/wording { Wording }
import ./cast { Cast, with_spanish_draft, with_spanish_published }
import ./main { play }

with scenarios, test_tabs

fn with_total_of(numbers: Sheet) -> Cast {
  total = Tie { number: 1, measure: Measure { column: "2026 p/" }, kind: :total }
  story = Wording { headline: "Viviendas", body: "Suman [[1|250]].", ties: [total] }
  team = with_spanish_published(story, numbers)
  team
}

fn homes_and(summary: Name, count: Number) -> Sheet {
  homes_of(three_states + [(summary, count)], [summary])
}

// Rows and columns count from 0, and the first column has the names.
fn cell(row: Int, column: Int = 0) -> Text {
  css("tbody tr[aria-rowindex='{row + 2}'] > :nth-child({column + 2})")
}

fn retype(tab: BrowserTab, target: Str, typed: Str) {
  tab.double_click(target)
  tab.type(css("td input:not([type=checkbox])"), typed)
  tab.press("enter")
}

fn paste_with(tab: BrowserTab, last_row: Str) {
  tab.click("Paste a whole table")
  tab.paste(
    "Cells from a spreadsheet, or CSV",
    "Estado,2026 p/\nJalisco,100\nCoahuila,120\nSonora,30\n{last_row}",
  )
  tab.click("Use these cells")
}

fn saved_summaries(team: Cast) -> List<Name> {
  team.file().sheet.rows.filter(row => row.is_summary).map(row => row.name)
}

test "a pasted summary stays one when its name is retyped before it's saved" {
  play(() => {
    team = with_total_of(homes_of(three_states))
    tab = team.revise_tab()
    paste_with(tab, "Nacional,250")
    retype(tab, cell(3), "República Mexicana")
    tab.click("Save the table")
    expect saved_summaries(team) == ["República Mexicana"] and team.file().status() is :published
  })
}

test "a saved summary stays one when its name is cleared, and then typed" {
  play(() => {
    team = with_total_of(homes_and("Nacional", 250))
    tab = team.revise_tab()
    tab.click(cell(3))
    tab.press(each("backspace", "delete"))
    retype(tab, cell(3), "Todo el país")
    tab.click("Save the table")
    expect saved_summaries(team) == ["Todo el país"] and team.file().status() is :published
  })
}

test "my summary stays one when I keep my numbers, though a colleague has removed it" {
  play(() => {
    team = with_total_of(homes_and("Norte", 150))
    tab = team.revise_tab()
    retype(tab, cell(0, column: 1), "110")
    team.revise(homes_of(three_states))
    wait(2s)
    for button in ["Keep my numbers", "Save the table"] { tab.click(button) }

    expect saved_summaries(team) == ["Norte"]
    expect team.drafted() == ["Suman 260."]
  })
}

// ## Any retyping

// How the last row came to be a summary.
type Origin = saved | usual_name | ticked | paired

fn open_with_summary(origin: Origin) -> (Cast, BrowserTab) {
  team = with_total_of(
    if origin is :saved | :paired { homes_and("Norte", 150) } else { homes_of(three_states) }
  )
  tab = team.revise_tab()
  if origin is not :saved {
    paste_with(tab, if origin is :usual_name { "Nacional,150" } else { "Región,150" })
  }

  if origin is :paired { tab.type("Row “Norte”", "Región") }
  if origin is :ticked {
    tab.click(in_row("150", role(:checkbox)))
    tab.click("Mark as summaries")
  }

  (team, tab)
}

fn badges(tab: BrowserTab) -> List<Bool> {
  List.filled_by(4, row => tab.count(css("tr[aria-rowindex='{row + 2}'] .summary-mark")) == 1)
}

// site/src/typed_sheet.tests draws such steps in any order.
test "however a row became a summary, it stays one through each kind of retyping" {
  origin = each(Origin.all)
  play(() => {
    (team, tab) = open_with_summary(origin)
    marks: List<Bool> = [false, false, false, true]
    team.revise(homes_of(three_states + [("Norte", 1), ("Nacional", 1), ("Región", 1)]))
    wait(2s)
    tab.click("Keep my numbers")
    expect badges(tab) == marks

    retype(tab, cell(3), "Jalisco")
    expect badges(tab) == marks

    tab.click(cell(0))
    for key in ["shift+arrowdown", "shift+arrowdown", "shift+arrowdown", "delete"] {
      tab.press(key)
    }

    expect badges(tab) == marks
    for row in 0..4 { retype(tab, cell(row), "Fila {row}") }

    tab.click("Save the table")
    expect saved_summaries(team) == ["Fila 3"]
  })
}
