// Scenes in which a summary could lose its mark on the revise screen, and be added to a total.
import test_tabs { BrowserTab, css, in_row, role, wait }
import server/scenarios
import ../share/sheet { homes, homes_of, Name, Number, Sheet, three_states }
import ../share/wording { saying }
import ./cast { Cast, with_spanish_published }
import ./grid { cell, paste_table, retype }
import ./main { play }

with scenarios, test_tabs

fn with_total_of(numbers: Sheet) -> Cast {
  with_spanish_published(saying("Suman [[1|250]].", [:total]), numbers)
}

fn homes_and(summary: Name, count: Number) -> Sheet {
  homes_of(three_states + [(summary, count)], [summary])
}

fn paste_with(tab: BrowserTab, last_row: Str) {
  paste_table(tab, "Estado,2026 p/\nJalisco,100\nCoahuila,120\nSonora,30\n{last_row}")
}

fn saved_summaries(team: Cast) -> List<Name> {
  team.file().sheet.rows.filter(row => row.is_summary).map(row => row.name)
}

test "a pasted summary stays one when its name is retyped before it's saved" {
  play(() => {
    team = with_total_of(homes())
    tab = team.revise_tab()
    paste_with(tab, "Nacional,250")
    retype(tab, cell(3), "República Mexicana")
    tab.click("Save the table")
    expect saved_summaries(team) == ["República Mexicana"] and team.file().status() is :published
  })
}

test "a saved summary stays one when its name is cleared, and then typed" {
  play(() => {
    team = with_total_of(homes_and("Nacional", 250))
    tab = team.revise_tab()
    tab.click(cell(3))
    tab.press(each("backspace", "delete"))
    retype(tab, cell(3), "Todo el país")
    tab.click("Save the table")
    expect saved_summaries(team) == ["Todo el país"] and team.file().status() is :published
  })
}

test "my summary stays one when I keep my numbers, though a colleague has removed it" {
  play(() => {
    team = with_total_of(homes_and("Norte", 150))
    tab = team.revise_tab()
    retype(tab, cell(0, column: 1), "110")
    team.revise(homes())
    wait(2s)
    for button in ["Keep my numbers", "Save the table"] { tab.click(button) }

    expect saved_summaries(team) == ["Norte"]
    expect team.drafted() == ["Suman 260."]
  })
}

// ## Any retyping

// How the last row came to be a summary.
type Origin = saved | usual_name | ticked | paired

fn open_with_summary(origin: Origin) -> (Cast, BrowserTab) {
  team = with_total_of(if origin is :saved | :paired { homes_and("Norte", 150) } else { homes() })
  tab = team.revise_tab()
  if origin is not :saved {
    paste_with(tab, if origin is :usual_name { "Nacional,150" } else { "Región,150" })
  }

  if origin is :paired { tab.type("Row “Norte”", "Región") }
  if origin is :ticked {
    tab.click(in_row("150", role(:checkbox)))
    tab.click("Mark as summaries")
  }

  (team, tab)
}

fn badges(tab: BrowserTab) -> List<Bool> {
  List.filled_by(4, row => tab.count(css("tr[aria-rowindex='{row + 2}'] .summary-mark")) == 1)
}

// site/src/typed_sheet.tests draws such steps in any order.
test "however a row became a summary, it stays one through each kind of retyping" {
  origin = each(Origin.all)
  play(() => {
    (team, tab) = open_with_summary(origin)
    marks: List<Bool> = [false, false, false, true]
    team.revise(homes_of(three_states + [("Norte", 1), ("Nacional", 1), ("Región", 1)]))
    wait(2s)
    tab.click("Keep my numbers")
    expect badges(tab) == marks

    retype(tab, cell(3), "Jalisco")
    expect badges(tab) == marks

    tab.click(cell(0))
    for key in ["shift+arrowdown", "shift+arrowdown", "shift+arrowdown", "delete"] {
      tab.press(key)
    }

    expect badges(tab) == marks
    for row in 0..4 { retype(tab, cell(row), "Fila {row}") }

    tab.click("Save the table")
    expect saved_summaries(team) == ["Fila 3"]
  })
}
