// Scenes with summary rows, such as the nation, which totals and rankings leave out.
import test_tabs { BrowserTab, css, in_row, role, wait }
import server/scenarios
import ../share/sheet {
  homes, homes_of, Name, Number, rents_of, Row, Sheet, three_states, with_summary,
}
import ../share/wording { homes_story, saying }
import ./cast { all_match, Cast, with_homes_story, with_spanish_published }
import ./grid { cell, paste_table, retype, showing }
import ./main { play }
import ./people { invited }
import ./tables

with scenarios, test_tabs

test "a pasted row for the nation starts out as a summary, and is counted only if it's made ordinary" {
  is_made_ordinary = each(false, true)
  play(() => {
    team = with_homes_story()
    tab = team.revise_tab()
    paste_table(tab, "Estado,2026 p/\nNACIONAL,250\nJalisco,100\nCoahuila,120\nSonora,30")
    expect tab.texts(css("td:has(.summary-badge)")) == ["NACIONAL summary"]
    if is_made_ordinary {
      tab.click(in_row("250", role(:checkbox)))
      tab.click("Mark as ordinary")
    }

    tab.click("Save the table")
    expect tab.is_visible("Revision 2") and tab.is_visible("summary") != is_made_ordinary
    expect team.outcomes()
      == if is_made_ordinary { [:changed, :overturned, :unchanged] } else { all_match }
    expect team.drafted()[0] == if is_made_ordinary { "Suman 500." } else { "Suman 250." }
  })
}

test "a table in which every row is a summary is refused" {
  play(() => {
    team = with_homes_story()
    tab = team.revise_tab()
    for (name, _) in three_states { tab.click(in_row(name, role(:checkbox))) }

    tab.click("Mark as summaries")
    tab.click("Save the table")
    expect tab.has_text(css("form"), "At least one row has to be ordinary")
    expect team.file().revision == 1
  })
}

test "a summary that loses its number, and then goes, flags only the story that's tied to it" {
  play(() => {
    team = with_homes_story()
    team.revise(with_summary(homes(), "NACIONAL", [250]))
    expect team.outcomes() == all_match
    expect team.review_tab().texts(css(".ranking li"))
      == ["Coahuila 120", "Jalisco 100", "Sonora 30"]

    second = team.another(saying("El país tiene [[1|250]].", [:value("NACIONAL")]))
    second.approve()
    for numbers in [with_summary(homes(), "NACIONAL", [none]), homes()] {
      team.revise(numbers)
      expect team.outcomes() == all_match and second.outcomes() == [:unchecked]
    }
  })
}

test "a row that a story counted has gone for its total and its claim once it's a summary" {
  play(() => {
    team = with_homes_story()
    team.revise(homes_of(three_states, ["Sonora"]))
    expect team.outcomes() == [:unchecked, :unchecked, :unchanged]
    expect team.drafted() == homes_story().article().paragraphs
    tab = team.review_tab()
    expect tab.texts(css(".table-changes li")) == ["“Sonora” was marked as a summary."]
    expect tab.texts(css(".verdict"))
      == List.filled(2, Text("“Sonora” is a summary row, so totals and rankings leave it out."))
  })
}

test "a summary that becomes ordinary is just added in" {
  play(() => {
    team = with_spanish_published(homes_story(), with_summary(homes(), "Otros", [5]))
    team.revise(homes_of(three_states + [("Otros", 5)]))
    expect team.outcomes() == [:changed, :harmless, :unchanged]
      and team.drafted()[0] == "Suman 255."
  })
}

// ## A summary that could become ordinary on the revise screen, and be added to a total

fn with_total_of(numbers: Sheet) -> Cast {
  with_spanish_published(saying("Suman [[1|250]].", [:total]), numbers)
}

fn homes_and(summary: Name, count: Number) -> Sheet {
  homes_of(three_states + [(summary, count)], [summary])
}

fn paste_with(tab: BrowserTab, last_row: Str) {
  paste_table(tab, "Estado,2026 p/\nJalisco,100\nCoahuila,120\nSonora,30\n{last_row}")
}

fn saved_summaries(team: Cast) -> List<Name> {
  team.file().sheet.rows.filter(row => row.is_summary).map(row => row.name)
}

test "a pasted summary stays one when its name is retyped before it's saved" {
  play(() => {
    team = with_total_of(homes())
    tab = team.revise_tab()
    paste_with(tab, "Nacional,250")
    retype(tab, cell(3), "República Mexicana")
    tab.click("Save the table")
    expect saved_summaries(team) == ["República Mexicana"] and team.file().status() is :published
  })
}

test "a saved summary stays one when its name is cleared, and then typed" {
  play(() => {
    team = with_total_of(homes_and("Nacional", 250))
    tab = team.revise_tab()
    tab.click(cell(3))
    tab.press(each("backspace", "delete"))
    retype(tab, cell(3), "Todo el país")
    tab.click("Save the table")
    expect saved_summaries(team) == ["Todo el país"] and team.file().status() is :published
  })
}

test "a summary that's typed over stays one, unless its number is cleared along with its name" {
  clears_both = each(false, true)
  play(() => {
    team = with_total_of(homes_and("Norte", 150))
    tab = team.revise_tab()
    tab.click(cell(3))
    if clears_both { tab.press("shift+arrowright") }
    tab.press("delete")
    retype(tab, cell(3), "Colima")
    retype(tab, cell(3, column: 1), "5")
    tab.click("Save the table")
    if clears_both {
      expect saved_summaries(team).is_empty() and team.drafted() == ["Suman 255."]
      expect team.seen_routine().value.is_empty()
    } else {
      expect saved_summaries(team) == ["Colima"] and team.outcomes() == [:unchanged]
    }
  })
}

test "my summary stays one when I keep my numbers, though a colleague has removed it" {
  play(() => {
    team = with_total_of(homes_and("Norte", 150))
    tab = team.revise_tab()
    retype(tab, cell(0, column: 1), "110")
    team.revise(homes())
    wait(2s)
    for button in ["Keep my numbers", "Save the table"] { tab.click(button) }

    expect saved_summaries(team) == ["Norte"]
    expect team.drafted() == ["Suman 260."]
  })
}

test "a summary stays one when its name is retyped, and when a pasted block then moves it" {
  play(() => {
    (ana, _) = invited("ana", :reporter)
    id = ana.send(Server.tables.add(with_summary(rents_of([("Colima", 1, 2)]), "Nrte", [3, 4])))
    tab = ana.open_tab("/tables/{id}/revise")
    retype(tab, showing("Nrte summary"), "Norte")
    tab.click(showing("Norte summary"))
    tab.paste(css("[role=grid]"), "Colima\t+1 000 p/\tNS\nNorte\t(-) 3\t4")
    tab.click("Save the table")
    expect ana.send(Server.tables.get(id)).sheet.rows == [
      Row { name: "Colima", cells: [1_000, none] },
      Row { name: "Norte", cells: [-3, 4], is_summary: true },
    ]
  })
}

// ## Any retyping

// How the last row came to be a summary.
type Origin = saved | usual_name | ticked | paired

fn open_with_summary(origin: Origin) -> (Cast, BrowserTab) {
  team = with_total_of(if origin is :saved | :paired { homes_and("Norte", 150) } else { homes() })
  tab = team.revise_tab()
  if origin is not :saved {
    paste_with(tab, if origin is :usual_name { "Nacional,150" } else { "Región,150" })
  }

  if origin is :paired { tab.type("Row “Norte”", "Región") }
  if origin is :ticked {
    tab.click(in_row("150", role(:checkbox)))
    tab.click("Mark as summaries")
  }

  (team, tab)
}

fn badges(tab: BrowserTab) -> List<Bool> {
  List.filled_by(4, row => tab.count(css("tr[aria-rowindex='{row + 2}'] .summary-badge")) == 1)
}

// site/src/typed_sheet.tests draws such steps in any order.
test "however a row became a summary, it stays one through each kind of retyping" {
  origin = each(Origin.all)
  play(() => {
    (team, tab) = open_with_summary(origin)
    expected: List<Bool> = [false, false, false, true]
    team.revise(homes_of(three_states + [("Norte", 1), ("Nacional", 1), ("Región", 1)]))
    wait(2s)
    tab.click("Keep my numbers")
    expect badges(tab) == expected

    retype(tab, cell(3), "Jalisco")
    expect badges(tab) == expected

    tab.click(cell(0))
    for key in ["shift+arrowdown", "shift+arrowdown", "shift+arrowdown", "delete"] {
      tab.press(key)
    }

    expect badges(tab) == expected
    for row in 0..4 { retype(tab, cell(row), "Fila {row}") }

    tab.click("Save the table")
    expect saved_summaries(team) == ["Fila 3"]
  })
}
