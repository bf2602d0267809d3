// Scenes in which an agency's release has summary rows, or new names.
import test_tabs { BrowserTab, css, in_row, role }
import server/scenarios
import ../share/measures { Measure }
import ../share/sheet { homes_of, Name, three_states, with_summary }
import ../share/ties { Tie }
import ../share/wording { Body, homes_story, Outcome, Wording }
import ./cast { Cast, with_spanish_draft }
import ./main { play }

with scenarios, test_tabs

const homes = homes_of(three_states)
const all_match: List<Outcome> = [:unchanged, :unchanged, :unchanged]

fn with_homes_story() -> Cast {
  team = with_spanish_draft(homes_story(), homes)
  team.approve()
  team
}

fn about(row: Name, body: Body) -> Wording {
  Wording {
    headline: "Viviendas",
    body,
    ties: [Tie { number: 1, measure: Measure { column: "2026 p/" }, kind: :value(row) }],
  }
}

fn review_tab(team: Cast) -> BrowserTab { team.elena.open_tab("/desk/{team.story_id}") }

fn outcomes(team: Cast) -> List<Outcome> { team.file().findings().map(it => it.outcome) }

fn drafted(team: Cast) -> List<Text> { team.file().manuscript.wording.article().paragraphs }

fn revise_tab(team: Cast) -> BrowserTab { team.ana.open_tab("/tables/{team.table_id}/revise") }

fn paste(tab: BrowserTab, cells: Str) {
  tab.click("Paste a whole table")
  tab.paste("Cells from a spreadsheet, or CSV", cells)
  tab.click("Use these cells")
}

// ## Summary rows

test "a pasted row for the nation starts out marked, and is counted only if that's cleared" {
  is_cleared = each(false, true)
  play(() => {
    team = with_homes_story()
    tab = revise_tab(team)
    paste(tab, "Estado,2026 p/\nNACIONAL,250\nJalisco,100\nCoahuila,120\nSonora,30")
    expect tab.texts(css("td:has(.summary-mark)")) == ["NACIONAL summary"]
    if is_cleared {
      tab.click(in_row("250", role(:checkbox)))
      tab.click("Mark as ordinary")
    }

    tab.click("Save the table")
    expect tab.is_visible("Revision 2") and tab.is_visible("summary") != is_cleared
    expect outcomes(team)
      == if is_cleared { [:changed, :overturned, :unchanged] } else { all_match }
    expect drafted(team)[0] == if is_cleared { "Suman 500." } else { "Suman 250." }
  })
}

test "marking every row is refused" {
  play(() => {
    team = with_homes_story()
    tab = revise_tab(team)
    for (name, _) in three_states { tab.click(in_row(name, role(:checkbox))) }

    tab.click("Mark as summaries")
    tab.click("Save the table")
    expect tab.has_text(css("form"), "At least one row has to be ordinary")
    expect team.file().revision == 1
  })
}

test "a summary that loses its number, and then goes, flags only the story that's tied to it" {
  play(() => {
    team = with_homes_story()
    team.revise(with_summary(homes, "NACIONAL", [250]))
    expect outcomes(team) == all_match
    expect review_tab(team).texts(css(".ranking li"))
      == ["Coahuila 120", "Jalisco 100", "Sonora 30"]

    second = team.another(about("NACIONAL", "El país tiene [[1|250]]."))
    second.approve()
    for numbers in [with_summary(homes, "NACIONAL", [none]), homes] {
      team.revise(numbers)
      expect outcomes(team) == all_match and outcomes(second) == [:unchecked]
    }
  })
}

test "a row that a story counted has gone for its total and its claim once it's a summary" {
  play(() => {
    team = with_homes_story()
    team.revise(homes_of(three_states, ["Sonora"]))
    expect outcomes(team) == [:unchecked, :unchecked, :unchanged]
    expect drafted(team) == homes_story().article().paragraphs
    expect review_tab(team).texts(css(".verdict"))
      == List.filled(2, Text("“Sonora” is a summary row, so totals and rankings leave it out."))
  })
}

test "a summary that becomes ordinary is just added in" {
  play(() => {
    team = with_spanish_draft(homes_story(), with_summary(homes, "Otros", [5]))
    team.approve()
    team.revise(homes_of(three_states + [("Otros", 5)]))
    expect outcomes(team) == [:changed, :harmless, :unchanged] and drafted(team)[0] == "Suman 255."
  })
}
