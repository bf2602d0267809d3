// Scenes in which a revision or a correction could mislead readers.
import test_tabs { BrowserTab, css }
import server/scenarios
import ../share/measures { Measure }
import ../share/sheet { Name, Number, Row, Sheet }
import ../share/ties { Tie }
import ../share/wording { Wording }
import ./cast { Cast, with_spanish_draft }
import ./main { play }

with scenarios, test_tabs

fn published(story: Wording, numbers: Sheet) -> Cast {
  team = with_spanish_draft(story, numbers)
  team.approve()
  team
}

fn review_tab(team: Cast) -> BrowserTab { team.elena.open_tab("/desk/{team.story_id}") }

// ## A row that has gone

fn homes(rows: [(Name, Number)]) -> Sheet {
  Sheet {
    title: "Homes",
    source: "INEGI",
    row_heading: "Estado",
    columns: ["Viviendas"],
    rows: rows.map(((name, count)) => Row { name, cells: [count] }),
  }
}

fn with_homes_story() -> Cast {
  measure = Measure { column: "Viviendas" }
  story = Wording {
    headline: "Viviendas",
    body: "Suman [[1|180]].\n\n[[2|Jalisco encabeza]].",
    ties: [
      Tie { number: 1, measure, kind: :total },
      Tie { number: 2, measure, kind: :highest("Jalisco") },
    ],
  }

  published(story, homes([("Jalisco", 100), ("Colima", 50), ("Sonora", 30)]))
}

test "a row that's dropped isn't counted as zero because another arrives" {
  play(() => {
    team = with_homes_story()
    team.revise(homes([("Jalisco", 100), ("Sonora", 30), ("No especificado", 2)]))
    expect team.file().manuscript.wording.article().paragraphs
      == ["Suman 180.", "Jalisco encabeza."]

    tab = review_tab(team)
    expect tab.texts(css(".outcome")) == ["Can’t be checked", "Can’t be checked"]
    expect tab.texts(css(".verdict")) == List.filled(2, Text("The table has no row “Colima”."))
    expect tab.is_visible("Needs rewording") and tab.is_disabled("Approve the correction")
  })
}

test "a new row alone is added in, whatever the order and the capitals of the rest" {
  play(() => {
    team = with_homes_story()
    team.revise(homes([("Sonora", 30), ("Jalisco", 100), ("COLIMA", 50), ("No especificado", 2)]))
    expect team.file().manuscript.wording.article().paragraphs
      == ["Suman 182.", "Jalisco encabeza."]
    expect review_tab(team).texts(css(".outcome")) == ["Changed figure", "Harmless movement"]
  })
}
