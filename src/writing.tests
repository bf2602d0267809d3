// Scenes in the story editor.
import test_tabs { BrowserTab, css }
import server/scenarios
import ./cast { with_draft }
import ./main { play }

with scenarios, test_tabs

test "each statement is checked as it's typed" {
  play(() => {
    team = with_draft()
    tab = team.ana.open_tab("/desk/{team.story_id}/edit")
    expect tab.texts(css(".finding small")) == [
      "Yucatán is highest · % change from 2025 to 2026",
      "Jalisco · % change from 2025 to 2026",
      "All rows · 2026 · in thousands",
    ]

    tab.type("Story", "Up [[2|11.0]]%, or [[7|more]].")
    expect tab.texts(css(".story p")) == ["Up 11.0%, or more."]
    expect tab.texts(css(".outcome")) == ["Matches", "Changed figure", "Can’t be checked"]
    expect tab.is_visible("The table gives 10.0.")
    tab.click("Save the draft")
    expect team.file().manuscript.wording.body == "Up [[2|11.0]]%, or [[7|more]]."
  })
}

test "a new story opens in the editor, and typing outlasts a reload" {
  play(() => {
    tab = with_draft().ana.open_tab("/desk/new")
    tab.type("Headline", "Suben las rentas")
    tab.click("Start writing")
    tab.type("Story", "Otra vez.")
    tab.reload()
    expect tab.value("Headline") == "Suben las rentas" and tab.value("Story") == "Otra vez."
  })
}
