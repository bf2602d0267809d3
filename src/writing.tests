// Scenes in the story editor.
import test_tabs { BrowserTab, css, wait }
import server/scenarios
import ../share/sheet { rents }
import ../share/ties { fastest }
import ../share/wording { rents_story, Wording }
import ./cast { with_draft, with_published }
import ./main { play }
import ./stories

with scenarios, test_tabs

test "each statement is checked as it's typed" {
  play(() => {
    team = with_draft()
    tab = team.edit_tab()
    expect tab.texts(css(".finding small")) == [
      "Yucatán is highest · % change from 2025 to 2026 · as a rise",
      "Jalisco · % change from 2025 to 2026",
      "All rows · 2026 · in thousands",
    ]

    tab.type("Story", "Up [[2|11.0]]%, or [[7|more]].")
    expect tab.texts(css(".story p")) == ["Up 11.0%, or more."]
    expect tab.texts(css(".outcome")) == ["Matches", "Changed figure", "Can’t be checked"]
    expect tab.is_visible("The table gives 10.0.")
    tab.click("Save the draft")
    expect team.file().manuscript.wording.body == "Up [[2|11.0]]%, or [[7|more]]."
  })
}

test "a figure that's wrong in one of its two places has one card, which says so" {
  (first, second) = each(("10.0", "11.0"), ("11.0", "10.0"))
  play(() => {
    team = with_draft()
    tab = team.edit_tab()
    tab.type("Story", "Up [[2|{first}]]%. Yes, [[2|{second}]]%.")
    expect tab.texts(css(".outcome")) == ["Matches", "Changed figure"]
    expect tab.texts(css(".is-changed q")) == [first, second]
  })
}

test "a new story opens in the editor, and typing outlasts a reload" {
  play(() => {
    tab = with_draft().ana.open_tab("/desk/new")
    tab.type("Headline", "Suben las rentas")
    tab.click("Start writing")
    tab.type("Story", "Otra vez.")
    tab.reload()
    expect tab.value("Headline") == "Suben las rentas" and tab.value("Story") == "Otra vez."
  })
}

// Types a story, and selects its last `count` characters.
fn write_and_select(tab: BrowserTab, field: Str, text: Str, count: Int) {
  tab.type(field, text)
  for _ in 0..count { tab.press("shift+left") }

  tab.click(
    if field == "Headline" { "Tie the headline’s selected words" } else { "Tie the selected words" }
  )
}

test "a reporter ties a figure, which is written as the table has it" {
  play(() => {
    team = with_draft()
    team.write(Wording { headline: "Rents" })
    tab = team.edit_tab()
    write_and_select(tab, "Story", "Subió 12.9%", 5)
    tab.type("Row", "Yucatán")
    expect tab.texts(css(".reading strong")) == ["9,000.0"]
    tab.click("As a percent change from another column")
    tab.click("Tie")
    expect tab.value("Story") == "Subió [[1|12.5]]%"

    tab.reload()
    expect tab.texts(css(".outcome")) == ["Matches"]
    tab.click("Change tie 1")
    tab.click("A total")
    tab.click("Tie")
    expect tab.value("Story") == "Subió [[1|7.9]]%"
    tab.click("Untie 1")
    expect tab.value("Story") == "Subió 7.9%"
  })
}

test "a reporter ties a claim in the headline, and sees how the rows rank" {
  play(() => {
    team = with_draft()
    team.write(Wording { headline: "Rents" })
    tab = team.edit_tab()
    write_and_select(tab, "Headline", "Gana Yucatán", 12)
    expect tab.is_visible("First place goes to Nuevo León.")
    expect tab.texts(css(".ranking li")) == ["Nuevo León 21,000", "Jalisco 11,000", "Yucatán 9,000"]

    tab.click("As a percent change from another column")
    expect tab.texts(css(".ranking li")) == ["Yucatán 12.50%", "Jalisco 10.00%", "Nuevo León 5.00%"]
    expect tab.attribute(css(".ranking li:nth-child(2) .bar"), "style")?.contains("80%") == true
    tab.click("Tie")
    tab.click("Save the draft")
    expect team.file().manuscript.wording
      == Wording { headline: "[[1|Gana Yucatán]]", ties: [fastest] }
  })
}

fn press_by_keys(tab: BrowserTab, button: Str) {
  for _ in 0..20 {
    if tab.is_focused(button) { break }
    tab.press("tab")
  }

  expect tab.is_focused(button)
  tab.press("enter")
}

test "words can be tied, retied and untied with just the keyboard" {
  play(() => {
    team = with_draft()
    team.write(Wording { headline: "Rents" })
    tab = team.edit_tab()
    field = each("Headline", "Story")
    tab.type(field, "Gana Yucatán")
    for _ in 0..7 { tab.press("shift+left") }

    while tab.count(css("button:focus")) == 0 { tab.press("tab") }

    tab.press("enter")
    expect tab.texts(css("dialog q")) == ["Yucatán"]
    press_by_keys(tab, "Tie")
    expect tab.value(field) == "Gana [[1|Yucatán]]"
    for button in ["Change tie 1", "A total", "Tie", "Untie 1"] { press_by_keys(tab, button) }

    expect tab.value(field) == "Gana 41,000"
  })
}

test "a draft's figures are brought up to date with one press" {
  play(() => {
    team = with_draft()
    team.revise(rents(jalisco: 11_100))
    tab = team.edit_tab()
    tab.click("Update from the table")
    expect tab.value("Story").starts_with("In Jalisco they rose [[2|11.0]]%.")
  })
}

test "a headline that's overturned while it's being edited can't be approved with its old leader" {
  play(() => {
    team = with_published()
    tab = team.edit_tab()
    tab.type("Headline", "[[1|Rents rose fastest in Yucatán]] last year")
    team.revise(rents(jalisco: 12_000))
    wait(3s)
    for button in ["Save the draft", "Keep mine", "Save the draft"] { tab.click(button) }

    expect team.file().manuscript.wording.headline.contains("Yucatán")
    expect team.approve() fails e and e.message.contains("still names the old leader")
  })
}

test "tying doesn't undo what a colleague saved while the dialog was open" {
  openers: [Str] = ["Tie the headline’s selected words", "Tie the selected words", "Change tie 2"]
  play(() => {
    (team, opened, changed) = (with_draft(), each(0..3), each(0..3))
    tab = team.edit_tab()
    tab.click(openers[opened])

    var theirs = rents_story()
    match changed {
      0 => theirs.headline = "Elena adds this. {theirs.headline}"
      1 => theirs.body = "Elena adds this. {theirs.body}"
      else => theirs.ties[1].kind = :total
    }

    _ = team.elena.send(Server.stories.save(team.story_id, team.edit_to(theirs)))
    wait(3s)
    tab.click("Tie")
    if opened == changed {
      expect tab.has_text(css("body"), "The story has changed")
      tab.press("escape")
    }

    // The form may stop once, to point out their change.
    tab.click("Save the draft")
    if tab.address().ends_with("/edit") { tab.click("Save the draft") }
    saved = team.file().manuscript.wording
    expect saved.ties[..3] == theirs.ties
    expect saved.whole_text().contains("Elena adds this.") == (changed < 2)
    expect saved.ties.size == if opened < 2 and opened != changed { 4 } else { 3 }
  })
}
