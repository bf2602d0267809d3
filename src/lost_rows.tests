// Scenes in which a row that a story counted goes, or a new one comes.
import test_tabs { css }
import server/scenarios
import ../share/sheet { homes_of, rents, Sheet }
import ../share/wording { homes_story, rents_story, Wording }
import ./cast { with_draft, with_homes_story, with_published }
import ./main { play }

with scenarios, test_tabs

test "a row that's dropped isn't counted as zero because another arrives" {
  play(() => {
    team = with_homes_story()
    team.revise(homes_of([("Coahuila", 120), ("Sonora", 30), ("No especificado", 2)]))
    expect team.drafted() == homes_story().article().paragraphs

    tab = team.review_tab()
    expect tab.texts(css(".outcome")) == ["Can’t be checked", "Can’t be checked", "Matches"]
    expect tab.texts(css(".verdict")) == List.filled(2, Text("The table has no row “Jalisco”."))
    expect tab.is_visible("Needs rewording") and tab.is_disabled("Approve the correction")
  })
}

test "a new row alone is added in, whatever the order and the capitals of the rest" {
  play(() => {
    team = with_homes_story()
    team.revise(homes_of([
      ("Sonora", 30), ("Coahuila", 120), ("JALISCO", 100), ("No especificado", 2),
    ]))
    expect team.drafted()
      == ["Suman 252.", "Coahuila encabeza a nivel nacional.", "Sonora tiene 30."]
    expect team.review_tab().texts(css(".outcome"))
      == ["Changed figure", "Harmless movement", "Matches"]
  })
}

test "a row that a revision leaves out isn't counted as zero" {
  play(() => {
    team = with_published()
    team.revise(Sheet { ..rents(), rows: rents().rows[..2] })
    expect team.file().manuscript.wording == rents_story()
    expect team.outcomes() == [:unchecked, :unchanged, :unchecked]
  })
}

test "a claim that has lost a rival stays flagged until an editor accepts it" {
  play(() => {
    team = with_draft()
    team.write(Wording { ..rents_story(), body: "Tenants are worried." })
    team.approve()
    team.revise(Sheet { ..rents(), rows: rents().rows[..2] })
    tab = team.review_tab()
    expect tab.is_visible("Needs rewording")
    expect tab.texts(css(".proposal .primary")) == ["Work on the story"]
    expect tab.has_text(css(".alert"), "would stay as it is. The table has no row “Nuevo León”.")

    tab.click("Approve the correction")
    tab.click("Approve")
    expect tab.texts(css(".outcome")) == ["Matches"]
    tab.click("See it as readers do")
    expect tab.is_visible("Nothing has been corrected.")
  })
}

test "a person can write the total of the rows that are left" {
  play(() => {
    team = with_published()
    team.revise(Sheet { ..rents(), rows: rents().rows[..2] })
    tab = team.review_tab()
    for button in ["Work on the story", "Change tie 3", "Tie", "Save the draft"] {
      tab.click(button)
    }

    tab.click("Approve the correction")
    tab.click("Approve")
    tab.click("See it as readers do")
    expect tab.is_visible("One flat in each state costs 20 thousand pesos.")
    expect tab.has_text(css(".note"), "“41” can no longer be confirmed.")
  })
}
