// Scenes in which a revision renames rows and columns, and a person pairs their names.
import test_tabs { css, wait }
import server/scenarios
import ../share/pairings { column_pairing, Pairing, row_pairing }
import ../share/sheet { homes, homes_of, Name, Number, Sheet, three_states, with_summary }
import ../share/wording { homes_story, saying, Wording }
import ./cast { all_match, with_homes_story, with_spanish_draft, with_spanish_published }
import ./grid { paste_table }
import ./main { play }

with scenarios, test_tabs

const both_names: List<Pairing> = [
  column_pairing("2026 p/", "2026 r/"),
  row_pairing("Coahuila", "Coahuila de Zaragoza"),
]

fn renamed_homes(jalisco: Number = 100, column: Name = "2026 r/") -> Sheet {
  homes_of([("Jalisco", jalisco), ("Coahuila de Zaragoza", 120), ("Sonora", 30)], column: column)
}

const renamed_release = "Estado,2026 r/\nJalisco,100\nCoahuila de Zaragoza,120\nSonora,30"

test "the revise screen lists the lost names, and its preview follows their pairing" {
  play(() => {
    team = with_homes_story()
    tab = team.revise_tab()
    expect tab.count(css(".pairings")) == 0
    paste_table(tab, renamed_release)
    expect tab.count(css(".pairings select")) == 2
    expect tab.texts(css(".tally span")) == ["3 can’t be checked"]
    tab.type("Column “2026 p/”", "2026 r/")
    expect tab.texts(css(".tally span")) == ["2 can’t be checked", "1 unchanged"]
    tab.type("Row “Coahuila”", "Coahuila de Zaragoza")
    expect tab.texts(css(".tally span")) == ["3 unchanged"]

    for release in [renamed_release.replace("Jalisco", "Total,250\nJalisco"), renamed_release] {
      paste_table(tab, release)
      expect tab.value("Row “Coahuila”") == "Coahuila de Zaragoza"
    }

    tab.click("Save the table")
    expect tab.texts(css(".tally span")) == ["3 unchanged"]
    expect tab.texts(css(".table-changes li")) == [
      "The column “2026 p/” was renamed “2026 r/”.",
      "The row “Coahuila” was renamed “Coahuila de Zaragoza”.",
    ]
  })
}

test "the revise screen refuses two names for one, until a pairing is undone" {
  play(() => {
    team = with_homes_story()
    tab = team.revise_tab()
    paste_table(tab, "Estado,2026 p/\nJalisco,100\nNorte,150")
    for row in ["Coahuila", "Sonora"] { tab.type("Row “{row}”", "Norte") }

    tab.click("Save the table")
    expect tab.has_text(css("form"), "Only one name can be paired with “Norte”.")
    tab.type("Row “Sonora”", "It has gone")
    tab.click("Save the table")
    expect team.file().lineage.pairings == [row_pairing("Coahuila", "Norte")]
  })
}

test "someone who keeps their numbers pairs their names with a colleague's newer ones" {
  play(() => {
    team = with_homes_story()
    tab = team.revise_tab()
    paste_table(tab, renamed_release)
    tab.type("Column “2026 p/”", "2026 r/")
    tab.type("Row “Coahuila”", "Coahuila de Zaragoza")
    team.revise(homes_of(three_states, column: "2026"), [column_pairing("2026 p/", "2026")])
    wait(2s)
    tab.click("Keep my numbers")
    expect tab.texts(css(".tally span")) == ["3 can’t be checked"]
    tab.type("Column “2026”", "2026 r/")
    tab.click("Save the table")
    expect team.file().revision == 3 and team.outcomes() == all_match
  })
}

test "a pairing alone leaves nothing to approve, and a draft follows it untouched" {
  play(() => {
    team = with_homes_story()
    (draft, before) = (team.another(homes_story()), team.as_read())
    team.revise(renamed_homes(), both_names)
    expect team.outcomes() == all_match and team.file().status() is :published
    expect team.as_read() == before
    expect team.review_tab().texts(css(".finding small"))
      == ["All rows · 2026 r/", "Coahuila de Zaragoza is highest · 2026 r/", "Sonora · 2026 r/"]

    draft.approve()
    expect draft.outcomes() == all_match and draft.drafted() == before.article.paragraphs
  })
}

test "a story is corrected through two pairings, by the name that its words use" {
  play(() => {
    team = with_homes_story()
    team.revise(renamed_homes(), both_names)
    team.revise(renamed_homes(130, "2026"), [column_pairing("2026 r/", "2026")])
    expect team.drafted()
      == ["Suman 280.", "Jalisco encabeza a nivel nacional.", "Sonora tiene 30."]
    expect team.file()
      .note()
      .ends_with(
        "Una versión anterior decía: “Coahuila encabeza a nivel nacional”. Con los datos revisados, el primer lugar es de Jalisco, no de Coahuila de Zaragoza."
      )

    tab = team.review_tab()
    expect tab.texts(css(".movement")) == ["250 → 280"]
    expect tab.texts(css(".table-changes li")) == [
      "The column “2026 p/” was renamed “2026 r/”.",
      "The row “Coahuila” was renamed “Coahuila de Zaragoza”.",
      "The column “2026 r/” was renamed “2026”.",
    ]

    team.approve()
    expect team.outcomes() == all_match and team.review_tab().count(css(".table-changes")) == 0
  })
}

test "a row that has gone stays gone when another is paired with its name" {
  play(() => {
    (team, north) = (with_homes_story(), homes_of([("Jalisco", 100), ("Norte", 150)]))
    both: List<Pairing> = [row_pairing("Coahuila", "Norte"), row_pairing("Sonora", "Norte")]
    expect team.revise(north, both) fails e and e.message.contains("can’t be paired with “Norte”")
    team.revise(north, both[..1])
    expect team.review_tab().texts(css(".verdict"))
      == List.filled(3, Text("The table has no row “Sonora”."))

    team.revise(homes_of([("Jalisco", 100), ("Sonora", 150)]), [row_pairing("Norte", "Sonora")])
    why: Text = "“Sonora” has gone from the table, and its name has since been given to another."
    expect team.review_tab().texts(css(".verdict")) == List.filled(3, why)
    expect team.drafted() == homes_story().article().paragraphs

    // Saving the story doesn't move the tie. A person has to choose the row.
    team.write(team.file().manuscript.wording, "Una aclaración.")
    tab = team.edit_tab()
    expect tab.texts(css(".verdict")) == [why]
    tab.click("Change tie 3")
    expect tab.is_disabled("Tie")
    tab.type("Row", "Sonora")
    for button in ["Tie", "Save the draft"] { tab.click(button) }

    expect tab.has_text(css(".proposal"), "“150” would be tied to: Sonora")
    team.approve()
  })
}

test "a tie stays with the row that it followed when its old name comes back" {
  play(() => {
    story = saying("El Edomex tiene [[1|90]].", [:value("México")])
    team = with_spanish_published(story, homes_of([("México", 90), ("Jalisco", 60)]))
    states = homes_of([("Estado de México", 90), ("Jalisco", 60)])
    team.revise(states, [row_pairing("México", "Estado de México")])
    team.revise(with_summary(states, "México", [150]))
    expect team.outcomes() == [:unchanged] and team.file().status() is :published

    second = team.another(Wording { headline: "El país" })
    tab = second.edit_tab()
    tab.click("Tie the selected words")
    tab.type("Row", "México")
    for button in ["Tie", "Save the draft"] { tab.click(button) }

    second.approve()
    expect second.drafted() == ["150"] and second.outcomes() == [:unchanged]
  })
}

test "a claim that names a rival is left for a person, though a summary has taken that name" {
  play(() => {
    story = saying("[[1|Jalisco supera a México]]", [:highest("Jalisco")])
    team =
      with_spanish_published(story, homes_of([("Jalisco", 100), ("México", 90), ("Colima", 10)]))
    var states = homes_of([("Jalisco", 100), ("Estado de México", 90), ("Colima", 10)])
    team.revise(states, [row_pairing("México", "Estado de México")])
    states.rows[1].cells[0] = 190
    team.revise(with_summary(states, "México", [300]))
    expect team.outcomes() == [:overturned] and team.drafted() == ["Jalisco supera a México"]
    expect team.file().status() is :needs_rewording
    expect team.review_tab().has_text(css(".finding .warning"), "Estado de México")
  })
}

test "a tie that isn't saved yet follows a pairing too" {
  is_reloaded = each(false, true)
  play(() => {
    team = with_spanish_draft(homes_story(), homes())
    tab = team.edit_tab()
    tab.click("Change tie 3")
    tab.type("Row", "Coahuila")
    tab.click("Tie")
    team.revise(renamed_homes(), both_names)
    wait(3s)
    if is_reloaded { tab.reload() }
    expect tab.texts(css(".outcome")) == ["Matches", "Matches", "Matches"]
    for button in ["Save the draft", "Keep mine", "Save the draft"] { tab.click(button) }

    team.approve()
    expect team.file().manuscript.wording.ties[2].kind == :value("Coahuila de Zaragoza")
  })
}

test "a tie can't be saved as having followed pairings that are still to come" {
  play(() => {
    var story = homes_story()
    story.ties[0].naming.followed = 1
    expect with_homes_story().write(story) fails e and e.message.starts_with("A tie goes by")
  })
}

test "a wrong or a forgotten pairing is mended by going back to the old names, and pairing again" {
  is_wrong = each(true, false)
  play(() => {
    team = with_homes_story()
    release = homes_of([("Jalisco", 100), ("Coah.", 120), ("Son.", 30)])
    team.revise(release, if is_wrong { [row_pairing("Coahuila", "Son.")] } else { [] })
    team.revise(homes(), if is_wrong { [row_pairing("Son.", "Coahuila")] } else { [] })
    team.revise(release, [row_pairing("Coahuila", "Coah."), row_pairing("Sonora", "Son.")])
    expect team.outcomes() == all_match and team.file().status() is :published
  })
}
