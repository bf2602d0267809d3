// Scenes on the screen where a story is reviewed and approved.
import calls { Edit }
import test_tabs { css, open_blank_tab, wait }
import server/scenarios
import ../share/sheet { rents, Row, Sheet }
import ../share/ties { all_rents, fastest, jaliscos_rise, Tie, TieNumber }
import ../share/wording { Body, rents_story, Wording }
import ./account
import ./cast { with_draft, with_published }
import ./main { play }
import ./people { invited }

with scenarios, test_tabs

test "a story goes to an editor, comes back, and is published" {
  play(() => {
    team = with_draft()
    ana = team.ana.open_tab("/desk/{team.story_id}")
    expect ana.texts(css(".proposal button")) == ["Send to an editor", "Discard the draft"]
    ana.click("Send to an editor")
    expect ana.is_visible("Waiting for an editor")

    elena = team.review_tab()
    elena.click("Send back")
    elena.type("What needs to change", "Which tenants?")
    elena.click("Send")
    wait(2s)
    expect ana.is_visible("An editor sent this back: “Which tenants?”")

    ana.click("Send to an editor")
    elena.reload()
    elena.click("Approve and publish")
    elena.click("Approve")
    expect elena.is_visible("Published") and team.file().published?.edition == 1
  })
}

test "a reporter gets no buttons on a colleague's story" {
  play(() => {
    tab = invited("beto", :reporter).0.open_tab("/desk/{with_draft().story_id}")
    expect tab.count(css(".proposal button")) == 0 and tab.count(css("main a.button")) == 0
  })
}

test "an editor sees what a revision did, and approves it once though the reply is lost" {
  play(() => {
    team = with_published()
    team.revise(rents(jalisco: 11_300))
    tab = team.review_tab()
    expect tab.texts(css(".outcome")) == ["Overturned claim", "Changed figure", "Harmless movement"]
    expect tab.texts(css(".verdict")) == ["First place goes to Jalisco.", "The table gives 13.0."]
    expect tab.texts(css(".movement")) == ["10.00% → 13.00%", "41,000 → 41,300"]
    expect tab.has_text(css(".alert"), "would be tied to: Jalisco is highest")
    expect tab.has_text(css("hgroup"), "Last approved by elena")
    expect tab.texts(css("mark.is-changed")) == ["10.0"]
    expect tab.has_text(css("del"), "Yucatán") and tab.has_text(css("ins"), "Jalisco")
    tab.click("As proposed")
    expect tab.texts(css("mark")) == ["Rents rose fastest in Jalisco", "13.0", "41"]

    tab.click("Approve the correction")
    tab.set_network(:lost_reply(1))
    tab.click("Approve")
    wait(45s)
    expect tab.texts(css(".outcome")) == ["Matches", "Matches", "Matches"]
    expect team.file().published?.edition == 2
  })
}

test "Approve is stopped once if the correction changes while the editor is reading" {
  play(() => {
    team = with_published()
    team.revise(rents(jalisco: 11_100))
    tab = team.review_tab()
    tab.click("Approve the correction")
    team.revise(rents(jalisco: 11_200))
    wait(2s)
    tab.click("Approve")
    expect tab.has_text(css("body"), "has changed since") and team.file().published?.edition == 1
  })
}

test "an editor is shown the byline and the source line that readers then get" {
  play(() => {
    is_published = each(true, false)
    team = if is_published { with_published() } else { with_draft() }
    team.write(rents_story(), "The source has changed.")
    _ = team.ana.send(Server.account.rename(Edit.of("ana", "Ana Ruiz")))
    team.revise(Sheet { ..rents(), title: "Leases", source: "A rumor" })

    tab = team.review_tab()
    expect tab.texts(css(".proposal .byline")) == ["By Ana Ruiz", "Data: Leases. Source: A rumor"]
    tab.click(if is_published { "Approve the correction" } else { "Approve and publish" })
    tab.click("Approve")
    tab.click("See it as readers do")
    lines = tab.texts(css(".byline"))
    expect lines[0].starts_with("By Ana Ruiz ·") and lines[1] == "Data: Leases. Source: A rumor"
  })
}

test "Approve is stopped if the author changes their name while the editor is reading" {
  play(() => {
    team = with_draft()
    tab = team.review_tab()
    tab.click("Approve and publish")
    _ = team.ana.send(Server.account.rename(Edit.of("ana", "The Editors")))
    wait(2s)
    tab.click("Approve")
    expect tab.has_text(css("body"), "has changed since") and team.file().published is none
  })
}

test "a change to the ties alone shows no byline, since readers keep the one they have" {
  play(() => {
    team = with_published()
    team.write(Wording { ..rents_story(), headline: "Rents rose [[1|fastest in Yucatán]]" })
    tab = team.review_tab()
    expect tab.is_visible("Approve the correction") and tab.count(css(".proposal .byline")) == 0
  })
}

test "after a tie for highest, a person rewords the claim, and the note is drafted for them" {
  play(() => {
    team = with_published()
    team.revise(rents(yucatan: 8_800))
    tab = team.review_tab()
    expect tab.is_visible("Needs rewording") and tab.is_visible("It’s tied with Jalisco.")
    expect tab.is_disabled("Approve the correction")

    tab.click("Edit")
    tab.type("Headline", "Yucatán and Jalisco lead")
    expect tab.has_text(css(".note"), "Yucatán shares first place with Jalisco.")
    tab.click("Save the draft")
    expect tab.is_visible("“Rents rose fastest in Yucatán” would no longer be tied to the table.")
    tab.click("Approve the correction")
    tab.click("Approve")
    tab.click("See it as readers do")
    expect tab.has_text(css(".note"), "Yucatán shares first place with Jalisco.")
  })
}

test "an editor is told of words that lose their mark, though its number is still in use" {
  play(() => {
    team = with_published()
    reused = each(jaliscos_rise, Tie { ..all_rents, number: 2 })
    team.write(Wording {
      ..rents_story(),
      body: "In Jalisco they rose 10.0%. Tenants are [[2|41]].\n\nIt costs [[3|41]].",
      ties: [fastest, reused, all_rents],
    })

    expect team.review_tab().texts(css(".alert.warning"))
      == ["“10.0” would no longer be tied to the table."]
  })
}

test "an editor is told when a rise that has turned is kept by tying it as a fall" {
  play(() => {
    team = with_published()
    team.revise(rents(9_000, 11_000))
    var story = rents_story()
    story.ties[1].rounding.is_fall = true
    team.write(story)
    expect team.review_tab().has_text(css(".alert"), "2026 · as a fall.")
  })
}

// A mark that's `moved` goes to other words, and leaves its own behind.
type Fate = kept | renumbered | retied | untied | moved

test "an editor is warned of just the statements that are untied or retied" (fates: [Fate; 4]) {
  set_time_limit(2m)
  uses: List<(Text, Tie)> = [
    ("Yucatán led", fastest),
    ("Yucatán won", fastest),
    ("10.0", jaliscos_rise),
    ("10.0", jaliscos_rise),
  ]
  var before = "", after = "", ties: List<Tie> = [fastest, jaliscos_rise], warnings = List<Text>()
  for at, (words, tie) in uses {
    before.add("Line {at}: [[{tie.number}|{words}]]\n")
    var new = Tie { ..tie, number: TieNumber(10 + at) }
    after.add(
      "Line {at}: " + match fates[at] {
        :kept => "[[{tie.number}|{words}]]\n"
        :renumbered | :retied => "[[{new.number}|{words}]]\n"
        :untied => "{words}\n"
        :moved => "{words}\n[[{tie.number}|More]]\n"
      }
    )

    if fates[at] is :retied {
      new.measure.since = none
      warnings.push("“{words}” would be tied to")
    } else if fates[at] is :untied | :moved {
      // The two uses of a tie are next to each other, and share a warning.
      is_second = at % 2 == 1 and fates[at - 1] is :untied | :moved
      if is_second { _ = warnings.pop() }
      first = if is_second { "“{uses[at - 1].0}” and " } else { "" }
      warnings.push("{first}“{words}” would no longer be tied to the table.")
    }

    ties.push(new)
  }

  play(() => {
    team = with_draft()
    team.write(Wording { headline: "Rents", body: Body(before), ties })
    team.approve()
    team.write(Wording { headline: "Rents", body: Body(after), ties })
    expect team.review_tab().texts(css(".alert.warning")).map(it => Text(it.cut(':').0)) == warnings
  })
}

test "a tie that's used twice has one card and one warning, which quote both places" {
  (revised, warning) = each(
    (rents(jalisco: 11_300), "“Jalisco leads” and “most in Jalisco” would be tied to: Jalisco"),
    (
      Sheet { ..rents(), rows: rents().rows[..2] },
      "“Yucatán leads” and “most in Yucatán” are flagged, and would stay as they are.",
    ),
  )

  play(() => {
    team = with_draft()
    team.write(Wording {
      headline: "[[1|Yucatán leads]]",
      body: "Rents rose [[1|most in Yucatán]].",
      ties: [fastest],
    })

    team.approve()
    team.revise(revised)
    tab = team.review_tab()
    expect tab.count(css(".finding")) == 1 and tab.count(css(".alert")) == 1
    expect tab.texts(css(".finding q")) == ["Yucatán leads", "most in Yucatán"]
    expect tab.has_text(css(".alert"), warning)
  })
}

test "an editor is warned of a note that's older than the numbers" {
  play(() => {
    team = with_published()
    team.write(rents_story(), "The survey covers cities only.")
    expect team.review_tab().count(css(".alert")) == 0
    team.revise(rents(jalisco: 11_001))
    expect team.review_tab().has_text(css(".alert"), "revised since this note was written")
  })
}

test "a browser that's set to Spanish gets the page in Spanish, and can switch" {
  play(() => {
    team = with_published()
    team.revise(rents(yucatan: 8_800))
    visitor = open_blank_tab()
    visitor.set_language(each("es-MX", "es", "es-419"))
    visitor.visit("/")
    expect visitor.is_visible("Notas ancladas a los datos")

    tab = team.review_tab()
    tab.click("Español")
    expect tab.is_visible("Empata con Jalisco.") and tab.has_text(css(".alert"), "Reescríbelos")
    tab.click("English")
    expect tab.is_visible("It’s tied with Jalisco.")
  })
}

test "a claim's own row keeps its bar when it falls out of the leaders" {
  play(() => {
    team = with_published()
    var numbers = rents(yucatan: 7_200)
    numbers.rows.push(Row { name: "Colima", cells: [100, 120] })
    numbers.rows.push(Row { name: "Sonora", cells: [100, 101] })
    team.revise(numbers)
    expect team.review_tab().texts(css(".ranking li"))
      == ["Colima 20.00%", "Jalisco 10.00%", "Nuevo León 5.00%", "Yucatán -10.00%"]
  })
}
