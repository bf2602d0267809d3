// Scenes in which a revision or a correction could mislead readers.
import calls { Edit }
import test_tabs { css, open_tab }
import server/scenarios
import ../share/measures { Direction, rise }
import ../share/sheet { homes_of, Number, rents_of, Sheet, Title }
import ../share/story_file { Obstacle }
import ../share/ties { all_rents, jaliscos_rise, Tie }
import ../share/wording { Body, Headline, homes_story, Wording }
import ./account
import ./cast { Cast, with_homes_story, with_spanish_draft, with_spanish_published }
import ./main { play }
import ./state { UserName }

with scenarios, test_tabs

// ## A row that has gone

test "a row that's dropped isn't counted as zero because another arrives" {
  play(() => {
    team = with_homes_story()
    team.revise(homes_of([("Coahuila", 120), ("Sonora", 30), ("No especificado", 2)]))
    expect team.drafted() == homes_story().article().paragraphs

    tab = team.review_tab()
    expect tab.texts(css(".outcome")) == ["Can’t be checked", "Can’t be checked", "Matches"]
    expect tab.texts(css(".verdict")) == List.filled(2, Text("The table has no row “Jalisco”."))
    expect tab.is_visible("Needs rewording") and tab.is_disabled("Approve the correction")
  })
}

test "a new row alone is added in, whatever the order and the capitals of the rest" {
  play(() => {
    team = with_homes_story()
    team.revise(homes_of([
      ("Sonora", 30), ("Coahuila", 120), ("JALISCO", 100), ("No especificado", 2),
    ]))
    expect team.drafted()
      == ["Suman 252.", "Coahuila encabeza a nivel nacional.", "Sonora tiene 30."]
    expect team.review_tab().texts(css(".outcome"))
      == ["Changed figure", "Harmless movement", "Matches"]
  })
}

// ## A rise that has become a fall

// Both rents were 100 in 2025.
fn rents_at(jalisco: Number, colima: Number) -> Sheet {
  Sheet { ..rents_of([("Jalisco", 100, jalisco), ("Colima", 100, colima)]), source: "INEGI" }
}

fn rose_most(direction: Direction? = :rise) -> Wording {
  Wording {
    headline: "Rentas",
    body: "[[1|Las rentas subieron más en Jalisco]].",
    ties: [Tie { number: 1, measure: rise, kind: :highest("Jalisco"), direction }],
  }
}

test "a claim that was tied to a rise can't be published while its row falls" {
  play(() => {
    team = with_spanish_draft(rose_most(), rents_at(110, 105))
    team.revise(rents_at(99, 95))
    team.expect_refused(Obstacle.flagged.message)
    tab = team.edit_tab()
    expect tab.texts(css(".outcome")) == ["Overturned claim"]
    expect tab.texts(css(".finding small"))
      == ["Jalisco is highest · % change from 2025 to 2026 · as a rise"]
    expect tab.is_visible("It now shows a fall.")

    team.revise(rents_at(101, 95))
    team.approve()
  })
}

test "a published rise that has become a fall is approved only once it's tied again" {
  play(() => {
    team = with_spanish_published(rose_most(), rents_at(110, 105))
    team.revise(rents_at(99, 95))
    team.expect_refused(Obstacle.flagged.message)

    tab = team.edit_tab()
    tab.type("Story", "[[1|Las rentas bajaron menos en Jalisco]].")
    expect tab.texts(css(".outcome")) == ["Overturned claim"]
    for button in ["Change tie 1", "Tie"] { tab.click(button) }

    expect tab.texts(css(".outcome")) == ["Matches"]
    tab.click("Save the draft")
    expect team.review_tab().texts(css(".alert")) == [
      "“Las rentas bajaron menos en Jalisco” would be tied to: Jalisco is highest · % change from 2025 to 2026 · as a fall. Check that the rest of the story still fits.",
    ]

    team.approve()
    expect team.notes_read() == [
      "Una versión anterior decía: “Las rentas subieron más en Jalisco”. Con los datos revisados, Jalisco registra una baja, no un alza.",
    ]
  })
}

fn tie_again(team: Cast) {
  tab = team.edit_tab()
  for button in ["Change tie 1", "Tie", "Save the draft"] { tab.click(button) }
}

fn rents_to_come() -> Sheet { rents_of([("Jalisco", 100, none), ("Colima", 100, none)]) }

test "a claim that was tied before its numbers came has to be tied again" {
  is_saved_first = each(true, false)
  play(() => {
    team = with_spanish_draft(Wording { headline: "Rentas" }, rents_to_come())
    if is_saved_first { team.write(rose_most(none)) }
    team.revise(rents_at(110, 105))
    if not is_saved_first { team.write(rose_most(none)) }

    team.expect_refused(Obstacle.no_direction.message)
    for tab in [team.review_tab(), team.edit_tab()] {
      expect tab.texts(css(".outcome")) == ["Can’t be checked"]
      expect tab.has_text(css(".finding"), "tie it again")
    }

    tie_again(team)
    team.approve()
  })
}

test "so does one that was added to a published story while its numbers were missing" {
  play(() => {
    team = with_spanish_published(about_jaliscos_rise("Subió [[1|10.0]]%"), rents_at(110, 105))
    team.revise(rents_to_come())
    team.write(rose_most(none), "Una aclaración.")
    team.revise(rents_at(110, 105))
    team.expect_refused(Obstacle.no_direction.message)
    tie_again(team)
    team.approve()
  })
}

// What happens to a story between its tying and its approval.
type Meanwhile = nothing | edited_after_revision | saved_during_gap

test "whichever way a row went, its claim is accepted just while it goes the same way" {
  set_time_limit(5m)
  (was, now) = (Number(each(99, 100, 101)), Number(each(98, 100, 102)))
  (is_published, meanwhile) = (each(false, true), each(Meanwhile.all))
  play(() => {
    team = with_spanish_draft(rose_most(none), rents_at(was, 90))
    tie_again(team)
    if is_published { team.approve() }
    team.write(team.file().manuscript.wording, "Una aclaración.")
    if meanwhile is :saved_during_gap {
      team.revise(rents_of([("Jalisco", 100, none), ("Colima", 100, 90)]))
      tie_again(team)
    }

    team.revise(rents_at(now, 90))
    if meanwhile is :edited_after_revision {
      team.write(Wording { ..rose_most(none), headline: "Otro titular" }, "Una aclaración.")
    }

    if (was > 100, was < 100) == (now > 100, now < 100) {
      team.approve()
    } else {
      team.expect_refused(Obstacle.flagged.message)
    }
  })
}

// ## A digit against a figure

fn about_jaliscos_rise(body: Str) -> Wording {
  Wording { headline: "Rentas", body: Body(body), ties: [Tie { ..jaliscos_rise, number: 1 }] }
}

test "a figure with a digit against it is saved, but can't be submitted or approved" {
  body = each("Subió 1[[1|10.0]]%", "Subió [[1|10.0]]5%", "Subió [[1|10.0]][[1|10.0]]%")
  why = "A digit touches the figure “10.0” (tie 1), so readers would see another number."
  play(() => {
    team = with_spanish_draft(about_jaliscos_rise(body), rents_at(110, 105))
    expect team.file().manuscript.wording.body == body
    team.expect_refused(why)
    tab = team.review_tab()
    expect tab.is_visible(why) and team.edit_tab().is_visible(why)
    tab.click("Español")
    expect tab.has_text(css(".alert"), "pegado a la cifra “10.0” (vínculo 1)")
  })
}

test "a figure can be followed by a sign, or by its thousands" {
  (story, numbers) = each(
    (about_jaliscos_rise("Subió [[1|10.0]]%"), rents_at(110, 105)),
    (
      Wording {
        headline: "Rentas",
        body: "Unas [[1|41]],000",
        ties: [Tie { ..all_rents, number: 1 }],
      },
      rents_at(41_000, 200),
    ),
  )

  play(() => with_spanish_draft(story, numbers).approve())
}

// ## Other rewording

const worried = "La renta subió [[1|10.0]]%. Los inquilinos están preocupados."

const about_the_figure = "Una versión anterior decía: “La renta subió 10.0%”. Con los datos revisados, la cifra es 12.0%, no 10.0%."

test "a drafted note says so if the correction changes more than the sentence that it quotes" {
  (was, now, has_line) = each(
    ("subió", "subió", false),
    ("subió", "aumentó", false),
    ("preocupados", "encantados", true),
    ("preocupados.", "preocupados. Nadie se muda.", true),
    ("Rentas", "Alquileres", true),
  )

  play(() => {
    team = with_spanish_published(about_jaliscos_rise(worried), rents_at(110, 105))
    team.revise(rents_at(112, 105))
    draft = team.file().manuscript.wording
    team.write(Wording {
      ..draft,
      headline: Headline(draft.headline.replace(was, now)),
      body: Body(draft.body.replace(was, now)),
    })

    team.approve()
    line = if has_line { "\n\nTambién se hicieron otros cambios al texto." } else { "" }
    expect team.notes_read() == ["{about_the_figure}{line}"]
  })
}

test "that line is never a note by itself, and isn't added to a person's" {
  play(() => {
    team = with_spanish_published(about_jaliscos_rise(worried), rents_at(110, 105))
    is_revised = each(false, true)
    if is_revised { team.revise(rents_at(112, 105)) }
    delighted =
      about_jaliscos_rise(team.file().manuscript.wording.body.replace("preocupados", "encantados"))
    team.write(delighted)
    if not is_revised { team.expect_refused(Obstacle.no_note.message) }

    team.write(delighted, "Estaban encantados.")
    team.approve()
    expect team.notes_read() == ["Estaban encantados."]
  })
}

// ## A new byline or source line

fn rename(team: Cast, name: Str) {
  _ = team.ana.send(Server.account.rename(Edit.of(UserName(team.file().author), UserName(name))))
}

test "the editor and then readers are shown a correction's new byline and source beside the old" {
  play(() => {
    team = with_spanish_draft(about_jaliscos_rise(worried), rents_at(110, 105))
    rename(team, "Ana")
    team.approve()
    team.revise(Sheet { ..rents_at(112, 105), source: "SHF" })
    rename(team, "Beto Ruiz")

    changes: List<Text> = ["Byline: was Ana, now Beto Ruiz", "Source: was INEGI, now SHF"]
    expect team.review_tab().texts(css(".credit-change")) == changes
    team.approve()
    tab = open_tab("/stories/{team.story_id}")
    expect tab.texts(css(".timeline .credit-change")) == changes
    tab.click("Español")
    expect tab.texts(css(".credit-change"))
      == ["Firma: antes Ana, ahora Beto Ruiz", "Fuente: antes INEGI, ahora SHF"]
  })
}

// The byline, the table's title and the source each have one of two names, so they often go back.
data Round { has_second_name: [Bool; 3], is_correction: Bool }

test "each correction shows just the credits that differ from those that readers had" (
  rounds: [Round; 3],
) {
  set_time_limit(5m)
  play(() => {
    team = with_spanish_published(about_jaliscos_rise(worried), rents_at(110, 105))
    var shown: List<Text> = ["ana", "Rents", "INEGI"], history = List<List<Text>>()
    for at, round in rounds {
      names = round.has_second_name.map(it => Text(if it { "Dos" } else { "Uno" }))
      rename(team, names[0])
      team.revise(Sheet { ..rents_at(110, 105), title: Title(names[1]), source: Title(names[2]) })

      // With no note, a tie's new number is approved without readers seeing any of it.
      var story = about_jaliscos_rise(worried.replace("[[1", "[[{at + 2}"))
      story.ties[0].number = ties.TieNumber(at + 2)
      team.write(story, if round.is_correction { "Una aclaración." } else { "" })

      var changes = List<Text>()
      if round.is_correction {
        for part, label in ["Byline", "Table’s title", "Source"] {
          if names[part] != shown[part] {
            changes.push("{label}: was {shown[part]}, now {names[part]}")
          }
        }

        shown = names
        history.insert(0, changes)
      }

      expect team.review_tab().texts(css(".credit-change")) == changes
      team.approve()
    }

    tab = open_tab("/stories/{team.story_id}")
    for at, changes in history {
      expect tab.texts(css(".timeline > li:nth-child({at + 1}) .credit-change")) == changes
    }
  })
}
