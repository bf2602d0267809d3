// Scenes in which a claim was tied to a rise, and its row may no longer rise.
import test_tabs { css }
import server/scenarios
import ../share/measures { Direction, rise }
import ../share/sheet { Number, rents_at, rents_of, Sheet }
import ../share/story_file { Obstacle }
import ../share/ties { Tie }
import ../share/wording { about_jaliscos_rise, Wording }
import ./cast { Cast, with_spanish_draft, with_spanish_published }
import ./main { play }

with scenarios, test_tabs

fn rose_most(direction: Direction? = :rise) -> Wording {
  Wording {
    headline: "Rentas",
    body: "[[1|Las rentas subieron más en Jalisco]].",
    ties: [Tie { number: 1, measure: rise, kind: :highest("Jalisco"), direction }],
  }
}

test "a claim that was tied to a rise can't be published while its row falls" {
  play(() => {
    team = with_spanish_draft(rose_most(), rents_at(110, 105))
    team.revise(rents_at(99, 95))
    team.expect_refused(Obstacle.flagged.message)
    tab = team.edit_tab()
    expect tab.texts(css(".outcome")) == ["Overturned claim"]
    expect tab.texts(css(".finding small"))
      == ["Jalisco is highest · % change from 2025 to 2026 · as a rise"]
    expect tab.is_visible("It now shows a fall.")

    team.revise(rents_at(101, 95))
    team.approve()
  })
}

test "a published rise that has become a fall is approved only once it's tied again" {
  play(() => {
    team = with_spanish_published(rose_most(), rents_at(110, 105))
    team.revise(rents_at(99, 95))
    team.expect_refused(Obstacle.flagged.message)

    tab = team.edit_tab()
    tab.type("Story", "[[1|Las rentas bajaron menos en Jalisco]].")
    expect tab.texts(css(".outcome")) == ["Overturned claim"]
    for button in ["Change tie 1", "Tie"] { tab.click(button) }

    expect tab.texts(css(".outcome")) == ["Matches"]
    tab.click("Save the draft")
    expect team.review_tab().texts(css(".alert")) == [
      "“Las rentas bajaron menos en Jalisco” would be tied to: Jalisco is highest · % change from 2025 to 2026 · as a fall. Check that the rest of the story still fits.",
    ]

    team.approve()
    expect team.notes_read() == [
      "Una versión anterior decía: “Las rentas subieron más en Jalisco”. Con los datos revisados, Jalisco registra una baja, no un alza.",
    ]
  })
}

fn tie_again(team: Cast) {
  tab = team.edit_tab()
  for button in ["Change tie 1", "Tie", "Save the draft"] { tab.click(button) }
}

fn rents_to_come() -> Sheet { rents_of([("Jalisco", 100, none), ("Colima", 100, none)]) }

test "a claim that was tied before its numbers came has to be tied again" {
  is_saved_first = each(true, false)
  play(() => {
    team = with_spanish_draft(Wording { headline: "Rentas" }, rents_to_come())
    if is_saved_first { team.write(rose_most(none)) }
    team.revise(rents_at(110, 105))
    if not is_saved_first { team.write(rose_most(none)) }

    team.expect_refused(Obstacle.no_direction.message)
    for tab in [team.review_tab(), team.edit_tab()] {
      expect tab.texts(css(".outcome")) == ["Can’t be checked"]
      expect tab.has_text(css(".finding"), "tie it again")
    }

    tie_again(team)
    team.approve()
  })
}

test "a claim that was added to a published story during a gap has to be tied again" {
  play(() => {
    team = with_spanish_published(about_jaliscos_rise("Subió [[1|10.0]]%"), rents_at(110, 105))
    team.revise(rents_to_come())
    team.write(rose_most(none), "Una aclaración.")
    team.revise(rents_at(110, 105))
    team.expect_refused(Obstacle.no_direction.message)
    tie_again(team)
    team.approve()
  })
}

// What happens to a story between its tying and its approval.
type Meanwhile = nothing | edited_after_revision | saved_during_gap

test "whichever way a row went, its claim is accepted just while it goes the same way" {
  set_time_limit(5m)
  (was, now) = (Number(each(99, 100, 101)), Number(each(98, 100, 102)))
  (is_published, meanwhile) = (each(false, true), each(Meanwhile.all))
  play(() => {
    team = with_spanish_draft(rose_most(none), rents_at(was, 90))
    tie_again(team)
    if is_published { team.approve() }
    team.write(team.file().manuscript.wording, "Una aclaración.")
    if meanwhile is :saved_during_gap {
      team.revise(rents_of([("Jalisco", 100, none), ("Colima", 100, 90)]))
      tie_again(team)
    }

    team.revise(rents_at(now, 90))
    if meanwhile is :edited_after_revision {
      team.write(Wording { ..rose_most(none), headline: "Otro titular" }, "Una aclaración.")
    }

    if (was > 100, was < 100) == (now > 100, now < 100) {
      team.approve()
    } else {
      team.expect_refused(Obstacle.flagged.message)
    }
  })
}
