import ./corrections { corrected }
import ./pairings { row_pairing }
import ./sheet { Name, rents, rents_of }
import ./ties { all_rents, fastest, jaliscos_rise, Tie }
import ./wording { Body, Headline, rents_story }

fn file_of(published: Wording, draft: Wording, earlier: Sheet, latest: Sheet) -> StoryFile {
  StoryFile {
    id: "story",
    author: "Ana",
    language: :english,
    table_id: "rents",
    revision: 2,
    sheet: latest,
    published: Published {
      edition: 1,
      wording: published,
      credits: Credits { byline: "Ana", table_title: earlier.title, source: earlier.source },
      approver: "Elena",
      sheet: earlier,
    },
    manuscript: Manuscript { wording: draft },
    stage: :submitted,
    note_revision: 2,
    may_edit: true,
    may_approve: true,
  }
}

const states: List<Name> = ["Jalisco", "México", "Ciudad de México"]

// The editor's form merges two versions part by part.
test "of any mix of a story and its correction, only the one with the new leader can be approved" {
  (was, now) = (each(states), each(states))
  if was == now { return }

  (earlier, latest) = (rents_of([(was, 1, 3), (now, 1, 2)]), rents_of([(was, 1, 3), (now, 1, 4)]))
  story = Wording {
    headline: Headline("[[1|{was} led]]"),
    body: Body("Rents rose [[1|most in {was}]]."),
    ties: [Tie { ..fastest, kind: :highest(was) }],
  }

  draft = corrected(story, earlier, latest)
  mix = Wording {
    headline: each(story.headline, draft.headline),
    body: each(story.body, draft.body),
    ties: each(story.ties, draft.ties),
  }

  expect (file_of(story, mix, earlier, latest).obstacle() is none) == (mix == draft)
}

test "the old leader's name is refused too if the lead was lost in a fall" {
  earlier = rents_of([("Yucatán", 9, 12), ("Jalisco", 9, 10)])
  latest = rents_of([("Yucatán", 9, 7), ("Jalisco", 9, 8)])
  story = Wording { headline: "Rents", body: "[[1|Yucatán led]].", ties: [fastest] }
  draft = Wording {
    ..story,
    ties: [Tie { ..fastest, kind: :highest("Jalisco"), direction: :fall }],
  }

  expect file_of(story, draft, earlier, latest).obstacle() == :old_leader
}

test "the old leader's earlier name is refused too, unless the new one is named in some way" {
  (words, is_refused) = each(("Yucatán led", true), ("Jalisco beat Yucatán", false))
  lineage = Lineage { pairings: [row_pairing("Yucatán", "East"), row_pairing("Jalisco", "West")] }
  story = Wording { headline: "Rents", body: "[[1|Yucatán led]].", ties: [fastest] }.following(
    lineage.pairings
  )
  var draft = Wording { ..story, body: Body("[[1|{words}]].") }
  draft.ties[0].kind = :highest("West")
  file = file_of(story, draft, rents(), rents_of([("East", 9, 10), ("West", 9, 12)]))
  expect (StoryFile { ..file, lineage }.obstacle() == :old_leader) == is_refused
}

// What may be typed beside a figure, and whether readers see a digit at its start and at its end.
table Neighbor      | typed: Str                        | starts_with_digit: Bool | ends_in_digit: Bool {
  nothing           | ""                                | false                   | false
  letter            | "ñ"                               | false                   | false
  digit             | "1"                               | true                    | true
  wide_digit        | "１"                              | true                    | true
  thousands         | ",000"                            | false                   | true
  spaced            | "5\u{a0}"                         | true                    | false
  on_own_line       | "\n5\n"                           | false                   | false
  invisible         | "\u{200b}"                        | false                   | false
  behind_invisibles | "\u{200b}\u{ad}5\u{2060}\u{feff}" | true                    | true
  figure            | "[[3|41]]"                        | true                    | true
  claim_with_year   | "[[1|led in 2026]]"               | false                   | true
  claim_by_digits   | "[[1|led]]5[[1|led]]"             | false                   | false
}

test "a true story is refused just when readers would see a digit against a figure" {
  (before, figure, after) = (each(Neighbor.all), each("[[2|10.0]]", "[[3|41]]"), each(Neighbor.all))
  text = "{before.typed}{figure}{after.typed}"
  ties: List<Tie> = [fastest, jaliscos_rise, all_rents]
  story = each(
    Wording { headline: Headline(text), body: "2026", ties },
    Wording { headline: "2026", body: Body(text), ties },
  )

  var file = file_of(Wording { headline: "Rents" }, story, rents(), rents())
  file.manuscript.note = "Rewritten."
  if each(true, false) { file.published = none }
  expect (file.obstacle() is not none) == (before.ends_in_digit or after.starts_with_digit)
}

test "a story that's already published with a digit against a figure needs rewording" {
  story = Wording { headline: "Rents", body: "Up 1[[2|10.0]]%", ties: [jaliscos_rise] }
  expect file_of(story, story, rents(), rents()).status() is :needs_rewording
}

// ## Routine corrections

fn as_drafted(published: Wording, earlier: Sheet, latest: Sheet) -> StoryFile {
  draft = corrected(published, earlier, latest)
  StoryFile { ..file_of(published, draft, earlier, latest), stage: none }
}

test "a correction is routine only if figures are all that's flagged, and each could be mended" {
  (latest, is_routine) = each(
    (rents(jalisco: 11_100), true),
    (rents(), false),
    (rents(jalisco: 11_001), false),  // harmless
    (rents(jalisco: 12_000), false),  // a new leader too
    (rents(jalisco: 11_250), false),  // a tie for highest too
    (rents(jalisco: 9_000), false),   // a rise that's now a fall
    (rents(11_100, none), false),
    (
      rents_of([("Jalisco", 10_000, 11_100), ("Yucatán", 8_000, 9_000), ("Sur", 20_000, 21_000)]),
      false,
    ),
  )

  expect as_drafted(rents_story(), rents(), latest).is_routine() == is_routine
}

test "nor is it routine once a person has had it, or if it changes the byline or the source line" {
  var file = as_drafted(rents_story(), rents(), rents(jalisco: 11_100))
  match each(0..5) {
    0 => file.stage = each(Stage.writing, Stage.submitted, Stage.returned("Why?"))
    1 => file.author = "The Editors"
    2 => file.sheet.title = "Guesses"
    3 => file.sheet.source = "A rumor"
    else => file.published = none
  }

  expect not file.is_routine()
}

test "nor if a digit touches its figure" {
  story = Wording { headline: "Rents", body: "Up 1[[2|10.0]]%", ties: [jaliscos_rise] }
  expect not as_drafted(story, rents(), rents(jalisco: 11_100)).is_routine()
}
