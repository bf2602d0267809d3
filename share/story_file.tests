import ./comparison { unpaired }
import ./corrections { corrected }
import ./measures { Measure }
import ./pairings { Pairing, row_pairing }
import ./sheet { Name, rents, rents_of, Row }
import ./ties { all_rents, fastest, jaliscos_rise, Tie }
import ./wording { Body, Headline, rents_story }

fn file_of(published: Wording, draft: Wording, earlier: Sheet, latest: Sheet) -> StoryFile {
  StoryFile {
    id: "story",
    author: "Ana",
    language: :english,
    table_id: "rents",
    revision: 2,
    sheet: latest,
    published: Published {
      edition: 1,
      wording: published,
      credits: Credits { byline: "Ana", table_title: earlier.title, source: earlier.source },
      approver: "Elena",
      sheet: earlier,
    },
    lineage: Lineage {},
    manuscript: Manuscript { wording: draft },
    stage: :submitted,
    note_revision: 2,
    may_edit: true,
    may_approve: true,
  }
}

const states: List<Name> = ["Jalisco", "México", "Ciudad de México"]

// The editor's form merges two versions part by part.
test "of any mix of a story and its correction, only the one with the new leader can be approved" {
  (was, now) = (each(states), each(states))
  if was == now { return }

  (earlier, latest) = (rents_of([(was, 1, 3), (now, 1, 2)]), rents_of([(was, 1, 3), (now, 1, 4)]))
  story = Wording {
    headline: Headline("[[1|{was} led]]"),
    body: Body("Rents rose [[1|most in {was}]]."),
    ties: [Tie { ..fastest, kind: :highest(was) }],
  }

  draft = Wording {
    headline: Headline("[[1|{now} led]]"),
    body: Body("Rents rose [[1|most in {now}]]."),
    ties: [Tie { ..fastest, kind: :highest(now) }],
  }

  expect corrected(story, unpaired(earlier, latest)) == if was == "México" { story } else { draft }
  mix = Wording {
    headline: each(story.headline, draft.headline),
    body: each(story.body, draft.body),
    ties: each(story.ties, draft.ties),
  }

  expect (file_of(story, mix, earlier, latest).obstacle() is none) == (mix == draft)
}

test "the old leader's name is refused if the lead was lost in a fall" {
  earlier = rents_of([("Yucatán", 9, 12), ("Jalisco", 9, 10)])
  latest = rents_of([("Yucatán", 9, 7), ("Jalisco", 9, 8)])
  story = Wording { headline: "Rents", body: "[[1|Yucatán led]].", ties: [fastest] }
  draft = Wording {
    ..story,
    ties: [Tie { ..fastest, kind: :highest("Jalisco"), direction: :fall }],
  }

  expect file_of(story, draft, earlier, latest).obstacle() == :wrong_leader
}

test "the old leader's earlier name is refused, unless the new one is named in some way" {
  (words, is_refused) = each(("Yucatán led", true), ("Jalisco beat Yucatán", false))
  lineage = Lineage { pairings: [row_pairing("Yucatán", "East"), row_pairing("Jalisco", "West")] }
  story = Wording { headline: "Rents", body: "[[1|Yucatán led]].", ties: [fastest] }.following(
    lineage.pairings
  )
  var draft = Wording { ..story, body: Body("[[1|{words}]].") }
  draft.ties[0].kind = :highest("West")
  file = file_of(story, draft, rents(), rents_of([("East", 9, 10), ("West", 9, 12)]))
  expect (StoryFile { ..file, lineage }.obstacle() == :wrong_leader) == is_refused
}

// ## Any move of a claim's tie

// The story was approved with the first three, and Coahuila led in both columns.
const zones: List<Name> = ["Coahuila", "Jalisco", "Sonora", "Colima"]

type Zone = Size where it < 4

table Fate         | is_ordinary: Bool | is_paired: Bool {
  kept             | true              | false
  in_capitals      | true              | false
  renamed          | true              | true
  gone             | false             | false
  renamed_and_gone | false             | true
  summary          | false             | false
}

table Column | title: Str {
  same       | "Rentas"
  respelled  | "RENTAS"
  another    | "Viviendas"
}

// Each Bool says whether the words have that zone's first name.
type Rewrite = tie_changed | tied_afresh | reworded([Bool; 4])

fn name_after(fate: Fate, zone: Zone) -> Name {
  if fate.is_paired { return Name("Zona {zone}") }
  if fate is :in_capitals { Name(zones[zone].upper_ascii()) } else { zones[zone] }
}

fn claim_naming(named: [Bool], tie: Tie) -> Wording {
  names = List.filled_by(4, at => if named[at] { Text(zones[at]) } else { "nadie" })
  Wording { headline: "Rents", body: Body("[[{tie.number}|Gana {names.join(", ")}]]"), ties: [tie] }
}

test "a claim that names only rivals is refused just when it moves to another row, or from a flag" (
  fates: [Fate; 4],
  leader: Zone,
  was_named: [Bool; 4],
  rewrite: Rewrite,
) {
  (row, column) = (Zone(each(0..4)), each(Column.all))
  if not fates[row].is_ordinary or not fates[leader].is_ordinary { return }
  if column is not :another and row != leader { return }

  // `row` is now the highest in “Viviendas”, and `leader` in “Rentas”.
  var rows = List<Row>(), made = List<Pairing>()
  for zone, fate in fates {
    name = name_after(fate, Zone(zone))
    if fate.is_paired and zone < 3 { made.push(row_pairing(zones[zone], name)) }
    if fate is :gone | :renamed_and_gone { continue }
    cells: List<sheet.Number?> = [
      if zone == row { 2 } else { 1 },
      if zone == leader { 2 } else { 1 },
    ]
    rows.push(Row {
      name: if zone < 3 { name } else { zones[3] },
      cells,
      is_summary: fate is :summary,
    })
  }

  var earlier = rents_of([(zones[0], 2, 2), (zones[1], 1, 1), (zones[2], 1, 1)])
  earlier.columns = ["Viviendas", "Rentas"]
  was = Tie { number: 1, measure: Measure { column: "Rentas" }, kind: :highest(zones[0]) }
  now = Tie {
    number: if rewrite is :tied_afresh { 2 } else { 1 },
    measure: Measure { column: Name(column.title) },
    kind: :highest(if row < 3 { name_after(fates[row], row) } else { zones[3] }),
    naming: ties.Naming { followed: made.size },
  }

  named = if rewrite is :reworded(new) { new } else { was_named }
  story = claim_naming(was_named, was).following(made)
  var file = file_of(story, claim_naming(named, now), earlier, Sheet { ..earlier, rows })
  (file.lineage, file.manuscript.note) = (Lineage { pairings: made }, "A clarification.")

  names_a_rival = [0, 1, 2, 3].any(zone => {
    zone != row and named[zone] and (fates[zone].is_ordinary or (zone < 3 and row < 3))
  })

  is_flagged = leader != 0 or fates[..3].any(fate => not fate.is_ordinary)
  is_moved = row != 0 or (is_flagged and column is :another)
  is_refused = names_a_rival and not named[row] and is_moved
  expect file.obstacle() == if is_refused { some(Obstacle.wrong_leader) } else { none }
}

test "a claim can't pass for another that was published with its new row, and has been deleted" {
  (earlier, latest) = (
    rents_of([("Coahuila", 1, 2), ("Jalisco", 2, 1)]),
    rents_of([("Coahuila", 1, 2), ("Jalisco", 2, 3)]),
  )

  first = Tie { number: 1, measure: Measure { column: "2026" }, kind: :highest("Coahuila") }
  second = Tie { number: 2, measure: Measure { column: "2025" }, kind: :highest("Jalisco") }
  story = Wording {
    headline: "Rents",
    body: "[[1|Coahuila leads]]. [[2|Jalisco led]].",
    ties: [first, second],
  }

  (body, tie) = each(
    (Body("[[1|Coahuila is first]]."), Tie { ..second, number: 1 }),
    (Body("Now [[2|Coahuila leads]]."), second),
  )

  expect file_of(story, Wording { ..story, body, ties: [tie] }, earlier, latest).obstacle()
    == :wrong_leader
}

test "a claim that's left alone isn't refused because another with its words is deleted" {
  dearest = Tie { number: 2, measure: measures.rent, kind: :highest("Nuevo León") }
  kept: Body = "Yucatán [[1|beat Jalisco]]."
  story = Wording {
    headline: "Rents",
    body: Body("{kept} In price, Nuevo León [[2|beat Jalisco]]."),
    ties: [fastest, dearest],
  }

  var file = file_of(story, Wording { ..story, body: kept, ties: [fastest] }, rents(), rents())
  file.manuscript.note = "Shortened."
  expect file.obstacle() is none
}

test "a claim that's added in a correction can't name only rivals" {
  (words, obstacle) =
    each(("Jalisco led", some(Obstacle.wrong_leader)), ("Yucatán beat Jalisco", none))
  draft = Wording { headline: "Rents", body: Body("[[1|{words}]]."), ties: [fastest] }
  var file = file_of(Wording { headline: "Rents", body: "Text." }, draft, rents(), rents())
  file.manuscript.note = "A claim was added."
  expect file.obstacle() == obstacle
}

test "a rival that has left keeps its earlier names, though another has taken its last one" {
  made: List<Pairing> = [row_pairing("Yucatán", "East"), row_pairing("Nuevo León", "East")]
  story = Wording { headline: "Rents", body: "[[1|Yucatán led]].", ties: [fastest] }.following(made)
  draft = Wording { ..story, ties: [Tie { ..fastest, kind: :highest("Jalisco") }] }
  file = file_of(story, draft, rents(), rents_of([("East", 9, 10), ("Jalisco", 9, 12)]))
  expect StoryFile { ..file, lineage: Lineage { pairings: made } }.obstacle() == :wrong_leader
}

test "a longer name still hides a shorter one once its row has left" {
  (was, now, other, is_refused) = each(
    ("Baja California Sur", "Baja California", "Baja California", true),
    ("Estado de México", "Edomex", "México", false),
  )

  earlier = rents_of([(Name(was), 1, 3), (Name(other), 1, 2)])
  var latest = rents_of([(Name(now), 1, 3)])
  if now != other { latest.rows.push(earlier.rows[1]) }
  story = Wording {
    headline: "Rents",
    body: Body("[[1|{was} led]]."),
    ties: [Tie { ..fastest, kind: :highest(Name(was)) }],
  }

  draft = Wording { ..story, ties: [Tie { ..fastest, kind: :highest(Name(now)) }] }
  expect (file_of(story, draft, earlier, latest).obstacle() == :wrong_leader) == is_refused
}

// ## Digits

// What may be typed beside a figure, and whether readers see a digit at its start and at its end.
table Neighbor      | typed: Str                        | starts_with_digit: Bool | ends_in_digit: Bool {
  nothing           | ""                                | false                   | false
  letter            | "ñ"                               | false                   | false
  digit             | "1"                               | true                    | true
  wide_digit        | "１"                              | true                    | true
  thousands         | ",000"                            | false                   | true
  spaced            | "5\u{a0}"                         | true                    | false
  on_own_line       | "\n5\n"                           | false                   | false
  invisible         | "\u{200b}"                        | false                   | false
  behind_invisibles | "\u{200b}\u{ad}5\u{2060}\u{feff}" | true                    | true
  figure            | "[[3|41]]"                        | true                    | true
  claim_with_year   | "[[1|led in 2026]]"               | false                   | true
  claim_by_digits   | "[[1|led]]5[[1|led]]"             | false                   | false
}

test "a true story is refused just when readers would see a digit against a figure" {
  (before, figure, after) = (each(Neighbor.all), each("[[2|10.0]]", "[[3|41]]"), each(Neighbor.all))
  text = "{before.typed}{figure}{after.typed}"
  ties: List<Tie> = [fastest, jaliscos_rise, all_rents]
  story = each(
    Wording { headline: Headline(text), body: "2026", ties },
    Wording { headline: "2026", body: Body(text), ties },
  )

  var file = file_of(Wording { headline: "Rents" }, story, rents(), rents())
  file.manuscript.note = "Rewritten."
  if each(true, false) { file.published = none }
  expect (file.obstacle() is not none) == (before.ends_in_digit or after.starts_with_digit)
}

test "a story that's already published with a digit against a figure needs rewording" {
  story = Wording { headline: "Rents", body: "Up 1[[2|10.0]]%", ties: [jaliscos_rise] }
  expect file_of(story, story, rents(), rents()).status() is :needs_rewording
}

// ## Routine corrections

fn as_drafted(published: Wording, earlier: Sheet, latest: Sheet) -> StoryFile {
  draft = corrected(published, unpaired(earlier, latest))
  StoryFile { ..file_of(published, draft, earlier, latest), stage: none }
}

test "a correction is routine only if figures are all that's flagged, and each could be mended" {
  (latest, is_routine) = each(
    (rents(jalisco: 11_100), true),
    (rents(), false),
    (rents(jalisco: 11_001), false),  // harmless
    (rents(jalisco: 12_000), false),  // a new leader too
    (rents(jalisco: 11_250), false),  // a tie for highest too
    (rents(jalisco: 9_000), false),   // a rise that's now a fall
    (rents(11_100, none), false),
    (
      rents_of([("Jalisco", 10_000, 11_100), ("Yucatán", 8_000, 9_000), ("Sur", 20_000, 21_000)]),
      false,
    ),
  )

  expect as_drafted(rents_story(), rents(), latest).is_routine() == is_routine
}

test "a correction isn't routine once a person has had it, or if it changes the credits" {
  var file = as_drafted(rents_story(), rents(), rents(jalisco: 11_100))
  match each(0..5) {
    0 => file.stage = each(Stage.writing, Stage.submitted, Stage.returned("Why?"))
    1 => file.author = "The Editors"
    2 => file.sheet.title = "Guesses"
    3 => file.sheet.source = "A rumor"
    else => file.published = none
  }

  expect not file.is_routine()
}

test "a total that has gained a row stops a correction being routine just if its figure changes" {
  (added, is_routine) = each((sheet.Number(5_000), false), (sheet.Number(1), true))
  var earlier = rents(), latest = rents(jalisco: 11_100)
  latest.rows.push(Row { name: "Otros", cells: [added, added] })
  if each(false, true) {
    earlier = sheet.with_summary(earlier, "Otros", [added, added])
  }

  file = as_drafted(rents_story(), earlier, latest)
  expect file.is_routine() == is_routine
  expect file.newly_counted(file.findings()) == if is_routine { [] } else { ["Otros"] }
}

test "a correction isn't routine if a digit touches its figure" {
  story = Wording { headline: "Rents", body: "Up 1[[2|10.0]]%", ties: [jaliscos_rise] }
  expect not as_drafted(story, rents(), rents(jalisco: 11_100)).is_routine()
}
