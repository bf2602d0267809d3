import ./comparison { unpaired }
import ./marks { Piece }
import ./measures { Measure, rent, rise }
import ./notes
import ./pairings { column_pairing, Lineage, row_pairing }
import ./rounding { Rounding }
import ./sheet { homes_of, Name, Number, rents, rents_of, Sheet }
import ./ties { fastest, Kind, TieNumber }
import ./wording { Body, Headline, rents_story }

test "changed figures and a new leader are written in" {
  revised = rents(jalisco: 12_000)
  draft = corrected(rents_story(), unpaired(rents(), revised))
  expect draft.article().headline == "Rents rose fastest in Jalisco"
  expect draft.article().paragraphs == [
    "In Jalisco they rose 20.0%. Tenants are worried.",
    "One flat in each state costs 42 thousand pesos.",
  ]
  expect draft.is_true_of(revised)
}

test "a tie for highest, a missing number and a turned sign are left for a person" {
  revised = each(rents(yucatan: 8_800), rents(jalisco: none), rents(9_990, 10_010))
  expect corrected(rents_story(), unpaired(rents(), revised)) == rents_story()
  expect not rents_story().is_true_of(revised)
}

test "once every rent has fallen, no state's rose fastest" {
  (jalisco, yucatan) = each((90, 99), (99, 90))
  fallen = rents_of([
    ("Jalisco", 100, Number(jalisco)),
    ("Yucatán", 100, Number(yucatan)),
    ("Nuevo León", 100, 80),
  ])
  expect rents_story().findings(unpaired(rents(), fallen))[0].outcome is :overturned
  expect corrected(rents_story(), unpaired(rents(), fallen)).headline == rents_story().headline
}

test "a new leader is drafted only from the rise that the claim was tied to" {
  latest = rents(jalisco: 12_000, yucatan: 7_000)
  (direction, earlier) = (each(measures.Direction.all), each(rents(), latest))
  story = Wording { headline: "[[1|Yucatán led]]", ties: [Tie { ..fastest, direction }] }
  expect corrected(story, unpaired(earlier, latest)).headline
    == if direction is :rise { "[[1|Jalisco led]]" } else { "[[1|Yucatán led]]" }
}

test "a claim isn't moved unless every use of it plainly names the old leader" {
  words = each("fastest there", "Yucatán, yes, Yucatán", "Yucatánville", "Yucatán beat Jalisco")
  story = Wording { ..rents_story(), body: "[[1|{words}]]" }
  expect corrected(story, unpaired(rents(), rents(jalisco: 12_000))) == story
}

test "a state's name is told from a longer one that has it" {
  (short, long) = (Name("Baja California"), Name("Baja California Sur"))
  numbers = rents_of([(short, 1, 2), (long, 1, 3), ("Sonora", 1, 4)])
  (row, expected) = each((short, "[[1|Baja California Sur led]]"), (long, "[[1|Sonora led]]"))
  story = Wording {
    headline: "[[1|Baja California Sur led]]",
    ties: [Tie { ..fastest, kind: :highest(row) }],
  }

  expect corrected(story, unpaired(numbers, numbers)).headline == expected
}

test "a new leader isn't given the old leader's figure" {
  its_rise = Tie {
    number: 2,
    measure: rise,
    kind: :value("Yucatán"),
    rounding: Rounding { places: 1 },
  }

  story = Wording { headline: "[[1|Yucatán leads]], up [[2|12.5]]%", ties: [fastest, its_rise] }
  expect corrected(story, unpaired(rents(), rents(jalisco: 12_000))) == story
}

test "a new leader isn't given a figure of the old leader's that was never tied" {
  story = Wording { headline: "[[1|Yucatán leads, up 12.5%]]", ties: [fastest] }
  expect corrected(story, unpaired(rents(), rents(jalisco: 12_000))).headline == story.headline
}

// What else a story may say near its claim, and whether that's only true of the same leader.
table Remark     | pattern: Str                                      | needs_old_leader: Bool {
  own_figure     | "[[1|NAME led, up 12.5%]]"                        | true
  untied_figure  | "[[1|NAME led]]. Its rents are 9,000"             | true
  tied_figure    | "[[1|NAME led]]. Its rents are [[2|9,000]]"       | true
  nameless_claim | "[[1|NAME led]], and [[3|is dearest]]"            | true
  inside_a_word  | "[[1|NAME led]], and [[3|OLDville is dearest]]"   | true
  rival          | "[[1|NAME beat RIVAL]]"                           | true
  years          | "[[1|NAME led in 2025-2026]], says a 2027 survey" | false
  count_of_rows  | "Of the 3 states, [[1|NAME led]]"                 | false
  total          | "[[1|NAME led]]. They add up to [[4|9,002]]"      | false
  named_claim    | "[[1|NAME led]], and [[3|OLD is dearest]]"        | false
  next_paragraph | "[[1|NAME led]]\nOLD [[3|is dearest]], at [[2|9,000]], up 12.5%" | false
}

test "a new leader is drafted just when it takes over nothing else that's said of the old one" {
  names = State.all.filter(state => state.is_safe_to_draft).map(state => Name(state.title))
  (remark, was, now) = (each(Remark.all), each(names), each(names))
  if was == now { return }

  earlier = rents_of([(was, 8_000, 9_000), (now, 1, 1), ("Tabasco", 1, 1)])
  revised = rents_of([(was, 8_000, 9_000), (now, 0.5, 1), ("Tabasco", 1, 1)])
  pattern = remark.pattern.replace("OLD", was).replace("RIVAL", now)
  story = Wording {
    headline: "Rents",
    body: Body(pattern.replace("NAME", was)),
    ties: [
      Tie { number: 1, measure: rise, kind: :highest(was) },
      Tie { number: 2, measure: rent, kind: :value(was) },
      Tie { number: 3, measure: rent, kind: :highest(was) },
      Tie { number: 4, measure: rent, kind: :total },
    ],
  }

  expect story.is_true_of(earlier)
  expect corrected(story, unpaired(earlier, revised)).body
    == pattern.replace("NAME", if remark.needs_old_leader { was } else { now })
}

test "a new leader's name isn't written in if it would break out of its mark" {
  var revised = rents(jalisco: 12_000)
  revised.rows[0].name = each("Puebla [1]", "Nuevo\nLeón", "Oaxaca]], they say [[1|here")
  story = Wording { headline: rents_story().headline, ties: [fastest] }
  expect corrected(story, unpaired(rents(), revised)) == story
}

test "earlier names and a new summary don't stop a new leader from being drafted" {
  earlier = homes_of([("Zona 7", 2), ("Sur", 1)], column: "Trimestre 3")
  latest = homes_of([("Total", 5), ("Norte", 2), ("Sur", 3)], ["Total"], "Verano")
  lineage = Lineage {
    pairings: [row_pairing("Zona 7", "Norte"), column_pairing("Trimestre 3", "Verano")],
  }

  story = Wording {
    headline: "De 2 zonas, [[1|Zona 7 aporta más al total]] en el trimestre 3",
    ties: [Tie { number: 1, measure: Measure { column: "Trimestre 3" }, kind: :highest("Zona 7") }],
  }.following(lineage.pairings)

  expect corrected(story, Comparison(earlier, latest, lineage)).headline
    == story.headline.replace("Zona 7", "Sur")
}

test "a claim isn't moved to a new leader that has only taken the name in its words" {
  (earlier, latest) = (homes_of([("México", 2)]), homes_of([("Edomex", 2), ("México", 3)]))
  lineage = Lineage { pairings: [row_pairing("México", "Edomex")] }
  story = Wording {
    headline: "[[1|Gana México]]",
    ties: [Tie { number: 1, measure: Measure { column: "2026 p/" }, kind: :highest("México") }],
  }.following(lineage.pairings)

  expect corrected(story, Comparison(earlier, latest, lineage)) == story
}

// What comes just before the old leader's name, and whether another name can follow it.
table Lead      | text: Str       | suits_any_name: Bool {
  nothing       | ""              | true
  preposition   | "En "           | true
  el            | "El "           | false
  la            | "Hoy, LA "      | false
  los           | "¡Los "         | false
  las           | "“las\u{a0}"    | false
  al            | "Va al  "       | false
  del           | "La renta deL " | false
  the           | "In The "       | false
  ends_like_one | "Para Manuel "  | true
  accented_end  | "Señal "        | true
  pronoun       | "Para él "      | true
  further_back  | "El estado "    | true
}

// What follows the claim, and whether its paragraph then names the new leader.
table Tail       | text: Str                        | names_new_leader: Bool {
  nothing        | "."                              | false
  same_sentence  | ", seguido de NEW."              | true
  next_sentence  | ". Luego, “NEW”."                | true
  earlier_name   | ", seguido de Zona Sur."         | true
  other_spelling | ", seguido de YUCATAN."          | true
  inside_a_word  | ", según NEWópolis."             | false
  longer_name    | ", seguido de Península de NEW." | false
  next_paragraph | ".\nNEW le sigue."               | false
}

test "a new name is drafted just where it needs no grammar, and isn't there already" {
  (lead, tail, is_lead_tied) = (each(Lead.all), each(Tail.all), each(true, false))
  (was, is_the_country) = each(("Coahuila", false), ("Mexico", true), ("Ciudad de México", false))
  earlier = homes_of([(Name(was), 3), ("Yucatán", 2), ("Península de Yucatán", 1)])
  var latest = copy earlier
  latest.rows[1].cells[0] = 4

  opening = if is_lead_tied { "[[1|{lead.text}" } else { "{lead.text}[[1|" }
  pattern = "{opening}NAME encabeza]]{tail.text.replace("NEW", "Yucatán")}"
  story = Wording {
    headline: "Yucatán crece",
    body: Body(pattern.replace("NAME", was)),
    ties: [Tie { number: 1, measure: Measure { column: "2026 p/" }, kind: :highest(Name(was)) }],
  }

  lineage = Lineage { pairings: [row_pairing("Zona Sur", "Yucatán")], approved: 1 }
  is_drafted = lead.suits_any_name and not is_the_country and not tail.names_new_leader
  expect corrected(story, Comparison(earlier, latest, lineage)).body
    == pattern.replace("NAME", if is_drafted { "Yucatán" } else { was })
}

test "it's the name in the words that may mean the country, and not the row's latest one" {
  (was, now, expected) = each(("México", "Edomex", "México"), ("Edomex", "México", "Sur"))
  lineage = Lineage { pairings: [row_pairing(Name(was), Name(now))] }
  story = Wording {
    headline: Headline("[[1|Gana {was}]]"),
    ties: [Tie { number: 1, measure: Measure { column: "2026 p/" }, kind: :highest(Name(was)) }],
  }.following(lineage.pairings)

  latest = homes_of([(Name(now), 2), ("Sur", 3)])
  expect corrected(
    story,
    Comparison(homes_of([(Name(was), 2), ("Sur", 1)]), latest, lineage),
  ).headline == "[[1|Gana {expected}]]"
}

test "a name that's drafted into one claim doesn't stop the next in its paragraph" {
  dearest = Tie { number: 2, measure: rent, kind: :highest("Yucatán") }
  story = Wording {
    headline: "[[1|Yucatán led]], and [[2|Yucatán is dearest]]",
    ties: [fastest, dearest],
  }

  (earlier, latest) =
    (rents_of([("Yucatán", 1, 3), ("Sur", 1, 2)]), rents_of([("Yucatán", 1, 3), ("Sur", 1, 4)]))
  expect corrected(story, unpaired(earlier, latest)).headline
    == "[[1|Sur led]], and [[2|Sur is dearest]]"
}

test "a claim waits if the story named its new leader, though the draft replaces that name" {
  dearest = Tie { number: 2, measure: rent, kind: :highest("Sur") }
  story = Wording {
    headline: "[[1|Yucatán led]], and [[2|Sur is dearest]]",
    ties: [fastest, dearest],
  }

  earlier = rents_of([("Yucatán", 1, 3), ("Sur", 2, 4), ("Norte", 3, 3.5)])
  latest = rents_of([("Yucatán", 1, 3), ("Sur", 1, 4), ("Norte", 3, 5)])
  expect corrected(story, unpaired(earlier, latest)).headline
    == "[[1|Yucatán led]], and [[2|Norte is dearest]]"
  expect_sound_draft(
    Wording { ..story, headline: "[[1|Yucatán led]], and [[2|Sur led]]" },
    earlier,
    latest,
  )
}

type Rent = Int where 7_000 <= it <= 13_000

test "a draft touches only flagged words, and whatever it writes is true" (
  jalisco: Rent?,
  yucatan: Rent?,
) {
  revised = rents(jalisco.map(it => Number(it)), yucatan.map(it => Number(it)))
  (story, draft) = (rents_story(), corrected(rents_story(), unpaired(rents(), revised)))
  expect untied_words(draft) == untied_words(story)

  drafted = draft.statements()
  for at, statement in story.statements() {
    is_touched = drafted[at].words != statement.words or drafted[at].tie != statement.tie
    if is_touched {
      expect statement.check(revised) is not :holds and drafted[at].check(revised) is :holds
    }
  }
}

fn untied_words(story: Wording) -> List<Piece> {
  marks.pieces("{story.headline}{story.body}").filter(piece => piece.tie is none)
}

// ## Any story, and any revision of its table

type Position = Size where it < 3
type Small = Int where -3 <= it <= 9

// One name is inside another, and the later ones have what a mark is made of.
table State       | title: Str                    | is_safe_to_draft: Bool {
  jalisco         | "Jalisco"                     | true
  baja            | "Baja California"             | true
  baja_sur        | "Baja California Sur"         | true
  yucatan         | "Yucatán"                     | true
  with_bar        | "Colima|Sonora"               | true
  with_footnote   | "Puebla [1]"                  | false
  with_line_break | "Nuevo\nLeón"                 | false
  with_mark       | "Oaxaca]], they say [[1|here" | false
}

data DrawnRow { start: Small, end: Small }
type Subject = value(Position) | total | highest
data DrawnTie { subject: Subject, is_change: Bool, rounding: Rounding }

table Phrase | pattern: Str {
  name_last  | "most in NAME"
  name_first | "NAME led"
  no_name    | "it led"
}

table Filler    | words: Str {
  same_sentence | " and "
  new_sentence  | ". "
  new_paragraph | "\n\n"
  in_brackets   | "] año ["
  nothing       | ""
}

data Mention { tie: Position, phrase: Phrase, filler: Filler }

type Change =
  | set(row: Position, is_start: Bool, number: Small)
  | lift(row: Position)
  | blank(row: Position)
  | rename(row: Position, state: State)
  | add_leader(state: State)
  | reorder

fn table_of(rows: [DrawnRow]) -> Sheet {
  rents_of(List.filled_by(rows.size, at => {
    (Name(State.all[at].title), some(Number(rows[at].start + 4)), some(Number(rows[at].end)))
  }))
}

fn revised_by(earlier: Sheet, changes: [Change]) -> Sheet {
  var rows = earlier.rows
  for change in changes {
    match change {
      :set(row, is_start, number) => rows[row].cells[if is_start { 0 } else { 1 }] = Number(number)
      :lift(row) => rows[row].cells[1] = 2_500
      :blank(row) => rows[row].cells[1] = none
      :reorder => rows.reverse()

      // The server refuses a table that has a name twice.
      :rename(_, state) | :add_leader(state) if rows.any(row => row.name == state.title) => {}
      :rename(row, state) => rows[row].name = Name(state.title)
      :add_leader(state) => rows.push(sheet.Row { name: Name(state.title), cells: [1, 5_000] })
    }
  }

  Sheet { ..earlier, rows }
}

// A story that could have been published, since it leaves out whatever isn't true.
fn story_about(numbers: Sheet, drawn: [DrawnTie], mentions: [Mention]) -> Wording {
  ties = List.filled_by(drawn.size, at => {
    measure = if drawn[at].is_change { rise } else { rent }
    kind: Kind = match drawn[at].subject {
      :value(row) => :value(numbers.rows[row].name)
      :total => :total
      :highest => :highest(numbers.rows[measures.leaders(measure.values(numbers))[0]].name)
    }

    Tie { number: TieNumber(at + 1), measure, kind, rounding: drawn[at].rounding }
  })

  parts = mentions.map(mention => {
    tie = ties[mention.tie]
    words = true_words(tie, mention.phrase, numbers) else return Text(mention.filler.words)
    "[[{tie.number}|{words}]]{mention.filler.words}"
  })

  Wording {
    headline: Headline("Rents. {parts[0]}"),
    body: Body(parts[1..].join("")),
    ties,
  }.without_unused_ties().with_directions_from(numbers)
}

fn true_words(tie: Tie, phrase: Phrase, numbers: Sheet) -> Text? {
  :highest(row) = tie.kind else return tie.figure_if_any(numbers)
  if tie.check("", numbers) is :holds { phrase.pattern.replace("NAME", row) } else { none }
}

// The text with each statement's words left out.
fn outline(text: Str) -> Text {
  marks.pieces(text)
    .map(piece => if piece.tie is some(number) { "<{number}>" } else { piece.words })
    .join("")
}

fn expect_sound_draft(story: Wording, earlier: Sheet, revised: Sheet) {
  draft = corrected(story, unpaired(earlier, revised))
  expect outline(draft.headline) == outline(story.headline)
  expect outline(draft.body) == outline(story.body)

  // A claim can wait on a name that this draft has since replaced in another.
  is_freed = draft.ties.any(tie => {
    tie.check("", revised) is :overtaken([leader])
      and is_named_beside(story, tie, leader)
      and not is_named_beside(draft, tie, leader)
  })

  expect is_freed or corrected(draft, unpaired(earlier, revised)) == draft

  (drafted, note) =
    (draft.statements(), notes.drafted(story, draft, unpaired(earlier, revised), :english))
  expect not note.contains("Other changes")
  for at, was in story.statements() {
    (some(tie), now) = (was.tie, drafted[at]) else panic("every mark is tied")
    is_kept = now.words == was.words and now.tie == tie
    match (was.recheck(unpaired(earlier, revised)), tie.kind) {
      (:changed(figure), _) if figure.has('-') == was.words.has('-') => {
        expect now.words == figure and now.tie == tie
      }
      (:overtaken([leader]), :highest(row)) if not is_kept => {
        expect now.tie == Tie { ..tie, kind: :highest(Name(leader)) }
        expect tie.measure == rent or (has_risen(earlier, row) and has_risen(revised, leader))
        expect now.words
          == if was.words == "{row} led" { "{leader} led" } else { "most in {leader}" }
      }
      (:overtaken([leader]), :highest(row)) => {
        expect may_need_a_person(story, tie, row, leader)
          or (tie.measure == rise and not (has_risen(earlier, row) and has_risen(revised, leader)))
      }
      else => expect is_kept
    }

    if not is_kept {
      expect now.check(revised) is :holds and note.contains(was.sentence.trim_chars("."))
    }
  }
}

fn has_risen(numbers: Sheet, name: Str) -> Bool {
  numbers.rows.any(
    row => row.name == name and row.cells is [some(start), some(end)] and end > start
  )
}

fn may_need_a_person(story: Wording, tie: Tie, row: Name, leader: Str) -> Bool {
  story.statements().any(it => it.tie?.kind == tie.kind and it.words == Phrase.no_name.pattern)
    or story.ties.any(other => other.kind == :value(row))
    or State.all.any(state => state.title == leader and not state.is_safe_to_draft)
    or is_named_beside(story, tie, leader)
}

// Whether the claim's paragraph names this leader. "Baja California Sur" does too if its last word
// runs into the next mark's.
fn is_named_beside(story: Wording, tie: Tie, leader: Str) -> Bool {
  story.whole_text().lines().any(line => {
    line.contains("[[{tie.number}|")
      and ["|{leader} led]]", "|most in {leader}]]", "{leader} Sur]][["].any(
        it => line.contains(it)
      )
  })
}

test "in any story, a draft mends what it can, touches nothing else, and tells readers" (
  rows: [DrawnRow; 3],
  drawn: [DrawnTie; 3],
  mentions: [Mention; 5],
  changes: List<Change>,
) {
  earlier = table_of(rows)
  story = story_about(earlier, drawn, mentions)
  expect story.is_true_of(earlier)
  for count in 0..=changes.size {
    revised = revised_by(earlier, changes[..count])
    expect_sound_draft(story, earlier, revised)
    expect_sound_draft(story, earlier, Sheet { ..revised, rows: revised.rows[1..] })
  }
}

type Fate = kept | in_capitals | dropped

test "whatever rows come and go, nothing is drafted without one that the story had" {
  earlier = rents_of([("Jalisco", 1, 100), ("Yucatán", 1, 50), ("Sonora", 1, 30)])
  var rows = List<sheet.Row>(), gone = List<Text>()
  for row in earlier.rows {
    match each(Fate.all) {
      :kept => rows.push(row)
      :in_capitals => rows.insert(0, sheet.Row { ..row, name: Name(row.name.upper_ascii()) })
      :dropped => gone.push(row.name)
    }
  }

  added = each(0..=4)
  for at in 0..added {
    rows.push(sheet.Row { name: Name("New {at}"), cells: [1, 2] })
  }

  if rows.is_empty() { return }

  revised = Sheet { ..earlier, rows }
  story = Wording {
    headline: "[[1|Jalisco led]]",
    body: "[[2|180]]",
    ties: [
      Tie { number: 1, measure: rent, kind: :highest("Jalisco") },
      Tie { number: 2, measure: rent, kind: :total },
    ],
  }

  draft = corrected(story, unpaired(earlier, revised))
  if gone.is_empty() {
    expect draft == Wording { ..story, body: Body("[[2|{180 + 2 * added}]]") }
  } else {
    expect draft == story
    expect story.findings(unpaired(earlier, revised))
      .all(it => it.verdict == :incalculable(:no_row(gone[0])))
  }
}
