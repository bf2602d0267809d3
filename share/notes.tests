import ./comparison { unpaired }
import ./corrections
import ./marks
import ./measures { rent, rise }
import ./rounding { Rounding }
import ./sheet { Name, Number, rents, rents_of }
import ./ties { all_rents, fastest, jaliscos_rise, Tie, TieNumber }
import ./wording { Body, Headline, rents_story }

fn note_for(numbers: Sheet, language: Language = :english) -> Text {
  drafted(rents_story(), rents_story(), unpaired(rents(), numbers), language)
}

test "harmless movement needs no note" { expect note_for(rents(yucatan: 9_010)) == "" }

test "each false sentence is quoted, with what's true now" {
  expect marks.paragraphs(note_for(rents(jalisco: 11_300))) == [
    "An earlier version said: “Rents rose fastest in Yucatán”. In the revised data, first place goes to Jalisco, not Yucatán.",
    "An earlier version said: “In Jalisco they rose 10.0%”. In the revised data, the figure is 13.0%, not 10.0%.",
  ]
}

test "a tie and a gap are explained, in the story's language" {
  expect note_for(rents(yucatan: 8_800), :spanish)
    == "Una versión anterior decía: “Rents rose fastest in Yucatán”. Con los datos revisados, Yucatán comparte el primer lugar con Jalisco."
  expect note_for(rents(yucatan: none)).ends_with("“41” can no longer be confirmed.")
}

test "a note in Spanish has the old and the new the right way round" {
  expect marks.paragraphs(note_for(rents(jalisco: 11_300), :spanish)) == [
    "Una versión anterior decía: “Rents rose fastest in Yucatán”. Con los datos revisados, el primer lugar es de Jalisco, no de Yucatán.",
    "Una versión anterior decía: “In Jalisco they rose 10.0%”. Con los datos revisados, la cifra es 13.0%, no 10.0%.",
  ]
  expect note_for(rents(yucatan: none), :spanish).ends_with("ya no es posible confirmar “41”.")
}

test "both figures of a percent change get their sign, for one row or for all" {
  tie = Tie { ..jaliscos_rise, kind: each(jaliscos_rise.kind, all_rents.kind) }
  story = Wording { headline: "Rentas", body: "Subió [[2|10.0]]%.", ties: [tie] }
  (earlier, latest) = (rents_of([("Jalisco", 100, 110)]), rents_of([("Jalisco", 100, 112)]))
  draft = corrections.corrected(story, unpaired(earlier, latest))
  expect drafted(story, draft, unpaired(earlier, latest), :spanish)
    == "Una versión anterior decía: “Subió 10.0%”. Con los datos revisados, la cifra es 12.0%, no 10.0%."
  expect drafted(story, draft, unpaired(earlier, latest), :english)
    .ends_with("the figure is 12.0%, not 10.0%.")
}

test "a sentence with two mistakes is quoted once" {
  story = Wording {
    ..rents_story(),
    headline: "Rents",
    body: "Why? Up [[2|10.0]]% to [[3|41]]. Ouch.",
  }

  expect drafted(story, story, unpaired(rents(), rents(jalisco: 12_000)), :english)
    == "An earlier version said: “Up 10.0% to 41”. In the revised data, the figure is 20.0%, not 10.0%; the figure is 42, not 41."
}

test "a note says that a fall has become a rise" {
  fall = Tie {
    number: 1,
    measure: rise,
    kind: :value("Jalisco"),
    rounding: Rounding { is_fall: true },
  }

  story = Wording { headline: "Down [[1|3]]%", ties: [fall] }
  expect drafted(story, story, unpaired(rents(), rents()), :english)
    .ends_with("a rise of 10%, not a fall of 3%.")
  expect drafted(story, story, unpaired(rents(), rents()), :spanish)
    .ends_with("un alza de 10%, no una baja de 3%.")
}

test "a note says that a fastest rise has become a fall, whichever state fell least" {
  jalisco = Number(each(80, 90, 99))
  fallen = rents_of([("Jalisco", 100, jalisco), ("Yucatán", 100, 90), ("Nuevo León", 100, 70)])
  (story, draft) = (Wording { ..rents_story(), body: "" }, Wording { headline: "Rents fell" })
  expect drafted(story, draft, unpaired(rents(), fallen), :english)
    .ends_with("Yucatán shows a fall, not a rise.")
  expect drafted(story, draft, unpaired(rents(), fallen), :spanish)
    .ends_with("Yucatán registra una baja, no un alza.")
}

test "words that are tied again to a renamed row need no note" {
  var renamed = rents()
  renamed.rows[1].name = "Yuc."
  ties: List<Tie> = [Tie { ..fastest, kind: :highest("Yuc.") }, jaliscos_rise, all_rents]
  expect note_for(renamed) != ""
  expect drafted(
    rents_story(),
    Wording { ..rents_story(), ties },
    unpaired(rents(), renamed),
    :english,
  ) == ""
}

test "words that are tied again to a renamed row need no note, even under another number" {
  var renamed = rents()
  renamed.rows[0].name = "Jal."
  story = Wording { headline: "Up [[2|10.0]]%", ties: [jaliscos_rise] }
  draft = Wording {
    headline: "Up [[1|10.0]]%",
    ties: [Tie { ..jaliscos_rise, number: 1, kind: :value("Jal.") }],
  }

  expect drafted(story, draft, unpaired(rents(), renamed), :english) == ""
}

test "a note that corrects one figure leaves out another that was only tied again" {
  var renamed = rents(yucatan: 10_000)
  renamed.rows[0].name = "Jal."
  (other, was, now, clause) = each(
    (Tie { ..all_rents, kind: :value("Yucatán") }, 9, 10, "the figure is 10, not 9"),
    (all_rents, 41, 42, "“41” can no longer be confirmed"),
  )

  story = Wording {
    headline: Headline("Up [[2|10.0]]% to [[3|{was}]]"),
    ties: [jaliscos_rise, other],
  }

  draft = Wording {
    headline: Headline("Up [[2|10.0]]% to [[3|{now}]]"),
    ties: [Tie { ..jaliscos_rise, kind: :value("Jal.") }, other],
  }

  expect drafted(story, draft, unpaired(rents(), renamed), :english).ends_with("data, {clause}.")
}

test "a correction isn't left out because another sentence reads the same" {
  yucatans_rise = Tie { ..jaliscos_rise, number: 4, kind: :value("Yucatán") }
  story = Wording {
    headline: "Rents",
    body: "Jalisco\nUp [[2|10.0]]%.\nYucatán\nUp [[4|10.0]]%.",
    ties: [jaliscos_rise, yucatans_rise],
  }

  added = each("", "\nYes, [[4|12.5]]%.")
  draft = Wording { ..story, body: "Jalisco\nUp [[2|10.0]]%.\nYucatán\nUp [[4|12.5]]%.{added}" }
  expect drafted(story, draft, unpaired(rents(), rents()), :english)
    .ends_with("the figure is 12.5%, not 10.0%.{if added == "" { "" } else { closing_line }}")
}

// The range is small, so that sentences often read alike.
type Figure = Int where 1 <= it <= 2
type Treatment = updated | tied_again | deleted
data Line { was: Figure, now: Figure, treatment: Treatment }

test "however a person rewrites a story, the note has each changed figure once" (lines: [Line; 4]) {
  earlier =
    rents_of(List.filled_by(4, at => (Name("Town {at}"), none, some(Number(lines[at].was)))))
  latest = rents_of(List.filled_by(4, at => (Name("Town {at}"), none, some(Number(lines[at].now)))))
  var before = "", after = "", ties = List<Tie>(), new_ties = List<Tie>()
  for at, Line { was, now, treatment } in lines {
    var tie = Tie { number: TieNumber(at + 1), measure: rent, kind: :value(earlier.rows[at].name) }
    before.add("It is [[{tie.number}|{was}]].\n")
    ties.push(tie)
    if treatment is :deleted { continue }
    if treatment is :tied_again { tie.number += 10 }
    after.add("It is [[{tie.number}|{now}]].\n")
    new_ties.push(tie)
  }

  story = Wording { headline: "Rents", body: Body(before), ties }
  draft = Wording { headline: "Rents", body: Body(after), ties: new_ties }
  clauses =
    drafted(story, draft, unpaired(earlier, latest), :english).split_text("the figure is ").list()
  changes = lines.filter(it => it.was != it.now).map(it => "{it.now}, not {it.was}")
  expect clauses[1..].map(it => Text(it.first_bytes(8))).sorted() == changes.sorted()
}

// ## Other changes

const closing_line = "\n\nOther changes were also made to the text."

// Jalisco's rent goes to 11,100, so only the sentences with its rise are quoted.
table Content  | was: Str         | now: Str {
  no_figure    | "is so"          | "is so"
  true_figure  | "is [[3|41]]"    | "is [[3|41]]"
  false_figure | "is [[2|10.0]]%" | "is [[2|11.0]]%"
}

table Ending | text: Str {
  stop       | ". "
  question   | "?  "
  paragraph  | ".\n\n"
}

type Rewrite = kept | untied | respaced | reworded | removed | followed_by_another
data DrawnSentence { content: Content, ending: Ending, rewrite: Rewrite }

// Returns the text before and after, and whether only quoted sentences were removed or replaced.
fn rewritten(sentences: [DrawnSentence]) -> (Text, Text, Bool) {
  var before = "", after = "", is_within = true
  var room = 0  // This many more sentences would fit since the last one that isn't quoted.
  for at, DrawnSentence { content, ending, rewrite } in sentences {
    before.add("Line {at} {content.was}{ending.text}")
    updated = "Line {at} {content.now}{ending.text}"
    after.add(match rewrite {
      :kept => updated
      :untied => marks.plain(updated)
      :respaced => "Line  {at} {content.now}{ending.text}\n"
      :reworded => "So {updated}"
      :removed => ""
      :followed_by_another => "{updated}There is more. "
    })

    if content is not :false_figure {
      if room < 0 or rewrite is :reworded | :removed { is_within = false }
      room = 0
    } else if rewrite is :removed {
      room += 1
    }

    if rewrite is :followed_by_another { room -= 1 }
  }

  (before, after, is_within and room >= 0)
}

test "a note closes with its line just when more than its quoted sentences have changed" (
  headline: DrawnSentence,
  body: List<DrawnSentence>,
) {
  for count in 0..=min(body.size, 6) {
    (top, rest) = (rewritten([headline]), rewritten(body[..count]))
    ties: List<Tie> = [jaliscos_rise, all_rents]
    story = Wording { headline: Headline("Rents. {top.0}"), body: Body(rest.0), ties }
    draft = Wording { headline: Headline("Rents. {top.1}"), body: Body(rest.1), ties }
    plain_note = drafted(story, story, unpaired(rents(), rents(jalisco: 11_100)), :english)
    has_line = not plain_note.is_empty() and not (top.2 and rest.2)
    expect not plain_note.contains("Other changes")
    expect drafted(story, draft, unpaired(rents(), rents(jalisco: 11_100)), :english)
      == if has_line { plain_note + closing_line } else { plain_note }
  }
}

test "no change hides in a like sentence, a move, a mark or a closing quotation mark" {
  (before, after, has_line) = each(
    ("Up [[2|10.0]]%. Yes. Up 10.0%.", "Up [[2|11.0]]%. Yes.", true),
    ("Up [[2|10.0]]%. Yes.", "Yes. Up [[2|11.0]]%.", true),
    ("Yes. No. Up [[2|10.0]]%.", "No. Yes. Up [[2|11.0]]%.", true),
    ("Up [[2|10.0]]%.", "[[1|Yucatán led. All are glad]].", true),
    ("“Up [[2|10.0]]%.”", "“Up [[2|11.0]]%.” All are glad.", true),
    ("Up [[2|10.0]]%.", "Up [[2|11.0]]%…\u{a0}All are glad.", true),
    ("“Up [[2|10.0]]%.” So she said.\nYes.", "Yes.", false),
    ("Sr. Paz saw [[2|10.0]]% of [[3|41]]. Yes.", "Sr. Paz found [[2|11.0]]%. Yes.", false),
  )

  (story, draft) = (
    Wording { ..rents_story(), body: Body(before) },
    Wording { ..rents_story(), body: Body(after) },
  )
  expect drafted(story, draft, unpaired(rents(), rents(jalisco: 11_100)), :english)
      .ends_with(closing_line)
    == has_line
}

test "the app's own draft doesn't get the line, even if a new leader's name has stops in it" {
  var revised = rents(jalisco: 12_000)
  revised.rows.push(sheet.Row { name: each("Edo. de México", "B.C."), cells: [1, 2] })
  story = Wording { ..rents_story(), headline: "[[1|Rents rose fastest in Yucatán]] this year" }
  own = corrections.corrected(story, unpaired(rents(), revised))
  draft = Wording { ..own, body: Body(own.body.replace("they rose", each("they rose", "it was"))) }
  expect own.headline != story.headline
  expect not drafted(story, draft, unpaired(rents(), revised), :english).ends_with(closing_line)
}
