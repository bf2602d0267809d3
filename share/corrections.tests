import ./measures { rise }
import ./rounding { Rounding }
import ./sheet { Number, rents, rents_of }
import ./ties { fastest }
import ./wording { rents_story }

test "changed figures and a new leader are written in" {
  revised = rents(jalisco: 12_000)
  draft = corrected(rents_story(), revised)
  expect draft.article().headline == "Rents rose fastest in Jalisco"
  expect draft.article().paragraphs == [
    "In Jalisco they rose 20.0%. Tenants are worried.",
    "One flat in each state costs 42 thousand pesos.",
  ]
  expect draft.is_true_of(revised)
}

test "a tie for highest, a missing number and a turned sign are left for a person" {
  revised = each(rents(yucatan: 8_800), rents(jalisco: none), rents(9_990, 10_010))
  expect corrected(rents_story(), revised) == rents_story()
  expect not rents_story().is_true_of(revised)
}

test "a claim isn't moved unless every use of it plainly names the old leader" {
  words = each("fastest there", "Yucatán, yes, Yucatán", "Yucatánville", "Yucatán beat Jalisco")
  story = Wording { ..rents_story(), body: "[[1|{words}]]" }
  expect corrected(story, rents(jalisco: 12_000)) == story
}

test "a state's name is told from a longer one that has it" {
  (short, long) = (Name("Baja California"), Name("Baja California Sur"))
  numbers = rents_of([(short, 1, 2), (long, 1, 3), ("Sonora", 1, 4)])
  (row, expected) = each((short, "[[1|Baja California Sur led]]"), (long, "[[1|Sonora led]]"))
  story = Wording {
    headline: "[[1|Baja California Sur led]]",
    ties: [Tie { ..fastest, kind: :highest(row) }],
  }

  expect corrected(story, numbers).headline == expected
}

test "a new leader isn't given the old leader's figure" {
  its_rise = Tie {
    number: 2,
    measure: rise,
    kind: :value("Yucatán"),
    rounding: Rounding { places: 1 },
  }

  story = Wording { headline: "[[1|Yucatán leads]], up [[2|12.5]]%", ties: [fastest, its_rise] }
  expect corrected(story, rents(jalisco: 12_000)) == story
}

type Rent = Int where 7_000 <= it <= 13_000

test "a draft touches only flagged words, and whatever it writes is true" (
  jalisco: Rent?,
  yucatan: Rent?,
) {
  revised = rents(jalisco.map(rent => Number(rent)), yucatan.map(rent => Number(rent)))
  (story, draft) = (rents_story(), corrected(rents_story(), revised))
  expect untied_words(draft) == untied_words(story)

  drafted = draft.statements()
  for at, statement in story.statements() {
    is_touched = drafted[at].words != statement.words or drafted[at].tie != statement.tie
    if is_touched {
      expect statement.check(revised) is not :holds and drafted[at].check(revised) is :holds
    }
  }
}

fn untied_words(story: Wording) -> List<Piece> {
  marks.pieces("{story.headline}{story.body}").filter(piece => piece.tie is none)
}
