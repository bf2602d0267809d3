import ./comparison { unpaired }
import ./measures { Measure }
import ./sheet { Name, rents }
import ./ties { all_rents, fastest, jaliscos_rise, Kind }

// Each statement is true of `rents()`.
pub fn rents_story() -> Wording {
  Wording {
    headline: "[[1|Rents rose fastest in Yucatán]]",
    body: "In Jalisco they rose [[2|10.0]]%. Tenants are worried.\n\nOne flat in each state costs [[3|41]] thousand pesos.",
    ties: [fastest, jaliscos_rise, all_rents],
  }
}

pub fn about_jaliscos_rise(body: Str) -> Wording {
  Wording { headline: "Rentas", body: Body(body), ties: [Tie { ..jaliscos_rise, number: 1 }] }
}

// A story about one column. Its ties are of these `kinds`, and are numbered from 1.
pub fn saying(body: Body, kinds: [Kind], column: Name = "2026 p/") -> Wording {
  ties = List.filled_by(kinds.size, at => {
    Tie { number: TieNumber(at + 1), measure: Measure { column }, kind: kinds[at] }
  })

  Wording { headline: "Viviendas", body, ties }
}

// Each statement is true of `homes()`.
pub fn homes_story() -> Wording {
  saying(
    "Suman [[1|250]].\n\n[[2|Coahuila encabeza a nivel nacional.]]\n\nSonora tiene [[3|30]].",
    [:total, :highest("Coahuila"), :value("Sonora")],
  )
}

fn outcomes(latest: Sheet) -> List<Outcome> {
  rents_story().findings(unpaired(rents(), latest)).map(finding => finding.outcome)
}

test "harmless movement is told from changed figures and overturned claims" {
  expect outcomes(rents()) == [:unchanged, :unchanged, :unchanged]
  expect outcomes(rents(yucatan: 9_010)) == [:harmless, :unchanged, :harmless]
  expect outcomes(rents(jalisco: 11_300)) == [:overturned, :changed, :harmless]
  expect outcomes(rents(yucatan: none)) == [:unchecked, :unchanged, :unchecked]
}

test "readers get the words without their marks" {
  expect rents_story().article() == Article {
    headline: "Rents rose fastest in Yucatán",
    paragraphs: [
      "In Jalisco they rose 10.0%. Tenants are worried.",
      "One flat in each state costs 41 thousand pesos.",
    ],
  }
}

test "a story isn't true while a mark is broken or has no tie" {
  expect rents_story().is_true_of(rents())
  expect not Wording { ..rents_story(), body: each("[[2|10.0]", "[[9|10.0]]") }.is_true_of(rents())
}

test "it's the figure with a digit against it that is named, and a claim may have one" {
  story = Wording { ..rents_story(), body: "1[[1|led]]2, [[2|10.0]]% and [[3|41]]0" }
  expect story.touched_figure() == Figure { number: 3, words: "41" }
}

test "a tie goes with the last of its words" {
  expect Wording { ..rents_story(), body: "" }.without_unused_ties().ties == [fastest]
}

test "a second tie can't hide behind the number of another" {
  hidden = Wording { ..rents_story(), ties: rents_story().ties + [Tie { ..all_rents, number: 2 }] }
  expect hidden.without_unused_ties() == rents_story()
}

table Phrase | words: Str {
  figure     | "-12,400.5"
  accented   | "Yucatán led"
  with_bar   | "1|2"
  bracketed  | "[sic] año"
}

data Run { phrase: Phrase, number: TieNumber?, is_in_brackets: Bool }

// The claims allow a sound mark to be called damaged, and don't say where spaces and breaks go.
test "any story that's well marked has just its own statements and paragraphs" (
  lines: List<[Run; 3]>,
) {
  var body = "", paragraphs = List<Text>(), tied = List<(TieNumber, Text)>()
  ending = each("\n", " \r\n\t\n")
  for line in lines[..min(lines.size, 100)] {
    var seen = List<Text>()
    for Run { phrase, number, is_in_brackets } in line {
      (open, close) = if is_in_brackets { ("[", "]") } else { ("", "") }
      seen.push("{open}{phrase.words}{close}")
      if number is some(it) {
        body.add(" {open}[[{it}|{phrase.words}]]{close}")
        tied.push((it, phrase.words))
      } else {
        body.add(" {open}{phrase.words}{close}")
      }
    }

    body.add(ending)
    paragraphs.push(seen.join(" "))
  }

  story = Wording { headline: "Rents", body: Body(body) }
  expect story.has_broken_mark() == body.contains("[[sic]")
  expect story.statements().map(it => (it.number, it.words)) == tied
  expect story.article().paragraphs == paragraphs
}
