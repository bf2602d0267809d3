import ../../share/sheet { rents }
import ../../share/ties { fastest, jaliscos_rise }
import ../../share/wording { rents_story }

// The selected words are between « and ».
fn selected(text: Str) -> Selection {
  (before, rest) = text.cut_text("«")
  (words, after) = (rest else "").cut_text("»")
  Selection { part: :body, before, words, after: after else "" }
}

fn tie_in(text: Str, tie: Tie) -> Text {
  tied(Wording { headline: "Rents" }, selected(text), tie, rents()).body
}

test "a figure takes the place of the selected number" {
  expect tie_in("Subió« 9.7%,» ayer.", jaliscos_rise) == "Subió [[2|10.0]]%, ayer."
  expect tie_in("«In 2026, 10.0.»", jaliscos_rise) == "In 2026, [[2|10.0]]."
  expect tie_in("Up «»%", jaliscos_rise) == "Up [[2|10.0]]%"
  expect tie_in("«In 2026, 9.7»", jaliscos_rise) fails Problem.several_numbers
}

test "a figure takes the whole of a number that's partly selected, or beside the caret" {
  text = each("Subió «12».5%", "Subió 1«2.5»%", "Subió 9.7«»%", "Subió -«9.7»%", "Subió «−9.7»%")
  expect tie_in(text, jaliscos_rise) == "Subió [[2|10.0]]%"
  expect tie_in("«En 2025-2026»", jaliscos_rise) fails Problem.several_numbers
}

table Typed | text: Str {
  digit     | "7"
  long      | "12,400.5"
  fraction  | ".5"
  negative  | "-9.7"
  typeset   | "−9.7"
}

test "whatever is selected, a figure replaces one whole number or none, and touches no other" {
  first = each(Typed.all).text
  (between, second) = each((" y ", "-3"), (", ", ".3"), (". ", "3"), ("-", "34"), ("% a,", "3"))
  text = "De {first}{between}{second}."
  (first_end, second_start) = (3 + first.size, text.size - 1 - second.size)
  for start in 0..=text.size {
    for end in start..=text.size {
      before = text.bytes[..start].utf8() else continue
      after = text.bytes[end..].utf8() else continue
      words = text.bytes[start..end].utf8_lossy()
      typed = "{before}«{words}»{after}"
      has_first = start < first_end and end > 3
      has_second = start < text.size - 1 and end > second_start
      if has_first and has_second {
        expect tie_in(typed, jaliscos_rise) fails Problem.several_numbers
      } else if has_first or 3 <= end <= first_end {
        expect tie_in(typed, jaliscos_rise) == "De [[2|10.0]]{between}{second}."
      } else if has_second or second_start <= end < text.size {
        expect tie_in(typed, jaliscos_rise) == "De {first}{between}[[2|10.0]]."
      } else {
        expect tie_in(typed, jaliscos_rise) == "{before}{words}[[2|10.0]]{after}"
      }
    }
  }
}

test "a claim takes the selected words, without the spaces round them" {
  expect tie_in("Sí,« más en Yucatán »hoy", fastest) == "Sí, [[1|más en Yucatán]] hoy"
  expect tie_in(each("a« »b", "«a\nb»"), fastest) fails Problem.no_words
}

test "a selection that's in a mark, over it or round it is noticed" {
  expect selected(each("[[1|a«b»c]]", "«a [[1|b»]]", "«[[1|b]]»", "[«»[1|b]]")).touches_mark()
  expect not selected("[[1|a]]«b»[[2|c]]").touches_mark()
}

test "untying keeps the words, and frees the number" {
  story = untied(rents_story(), 2)
  expect story.article() == rents_story().article() and story.statements().size == 2
  expect free_number(story) == 2 and free_number(rents_story()) == 4
}
