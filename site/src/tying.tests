import ../../share/sheet { rents }
import ../../share/ties { fastest, jaliscos_rise }
import ../../share/wording { rents_story }

// The selected words are between « and ».
fn selected(text: Str) -> Selection {
  (before, rest) = text.cut_text("«")
  (words, after) = (rest else "").cut_text("»")
  Selection { part: :body, before, words, after: after else "" }
}

fn tie_in(text: Str, tie: Tie) -> Text {
  tied(Wording { headline: "Rents" }, selected(text), tie, rents()).body
}

test "a figure takes the place of the selected number" {
  expect tie_in("Subió« 9.7%,» ayer.", jaliscos_rise) == "Subió [[2|10.0]]%, ayer."
  expect tie_in("«In 2026, 10.0.»", jaliscos_rise) == "In 2026, [[2|10.0]]."
  expect tie_in("Up «»%", jaliscos_rise) == "Up [[2|10.0]]%"
  expect tie_in("«In 2026, 9.7»", jaliscos_rise) fails Problem.several_numbers
}

test "a figure takes the whole of a number that's partly selected, or beside the caret" {
  text = each("Subió «12».5%", "Subió 1«2.5»%", "Subió 9.7«»%", "Subió -«9.7»%", "Subió «−9.7»%")
  expect tie_in(text, jaliscos_rise) == "Subió [[2|10.0]]%"
  expect tie_in("«En 2025-2026»", jaliscos_rise) fails Problem.several_numbers
}

test "a claim takes the selected words, without the spaces round them" {
  expect tie_in("Sí,« más en Yucatán »hoy", fastest) == "Sí, [[1|más en Yucatán]] hoy"
  expect tie_in(each("a« »b", "«a\nb»"), fastest) fails Problem.no_words
}

test "a selection that's in a mark, over it or round it is noticed" {
  expect selected(each("[[1|a«b»c]]", "«a [[1|b»]]", "«[[1|b]]»", "[«»[1|b]]")).touches_mark()
  expect not selected("[[1|a]]«b»[[2|c]]").touches_mark()
}

test "untying keeps the words, and frees the number" {
  story = untied(rents_story(), 2)
  expect story.article() == rents_story().article() and story.statements().size == 2
  expect free_number(story) == 2 and free_number(rents_story()) == 4
}
