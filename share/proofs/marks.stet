// Lemmas for the claims on `pieces`, which reads a text in stretches that each begin with "[[".
part of marks

proof fn parts_make_the_text(text: [u8]) {
  decreases text.size
  claim text.text_parts("[[").flat_map(part => "[[" + part) == "[[" + text

  at = first_split_index(text, "[[", 0)
  if at >= 0 { parts_make_the_text(text[at + 2..]) }
}

proof fn no_bracket_is_doubled(words: [u8]) {
  require not words.contains("[[")
  claim every at in 0..words.size - 1 { not (words[at] == '[' and words[at + 1] == '[') }
}

// A mark opens just once in the stretch that it begins.
proof fn opens_once(number: Int, words: [u8], rest: [u8], at: Int) {
  require not words.contains("[["), not rest.contains("[[")
  require opens_mark(mark(number, words) + rest, at)
  claim at == 0

  start = signed_decimal(number).size + 3
  prove not appears_at(words, "[[", at - start)
  prove not appears_at(rest, "[[", at - start - words.size - 2)
}

proof fn next_mark_is_found(
  found: [Piece],
  more: [Piece],
  done: [u8],
  bracket: [u8],
  piece: Piece,
  rest: [u8],
) {
  require has_every_mark(found, done), bracket == "" or bracket == "["
  require piece.tie is not none, is_undamaged(piece.words), is_undamaged(rest)
  require more.has(piece), every earlier in found { more.has(earlier) }
  claim has_every_mark(more, done + bracket + as_typed(piece) + rest)

  text = done + bracket + as_typed(piece) + rest
  start = done.size + bracket.size
  prove every at in 0..text.size {
    if opens_mark(text, at) {
      any it in more { it.tie is not none and appears_at(text, as_typed(it), at) }
    }
  } by {
    if at < start {
      // The new stretch begins with two brackets, so no mark opens across its start.
      prove opens_mark(done, at)
    } else {
      opens_once(piece.tie else 0, piece.words, rest, at - start)
    }
  }
}
