// How a story's text marks its tied words. In "up [[2|12.5]]%", the words "12.5" belong to tie 2.
part proofs/marks

import ./mark_meaning {
  as_typed, has_every_mark, is_undamaged, mark, opens_mark, unmarked, visible,
}
import ./ties { TieNumber }

// A run of a text's words, with the number that they're marked by, if any.
pub data Piece { words: Text, tie: TieNumber? = none }

pub fn Piece.marked(self) -> Text {
  if @tie is some(number) { "[[{number}|{@words}]]" } else { @words }
}

pub fn Piece.reads_back(self) -> Bool { pieces(@marked()) == [self] }

// Whatever isn't a whole mark is left as plain words, so nothing that was typed is lost.
pub fn pieces(text: Str) -> List<Piece> {
  claim result.flat_map(as_typed) == text

  // No mark is missed, unless some piece is left with stray brackets that give it away.
  claim if every piece in result { is_undamaged(piece.words) } { has_every_mark(result, text) }

  parts = text.split_text("[[")
  var found = List<Piece>()
  spec var done: [u8] = ""
  for at, part in parts {
    invariant if at == 0 {
      done == "" and found.is_empty()
    } else {
      "[[" + done == text.text_parts("[[")[..at].flat_map(it => "[[" + it)
    }

    invariant found.flat_map(as_typed) == done
    invariant if every piece in found { is_undamaged(piece.words) } { has_every_mark(found, done) }

    spec (earlier, before) = (found, done)
    spec done = if at == 0 { part.bytes } else { done + "[[" + part }
    if at == 0 {
      add_plain(edit found, part)
      prove if is_undamaged(part) { has_every_mark(found, done) } by { no_bracket_is_doubled(part) }
      continue
    }

    // A bracket of the writer's own may come just before a mark.
    inside = part.strip_prefix("[") else part
    if read_mark(inside) is some((tied, rest)) {
      if inside != part { add_plain(edit found, "[") }
      spec added = tied
      found.push(tied)
      add_plain(edit found, rest)
      spec bracket = if inside != part { "[" } else { "" }
      prove done == before + bracket + as_typed(added) + rest
      prove if every piece in found { is_undamaged(piece.words) } {
        has_every_mark(found, done)
      } by {
        next_mark_is_found(earlier, found, before, bracket, added, rest)
      }
    } else {
      add_plain(edit found, "[[{part}")
      prove appears_at(found[found.size - 1].words, "[[", 0)
    }
  }

  proof parts_make_the_text(text)
  found
}

// Reads what follows a mark's opening brackets, and returns the text after it too.
fn read_mark(text: Str) -> (Piece, Text)? {
  claim if result is some((piece, rest)) {
    piece.tie is not none and "[[" + text == as_typed(piece) + rest
  }

  (inside, some(rest)) = text.cut_text("]]") else return none
  (digits, some(words)) = inside.cut('|') else return none
  number = try TieNumber.of(try digits.to_int())
  if digits != "{number}" or words.is_blank() or words.has('\n') { return none }
  (Piece { words, tie: number }, rest)
}

fn add_plain(edit found: List<Piece>, words: Str) {
  if not words.is_empty() { found.push(Piece { words }) }
}

// The text as readers see it.
pub fn plain(text: Str) -> Text {
  claim result == unmarked(pieces(text))

  pieces(text).map(piece => piece.words).join("")
}

pub data Span { start: Int, end: Int }

// Each mark's number, and where its words are in the plain text.
pub fn spans(text: Str) -> List<(TieNumber, Span)> {
  var found = List<(TieNumber, Span)>(), start = 0
  for piece in pieces(text) {
    end = start + piece.words.size
    if piece.tie is some(number) { found.push((number, Span { start, end })) }
    start = end
  }

  found
}

pub fn has_brackets(text: Str) -> Bool { text.contains("[[") or text.contains("]]") }

// A mark that has lost a bracket would be published as typed, and never checked again.
pub fn has_broken_mark(text: Str) -> Bool {
  claim result == any piece in pieces(text) { not is_undamaged(piece.words) }

  pieces(text).any(piece => has_brackets(piece.words))
}

pub fn paragraphs(text: Str) -> List<Text> {
  claim result.flat_map(paragraph => visible(paragraph)) == visible(text)

  proof utf8_chars_lines(text, it => not is_blank_char(it))
  lines = text.lines().filter(line => not line.is_blank())
  proof filter_flat_map(text.lines(), line => not line.is_blank(), line => visible(line))
  prove every line in lines { visible(line.trim()) == visible(line) } by {
    utf8_chars_trimmed(line, it => not is_blank_char(it))
  }

  trimmed = lines.map(line => Text(line.trim()))
  proof flat_map_same(lines, line => visible(line), trimmed, paragraph => visible(paragraph))
  trimmed
}
