// What the claims about a story's text mean, in terms of its bytes. None of this runs, and it's
// kept apart from the code that it judges.
import ./marks { Piece }

pub spec fn mark(number: Int, words: [u8]) -> [u8] {
  "[[" + signed_decimal(number) + "|" + words + "]]"
}

pub spec fn as_typed(piece: Piece) -> [u8] {
  if piece.tie is some(number) { mark(number, piece.words) } else { piece.words }
}

// Whether something that looks like a mark starts here. In a longer run of brackets, it's the last
// two that open it.
pub spec fn opens_mark(text: [u8], at: Int) -> Bool {
  0 <= at < text.size - 2 and text[at] == '[' and text[at + 1] == '[' and text[at + 2] != '['
}

pub spec fn is_undamaged(words: [u8]) -> Bool {
  not words.contains("[[") and not words.contains("]]")
}

// Wherever a mark opens in the text, what's written there is one of these tied pieces.
pub spec fn has_every_mark(found: [Piece], text: [u8]) -> Bool {
  every at in 0..text.size {
    if opens_mark(text, at) {
      any piece in found {
        piece.tie is not none and appears_at(text, as_typed(piece), at)
      }
    }
  }
}

// The text with each mark's brackets and number left out.
pub spec fn unmarked(found: [Piece]) -> [u8] { found.flat_map(piece => piece.words.bytes) }

// The characters that a reader can see, in order.
pub spec fn visible(text: [u8]) -> [Int] { utf8_chars(text).filter(it => not is_blank_char(it)) }
