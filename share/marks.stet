// How a story's text marks its tied words. In "up [[2|12.5]]%", the words "12.5" belong to tie 2.
import ./ties { TieNumber }

// A run of a text's words, with the number that they're marked by, if any.
pub data Piece { words: Text, tie: TieNumber? = none }

pub fn Piece.marked(self) -> Text {
  if @tie is some(number) { "[[{number}|{@words}]]" } else { @words }
}

pub fn Piece.reads_back(self) -> Bool { pieces(@marked()) == [self] }

// Whatever isn't a whole mark is left as plain words, so nothing that was typed is lost.
pub fn pieces(text: Str) -> List<Piece> {
  var found = List<Piece>()
  for at, part in text.split_text("[[").list() {
    if at == 0 {
      add_plain(edit found, part)
      continue
    }

    // A bracket of the writer's own may come just before a mark.
    inside = part.strip_prefix("[") else part
    if read_mark(inside) is some((mark, rest)) {
      if inside != part { add_plain(edit found, "[") }
      found.push(mark)
      add_plain(edit found, rest)
    } else {
      add_plain(edit found, "[[{part}")
    }
  }

  found
}

// Reads what follows a mark's opening brackets, and returns the text after it too.
fn read_mark(text: Str) -> (Piece, Text)? {
  (inside, some(rest)) = text.cut_text("]]") else return none
  (digits, some(words)) = inside.cut('|') else return none
  number = try TieNumber.of(try digits.to_int())
  if digits != "{number}" or words.is_blank() or words.has('\n') { return none }
  (Piece { words, tie: number }, rest)
}

fn add_plain(edit found: List<Piece>, words: Str) {
  if not words.is_empty() { found.push(Piece { words }) }
}

// The text as readers see it.
pub fn plain(text: Str) -> Text { pieces(text).map(piece => piece.words).join("") }

pub fn has_brackets(text: Str) -> Bool { text.contains("[[") or text.contains("]]") }

// A mark that has lost a bracket would be published as typed, and never checked again.
pub fn has_broken_mark(text: Str) -> Bool { pieces(text).any(piece => has_brackets(piece.words)) }

pub fn paragraphs(text: Str) -> List<Text> {
  text.lines().filter(line => not line.is_blank()).map(line => Text(line.trim()))
}
