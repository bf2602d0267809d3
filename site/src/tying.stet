// Tying the words that a writer has selected, and changing a tie or undoing it.
import messages
import ../../share/corrections
import ../../share/marks { Piece }
import ../../share/sheet { Sheet }
import ../../share/ties { Tie, TieNumber }
import ../../share/wording { Body, Headline, Wording }

pub type Part = headline | body

// One part of a story, cut at each end of the selected `words`.
pub data Selection { part: Part, before: Text, words: Text, after: Text }

pub table Problem | text: Literal? {
  already_tied    | `Some of those words are already tied. Change that tie, or select other words.`
  no_words        | `Select the words that make the claim, within one paragraph.`
  several_numbers | `There are several numbers in those words. Select just one.`
  too_long        | `The story has no room for that.`
}

pub Problem is translated

pub fn Selection.touches_mark(self) -> Bool {
  count_marks(@before) + count_marks(@after) != count_marks("{@before}{@words}{@after}")
}

fn count_marks(text: Str) -> Int { marks.pieces(text).count(piece => piece.tie is not none) }

// A number that no tie has, and nor does any mark that has lost its tie.
pub fn free_number(story: Wording) -> TieNumber {
  taken = story.ties.map(tie => tie.number) + story.statements().map(statement => statement.number)
  var number: TieNumber = 1
  while taken.has(number) { number += 1 }

  number
}

// A claim takes all the selected words. A figure takes just their number, and is written as the
// table has it.
pub fn tied(story: Wording, selection: Selection, tie: Tie, numbers: Sheet) -> Wording {
  spot = if tie.figure_if_any(numbers) is some(figure) {
    selection.with_figure(figure)
  } else {
    selection.trimmed()
  }

  if spot.words.is_empty() or spot.words.has('\n') { fail Problem.no_words }

  var result = story
  if result.ties.size == wording.max_ties { fail Problem.too_long }
  result.ties.push(tie)
  text = spot.before + Piece { words: spot.words, tie: tie.number }.marked() + spot.after
  match spot.part {
    :headline => result.headline = Headline.of(text) else fail Problem.too_long
    :body => result.body = Body.of(text) else fail Problem.too_long
  }

  result
}

pub fn retied(story: Wording, tie: Tie, numbers: Sheet) -> Wording {
  figure = tie.figure_if_any(numbers)
  corrections.reworded(story, tie, words => figure else words) else fail Problem.too_long
}

// The words stay, and are no longer checked.
pub fn untied(story: Wording, number: TieNumber) -> Wording {
  Wording {
    headline: unmarked(story.headline, number),
    body: unmarked(story.body, number),
    ties: story.ties.filter(tie => tie.number != number),
  }
}

fn unmarked(text: Str, number: TieNumber) -> Text {
  marks.pieces(text)
    .map(piece => if piece.tie == number { piece.words } else { piece.marked() })
    .join("")
}

fn Selection.trimmed(self) -> Selection {
  start = @words.bytes.find_bytes(@words.trim()) else 0
  @narrowed(start, start + @words.trim().size)
}

// Selects the number that the figure replaces. If there's none, the figure goes after the words.
fn Selection.with_figure(self, figure: Str) -> Selection {
  found = numbers_in(@words).map(((start, end)) => @narrowed(start, end))
  if found.first_where(spot => spot.words == figure) is some(exact) { return exact }
  if found.size > 1 { fail Problem.several_numbers }
  Selection { ..(found.first() else @narrowed(@words.size, @words.size)), words: figure }
}

fn Selection.narrowed(self, start: Int, end: Int) -> Selection {
  Selection {
    part: @part,
    before: @before + @words.bytes[..start].utf8_lossy(),
    words: @words.bytes[start..end].utf8_lossy(),
    after: @words.bytes[end..].utf8_lossy() + @after,
  }
}

// Where each number starts and ends. A comma, a point or a minus counts if a digit follows it.
fn numbers_in(text: [u8]) -> List<(Int, Int)> {
  var found = List<(Int, Int)>()
  for at, byte in text {
    is_before_digit = text.get(at + 1) is some('0'..='9')
    if not (byte.is_digit() or (byte is ',' | '.' | '-' and is_before_digit)) { continue }
    if found.last() is some((_, end)) and end == at {
      found[found.size - 1].1 += 1
    } else {
      found.push((at, at + 1))
    }
  }

  found
}
