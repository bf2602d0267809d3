// Tying the words that a writer has selected, and changing a tie or undoing it.
import messages
import ../../share/marks { Piece }
import ../../share/numbers { spans_of_numbers }
import ../../share/sheet { Sheet }
import ../../share/ties { Tie, TieNumber }
import ../../share/wording { Body, Headline, Wording }

pub type Part = headline | body

// One part of a story, cut at each end of the selected `words`.
pub data Selection { part: Part, before: Text, words: Text, after: Text }

pub table Problem | text: Literal? {
  already_tied    | `Some of those words are already tied. Change that tie, or select other words.`
  no_words        | `Select the words that make the claim, within one paragraph.`
  several_numbers | `There are several numbers in those words. Select just one.`
  has_changed     | `The story has changed since you chose these words. Cancel, and choose them again.`
  too_long        | `The story has no room for that.`
}

pub Problem is translated

pub fn Selection.touches_mark(self) -> Bool {
  count_marks(@before) + count_marks(@after) != count_marks(@text())
}

fn count_marks(text: Str) -> Int { marks.pieces(text).count(piece => piece.tie is not none) }

// A number that no tie has, and nor does any mark that has lost its tie.
pub fn free_number(story: Wording) -> TieNumber {
  taken = story.ties.map(tie => tie.number) + story.statements().map(statement => statement.number)
  var number: TieNumber = 1
  while taken.has(number) { number += 1 }

  number
}

// A claim takes all the selected words. A figure takes just their number, and is written as the
// table has it.
pub fn tied(story: Wording, selection: Selection, tie: Tie, numbers: Sheet) -> Wording {
  spot = if tie.figure_if_any(numbers) is some(figure) {
    selection.with_figure(figure)
  } else {
    selection.trimmed()
  }

  if spot.words.is_empty() or spot.words.has('\n') { fail Problem.no_words }

  var result = story
  if result.ties.size == wording.max_ties { fail Problem.too_long }
  result.ties.push(tie)
  text = spot.before + Piece { words: spot.words, tie: tie.number }.marked() + spot.after
  match spot.part {
    :headline => result.headline = Headline.of(text) else fail Problem.too_long
    :body => result.body = Body.of(text) else fail Problem.too_long
  }

  result
}

pub fn retied(story: Wording, tie: Tie, numbers: Sheet) -> Wording {
  figure = tie.figure_if_any(numbers)
  story.reworded(tie, words => figure else words) else fail Problem.too_long
}

// The words stay, and are no longer checked.
pub fn untied(story: Wording, number: TieNumber) -> Wording {
  Wording {
    headline: unmarked(story.headline, number),
    body: unmarked(story.body, number),
    ties: story.ties.filter(tie => tie.number != number),
  }
}

fn unmarked(text: Str, number: TieNumber) -> Text {
  marks.pieces(text)
    .map(piece => if piece.tie == number { piece.words } else { piece.marked() })
    .join("")
}

pub fn Selection.text(self) -> Text { "{@before}{@words}{@after}" }

fn Selection.trimmed(self) -> Selection {
  start = @before.size + (@words.bytes.find_bytes(@words.trim()) else 0)
  @moved_to(start, start + @words.trim().size)
}

// Selects the whole of the number that the figure replaces, even if only part of it was selected.
// If there's none in the words or at their end, the figure goes after them.
fn Selection.with_figure(self, figure: Str) -> Selection {
  (first, last) = (@before.size, @before.size + @words.size)
  spans = spans_of_numbers(@text())
  found = spans
    .filter(((start, end)) => start < last and first < end)
    .map(((start, end)) => @moved_to(start, end))
  if found.first_where(spot => spot.words == figure) is some(exact) { return exact }
  if found.size > 1 { fail Problem.several_numbers }

  at_end = spans.first_where(((start, end)) => start <= last <= end) else (last, last)
  Selection { ..(found.first() else @moved_to(at_end.0, at_end.1)), words: figure }
}

fn Selection.moved_to(self, start: Int, end: Int) -> Selection {
  text = @text()
  Selection {
    part: @part,
    before: text.bytes[..start].utf8_lossy(),
    words: text.bytes[start..end].utf8_lossy(),
    after: text.bytes[end..].utf8_lossy(),
  }
}
