// What each published statement becomes in a draft. A mark's number isn't enough to go by, since
// several marks can share one, and one that's freed is soon given to other words.
import ./marks
import ./numbers { numbers_in }
import ./ties { Tie }
import ./wording { Statement, Wording }

// `now` is none if the statement is gone, or is no longer tied.
pub data Succession { was: Statement, now: Statement? = none }

pub fn Succession.is_retied(self) -> Bool {
  @now is some(now)
    and (not means_the_same(@was.tie, now.tie) or @was.tie?.direction != now.tie?.direction)
}

// The ways to know a statement again, surest first.
type Likeness = untouched | retied_in_place | words_and_meaning | meaning | words | number

// No statement of the draft stands for two published ones.
pub fn successions(published: Wording, draft: Wording) -> List<Succession> {
  var found = published.statements().map(was => Succession { was }), rest = draft.statements()
  for likeness in Likeness.all {
    for edit it in found {
      if it.now is not none { continue }
      at = rest.find_where(now => is_alike(likeness, it.was, now, published)) else continue
      is_in_place = likeness is :untouched | :retied_in_place

      // If the old words are still there without a mark, then no other mark takes their place.
      if is_in_place or times_untied(draft, it.was.words) <= times_untied(published, it.was.words) {
        it.now = rest.remove(at)
      }
    }
  }

  found
}

fn is_alike(likeness: Likeness, was: Statement, now: Statement, published: Wording) -> Bool {
  match likeness {
    :untouched => means_the_same(was.tie, now.tie) and reads_the_same(was, now)
    :retied_in_place => reads_the_same(was, now)
      and (now.number == was.number or not published.ties.any(tie => means_the_same(tie, now.tie)))
    :words_and_meaning => was.words == now.words and means_the_same(was.tie, now.tie)
    :meaning => means_the_same(was.tie, now.tie)
    :words => was.words == now.words
    :number => was.number == now.number
  }
}

fn reads_the_same(was: Statement, now: Statement) -> Bool {
  was.words == now.words and was.sentence == now.sentence
}

// A claim that has only taken a new direction is still known for the same statement.
fn means_the_same(was: Tie?, now: Tie?) -> Bool {
  (some(Tie { number: _, measure, kind, rounding, direction: _, naming }), some(other)) =
    (was, now) else return false
  kind == other.kind
    and measure == other.measure
    and rounding == other.rounding
    and naming == other.naming
}

// A figure only counts as a whole number, so "5" isn't in "2025".
fn times_untied(story: Wording, words: Str) -> Int {
  is_figure = numbers_in(words) == [words]
  marks.pieces(story.whole_text()).filter(piece => piece.tie is none).sum(piece => {
    if is_figure {
      return numbers_in(piece.words).count(number => number == words)
    }

    piece.words.split_text(words).list().size - 1
  })
}
