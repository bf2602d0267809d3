// A story's text with its ties, and how each tied statement stands against a table.
import ./comparison { Comparison }
import ./mark_meaning { mark, opens_mark, unmarked, visible }
import ./marks { Piece, Span }
import ./meaning { has_lost_a_row, is_true, true_direction }
import ./numbers { has_digit_beside }
import ./pairings { Pairing }
import ./sheet { Sheet }
import ./ties { Tie, TieNumber, Verdict }

// Each statement is checked whenever the desk is shown, so there's a limit to them.
pub const max_ties = 200

pub type Headline = Text
  where not it.is_blank() and it.char_count() <= 300, "Enter a headline of up to 300 characters."

pub type Body = Text where it.char_count() <= 30_000, "Keep the story to 30,000 characters."

// The headline and the body both have marks in them, as marks.stet describes.
pub data Wording { headline: Headline, body: Body = "", ties: List<Tie> = [] }
  where ties.size <= max_ties, "A story can have up to 200 ties."

pub fn Wording.whole_text(self) -> Text { "{@headline}\n{@body}" }

// A story's text as readers see it.
pub data Article { headline: Text, paragraphs: List<Text> }

pub fn Wording.article(self) -> Article {
  // Readers get every word in order, and only the marks and some white space are left out.
  claim result.headline == unmarked(marks.pieces(@headline)).trim()
  claim result.paragraphs.flat_map(paragraph => visible(paragraph))
    == visible(unmarked(marks.pieces(@body)))

  Article {
    headline: marks.plain(@headline).trim(),
    paragraphs: marks.paragraphs(marks.plain(@body)),
  }
}

// Some marked words, and the sentence that they're in. `tie` is none if the story has no tie with
// their number.
pub data Statement { number: TieNumber, words: Text, sentence: Text, tie: Tie? }

pub fn Wording.tie(self, number: TieNumber) -> Tie? {
  @ties.first_where(tie => tie.number == number)
}

spec fn Statement.is_marked_at(self, text: [u8], at: Int) -> Bool {
  appears_at(text, mark(@number, @words), at)
}

// Wherever a mark opens in the text, it has the number and the words of one of these statements.
spec fn covers_marks(found: [Statement], text: [u8]) -> Bool {
  every at in 0..text.size {
    if opens_mark(text, at) {
      any statement in found { statement.is_marked_at(text, at) }
    }
  }
}

spec fn Wording.gives_tie_of(self, statement: Statement) -> Bool {
  statement.tie == @ties.first_where(tie => tie.number == statement.number)
}

// The statements in one part of this story, such as a paragraph.
pub fn Wording.statements_in(self, text: Str) -> List<Statement> {
  claim if not marks.has_broken_mark(text) { covers_marks(result, text) }
  claim every statement in result { @gives_tie_of(statement) }

  (plain, pieces) = (marks.plain(text), marks.pieces(text))
  var found = List<Statement>(), start = 0
  for at, piece in pieces {
    invariant every statement in found { @gives_tie_of(statement) }
    invariant every done in pieces[..at] {
      done.tie is none or any it in found { done.tie == it.number and done.words == it.words }
    }

    end = start + piece.words.size
    if piece.tie is some(number) {
      sentence = sentence_around(plain, start, end)
      found.push(Statement { number, words: piece.words, sentence, tie: @tie(number) })
    }

    start = end
  }

  found
}

fn sentence_around(text: [u8], start: Int, end: Int) -> Text {
  span = quoted_span(text, Span { start, end })
  text[span.start..span.end].utf8_lossy().trim()
}

// An abbreviation such as "Sr." ends a sentence too, which only makes a quotation shorter.
pub fn quoted_span(text: [u8], words: Span) -> Span {
  var first = words.start, last = words.end
  while first > 0 and not ends_sentence(text, first - 1) { first -= 1 }
  while last < text.size and not ends_sentence(text, last) { last += 1 }

  Span { start: first, end: last }
}

fn ends_sentence(text: [u8], at: Int) -> Bool {
  text[at] == '\n' or (text[at] == ' ' and at > 0 and text[at - 1] is '.' | '?' | '!')
}

pub fn Wording.statements(self) -> List<Statement> {
  claim if not @has_broken_mark() {
    covers_marks(result, @headline) and covers_marks(result, @body)
  }

  claim every statement in result { @gives_tie_of(statement) }

  @statements_in(@headline) + @statements_in(@body)
}

pub fn Statement.check(self, numbers: Sheet) -> Verdict {
  if @tie is some(tie) { tie.check(@words, numbers) } else { :untied }
}

pub fn Statement.recheck(self, compared: Comparison) -> Verdict {
  if @tie is some(tie) { tie.recheck(@words, compared) } else { :untied }
}

pub fn Statement.lacks_direction(self) -> Bool { @tie is some(tie) and tie.lacks_direction() }

pub fn Wording.lacks_direction(self) -> Bool {
  claim result == any statement in @statements() {
    statement.tie is some(tie)
      and tie.kind is :highest(_)
      and tie.measure.since is not none
      and tie.direction is none
  }

  @statements().any(statement => statement.lacks_direction())
}

pub fn Wording.has_broken_mark(self) -> Bool {
  marks.has_broken_mark(@headline) or marks.has_broken_mark(@body)
}

pub data Figure { number: TieNumber, words: Text }

// The first figure that has a digit against it, as in "1[[2|10.0]]", which reads as 110.0.
pub fn Wording.touched_figure(self) -> Figure? {
  if @touched_figure_in(@headline) is some(figure) { figure } else { @touched_figure_in(@body) }
}

fn Wording.touched_figure_in(self, text: Str) -> Figure? {
  plain = marks.plain(text)
  for (number, Span { start, end }) in marks.spans(text) {
    is_figure = @tie(number)?.kind is some(:value(_) | :total)
    if is_figure and has_digit_beside(plain[..start], plain[end..]) {
      return Figure { number, words: plain[start..end] }
    }
  }

  none
}

pub fn Wording.is_true_of(self, numbers: Sheet) -> Bool {
  // The store's rule and the code that keeps it both call this, so it has claims of its own.
  claim if result {
    covers_marks(@statements(), @headline) and covers_marks(@statements(), @body)
  }

  // Nothing that was tied to a rise passes unless its row rises. The last claim says so too, but
  // only through `is_true` and `has_turned`, so it would miss a slip that those shared with the
  // code.
  claim every statement in @statements() {
    if result
        and statement.tie is some(tie)
        and tie.kind is :highest(_)
        and tie.measure.since is not none
        and tie.direction == :rise {
      true_direction(tie, numbers) == :rise
    }
  }

  claim result
    == (not @has_broken_mark() and every statement in @statements() {
      statement.tie is some(tie) and is_true(tie, statement.words, numbers)
    })

  not @has_broken_mark() and @statements().all(statement => statement.check(numbers) is :holds)
}

// Drops the ties whose words have been deleted, and any that has the number of an earlier one.
pub fn Wording.without_unused_ties(self) -> Wording {
  used = @statements().map(statement => statement.number)
  Wording { ..self, ties: @ties.filter(tie => used.has(tie.number) and @tie(tie.number) == tie) }
}

// A published claim that has no direction goes by the numbers that it was `approved` against.
pub fn Wording.with_directions_from(self, approved: Sheet) -> Wording {
  claim result.headline == @headline and result.body == @body and result.ties.size == @ties.size
  claim every at, tie in @ties {
    result.ties[at] == Tie { ..tie, direction: tie.direction else true_direction(tie, approved) }
  }

  Wording {
    ..self,
    ties: @ties.map(tie => Tie { ..tie, direction: tie.direction else tie.direction_in(approved) }),
  }
}

// A claim can't shed its direction by being sent without one, and keeps what it has in the `saved`
// wording. It never takes the table's, whose numbers may have come since its words were tied.
pub fn Wording.with_directions_kept(self, saved: Wording) -> Wording {
  Wording {
    ..self,
    ties: @ties.map(tie => match saved.tie(tie.number) {
      some(was) if Tie { ..was, direction: none } == tie => was
      else => tie
    }),
  }
}

// The same words, with their ties in the latest names. `made` has all of the table's pairings.
pub fn Wording.following(self, made: [Pairing]) -> Wording {
  claim result.headline == @headline and result.body == @body

  steps = pairings.steps_of(made)
  Wording { ..self, ties: @ties.map(tie => tie.following(steps)) }
}

// Puts `tie` in place of the one with its number, and rewrites its words. It's none if the story
// would be too long.
pub fn Wording.reworded(self, tie: Tie, rewrite: fn(Text) -> Text) -> Wording? {
  Wording {
    headline: try Headline.of(rewrite_marks(@headline, tie, rewrite)),
    body: try Body.of(rewrite_marks(@body, tie, rewrite)),
    ties: @ties.map(other => if other.number == tie.number { tie } else { other }),
  }
}

fn rewrite_marks(text: Str, tie: Tie, rewrite: fn(Text) -> Text) -> Text {
  marks.pieces(text)
    .map(piece => {
      if piece.tie != tie.number { return piece.marked() }
      Piece { ..piece, words: rewrite(piece.words) }.marked()
    })
    .join("")
}

// What a revision has done to a statement. The last three are flagged.
pub type Outcome = unchanged | harmless | changed | overturned | unchecked

pub fn Outcome.is_flagged(self) -> Bool { self is :changed | :overturned | :unchecked }

pub data Finding { statement: Statement, verdict: Verdict, outcome: Outcome }

// Checks each statement against the latest numbers. The story was written from the earlier ones,
// and its ties have followed the pairings since.
pub fn Wording.findings(self, compared: Comparison) -> List<Finding> {
  claim result.map(finding => finding.statement) == @statements()

  // A statement is flagged just when it's no longer true, has lost a row or lacks a direction.
  claim every finding in result {
    if finding.statement.tie is some(tie)
        and not has_lost_a_row(tie, compared.earlier, compared.latest, compared.since) {
      finding.outcome.is_flagged()
        == (tie.lacks_direction() or not is_true(tie, finding.statement.words, compared.latest))
    } else {
      finding.outcome is :unchecked
    }
  }

  // An overturned claim is never taken for a changed figure.
  claim every finding in result {
    if finding.outcome is :changed { finding.statement.tie?.kind is not some(:highest(_)) }
  }

  before = compared.renamed()
  is_revised = before != compared.latest
  @statements().map(statement => {
    verdict = statement.recheck(compared)
    if verdict is :holds and statement.lacks_direction() {
      return Finding { statement, outcome: :unchecked, verdict }
    }

    has_moved = is_revised
      and statement.tie is some(tie)
      and before is some(numbers)
      and tie.has_moved(numbers, compared.latest)
    Finding { statement, outcome: outcome_of(verdict, has_moved), verdict }
  })
}

table outcome_of(verdict: Verdict, has_moved: Bool) -> Outcome {
  :holds                                     | false => :unchanged
  :holds                                     | true  => :harmless
  :changed(_)                                | _     => :changed
  :overtaken(_) or :tied(_) or :turned(_, _) | _     => :overturned
  :incalculable(_) or :untied                | _     => :unchecked
}

// Movement alone never raises a flag, and never hides one.
pub proof fn flags_follow_verdicts(verdict: Verdict, has_moved: Bool) {
  claim outcome_of(verdict, has_moved).is_flagged() == (verdict is not :holds)
}
