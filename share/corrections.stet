// Drafts a story's wording anew from revised numbers. What can't be mended safely is left as it is,
// and so stays flagged until a person rewords it.
import ./marks { Piece }
import ./numbers { numbers_in }
import ./pairings { Lineage }
import ./sheet { name_key, Name, Sheet }
import ./ties { Tie }
import ./wording { Body, Headline, Wording }

// The story was written from the `earlier` numbers.
pub fn corrected(
  story: Wording,
  earlier: Sheet,
  latest: Sheet,
  lineage: Lineage = Lineage {},
) -> Wording {
  lost_row = earlier.row_lost_in(latest, lineage.since())
  before = pairings.renamed(earlier, lineage.since())
  var draft = story
  for tie in story.ties {
    // No figure is blank, so this gives each one that can be calculated.
    mended = match (tie.recheck("", latest, lost_row), tie.kind) {
      (:changed(figure), _) => with_new_figure(draft, tie, figure)
      (:overtaken([leader]), :highest(row)) if carries_over(tie, leader, before, latest) =>
        with_new_leader(draft, tie, row, leader, latest)
      else => none
    }

    if mended is some(better) { draft = better }
  }

  draft
}

// The words for a change's leader, such as "rose fastest", only carry over from one rise to
// another.
fn carries_over(tie: Tie, leader: Str, earlier: Sheet?, latest: Sheet) -> Bool {
  numbers = earlier else return false
  (was, now) = (tie.direction else tie.direction_in(numbers), tie.measure.direction(latest, leader))
  was is none | some(:rise) and now is none | some(:rise)
}

fn with_new_figure(story: Wording, tie: Tie, figure: Text) -> Wording? {
  // If the sign has turned, then so must a word such as "rose".
  reworded(story, tie, words => if words.starts_with("-") == figure.starts_with("-") {
    figure
  } else {
    words
  })
}

fn with_new_leader(
  story: Wording,
  tie: Tie,
  old_leader: Str,
  new_leader: Str,
  numbers: Sheet,
) -> Wording? {
  // Every use of the tie has to be renamed, or moving it would clear the flag on a false one.
  uses = marks.pieces(story.whole_text()).filter(piece => piece.tie == tie.number)
  if not uses.all(piece => plainly_names(piece.words, old_leader, numbers)) { return none }
  if says_more_of_leader(story, tie, old_leader, numbers) { return none }

  // A name such as "Puebla [1]" could end the mark early, and leave words outside it.
  renamed = uses.map(piece => Piece { ..piece, words: piece.words.replace(old_leader, new_leader) })
  if not renamed.all(piece => piece.reads_back()) { return none }

  moved = Tie { ..tie, kind: :highest(try Name.of(new_leader)) }
  reworded(story, moved, words => words.replace(old_leader, new_leader))
}

// Whether the words have this name once, as whole words, and name no other row. So "Baja
// California" isn't found in "Baja California Sur".
fn plainly_names(words: Str, name: Str, numbers: Sheet) -> Bool {
  [before, after] = words.split_text(name).list() else return false
  is_whole = not is_in_word(before.bytes.last()) and not is_in_word(after.bytes.first())
  is_whole and rival_named_in(words, name, numbers) is none
}

fn is_in_word(neighbor: u8?) -> Bool {
  neighbor is some('a'..='z' | 'A'..='Z' | '0'..='9' | 0x80..=0xff)
}

// Another row whose name is in the words of a claim about `row`.
pub fn rival_named_in(words: Str, row: Str, numbers: Sheet) -> Text? {
  (text, own) = (name_key(words), name_key(row))
  rival =
    try numbers.rows.first_where(other => has_name(text, name_key(other.name), apart_from: own))
  rival.name
}

// Whether the draft has moved an overturned claim's tie to another row, and left words that name
// only the old leader.
pub fn keeps_old_leader(published: Wording, draft: Wording, numbers: Sheet) -> Bool {
  statements = draft.statements()
  published.ties.any(was => {
    :highest(old_leader) = was.kind else return false
    rank = Tie { ..was, direction: none }.check("", numbers)  // A turn would hide a lost lead.
    if rank is not (:overtaken(_) | :tied(_)) { return false }
    statements.any(statement => {
      statement.tie is some(now)
        and now.measure == was.measure
        and now.kind is :highest(row)
        and names_only(statement.words, old_leader, and_not: row)
    })
  })
}

fn names_only(words: Str, name: Str, and_not: Str) -> Bool {
  (text, named, other) = (name_key(words), name_key(name), name_key(and_not))
  has_name(text, named, apart_from: other) and not has_name(text, other, apart_from: named)
}

// "Baja California Sur" doesn't have "Baja California", apart from in that longer name.
fn has_name(text: Str, name: Str, apart_from: Str) -> Bool {
  if not apart_from.contains(name) { return text.contains(name) }
  name != apart_from and text.split_text(apart_from).list().any(part => part.contains(name))
}

// In "rents rose fastest in Yucatán, by 12.5%", a new name would take over the old leader's figure.
// It would also take over a second claim that doesn't say whom it's about.
fn says_more_of_leader(story: Wording, tie: Tie, row: Str, numbers: Sheet) -> Bool {
  labels = numbers_in("{row} {tie.measure.column} {tie.measure.since else ""} {numbers.rows.size}")
  marks.paragraphs(story.whole_text()).any(paragraph => {
    pieces = marks.pieces(paragraph)
    pieces.any(piece => piece.tie == tie.number) and pieces.any(piece => {
      other = story.ties.first_where(it => it.number != tie.number and piece.tie == it.number)
      match other?.kind {
        some(:value(name)) => name_key(name) == name_key(row)
        some(:highest(name)) => not piece.words.contains(name) and name_key(name) == name_key(row)
        some(:total) => false
        none =>
          numbers_in(piece.words).any(number => not is_year(number) and not labels.has(number))
      }
    })
  })
}

fn is_year(number: Str) -> Bool { number.to_int() is some(1900..=2099) }

// Puts `tie` in place of the one with its number, and rewrites its words. It's none if the story
// would be too long.
pub fn reworded(story: Wording, tie: Tie, rewrite: fn(Text) -> Text) -> Wording? {
  Wording {
    headline: try Headline.of(rewrite_marks(story.headline, tie, rewrite)),
    body: try Body.of(rewrite_marks(story.body, tie, rewrite)),
    ties: story.ties.map(other => if other.number == tie.number { tie } else { other }),
  }
}

fn rewrite_marks(text: Str, tie: Tie, rewrite: fn(Text) -> Text) -> Text {
  marks.pieces(text)
    .map(piece => {
      if piece.tie != tie.number { return piece.marked() }
      Piece { ..piece, words: rewrite(piece.words) }.marked()
    })
    .join("")
}
