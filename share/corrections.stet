// Drafts a story's wording anew from revised numbers. What can't be mended safely is left as it is,
// and so stays flagged until a person rewords it.
import unicode
import ./comparison { Comparison }
import ./marks { Piece }
import ./numbers { numbers_in }
import ./roster { Roster }
import ./sheet { name_key, Name, Sheet }
import ./ties { Tie }
import ./wording { Body, Headline, Wording }

// The story was written from the earlier numbers.
pub fn corrected(story: Wording, compared: Comparison) -> Wording {
  (before, roster) = (compared.renamed(), Roster(compared.latest, compared.made))
  var draft = story
  for tie in story.ties {
    // No figure is blank, so this gives each one that can be calculated.
    mended = match (tie.recheck("", compared), tie.kind) {
      (:changed(figure), _) => with_new_figure(draft, tie, figure)
      (:overtaken([leader]), :highest(row))
        if carries_over(tie, leader, before, compared.latest)
          and not already_names(story, tie, row, leader, roster) =>
            with_new_leader(draft, tie, row, leader, roster)
      else => none
    }

    if mended is some(better) { draft = better }
  }

  draft
}

// The words for a change's leader, such as "rose fastest", only carry over from one rise to
// another.
fn carries_over(tie: Tie, leader: Str, earlier: Sheet?, latest: Sheet) -> Bool {
  numbers = earlier else return false
  (was, now) = (tie.direction else tie.direction_in(numbers), tie.measure.direction(latest, leader))
  was is none | some(:rise) and now is none | some(:rise)
}

// A new name would give "Jalisco leads, followed by Jalisco". This goes by the story as it was
// written, so that a name which is drafted into one claim doesn't stop the next.
fn already_names(
  story: Wording,
  tie: Tie,
  old_leader: Str,
  new_leader: Str,
  roster: Roster,
) -> Bool {
  marks.paragraphs(story.whole_text()).any(paragraph => {
    pieces = marks.pieces(paragraph)
    pieces.any(piece => piece.tie == tie.number)
      and roster.claim_about(old_leader, pieces.map(piece => piece.words).join(""))
          .rival(only: new_leader)
        is not none
  })
}

fn with_new_figure(story: Wording, tie: Tie, figure: Text) -> Wording? {
  // If the sign has turned, then so must a word such as "rose".
  reworded(story, tie, words => if words.starts_with("-") == figure.starts_with("-") {
    figure
  } else {
    words
  })
}

fn with_new_leader(
  story: Wording,
  tie: Tie,
  old_leader: Str,
  new_leader: Str,
  roster: Roster,
) -> Wording? {
  if says_more_of_leader(story, tie, old_leader, roster) { return none }

  // Every use of the tie has to be renamed, or moving it would clear the flag on a false one.
  var new_words = Map<Text, Text>(), plain = ""
  for piece in marks.pieces(story.whole_text()) {
    start = plain.size
    plain.add(piece.words)
    if piece.tie != tie.number { continue }

    span = try roster.claim_about(old_leader, piece.words).plain_mention()
    if needs_grammar(plain[..start + span.start], piece.words[span.start..span.end]) { return none }
    words = "{piece.words[..span.start]}{new_leader}{piece.words[span.end..]}"

    // The new leader may have a name that the old one had, and readers would then see no change.
    if name_key(words) == name_key(piece.words) { return none }

    // A name such as "Puebla [1]" could end the mark early, and leave words outside it.
    if not Piece { ..piece, words }.reads_back() { return none }
    new_words[piece.words] = words
  }

  moved = Tie { ..tie, kind: :highest(try Name.of(new_leader)) }
  reworded(story, moved, words => new_words.get(words) else panic("every use has been renamed"))
}

const articles: [Str] = ["el", "la", "los", "las", "al", "del", "the"]

// An article suits only some names, and "México" may mean the country. That's all the grammar that
// the app knows.
fn needs_grammar(before: Str, name: Str) -> Bool {
  unspaced = unicode.split_suffix_where(before, char => char.is_space() and char != '\n').0
  last_word = unicode.split_suffix_where(unspaced, unicode.is_word_char).1
  articles.has(last_word.lower_ascii()) or name_key(name) == "mexico"
}

// In "rents rose fastest in Yucatán, by 12.5%", a new name would take over the old leader's figure.
// It would also take over a second claim that doesn't say whom it's about.
fn says_more_of_leader(story: Wording, tie: Tie, row: Str, roster: Roster) -> Bool {
  names = roster.names_of(:row, row)
  columns = roster.names_of(:column, tie.measure.column)
    + roster.names_of(:column, tie.measure.since else "")
  labels = numbers_in("{(names + columns).join(" ")} {roster.count_ordinary()}")
  marks.paragraphs(story.whole_text()).any(paragraph => {
    pieces = marks.pieces(paragraph)
    pieces.any(piece => piece.tie == tie.number) and pieces.any(piece => {
      other = story.ties.first_where(it => it.number != tie.number and piece.tie == it.number)
      match other?.kind {
        some(:value(name)) => name_key(name) == name_key(row)
        some(:highest(name)) => name_key(name) == name_key(row)
          and not roster.claim_about(row, piece.words).spell_own_row()
        some(:total) => false
        none =>
          numbers_in(piece.words).any(number => not is_year(number) and not labels.has(number))
      }
    })
  })
}

fn is_year(number: Str) -> Bool { number.to_int() is some(1900..=2099) }

// Puts `tie` in place of the one with its number, and rewrites its words. It's none if the story
// would be too long.
pub fn reworded(story: Wording, tie: Tie, rewrite: fn(Text) -> Text) -> Wording? {
  Wording {
    headline: try Headline.of(rewrite_marks(story.headline, tie, rewrite)),
    body: try Body.of(rewrite_marks(story.body, tie, rewrite)),
    ties: story.ties.map(other => if other.number == tie.number { tie } else { other }),
  }
}

fn rewrite_marks(text: Str, tie: Tie, rewrite: fn(Text) -> Text) -> Text {
  marks.pieces(text)
    .map(piece => {
      if piece.tie != tie.number { return piece.marked() }
      Piece { ..piece, words: rewrite(piece.words) }.marked()
    })
    .join("")
}
