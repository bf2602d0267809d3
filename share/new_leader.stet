// Writes a new leader's name into a claim that has been overtaken, or says why a person has to.
import unicode
import ./marks { Piece }
import ./numbers { numbers_in }
import ./roster { Roster }
import ./sheet { name_key, Name, Sheet }
import ./ties { Tie }
import ./wording { Wording }

// Every reason for leaving an overtaken claim to a person, in the order that they're looked for.
pub type Doubt =
  | several_leaders
  | not_from_rise_to_rise  // The words, such as "rose fastest", may not suit the new leader.
  | already_named          // It would give "Jalisco leads, followed by Jalisco".
  | says_more_of_old       // In "Yucatán leads, up 12.5%", the new one would take over the figure.
  | not_plainly_named      // The words don't name the old leader just once, or they name a rival.
  | follows_an_article     // "La Ciudad de México" would become "La Jalisco".
  | may_be_the_country     // The name is just "México".
  | reads_the_same         // The new leader has taken the name that's in the words.
  | breaks_the_mark        // A name such as "Puebla [1]" would end the mark early.
  | too_long               // The story has no room for the name.

// What all of a story's claims are judged by. `earlier` has the latest names.
pub data Context { written: read Wording, earlier: Sheet?, latest: read Sheet, roster: Roster }

// `draft` is the story as it's been corrected so far. This fails with a Doubt.
pub fn written_in(draft: Wording, tie: Tie, leaders: [Text], context: Context) -> Wording {
  :highest(was) = tie.kind else panic("only a claim is overtaken")
  [now] = leaders else fail Doubt.several_leaders
  if not is_from_rise_to_rise(tie, now, context) { fail Doubt.not_from_rise_to_rise }

  // This goes by the story as it was written, so that a name which is drafted into one claim
  // doesn't stop the next.
  roster = context.roster
  is_named = any_paragraph_with(tie, context.written, pieces => {
    roster.claim_about(was, pieces.map(it => it.words).join("")).rival(only: now) is not none
  })

  if is_named { fail Doubt.already_named }
  if says_more_of(was, draft, tie, roster) { fail Doubt.says_more_of_old }

  // Every use of the tie has to be renamed, or moving it would clear the flag on a false one.
  var new_words = Map<Text, Text>(), plain = ""
  for piece in marks.pieces(draft.whole_text()) {
    start = plain.size
    plain.add(piece.words)
    if piece.tie != tie.number { continue }

    span = roster.claim_about(was, piece.words).plain_mention() else fail Doubt.not_plainly_named
    if ends_with_article(plain[..start + span.start]) { fail Doubt.follows_an_article }
    if name_key(piece.words[span.start..span.end]) == "mexico" { fail Doubt.may_be_the_country }

    words = "{piece.words[..span.start]}{now}{piece.words[span.end..]}"
    if name_key(words) == name_key(piece.words) { fail Doubt.reads_the_same }
    if not Piece { ..piece, words }.reads_back() { fail Doubt.breaks_the_mark }
    new_words[piece.words] = words
  }

  moved = Tie { ..tie, kind: :highest(Name.of(now) else panic("a leader has a row's name")) }
  draft.reworded(moved, words => new_words.get(words) else panic("every use has been renamed"))
    else fail Doubt.too_long
}

// A claim that isn't about a change has no direction, and passes while the earlier table is known.
fn is_from_rise_to_rise(tie: Tie, leader: Str, context: Context) -> Bool {
  earlier = context.earlier else return false
  was = tie.direction else tie.direction_in(earlier)
  now = tie.measure.direction(context.latest, leader)
  was is none | some(:rise) and now is none | some(:rise)
}

fn any_paragraph_with(tie: Tie, story: Wording, passes: fn([Piece]) -> Bool) -> Bool {
  marks.paragraphs(story.whole_text()).any(paragraph => {
    pieces = marks.pieces(paragraph)
    pieces.any(piece => piece.tie == tie.number) and passes(pieces)
  })
}

// Whether the claim's paragraph has something else that may be about this row: its figure, a second
// claim that doesn't say whom it's about, or a number that isn't tied.
fn says_more_of(row: Str, story: Wording, tie: Tie, roster: Roster) -> Bool {
  names = roster.names_of(:row, row)
    + roster.names_of(:column, tie.measure.column)
    + roster.names_of(:column, tie.measure.since else "")
  labels = numbers_in("{names.join(" ")} {roster.count_ordinary()}")
  any_paragraph_with(tie, story, pieces => pieces.any(piece => {
    other = story.ties.first_where(it => it.number != tie.number and piece.tie == it.number)
    match other?.kind {
      some(:value(name)) => name_key(name) == name_key(row)
      some(:highest(name)) =>
        name_key(name) == name_key(row) and not roster.claim_about(row, piece.words).spell_own_row()
      some(:total) => false
      none => numbers_in(piece.words).any(number => not is_year(number) and not labels.has(number))
    }
  }))
}

fn is_year(number: Str) -> Bool { number.to_int() is some(1900..=2099) }

const articles: [Str] = ["el", "la", "los", "las", "al", "del", "the"]

fn ends_with_article(text: Str) -> Bool {
  unspaced = unicode.split_suffix_where(text, char => char.is_space() and char != '\n').0
  articles.has(unicode.split_suffix_where(unspaced, unicode.is_word_char).1.lower_ascii())
}
