// Whether a correction does more to a story's words than its drafted note accounts for.
import ./marks { Span }
import ./wording { quoted_span, Wording }

// `is_quoted` says, of each statement of the `story` in turn, whether the note quotes its sentence.
// The draft may remove those sentences, or replace each with one, and has to keep all the others.
pub fn has_other_changes(story: Wording, is_quoted: [Bool], draft: Wording) -> Bool {
  in_headline = marks.spans(story.headline).size
  not is_accounted_for(story.headline, is_quoted[..in_headline], draft.headline)
    or not is_accounted_for(story.body, is_quoted[in_headline..], draft.body)
}

fn is_accounted_for(before: Str, is_quoted: [Bool], after: Str) -> Bool {
  (plain, new_sentences) = (marks.plain(before), sentences(marks.plain(after)))
  var quotations = List<Span>()
  for at, (_, span) in marks.spans(before) {
    if is_quoted[at] { quotations.push(quoted_span(plain, span)) }
  }

  // Each count of the new sentences that the old ones so far could have become, in order.
  var counts: List<Int> = [0]
  for sentence in sentences(plain) {
    may_change = quotations.any(it => it.start < sentence.span.end and sentence.span.start < it.end)
    var next = List<Int>()
    for count in counts {
      if may_change and next.last() != count { next.push(count) }
      if new_sentences.get(count) is some(new) and (may_change or new.words == sentence.words) {
        next.push(count + 1)
      }
    }

    counts = next
  }

  counts.has(new_sentences.size)
}

// There's just one space between the `words`.
data Sentence { span: Span, words: Text }

fn sentences(plain: Str) -> List<Sentence> {
  var found = List<Sentence>(), start = 0
  for end in 0..=plain.size {
    if not is_break(plain.bytes[..end], plain.bytes[end..]) { continue }
    words = plain[start..end].replace("\u{a0}", " ").words().list().join(" ")
    if not words.is_empty() { found.push(Sentence { span: Span { start, end }, words }) }
    start = end
  }

  found
}

const stops: [Str] = [".", "?", "!", "…"]
const closers: [Str] = ["”", "’", "»", "\"", "'", ")", "]"]

// This finds more breaks than a quotation stops at, since a new sentence could hide behind one that
// was missed.
fn is_break(before: [u8], after: [u8]) -> Bool {
  if after is [] | ['\n', ..] { return true }
  (after[0].is_space() or after.starts_with("\u{a0}")) and ends_with_stop(before)
}

fn ends_with_stop(text: [u8]) -> Bool {
  var end = text.size
  while closers.first_where(it => text[..end].ends_with(it)) is some(closer) { end -= closer.size }

  stops.any(stop => text[..end].ends_with(stop))
}
