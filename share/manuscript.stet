// What a writer edits.
import ./pairings { Lineage }
import ./wording { Wording }

pub type Note = Text where it.char_count() <= 4_000, "Keep it to 4,000 characters."

// `note` is for readers of a correction. If it's blank, they get the one that the app drafts.
pub data Manuscript { wording: Wording, note: Note = "" }

pub fn Manuscript.following(self, lineage: Lineage) -> Manuscript {
  Manuscript { ..self, wording: @wording.following(lineage.pairings) }
}

pub type Comment = Text
  where not it.is_blank() and it.char_count() <= 1_000, "Say why, in up to 1,000 characters."

// Where a saved draft is on its way to an editor's approval.
pub type Stage = writing | submitted | returned(comment: Comment)
