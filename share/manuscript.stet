// What a writer edits.
import ./wording { Wording }

pub type Note = Text where it.char_count() <= 4_000, "Keep it to 4,000 characters."

// `note` is for readers of a correction. If it's blank, they get the one that the app drafts.
pub data Manuscript { wording: Wording, note: Note = "" }
