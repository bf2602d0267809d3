// What the server saves. Rows are held in memory, and each change is synced to a log on disk before
// the reply is sent. rules.stet says how they may change.
part rules

import server/members
import server/private_rows { Private }
import server/saved_state
import server/store
import ../share/credits { Credits }
import ../share/manuscript { Manuscript, Stage }
import ../share/notes { Language }
import ../share/pairings { Pairing }
import ../share/sheet { Sheet }
import ../share/wording { Wording }
import ./roles { Role }

// A form shows the message that follows each `where`.
pub type UserName = Text
  where not it.is_blank() and it.char_count() <= 100, "Enter a name of up to 100 characters."

// A table as someone saved it. Revising a table adds one of these.
pub data Revision {
  sheet: Sheet,
  saved_by: Text,
  saved_at: Moment,
  pairings: List<Pairing> = [],

  // The last revision before this one that has pairings, so that they're found without reading all.
  paired_before: Int? = none,
}

// What never changes about a story. Its words are in its draft and its editions.
pub data Story { author_id: Text, table_id: Text, language: Language }

pub data StoryIndexes { table_id: store.Index<Text> }

pub StoryIndexes is store.Indexes<Text, Story> {
  fn add_keys(edit self, _id: Text, story: Story) { @table_id.add(story.table_id) }
}

// Words that someone has saved, and that readers can't see yet. `note_revision` is the revision
// that the table was at when the note was last changed.
pub data Draft { manuscript: Manuscript, stage: Stage = :writing, note_revision: Int = 0 }

// A story as an editor approved it. It has its own copy of all that readers are shown, so that no
// other change can alter that. `note` is blank unless this is a correction.
pub data Edition {
  wording: Wording,
  note: Text,
  byline: Text,
  language: Language,
  table_title: Text,
  source: Text,
  revision: Int,
  approved_by: Text,
  approved_at: Moment,
}

pub fn Edition.credits(self) -> Credits {
  Credits { byline: @byline, table_title: @table_title, source: @source }
}

pub data EditionIndexes { published: store.Index<Moment>, corrected: store.Index<Moment> }

pub EditionIndexes is store.Indexes<(Text, Int), Edition> {
  fn add_keys(edit self, key: (Text, Int), edition: Edition) {
    if key.1 == 1 { @published.add(edition.approved_at) }
    if not edition.note.is_blank() { @corrected.add(edition.approved_at) }
  }
}

pub type Editions = store.Table<(Text, Int), Edition, store.InMemory, EditionIndexes>

// The owner of every private row, since the whole newsroom shares them.
pub const newsroom = "newsroom"

pub type State {
  // By user id. Show these to others, and not email addresses.
  pub names: store.Table<Text, UserName> = store.Table(),

  // By the table's id and the revision's number, which counts from 1.
  pub revisions: store.Table<(Text, Int), Private<Revision>> = store.Table(),

  // Both are by the story's id.
  pub stories: store.Table<Text, Story, store.InMemory, StoryIndexes> = store.Table(),
  pub drafts: store.Table<Text, Private<Draft>> = store.Table(),

  // By the story's id and the edition's number, which counts from 1.
  pub editions: Editions = store.Table(),
}

pub State is store.Tables

pub const database = saved_state.Database<State>.new()

// Users sign in with an email address that they've shown is theirs. Their session is in a cookie.
pub const store_options: saved_state.Options = saved_state.Options {
  members: members.Options {
    token_transport: :cookie,
    names: :confirmed_emails,
    // So that an admin who leaves can be removed by another. Any admin can then demote or disable
    // the rest.
    top_role: Role.admin.rank(),
  },
}
