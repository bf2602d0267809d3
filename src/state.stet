// What the server saves, and the rules that it follows. Rows are held in memory, and each change is
// synced to a log on disk before the reply is sent.
import server/members
import server/private_rows { Private }
import server/saved_state
import server/store
import ../share/manuscript { Manuscript, Stage }
import ../share/notes { Language }
import ../share/sheet { Sheet }
import ../share/wording { Wording }
import ./roles { Role }

// A form shows the message that follows each `where`.
pub type UserName = Text
  where not it.is_blank() and it.char_count() <= 100, "Enter a name of up to 100 characters."

// A table as someone saved it. Revising a table adds one of these.
pub data Revision { sheet: Sheet, saved_by: Text, saved_at: Moment }

// What never changes about a story. Its words are in its draft and its editions.
pub data Story { author_id: Text, table_id: Text, language: Language }

pub data StoryIndexes { table_id: store.Index<Text> }

pub StoryIndexes is store.Indexes<Text, Story> {
  fn add_keys(edit self, _id: Text, story: Story) { @table_id.add(story.table_id) }
}

// Words that someone has saved, and that readers can't see yet. `note_revision` is the revision
// that the table was at when the note was last changed.
pub data Draft { manuscript: Manuscript, stage: Stage = :writing, note_revision: Int = 0 }

// A story as an editor approved it. It has its own copy of all that readers are shown, so that no
// other change can alter that. `note` is blank unless this is a correction.
pub data Edition {
  wording: Wording,
  note: Text,
  byline: Text,
  language: Language,
  table_title: Text,
  source: Text,
  revision: Int,
  approved_by: Text,
  approved_at: Moment,
}

pub data EditionIndexes { published: store.Index<Moment>, corrected: store.Index<Moment> }

pub EditionIndexes is store.Indexes<(Text, Int), Edition> {
  fn add_keys(edit self, key: (Text, Int), edition: Edition) {
    if key.1 == 1 { @published.add(edition.approved_at) }
    if not edition.note.is_blank() { @corrected.add(edition.approved_at) }
  }
}

pub type Editions = store.Table<(Text, Int), Edition, store.InMemory, EditionIndexes>

// The owner of every private row, since the whole newsroom shares them.
pub const newsroom = "newsroom"

pub type State {
  // By user id. Show these to others, and not email addresses.
  pub names: store.Table<Text, UserName> = store.Table(),

  // By the table's id and the revision's number, which counts from 1.
  pub revisions: store.Table<(Text, Int), Private<Revision>> = store.Table(),

  // Both are by the story's id.
  pub stories: store.Table<Text, Story, store.InMemory, StoryIndexes> = store.Table(),
  pub drafts: store.Table<Text, Private<Draft>> = store.Table(),

  // By the story's id and the edition's number, which counts from 1.
  pub editions: Editions = store.Table(),
}

pub State is store.Tables

pub const database = saved_state.Database<State>.new()

// Users sign in with an email address that they've shown is theirs. Their session is in a cookie.
pub const store_options: saved_state.Options = saved_state.Options {
  members: members.Options {
    token_transport: :cookie,
    names: :confirmed_emails,
    // So that an admin who leaves can be removed by another. Any admin can then demote or disable
    // the rest, so say that in your README.
    top_role: Role.admin.rank(),
  },
}

pub State is saved_state.Stored {
  keeps_members = true
  keeps_jobs = true
  staff_role = Role.editor.rank()  // The lowest rank for an export that takes `Staff`.

  // This runs after every change, whichever mutation, job or sign-up made it. If a rule is broken,
  // nothing is saved.
  fn rules(before: State, after: State, edit tx: saved_state.Tx) {
    State { names, revisions, stories, drafts, editions } = after
    is_journalist = tx.role >= Role.reporter.rank()
    is_editor = tx.role >= Role.editor.rank()

    only_own_name = names.all_changes(before.names, (id, _, _) => id == tx.user_id)
    tx.guard_rule("only an editor can set someone else's name", only_own_name or is_editor)

    by_newsroom = revisions.all_changes(before.revisions, (_, _, _) => is_journalist)
    kept_by_newsroom = tx.keeps_rule("only the newsroom can change a table", by_newsroom)
    proved require kept_by_newsroom

    are_appended = revisions.all_changes(before.revisions, (key, old_row, new_row) => {
      if new_row is none {
        return before.stories.count_by(it => it.table_id, key.0) == 0
      }

      old_row is none and key.1 == before.revisions.count_under(key.0) + 1
    })

    kept_are_appended =
      tx.keeps_rule("past numbers are never rewritten, or deleted from under a story", are_appended)
    proved require kept_are_appended

    own_stories = stories.all_changes(before.stories, (id, old_story, new_story) => {
      story = new_story else return editions.count_under(id) == 0
      old_story is none and story.author_id == tx.user_id and is_journalist
    })

    kept_own_stories = tx.keeps_rule(
      "a story keeps its real author and its table, and stays once published",
      own_stories,
    )
    proved require kept_own_stories

    own_drafts = drafts.all_changes(before.drafts, (id, _, _) => {
      story = before.stories.get(id) else stories.get(id) else return false
      is_editor or (is_journalist and story.author_id == tx.user_id)
    })

    kept_own_drafts = tx.keeps_rule("only its author or an editor can change a draft", own_drafts)
    proved require kept_own_drafts

    history_grows = editions.all_changes(before.editions, (key, old_edition, _) => {
      old_edition is none and key.1 == before.editions.count_under(key.0) + 1
    })

    kept_history_grows = tx.keeps_rule("a story's history is never rewritten", history_grows)
    proved require kept_history_grows

    are_approved = editions.all_changes(before.editions, (_, _, edition) => {
      is_editor and edition?.approved_by == tx.user_id
    })

    kept_are_approved =
      tx.keeps_rule("published wording never changes without an editor's approval", are_approved)
    proved require kept_are_approved

    are_true = editions.all_changes(before.editions, (key, _, added) => {
      edition = added else return true
      story = before.stories.get(key.0) else return false
      latest = before.revisions.count_under(story.table_id)
      stored = before.revisions.get((story.table_id, latest)) else return false
      revision = stored.read(private_rows.read_as(newsroom)) else return false
      edition.revision == latest and edition.wording.is_true_of(revision.sheet)
    })

    kept_are_true = tx.keeps_rule("what's published is true of the latest table", are_true)
    proved require kept_are_true

    are_explained = editions.all_changes(before.editions, (key, _, added) => {
      edition = added else return true
      previous = before.editions.get((key.0, key.1 - 1)) else return true
      not edition.note.is_blank() or edition.wording.article() == previous.wording.article()
    })

    kept_are_explained =
      tx.keeps_rule("every change to published wording has a note", are_explained)
    proved require kept_are_explained
  }
}
