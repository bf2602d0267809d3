// What the server saves, and the rules that it follows. Rows are held in memory, and each change is
// synced to a log on disk before the reply is sent.
import server/members
import server/private_rows { Private }
import server/saved_state
import server/store
import ../share/manuscript { Manuscript }
import ../share/notes { Language }
import ../share/sheet { Sheet }
import ./roles { Role }

// A form shows the message that follows each `where`.
pub type UserName = Text
  where not it.is_blank() and it.char_count() <= 100, "Enter a name of up to 100 characters."

// A table as someone saved it. Revising a table adds one of these.
pub data Revision { sheet: Sheet, saved_by: Text, saved_at: Moment }

// What never changes about a story. Its words are in its draft.
pub data Story { author_id: Text, table_id: Text, language: Language }

// Words that someone has saved, and that readers can't see yet.
pub data Draft { manuscript: Manuscript }

// The owner of every private row, since the whole newsroom shares them.
pub const newsroom = "newsroom"

pub type State {
  // By user id. Show these to others, and not email addresses.
  pub names: store.Table<Text, UserName> = store.Table(),

  // By the table's id and the revision's number, which counts from 1.
  pub revisions: store.Table<(Text, Int), Private<Revision>> = store.Table(),

  // Both are by the story's id.
  pub stories: store.Table<Text, Story> = store.Table(),
  pub drafts: store.Table<Text, Private<Draft>> = store.Table(),
}

pub State is store.Tables

pub const database = saved_state.Database<State>.new()

// Users sign in with an email address that they've shown is theirs. Their session is in a cookie.
pub const store_options: saved_state.Options = saved_state.Options {
  members: members.Options {
    token_transport: :cookie,
    names: :confirmed_emails,
    // So that an admin who leaves can be removed by another. Any admin can then demote or disable
    // the rest, so say that in your README.
    top_role: Role.admin.rank(),
  },
}

pub State is saved_state.Stored {
  keeps_members = true
  keeps_jobs = true
  staff_role = Role.editor.rank()  // The lowest rank for an export that takes `Staff`.

  // This runs after every change, whichever mutation, job or sign-up made it. If a rule is broken,
  // nothing is saved.
  fn rules(before: State, after: State, edit tx: saved_state.Tx) {
    State { names, revisions, stories, drafts } = after
    is_journalist = tx.role >= Role.reporter.rank()
    is_editor = tx.role >= Role.editor.rank()

    only_own_name = names.all_changes(before.names, (id, _, _) => id == tx.user_id)
    tx.guard_rule("only an editor can set someone else's name", only_own_name or is_editor)

    by_newsroom = revisions.all_changes(before.revisions, (_, _, _) => is_journalist)
    tx.guard_rule("only the newsroom can change a table", by_newsroom)

    are_appended = revisions.all_changes(before.revisions, (key, old_row, _) => {
      old_row is none and key.1 == before.revisions.count_under(key.0) + 1
    })

    tx.guard_rule("a table's past numbers are never rewritten", are_appended)

    own_stories = stories.all_changes(before.stories, (_, old_story, new_story) => {
      story = new_story else return true
      old_story is none and story.author_id == tx.user_id and is_journalist
    })

    tx.guard_rule("a story is started in its author's name, and keeps its table", own_stories)

    own_drafts = drafts.all_changes(before.drafts, (id, _, _) => {
      story = before.stories.get(id) else stories.get(id) else return false
      is_editor or (is_journalist and story.author_id == tx.user_id)
    })

    tx.guard_rule("only its author or an editor can change a draft", own_drafts)
  }
}
