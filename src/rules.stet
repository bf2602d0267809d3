// The rules that every change to the store has to keep, whichever mutation, job or sign-up made it.
// If one is broken, nothing is saved. Each `proved require` shows that no mutation can break it.
part of state

pub State is saved_state.Stored {
  keeps_members = true
  keeps_jobs = true
  staff_role = Role.editor.rank()  // The lowest rank for an export that takes `Staff`.

  fn rules(before: State, after: State, edit tx: saved_state.Tx) {
    State { names, revisions, stories, drafts, editions } = after
    is_journalist = tx.role >= Role.reporter.rank()
    is_editor = tx.role >= Role.editor.rank()

    // What readers can rely on.
    history_grows = editions.all_changes(before.editions, (key, old_edition, _) => {
      old_edition is none and key.1 == before.editions.count_under(key.0) + 1
    })

    kept_history_grows = tx.keeps_rule("a story's history is never rewritten", history_grows)
    proved require kept_history_grows

    are_approved = editions.all_changes(before.editions, (_, _, edition) => {
      is_editor and edition?.approved_by == tx.user_id
    })

    kept_are_approved =
      tx.keeps_rule("published wording never changes without an editor's approval", are_approved)
    proved require kept_are_approved

    are_true = editions.all_changes(before.editions, (key, _, added) => {
      edition = added else return true
      story = before.stories.get(key.0) else return false
      latest = before.revisions.count_under(story.table_id)
      stored = before.revisions.get((story.table_id, latest)) else return false
      revision = stored.read(private_rows.read_as(newsroom)) else return false
      edition.revision == latest and edition.wording.is_true_of(revision.sheet)
    })

    kept_are_true = tx.keeps_rule("what's published is true of the latest table", are_true)
    proved require kept_are_true

    have_directions = editions.all_changes(before.editions, (_, _, added) => {
      edition = added else return true
      not edition.wording.lacks_direction()
    })

    kept_have_directions =
      tx.keeps_rule("no claim about a change is published without a direction", have_directions)
    proved require kept_have_directions

    stand_apart = editions.all_changes(before.editions, (_, _, added) => {
      edition = added else return true
      edition.wording.touched_figure() is none
    })

    kept_stand_apart = tx.keeps_rule("no figure is published with a digit against it", stand_apart)
    proved require kept_stand_apart

    are_explained = editions.all_changes(before.editions, (key, _, added) => {
      edition = added else return true
      previous = before.editions.get((key.0, key.1 - 1)) else return true
      not edition.note.is_blank() or edition.wording.article() == previous.wording.article()
    })

    kept_are_explained =
      tx.keeps_rule("every change to published wording has a note", are_explained)
    proved require kept_are_explained

    // Who may change what in the newsroom.
    only_own_name = names.all_changes(before.names, (id, _, _) => id == tx.user_id)
    tx.guard_rule("only an editor can set someone else's name", only_own_name or is_editor)

    by_newsroom = revisions.all_changes(before.revisions, (_, _, _) => is_journalist)
    kept_by_newsroom = tx.keeps_rule("only the newsroom can change a table", by_newsroom)
    proved require kept_by_newsroom

    are_appended = revisions.all_changes(before.revisions, (key, old_row, new_row) => {
      if new_row is none {
        return before.stories.count_by(it => it.table_id, key.0) == 0
      }

      old_row is none and key.1 == before.revisions.count_under(key.0) + 1
    })

    kept_are_appended =
      tx.keeps_rule("past numbers are never rewritten, or deleted from under a story", are_appended)
    proved require kept_are_appended

    own_tables = revisions.all_changes(before.revisions, (key, _, new_row) => {
      if new_row is not none or is_editor { return true }
      first = before.revisions.get((key.0, 1)) else return false
      first.read(private_rows.read_as(newsroom))?.saved_by == tx.user_id
    })

    kept_own_tables =
      tx.keeps_rule("only whoever added a table, or an editor, can delete it", own_tables)
    proved require kept_own_tables

    own_stories = stories.all_changes(before.stories, (id, old_story, new_story) => {
      story = new_story else return editions.count_under(id) == 0
      old_story is none and story.author_id == tx.user_id and is_journalist
    })

    kept_own_stories = tx.keeps_rule(
      "a story keeps its real author and its table, and stays once published",
      own_stories,
    )
    proved require kept_own_stories

    own_deletions = stories.all_old_rows(before.stories, story => {
      is_editor or (is_journalist and story.author_id == tx.user_id)
    })

    kept_own_deletions =
      tx.keeps_rule("only its author or an editor can delete a story", own_deletions)
    proved require kept_own_deletions

    own_drafts = drafts.all_changes(before.drafts, (id, _, _) => {
      story = before.stories.get(id) else stories.get(id) else return false
      is_editor or (is_journalist and story.author_id == tx.user_id)
    })

    kept_own_drafts = tx.keeps_rule("only its author or an editor can change a draft", own_drafts)
    proved require kept_own_drafts

    editors_return = drafts.all_changes(before.drafts, (_, old_row, new_row) => {
      stored = new_row else return true
      draft = stored.read(private_rows.read_as(newsroom)) else return false
      if is_editor or draft.stage is not :returned(_) { return true }
      earlier = old_row else return false
      earlier.read(private_rows.read_as(newsroom))?.stage == draft.stage
    })

    kept_editors_return = tx.keeps_rule("only an editor can send a draft back", editors_return)
    proved require kept_editors_return
  }
}
