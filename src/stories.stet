// Writing a story, and passing it between a reporter and an editor. Nothing here changes what
// readers see.
import calls { Edit, Seen }
import server/backend { Tx, User }
import server/private_rows { Private }
import ../share/manuscript { Manuscript, Stage }
import ../share/notes { Language }
import ../share/story_file { Obstacle, Proposal, StoryFile }
import ../share/wording { Headline, Wording }
import ./access
import ./state { Draft, newsroom, State, Story }

export query get(user: User, db: State, id: Text) -> StoryFile {
  access.story(db, access.journalist(user), id)
}

// The same, but it refuses someone before they type what they couldn't save.
export query get_to_edit(user: User, db: State, id: Text) -> StoryFile {
  access.story_to_edit(db, access.journalist(user), id)
}

export mutation start(
  user: User,
  edit db: State,
  edit tx: Tx,
  headline: Headline,
  table_id: Text,
  language: Language,
) -> Text {
  me = access.journalist(user)
  _ = access.latest_revision(db, me, table_id)
  id = tx.new_id()
  db.stories.insert(id, Story { author_id: me.id, table_id, language })
  db.drafts.put(id, Private(newsroom, Draft {
    manuscript: Manuscript { wording: Wording { headline } },
  }))

  id
}

export mutation save(user: User, edit db: State, id: Text, change: Edit<Manuscript>) -> Manuscript {
  file = access.story_to_edit(db, access.journalist(user), id)
  typed = change.over(file.manuscript).following(file.lineage)
  if typed.wording.statements().size > wording.max_ties {
    fail calls.invalid("A story can have up to 200 ties.")
  }

  if typed.wording.ties.any(tie => tie.naming.followed > file.lineage.pairings.size) {
    fail calls.invalid("A tie goes by pairings that this table doesn’t have.")
  }

  if typed == file.manuscript { return typed }
  used = typed.wording.without_unused_ties()
  saved = Manuscript { ..typed, wording: used.with_directions_kept(file.manuscript.wording) }

  note_revision = if typed.note == file.manuscript.note {
    file.note_revision
  } else {
    file.revision
  }

  draft = Draft { manuscript: saved, stage: file.stage else :writing, note_revision }
  db.drafts.put(id, Private(newsroom, draft))
  saved
}

// Puts a draft in the editors' queue.
export mutation submit(user: User, edit db: State, seen: Seen<Proposal>) {
  file = access.story_to_edit(db, access.journalist(user), seen.value.id)
  seen.check_unchanged(file.proposal())
  if file.obstacle() is some(obstacle) { fail refusal(obstacle) }
  set_stage(edit db, file, :submitted)
}

pub fn refusal(obstacle: Obstacle) -> calls.CallError {
  var error = calls.invalid(obstacle.message)
  for (name, value) in obstacle.values() { error = error.with_value(name, value) }

  error
}

pub fn set_stage(edit db: State, file: StoryFile, stage: Stage) {
  draft = Draft { manuscript: file.manuscript, stage, note_revision: file.note_revision }
  db.drafts.put(file.id, Private(newsroom, draft))
}

// A story that has never been published goes with its draft.
export mutation discard(user: User, edit db: State, seen: Seen<Proposal>) {
  id = seen.value.id
  seen.check_unchanged(access.story_to_edit(db, access.journalist(user), id).proposal())
  db.drafts.remove(id)
  if db.editions.count_under(id) == 0 { db.stories.remove(id) }
}
