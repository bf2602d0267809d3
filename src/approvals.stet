// An editor's decisions. Each takes what the editor was shown, and is refused if any of it has
// changed since.
import calls { Seen }
import server/backend { Tx, User }
import ../share/manuscript { Comment }
import ../share/story_file { Obstacle, Proposal, RoutineKey }
import ./access { Journalist }
import ./state { Edition, State }
import ./stories

export mutation approve(user: User, edit db: State, edit tx: Tx, seen: Seen<Proposal>) {
  // It adds one edition, which has just the words and the numbers that the editor was shown.
  claim if succeeds {
    key = (seen.value.id, (old db.editions).count_under(seen.value.id) + 1)
    db.editions.differs_only_at(old db.editions, key)
      and db.editions.row(key) is some(added)
      and is_as_shown(added, seen.value)
  }

  // An editor is refused only if the proposal has changed, or has an obstacle.
  claim if access.editor(user) returns editor
      and access.story(old db, editor, seen.value.id) returns now {
    succeeds == (seen.check_unchanged(now.proposal()) succeeds and now.obstacle() is none)
  }

  (me, id) = (access.editor(user), seen.value.id)
  file = access.story(db, me, id)
  shown = file.proposal()
  seen.check_unchanged(shown)
  if file.obstacle() is some(obstacle) { fail stories.refusal(obstacle) }
  publish(edit db, me, shown, tx.now)
}

// Approves every routine correction on a table, or none of them, and returns how many there were.
export mutation approve_routine(
  user: User,
  edit db: State,
  edit tx: Tx,
  table_id: Text,
  seen: Seen<List<RoutineKey>>,
) -> Int {
  me = access.editor(user)
  routine = access.routine_corrections(db, me, table_id)
  seen.check_unchanged(routine.map(it => it.key()))
  for correction in routine { publish(edit db, me, correction.proposal, tx.now) }

  routine.size
}

// This is the only way that words reach readers.
fn publish(edit db: State, me: Journalist, shown: Proposal, now: Moment) {
  edition = Edition {
    wording: shown.wording,
    note: shown.note,
    byline: shown.byline,
    language: shown.language,
    table_title: shown.table_title,
    source: shown.source,
    revision: shown.revision,
    approved_by: me.id,
    approved_at: now,
  }

  db.editions.insert((shown.id, db.editions.count_under(shown.id) + 1), edition)
  db.drafts.remove(shown.id)
}

spec fn is_as_shown(edition: Edition, shown: Proposal) -> Bool {
  // A new field won't compile until it's listed here.
  Edition {
    wording,
    note,
    byline,
    language,
    table_title,
    source,
    revision,
    approved_by: _,
    approved_at: _,
  } = edition

  wording == shown.wording
    and note == shown.note
    and byline == shown.byline
    and language == shown.language
    and table_title == shown.table_title
    and source == shown.source
    and revision == shown.revision
}

export mutation send_back(user: User, edit db: State, seen: Seen<Proposal>, comment: Comment) {
  file = access.story(db, access.editor(user), seen.value.id)
  seen.check_unchanged(file.proposal())
  if file.obstacle() == :no_change { fail calls.invalid(Obstacle.no_change.message) }
  stories.set_stage(edit db, file, :returned(comment))
}
