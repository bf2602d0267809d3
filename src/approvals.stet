// An editor's decisions. Each takes what the editor was shown, and is refused if any of it has
// changed since.
import calls { Seen }
import server/backend { Tx, User }
import ../share/manuscript { Comment }
import ../share/story_file { Obstacle, Proposal, Routine, RoutineKey }
import ./access { Journalist }
import ./state { Edition, Editions, State }
import ./stories

export mutation approve(user: User, edit db: State, edit tx: Tx, seen: Seen<Proposal>) {
  // It adds one edition, which has just the words and the numbers that the editor was shown.
  claim if succeeds {
    key = (seen.value.id, (old db.editions).count_under(seen.value.id) + 1)
    db.editions.differs_only_at(old db.editions, key)
      and db.editions.row(key) is some(added)
      and is_as_shown(added, seen.value)
  }

  // An editor is refused only if the proposal has changed, or has an obstacle.
  claim if access.editor(user) returns editor
      and access.story(old db, editor, seen.value.id) returns now {
    succeeds == (seen.check_unchanged(now.proposal()) succeeds and now.obstacle() is none)
  }

  (me, id) = (access.editor(user), seen.value.id)
  file = access.story(db, me, id)
  shown = file.proposal()
  seen.check_unchanged(shown)
  if file.obstacle() is some(obstacle) { fail stories.refusal(obstacle) }

  db.editions.insert((id, db.editions.count_under(id) + 1), edition_of(shown, me, tx.now))
  db.drafts.remove(id)
}

// Approves every routine correction on a table, or none of them, and returns how many there were.
export mutation approve_routine(
  user: User,
  edit db: State,
  edit tx: Tx,
  table_id: Text,
  seen: Seen<List<RoutineKey>>,
) -> Int {
  // Each edition that it adds is the next one of a story whose correction was routine, and is just
  // what that story's own screen would have published.
  claim if succeeds and access.editor(user) returns editor {
    every id: Text, number: Int {
      if (old db.editions).row((id, number)) is none
          and db.editions.row((id, number)) is some(added) {
        number == (old db.editions).count_under(id) + 1
          and access.story(old db, editor, id) returns file
          and file.is_routine()
          and is_as_shown(added, file.proposal())
      }
    }
  }

  // Each one that the editor was shown is added, and wasn't there before, so none is added twice.
  claim if succeeds {
    result == seen.value.size and every shown in seen.value {
      key = (shown.id, shown.edition + 1)
      (old db.editions).row(key) is none and db.editions.row(key) is not none
    }
  }

  me = access.editor(user)
  routine = access.routine_corrections(db, me, table_id)
  seen.check_unchanged(routine.map(it => it.key()))
  add_corrections(edit db.editions, me, routine, tx.now)
  routine.size
}

// A routine correction has no draft to remove.
fn add_corrections(edit editions: Editions, me: Journalist, routine: [Routine], now: Moment) {
  claim adds_only(old editions, editions, me, routine)
  claim every it in routine { is_added(old editions, editions, it.proposal) }

  for at, correction in routine {
    invariant adds_only(old editions, editions, me, routine)
    invariant every it in routine[..at] { is_added(old editions, editions, it.proposal) }

    shown = correction.proposal
    editions.insert((shown.id, shown.edition + 1), edition_of(shown, me, now))
  }
}

spec fn adds_only(before: Editions, after: Editions, me: Journalist, routine: [Routine]) -> Bool {
  every key: (Text, Int) {
    identical(after.row(key), before.row(key))
      or (before.row(key) is none
        and after.row(key) is some(added)
        and added.approved_by == me.id
        and any it in routine {
          key == (it.proposal.id, it.proposal.edition + 1) and is_as_shown(added, it.proposal)
        })
  }
}

spec fn is_added(before: Editions, after: Editions, shown: Proposal) -> Bool {
  key = (shown.id, shown.edition + 1)
  before.row(key) is none and after.row(key) is not none
}

// This is the only way that words reach readers.
fn edition_of(shown: Proposal, me: Journalist, now: Moment) -> Edition {
  Edition {
    wording: shown.wording,
    note: shown.note,
    byline: shown.byline,
    language: shown.language,
    table_title: shown.table_title,
    source: shown.source,
    revision: shown.revision,
    approved_by: me.id,
    approved_at: now,
  }
}

spec fn is_as_shown(edition: Edition, shown: Proposal) -> Bool {
  // A new field won't compile until it's listed here.
  Edition {
    wording,
    note,
    byline,
    language,
    table_title,
    source,
    revision,
    approved_by: _,
    approved_at: _,
  } = edition

  wording == shown.wording
    and note == shown.note
    and byline == shown.byline
    and language == shown.language
    and table_title == shown.table_title
    and source == shown.source
    and revision == shown.revision
}

export mutation send_back(user: User, edit db: State, seen: Seen<Proposal>, comment: Comment) {
  file = access.story(db, access.editor(user), seen.value.id)
  seen.check_unchanged(file.proposal())
  if file.obstacle() == :no_change { fail calls.invalid(Obstacle.no_change.message) }
  stories.set_stage(edit db, file, :returned(comment))
}
