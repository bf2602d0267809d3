// An editor's decisions. Each takes the Proposal that the editor was shown, and is refused if any
// of it has changed since.
import calls { Seen }
import server/backend { Tx, User }
import ../share/manuscript { Comment }
import ../share/story_file { Obstacle, Proposal }
import ./access
import ./state { Edition, State }
import ./stories

// This is the only way that words reach readers.
export mutation approve(user: User, edit db: State, edit tx: Tx, seen: Seen<Proposal>) {
  (me, id) = (access.editor(user), seen.value.id)
  file = access.story(db, me, id)
  shown = file.proposal()
  seen.check_unchanged(shown)
  if file.obstacle() is some(obstacle) { fail calls.invalid(obstacle.message) }

  edition = Edition {
    wording: shown.wording,
    note: shown.note,
    byline: shown.byline,
    language: shown.language,
    table_title: shown.table_title,
    source: shown.source,
    revision: shown.revision,
    approved_by: me.id,
    approved_at: tx.now,
  }

  db.editions.insert((id, db.editions.count_under(id) + 1), edition)
  db.drafts.remove(id)
}

export mutation send_back(user: User, edit db: State, seen: Seen<Proposal>, comment: Comment) {
  file = access.story(db, access.editor(user), seen.value.id)
  seen.check_unchanged(file.proposal())
  if file.obstacle() == :no_change { fail calls.invalid(Obstacle.no_change.message) }
  stories.set_stage(edit db, file, :returned(comment))
}
