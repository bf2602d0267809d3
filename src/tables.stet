// The newsroom's tables.
import calls { Seen }
import fields
import server/backend { Now, Tx, User }
import server/private_rows { Private }
import ../share/pairings { first_misfit, Lineage, Pairing }
import ../share/sheet { Sheet }
import ../share/story_file { Published, Routine }
import ./access { Journalist }
import ./account { name_of }
import ./state { newsroom, Revision, State }

pub data ListedTable {
  key id: Text,
  title: Text,
  source: Text,
  rows: Int,
  revision: Int,
  saved_at: Moment,
}

pub ListedTable is fields.Fields

export query list(user: User, db: State) -> List<ListedTable> {
  me = access.journalist(user)
  access.table_ids(db, me).map(id => {
    Revision { sheet, saved_at, .. } = access.latest_revision(db, me, id)
    revision = db.revisions.count_under(id)
    ListedTable {
      id,
      title: sheet.title,
      source: sheet.source,
      rows: sheet.rows.size,
      revision,
      saved_at,
    }
  })
}

pub data Saving { key number: Int, by: Text, at: Moment }

// One revision, with the one before it. `history` has them all, newest first.
pub data TableView {
  number: Int,
  sheet: Sheet,
  previous: Sheet?,
  pairings: List<Pairing>,
  history: List<Saving>,
  may_delete: Bool,
}

// With no `revision`, this gives the latest.
export query get(user: User, db: State, id: Text, revision: Int? = none) -> TableView {
  me = access.journalist(user)
  latest = db.revisions.count_under(id)
  number = revision else latest
  shown = access.revision(db, me, id, number)
  TableView {
    number,
    sheet: shown.sheet,
    pairings: shown.pairings,
    previous: if number > 1 { access.revision(db, me, id, number - 1).sheet } else { none },
    may_delete: access.refusal_to_delete(db, me, id) is none,
    history: List.filled_by(latest, back => {
      saved = access.revision(db, me, id, latest - back)
      Saving { number: latest - back, by: name_of(db, saved.saved_by), at: saved.saved_at }
    }),
  }
}

pub data TiedStory { key id: Text, headline: Text, published: Published?, lineage: Lineage }

export query tied_stories(user: User, db: State, id: Text) -> List<TiedStory> {
  me = access.journalist(user)
  access.story_ids_on(db, me, id).reversed().map(story_id => {
    file = access.story(db, me, story_id)
    TiedStory {
      id: story_id,
      headline: file.headline(),
      published: file.published,
      lineage: file.lineage,
    }
  })
}

export query routine_corrections(user: User, db: State, id: Text) -> List<Routine> {
  access.routine_corrections(db, access.journalist(user), id)
}

export mutation add(user: User, edit db: State, edit tx: Tx, sheet: Sheet) -> Text {
  id = tx.new_id()
  add_revision(edit db, access.journalist(user), id, sheet, tx.now)
  id
}

// `based_on` is the revision that the person began from, so they can't undo one that they never
// saw.
export mutation revise(
  user: User,
  edit db: State,
  now: Now,
  id: Text,
  based_on: Int,
  sheet: Sheet,
  pairings: List<Pairing> = [],
) {
  me = access.journalist(user)
  latest = access.latest_revision(db, me, id)
  is_behind = based_on != db.revisions.count_under(id)
  if sheet == latest.sheet and pairings == (if is_behind { latest.pairings } else { [] }) { return }
  if is_behind {
    fail calls.invalid(
      "Someone else revised this table while you were editing it, so nothing was saved."
    )
  }

  if first_misfit(pairings, latest.sheet, sheet) is some(misfit) {
    fail calls.invalid(
      "“\{was}” can’t be paired with “\{now}”. Pair each lost name with just one new name, and each new name just once."
    )
      .with_value("was", misfit.was)
      .with_value("now", misfit.now)
  }

  add_revision(edit db, me, id, sheet, now, pairings)
}

export mutation delete(user: User, edit db: State, id: Text, seen_revision: Seen<Int>) {
  if access.refusal_to_delete(db, access.journalist(user), id) is some(refusal) { fail refusal }
  latest = db.revisions.count_under(id)
  seen_revision.check_unchanged(latest)
  for number in 1..=latest { db.revisions.remove((id, number)) }
}

pub fn add_revision(
  edit db: State,
  me: Journalist,
  id: Str,
  sheet: Sheet,
  now: Moment,
  pairings: List<Pairing> = [],
) {
  if sheet.repeated_name() is some(name) {
    fail calls.invalid("“\{name}” is there twice. Give each row and column its own name.")
      .with_value("name", name)
  }

  paired_before = access.last_paired(db, me, id)
  revision = Revision { sheet, saved_by: me.id, saved_at: now, pairings, paired_before }
  db.revisions.insert((id, db.revisions.count_under(id) + 1), Private(newsroom, revision))
}
