// The newsroom's tables.
import calls
import fields
import server/backend { Tx, User }
import server/private_rows { Private }
import ../share/sheet { Sheet }
import ./access { Journalist }
import ./state { newsroom, Revision, State }

pub data ListedTable {
  key id: Text,
  title: Text,
  source: Text,
  rows: Int,
  revision: Int,
  saved_at: Moment,
}

pub ListedTable is fields.Fields

export query list(user: User, db: State) -> List<ListedTable> {
  me = access.journalist(user)
  access.table_ids(db, me).map(id => {
    Revision { sheet, saved_at, .. } = access.latest_revision(db, me, id)
    revision = db.revisions.count_under(id)
    ListedTable {
      id,
      title: sheet.title,
      source: sheet.source,
      rows: sheet.rows.size,
      revision,
      saved_at,
    }
  })
}

export mutation add(user: User, edit db: State, edit tx: Tx, sheet: Sheet) -> Text {
  id = tx.new_id()
  add_revision(edit db, access.journalist(user), id, sheet, tx.now)
  id
}

pub fn add_revision(edit db: State, me: Journalist, id: Str, sheet: Sheet, now: Moment) {
  if sheet.repeated_name() is some(name) {
    fail calls.invalid("“\{name}” is there twice. Give each row and column its own name.")
      .with_value("name", name)
  }

  revision = Revision { sheet, saved_by: me.id, saved_at: now }
  db.revisions.insert((id, db.revisions.count_under(id) + 1), Private(newsroom, revision))
}
