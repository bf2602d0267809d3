// These tests break each rule in `State.rules` on purpose. The mutations never do, so nothing else
// would notice if a rule were weakened or removed.
import ../share/sheet { rents }
import ../share/wording { rents_story }

fn revision_of(numbers: Sheet) -> Private<Revision> {
  Private(newsroom, Revision { sheet: numbers, saved_by: "ana", saved_at: Moment.epoch() })
}

const anas_story = Story { author_id: "ana", table_id: "rents", language: :english }

fn sample_state() -> State {
  var db = State {}
  db.revisions.insert(("rents", 1), revision_of(rents()))
  db.stories.insert("story", anas_story)
  db.drafts.insert("story", Private(newsroom, Draft {
    manuscript: Manuscript { wording: rents_story() },
  }))

  db
}

fn is_allowed(user_id: Str, role: Role, make_edit: fn(edit State)) -> Bool {
  before = sample_state()
  var after = copy before, tx = saved_state.fake_tx(user_id, Moment.epoch(), role.rank())
  make_edit(edit after)
  saved_state.run_rules(before, after, edit tx)
  tx.broken_rule is none
}

test "only an editor can set someone else's name" {
  expect is_allowed("ana", :reporter, db => db.names.put("ana", "Ana"))
  expect not is_allowed("beto", :reporter, db => db.names.put("ana", "Ana"))
  expect is_allowed("elena", :editor, db => db.names.put("ana", "Ana"))
}

test "only the newsroom can change a table" {
  expect is_allowed("beto", :reporter, db => db.revisions.put(("rents", 2), revision_of(rents())))
  expect not is_allowed("rita", :reader, db => db.revisions.put(("rents", 2), revision_of(rents())))
}

test "a table's past numbers are never rewritten" {
  revised = revision_of(rents(jalisco: 1))
  expect not is_allowed("elena", :admin, db => db.revisions.put(("rents", each(0, 1, 3)), revised))
}

test "a story is started in its author's name, and keeps its table" {
  expect is_allowed("ana", :reporter, db => db.stories.put("new", anas_story))
  expect not is_allowed("ana", :reader, db => db.stories.put("new", anas_story))
  expect not is_allowed("elena", :editor, db => db.stories.put("new", anas_story))
  expect not is_allowed("ana", :reporter, db => db.stories.put("story", Story {
    ..anas_story,
    table_id: "other",
  }))
}

test "only its author or an editor can change a draft" {
  expect is_allowed("ana", :reporter, db => db.drafts.remove("story"))
  expect is_allowed("elena", :editor, db => db.drafts.remove("story"))
  expect not is_allowed("beto", :reporter, db => db.drafts.remove("story"))
  expect not is_allowed("ana", :reader, db => db.drafts.remove("story"))
}
