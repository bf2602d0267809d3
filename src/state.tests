// These tests break each rule in `State.rules` on purpose. The mutations never do, so nothing else
// would notice if a rule were weakened or removed.
import ../share/sheet { rents }
import ../share/ties { fastest, Tie }
import ../share/wording { Body, rents_story }

pub fn revision_of(numbers: Sheet) -> Private<Revision> {
  Private(newsroom, Revision { sheet: numbers, saved_by: "ana", saved_at: Moment.epoch() })
}

const anas_story = Story { author_id: "ana", table_id: "rents", language: :english }

pub fn sample_state() -> State {
  var db = State {}
  db.revisions.insert(("rents", 1), revision_of(rents()))
  db.stories.insert("story", anas_story)
  db.drafts.insert("story", Private(newsroom, Draft {
    manuscript: Manuscript { wording: rents_story() },
  }))

  db.stories.insert("out", anas_story)
  db.editions.insert(("out", 1), edition_of(rents_story(), ""))
  db.drafts.insert("out", sent_back("Why?"))
  db.revisions.insert(("unused", 1), revision_of(rents()))
  db
}

pub fn edition_of(story: Wording, note: Str = "A typo.") -> Edition {
  Edition {
    wording: story,
    note,
    byline: "Ana",
    language: :english,
    table_title: "Rents",
    source: "Survey",
    revision: 1,
    approved_by: "elena",
    approved_at: Moment.epoch(),
  }
}

fn edition_saying(body: Body, note: Str = "A typo.") -> Edition {
  edition_of(Wording { ..rents_story(), body }, note)
}

fn is_allowed(user_id: Str, role: Role, make_edit: fn(edit State)) -> Bool {
  before = sample_state()
  var after = copy before, tx = saved_state.fake_tx(user_id, Moment.epoch(), role.rank())
  make_edit(edit after)
  saved_state.run_rules(before, after, edit tx)
  tx.broken_rule is none
}

test "only an editor can set someone else's name" {
  expect is_allowed("ana", :reporter, db => db.names.put("ana", "Ana"))
  expect not is_allowed("beto", :reporter, db => db.names.put("ana", "Ana"))
  expect is_allowed("elena", :editor, db => db.names.put("ana", "Ana"))
}

test "only the newsroom can change a table" {
  expect is_allowed("beto", :reporter, db => db.revisions.put(("rents", 2), revision_of(rents())))
  expect not is_allowed("rita", :reader, db => db.revisions.put(("rents", 2), revision_of(rents())))
}

test "past numbers are never rewritten, or deleted from under a story" {
  expect not is_allowed("elena", :admin, db => db.revisions.remove(("rents", 1)))
  revised = revision_of(rents(jalisco: 1))
  expect not is_allowed("elena", :admin, db => db.revisions.put(("rents", each(0, 1, 3)), revised))
}

test "a revision's summaries and pairings are never rewritten" {
  var changed = Revision { sheet: rents(), saved_by: "ana", saved_at: Moment.epoch() }
  if each(true, false) {
    changed.sheet.rows[0].is_summary = true
  } else {
    changed.pairings.push(Pairing { axis: :row, was: "Jal.", now: "Jalisco" })
  }

  expect not is_allowed(
    "elena",
    :admin,
    db => db.revisions.put(("rents", 1), Private(newsroom, changed)),
  )
}

test "a story keeps its real author and its table, and stays once published" {
  expect not is_allowed("elena", :admin, db => db.stories.remove("out"))
  expect is_allowed("ana", :reporter, db => db.stories.put("new", anas_story))
  expect not is_allowed("ana", :reader, db => db.stories.put("new", anas_story))
  expect not is_allowed("elena", :editor, db => db.stories.put("new", anas_story))
  expect not is_allowed("ana", :reporter, db => db.stories.put("story", Story {
    ..anas_story,
    table_id: "other",
  }))
}

test "only its author or an editor can change a draft" {
  expect is_allowed("ana", :reporter, db => db.drafts.remove("story"))
  expect is_allowed("elena", :editor, db => db.drafts.remove("story"))
  expect not is_allowed("beto", :reporter, db => db.drafts.remove("story"))
  expect not is_allowed("ana", :reader, db => db.drafts.remove("story"))
}

test "only its author or an editor can delete a story" {
  expect is_allowed("ana", :reporter, db => db.stories.remove("story"))
  expect is_allowed("elena", :editor, db => db.stories.remove("story"))
  expect not is_allowed("beto", :reporter, db => db.stories.remove("story"))
  expect not is_allowed("ana", :reader, db => db.stories.remove("story"))
}

test "only whoever added a table, or an editor, can delete it" {
  expect is_allowed("ana", :reporter, db => db.revisions.remove(("unused", 1)))
  expect is_allowed("elena", :editor, db => db.revisions.remove(("unused", 1)))
  expect not is_allowed("beto", :reporter, db => db.revisions.remove(("unused", 1)))
}

fn sent_back(comment: manuscript.Comment, note: manuscript.Note = "") -> Private<Draft> {
  Private(newsroom, Draft {
    manuscript: Manuscript { wording: rents_story(), note },
    stage: :returned(comment),
  })
}

test "only an editor can send a draft back" {
  expect is_allowed("elena", :editor, db => db.drafts.put("story", sent_back("Why?")))
  expect not is_allowed("ana", :reporter, db => db.drafts.put("story", sent_back("Why?")))
  expect is_allowed("ana", :reporter, db => db.drafts.put("out", sent_back("Why?", "Because.")))
  expect not is_allowed("ana", :reporter, db => db.drafts.put("out", sent_back("Well done.")))
}

test "published wording never changes without an editor's approval" {
  key = each(("out", 2), ("story", 1))
  expect is_allowed("elena", :editor, db => db.editions.put(key, edition_saying("New.")))
  expect not is_allowed("elena", :reporter, db => db.editions.put(key, edition_saying("New.")))
  expect not is_allowed("eva", :editor, db => db.editions.put(key, edition_saying("New.")))
}

test "a story's history is never rewritten" {
  expect not is_allowed("elena", :admin, db => db.editions.remove(("out", 1)))
  expect not is_allowed(
    "elena",
    :admin,
    db => db.editions.put(("out", each(0, 1, 3)), edition_saying("New.")),
  )
}

test "what's published is true of the latest table" {
  wrong = each(
    edition_saying("[[2|10.1]]"),
    edition_saying("[[2|10.0]] and [[[2|10.1]]]"),
    edition_saying("[[2|10.0]"),
    edition_saying("[[9|10.0]]"),
    edition_of(Wording { ..rents_story(), headline: "[[2|10.1]]" }),
    edition_of(Wording {
      headline: "[[1|It fell least]]",
      ties: [Tie { ..fastest, direction: :fall }],
    }),
    Edition { ..edition_saying("New."), revision: 0 },
  )

  expect not is_allowed("elena", :editor, db => db.editions.put(("out", 2), wrong))
}

test "no claim about a change is published without a direction" {
  story = Wording { headline: "[[1|Yucatán led]]", ties: [Tie { ..fastest, direction: none }] }
  expect not is_allowed("elena", :editor, db => db.editions.put(("out", 2), edition_of(story)))
}

test "no figure is published with a digit against it" {
  expect is_allowed(
    "elena",
    :editor,
    db => db.editions.put(("out", 2), edition_saying("1 [[2|10.0]]")),
  )
  expect not is_allowed(
    "elena",
    :editor,
    db => db.editions.put(("out", 2), edition_saying("1[[2|10.0]]")),
  )
}

test "even a change to the spaces or the paragraphs has a note" {
  (spacing, body) = (each(("\n\n", " "), ("are worried", "areworried")), rents_story().body)
  respaced = edition_saying(Body(body.replace(spacing.0, spacing.1)), "")
  expect not is_allowed("elena", :editor, db => db.editions.put(("out", 2), respaced))
}

test "every change to published wording has a note" {
  expect is_allowed(
    "elena",
    :editor,
    db => db.editions.put(("out", 2), edition_of(rents_story(), "")),
  )
  expect not is_allowed(
    "elena",
    :editor,
    db => db.editions.put(("out", 2), edition_saying("New.", " ")),
  )
}
