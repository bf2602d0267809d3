// Who may see and do what. Queries and mutations get their rows from these functions, and don't
// test the user themselves.
import calls
import server/backend { User }
import server/private_rows { Private }
import ../share/comparison { Comparison }
import ../share/corrections
import ../share/credits { Credits }
import ../share/manuscript { Manuscript }
import ../share/pairings { Lineage, Pairing }
import ../share/sheet { Sheet }
import ../share/story_file { Proposal, Published, Routine, StoryFile }
import ./account { name_of }
import ./roles { Role }
import ./state { Draft, newsroom, Revision, State }

// Someone who works in the newsroom. Only this module can make one, so an export can't skip the
// test.
pub check Journalist { pub readonly id: Text, pub readonly is_editor: Bool }

pub fn journalist(user: User) -> Journalist {
  claim succeeds == (user.role >= Role.reporter.rank())

  if user.role < Role.reporter.rank() {
    fail calls.forbidden("This is only for the newsroom. Ask an admin to make you a reporter.")
  }

  Journalist { id: user.id, is_editor: user.role >= Role.editor.rank() }
}

pub fn editor(user: User) -> Journalist {
  claim succeeds == (user.role >= Role.editor.rank())

  me = journalist(user)
  if not me.is_editor {
    fail calls.forbidden("Only an editor can approve a story or send it back.")
  }

  me
}

pub fn open<T: Copy + Owned>(_me: Journalist, stored: Private<T>) -> T {
  stored.read(private_rows.read_as(newsroom)) else panic("the newsroom owns every private row")
}

// ## Tables

pub fn table_ids(db: State, _me: Journalist) -> List<Text> {
  db.revisions.all().keys().filter(key => key.1 == 1).map(key => key.0)
}

pub fn revision(db: State, me: Journalist, table_id: Str, number: Int) -> Revision {
  stored = db.revisions.get((table_id, number))
    else fail calls.not_found("There's no such table. It may have been deleted.")
  open(me, stored)
}

pub fn latest_revision(db: State, me: Journalist, table_id: Str) -> Revision {
  revision(db, me, table_id, db.revisions.count_under(table_id))
}

// The number of the table's last revision that has pairings.
pub fn last_paired(db: State, me: Journalist, table_id: Str) -> Int? {
  number = db.revisions.count_under(table_id)
  latest = open(me, try db.revisions.get((table_id, number)))
  if latest.pairings.is_empty() { latest.paired_before } else { number }
}

// For a story that was last approved against this revision, if it ever was.
fn lineage_of(db: State, me: Journalist, table_id: Str, approved: Int?) -> Lineage {
  var newest_first = List<Pairing>()
  var before_approval: Size = 0
  var next = last_paired(db, me, table_id)
  while next is some(number) {
    saved = revision(db, me, table_id, number)
    newest_first.append(saved.pairings.reversed())
    if number <= (approved else number) { before_approval += saved.pairings.size }
    next = saved.paired_before
  }

  Lineage { pairings: newest_first.reversed(), approved: before_approval }
}

// Why this person can't delete the table, or none if they can.
pub fn refusal_to_delete(db: State, me: Journalist, table_id: Str) -> calls.CallError? {
  if revision(db, me, table_id, 1).saved_by != me.id and not me.is_editor {
    return calls.forbidden("Only whoever added a table, or an editor, can delete it.")
  }

  if db.stories.count_by(it => it.table_id, table_id) > 0 {
    return calls.invalid("A story uses this table, so it can’t be deleted.")
  }

  none
}

// ## Stories

pub fn story_ids_on(db: State, _me: Journalist, table_id: Str) -> List<Text> {
  db.stories.all_with_key(it => it.table_id, table_id).keys()
}

pub fn story_ids(db: State, _me: Journalist) -> List<Text> { db.stories.all().keys() }

pub fn story(db: State, me: Journalist, id: Str) -> StoryFile {
  saved = db.stories.get(id) else fail calls.not_found("There's no such story.")
  sheet = latest_revision(db, me, saved.table_id).sheet
  approved = db.editions.get((id, db.editions.count_under(id)))?.revision
  lineage = lineage_of(db, me, saved.table_id, approved)
  published = latest_edition(db, me, id, saved.table_id, lineage)
  draft = db.drafts.get(id).map(stored => open(me, stored))
  StoryFile {
    id,
    author: name_of(db, saved.author_id),
    language: saved.language,
    table_id: saved.table_id,
    revision: db.revisions.count_under(saved.table_id),
    manuscript: manuscript_of(draft, published, sheet, lineage),
    stage: draft?.stage,
    note_revision: draft?.note_revision else 0,
    sheet,
    published,
    lineage,
    may_edit: me.is_editor or saved.author_id == me.id,
    may_approve: me.is_editor,
  }
}

fn latest_edition(
  db: State,
  me: Journalist,
  id: Str,
  table_id: Str,
  lineage: Lineage,
) -> Published? {
  number = db.editions.count_under(id)
  edition = try db.editions.get((id, number))
  sheet = revision(db, me, table_id, edition.revision).sheet
  Published {
    edition: number,
    wording: edition.wording.with_directions_from(sheet).following(lineage.pairings),
    credits: credits_shown(db, id),
    approver: name_of(db, edition.approved_by),
    sheet,
  }
}

// An edition that changed only the ties has credits too, but readers never saw those.
fn credits_shown(db: State, id: Str) -> Credits {
  for row in db.editions.all().under(id).reversed() {
    edition = row.value()
    if row.key().1 == 1 or not edition.note.is_blank() { return edition.credits() }
  }

  panic("a published story has a first edition")
}

fn manuscript_of(
  draft: Draft?,
  published: Published?,
  sheet: Sheet,
  lineage: Lineage,
) -> Manuscript {
  match (draft.map(it => it.manuscript.following(lineage)), published) {
    (some(saved), none) => saved
    (some(saved), some(approved)) => Manuscript {
      ..saved,
      wording: saved.wording.with_directions_kept(approved.wording),
    }

    // This is worked out each time, and never saved, so it can't fall behind the table.
    (none, some(approved)) => Manuscript {
      wording: corrections.corrected(approved.wording, Comparison(approved.sheet, sheet, lineage)),
    }
    (none, none) => panic("a story has a draft until it's published")
  }
}

// Whether this is just what its story's own screen proposes, and that's routine.
pub spec fn is_routine_in(db: State, me: Journalist, proposal: Proposal) -> Bool {
  story(db, me, proposal.id) returns file
    and file.is_routine()
    and identical(file.proposal(), proposal)
}

// What the store's rules ask of a story's next edition.
spec fn is_fit_to_publish(db: State, proposal: Proposal) -> Bool {
  db.stories.row(proposal.id) is some(saved)
    and proposal.revision == db.revisions.count_under(saved.table_id)
    and db.revisions.row((saved.table_id, proposal.revision)) is some(stored)
    and stored.read(private_rows.read_as(newsroom)) is some(latest)
    and proposal.wording.is_true_of(latest.sheet)
    and not proposal.wording.lacks_direction()
    and proposal.wording.touched_figure() is none
    and proposal.edition == db.editions.count_under(proposal.id)
    and db.editions.row((proposal.id, proposal.edition)) is some(previous)
    and (not proposal.note.is_blank() or proposal.wording.article() == previous.wording.article())
}

// Those on this table that this person may approve in one go, oldest story first.
pub fn routine_corrections(db: State, me: Journalist, table_id: Str) -> List<Routine> {
  claim if succeeds {
    every it in result { is_routine_in(db, me, it.proposal) }
  }

  claim if succeeds {
    every it in result { is_fit_to_publish(db, it.proposal) }
  }

  if not me.is_editor { return [] }
  var found = List<Routine>()
  for id in story_ids_on(db, me, table_id) {
    invariant every it in found { is_routine_in(db, me, it.proposal) }
    invariant every it in found { is_fit_to_publish(db, it.proposal) }

    if routine_correction(db, me, id) is some(routine) { found.push(routine) }
  }

  found
}

fn routine_correction(db: State, me: Journalist, id: Str) -> Routine? {
  claim if succeeds and result is some(it) { is_routine_in(db, me, it.proposal) }
  claim if succeeds and result is some(it) { is_fit_to_publish(db, it.proposal) }

  file = story(db, me, id)
  published = try file.published
  if not file.is_routine() { return none }
  Routine {
    proposal: file.proposal(),
    before: published.wording.article(),
    table_changes: file.comparison().changes(),
  }
}

pub fn story_to_edit(db: State, me: Journalist, id: Str) -> StoryFile {
  file = story(db, me, id)
  if not file.may_edit {
    fail calls.forbidden("Only its author or an editor can change this story.")
  }

  file
}
