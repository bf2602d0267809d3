// The people and the story that most scenes begin with.
import calls { Edit, Seen }
import server/scenarios { TestClient }
import ../share/manuscript { Manuscript, Note }
import ../share/notes { Language }
import ../share/pairings { Pairing }
import ../share/sheet { rents, Sheet }
import ../share/story_file { Proposal, RoutineKey, StoryFile }
import ../share/wording { rents_story, Wording }
import ./approvals
import ./people { invited }
import ./stories
import ./tables

// Ana is a reporter, and Elena is an editor. The story is Ana's.
pub data Cast { ana: TestClient, elena: TestClient, table_id: Text, story_id: Text }

pub fn with_draft(reporter: Str = "ana", editor: Str = "elena") -> Cast {
  (ana, elena) = (invited(reporter, :reporter).0, invited(editor, :editor).0)
  table_id = ana.send(Server.tables.add(rents()))
  story_id = ana.send(Server.stories.start("Rents", table_id, :english))
  cast = Cast { ana, elena, table_id, story_id }
  cast.write(rents_story())
  cast
}

pub fn with_published() -> Cast {
  cast = with_draft()
  cast.approve()
  cast
}

// The same people, with a story in Spanish on any table.
pub fn with_spanish_draft(story: Wording, numbers: Sheet) -> Cast {
  (ana, elena) = (invited("ana", :reporter).0, invited("elena", :editor).0)
  table_id = ana.send(Server.tables.add(numbers))
  story_id = ana.send(Server.stories.start("Nota", table_id, :spanish))
  cast = Cast { ana, elena, table_id, story_id }
  cast.write(story)
  cast
}

// The same people, with another draft of Ana's on the same table.
pub fn Cast.another(self, story: Wording, language: Language = :english) -> Cast {
  cast = Cast { ..self, story_id: @ana.send(Server.stories.start("New", @table_id, language)) }
  cast.write(story)
  cast
}

pub fn Cast.file(self) -> StoryFile { @ana.send(Server.stories.get(@story_id)) }

pub fn Cast.edit_to(self, story: Wording, note: Note = "") -> Edit<Manuscript> {
  Edit.of(@file().manuscript, Manuscript { wording: story, note })
}

pub fn Cast.write(self, story: Wording, note: Note = "") {
  _ = @ana.send(Server.stories.save(@story_id, @edit_to(story, note)))
}

pub fn Cast.revise(self, numbers: Sheet, paired: List<Pairing> = []) {
  @ana.send(Server.tables.revise(@table_id, @file().revision, numbers, paired))
}

pub fn Cast.seen(self) -> Seen<Proposal> { Seen.of(@file().proposal()) }

pub fn Cast.approve(self) { @elena.send(Server.approvals.approve(@seen())) }

// The table's routine corrections, as Elena would be shown them now.
pub fn Cast.seen_routine(self) -> Seen<List<RoutineKey>> {
  Seen.of(@elena.send(Server.tables.routine_corrections(@table_id)).map(it => it.key()))
}

pub fn Cast.approve_routine(self) -> Int {
  @elena.send(Server.approvals.approve_routine(@table_id, @seen_routine()))
}
