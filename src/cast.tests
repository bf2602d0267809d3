// The people and the stories that most scenes begin with, and what they do and see.
import calls { Edit, Seen }
import test_tabs { BrowserTab }
import server/scenarios { anonymous, TestClient }
import ../share/manuscript { Manuscript, Note }
import ../share/notes { Language }
import ../share/pairings { Pairing }
import ../share/sheet { homes, rents, Sheet }
import ../share/story_file { Proposal, RoutineKey, StoryFile }
import ../share/wording { homes_story, Outcome, rents_story, Wording }
import ./approvals
import ./people { invited }
import ./reading { PublicStory }
import ./stories
import ./tables

// Ana is a reporter, and Elena is an editor. The story is Ana's.
pub data Cast { ana: TestClient, elena: TestClient, table_id: Text, story_id: Text }

pub fn with_draft(reporter: Str = "ana", editor: Str = "elena") -> Cast {
  (ana, elena) = (invited(reporter, :reporter).0, invited(editor, :editor).0)
  table_id = ana.send(Server.tables.add(rents()))
  story_id = ana.send(Server.stories.start("Rents", table_id, :english))
  cast = Cast { ana, elena, table_id, story_id }
  cast.write(rents_story())
  cast
}

pub fn with_published() -> Cast {
  cast = with_draft()
  cast.approve()
  cast
}

// The same people, with a story in Spanish on any table.
pub fn with_spanish_draft(story: Wording, numbers: Sheet) -> Cast {
  (ana, elena) = (invited("ana", :reporter).0, invited("elena", :editor).0)
  table_id = ana.send(Server.tables.add(numbers))
  story_id = ana.send(Server.stories.start("Nota", table_id, :spanish))
  cast = Cast { ana, elena, table_id, story_id }
  cast.write(story)
  cast
}

pub fn with_spanish_published(story: Wording, numbers: Sheet) -> Cast {
  cast = with_spanish_draft(story, numbers)
  cast.approve()
  cast
}

pub fn with_homes_story() -> Cast { with_spanish_published(homes_story(), homes()) }

// That story's outcomes while nothing has moved.
pub const all_match: List<Outcome> = [:unchanged, :unchanged, :unchanged]

// The same people, with another draft of Ana's on the same table.
pub fn Cast.another(self, story: Wording, language: Language = :english) -> Cast {
  cast = Cast { ..self, story_id: @ana.send(Server.stories.start("New", @table_id, language)) }
  cast.write(story)
  cast
}

pub fn Cast.another_published(self, story: Wording) -> Cast {
  cast = @another(story, :spanish)
  cast.approve()
  cast
}

// ## The newsroom's work

pub fn Cast.file(self) -> StoryFile { @ana.send(Server.stories.get(@story_id)) }

pub fn Cast.outcomes(self) -> List<Outcome> { @file().findings().map(it => it.outcome) }

// The paragraphs that an editor would be approving.
pub fn Cast.drafted(self) -> List<Text> { @file().manuscript.wording.article().paragraphs }

pub fn Cast.edit_to(self, story: Wording, note: Note = "") -> Edit<Manuscript> {
  Edit.of(@file().manuscript, Manuscript { wording: story, note })
}

pub fn Cast.write(self, story: Wording, note: Note = "") {
  _ = @ana.send(Server.stories.save(@story_id, @edit_to(story, note)))
}

pub fn Cast.revise(self, numbers: Sheet, paired: List<Pairing> = []) {
  @ana.send(Server.tables.revise(@table_id, @file().revision, numbers, paired))
}

pub fn Cast.seen(self) -> Seen<Proposal> { Seen.of(@file().proposal()) }

pub fn Cast.approve(self) { @elena.send(Server.approvals.approve(@seen())) }

// The story can be neither submitted nor approved.
pub fn Cast.expect_refused(self, why: Str) {
  expect @ana.send(Server.stories.submit(@seen())) fails e and e.message == why
  expect @approve() fails e and e.message == why
}

// The table's routine corrections, as Elena would be shown them now.
pub fn Cast.seen_routine(self) -> Seen<List<RoutineKey>> {
  Seen.of(@elena.send(Server.tables.routine_corrections(@table_id)).map(it => it.key()))
}

pub fn Cast.approve_routine(self) -> Int {
  @elena.send(Server.approvals.approve_routine(@table_id, @seen_routine()))
}

// ## Their screens

pub fn Cast.edit_tab(self) -> BrowserTab { @ana.open_tab("/desk/{@story_id}/edit") }

pub fn Cast.revise_tab(self) -> BrowserTab { @ana.open_tab("/tables/{@table_id}/revise") }

pub fn Cast.review_tab(self) -> BrowserTab { @elena.open_tab("/desk/{@story_id}") }

pub fn Cast.table_tab(self) -> BrowserTab { @elena.open_tab("/tables/{@table_id}") }

// ## What readers get

pub fn Cast.as_read(self) -> PublicStory { anonymous().send(Server.reading.story(@story_id)) }

// The story's text and its count of corrections, as in "Suman 260. (1)".
pub fn Cast.text_read(self) -> Text {
  story = @as_read()
  "{story.article.paragraphs.join(" ")} ({story.corrections.size})"
}

// The newest comes first.
pub fn Cast.notes_read(self) -> List<Text> { @as_read().corrections.map(it => it.note) }
