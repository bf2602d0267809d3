// All that the newsroom knows about one story, and what an editor would be approving. The page and
// the server both work from this, so the page offers just what the server would accept.
import ./comparison { Changes, Comparison }
import ./credits { Credits }
import ./manuscript { Manuscript, Stage }
import ./meaning { has_gained_a_row, has_lost_a_row, is_true }
import ./moved_claims { names_wrong_leader }
import ./notes { Language }
import ./pairings { Lineage }
import ./sheet { Name, Sheet }
import ./wording { Article, Figure, Finding, Wording }

// What readers see now, with the revision of the table that it was approved against.
pub data Published {
  edition: Int,
  wording: Wording,
  credits: Credits,
  approver: Text,
  sheet: Sheet,
}

pub data StoryFile {
  id: Text,
  author: Text,
  language: Language,
  table_id: Text,
  revision: Int,  // This is the table's latest, whose numbers are in `sheet`.
  sheet: Sheet,
  published: Published?,
  lineage: Lineage,  // Every tie in this file has followed all of it.

  // If nobody has saved a draft, `stage` is none, and `manuscript` is the published wording with
  // whatever corrections the app could draft.
  manuscript: Manuscript,
  stage: Stage?,
  note_revision: Int,

  may_edit: Bool,
  may_approve: Bool,
}

// A story goes by the headline that readers know.
pub fn StoryFile.headline(self) -> Text {
  (@published?.wording else @manuscript.wording).article().headline
}

// How the published statements stand against the latest numbers.
pub fn StoryFile.findings(self) -> List<Finding> {
  // One that's checked has all its rows, and if it isn't flagged then it's true.
  claim every finding in result {
    if finding.outcome is not :unchecked and @published is some(published) {
      finding.statement.tie is some(tie)
        and not has_lost_a_row(tie, published.sheet, @sheet, @lineage.since())
        and (finding.outcome.is_flagged() or is_true(tie, finding.statement.words, @sheet))
    }
  }

  published = @published else return []
  published.wording.findings(@comparison())
}

// How a draft's statements stand against the latest numbers alone.
pub fn StoryFile.findings_in(self, draft: Wording) -> List<Finding> {
  draft.findings(Comparison.unrevised(@sheet, @lineage))
}

// The numbers that the story was last approved against, or the latest if it never was.
pub fn StoryFile.earlier_sheet(self) -> read Sheet {
  if @published is some(published) { published.sheet } else { @sheet }
}

pub fn StoryFile.comparison(self) -> Comparison { Comparison(@earlier_sheet(), @sheet, @lineage) }

// The flagged statements that the manuscript keeps, and that the latest numbers alone would pass.
// An editor clears these flags by approving it.
pub fn StoryFile.kept_flags(self) -> List<Finding> {
  kept = @manuscript.wording.statements().map(statement => statement.words)
  @findings().filter(it => {
    it.outcome.is_flagged()
      and kept.has(it.statement.words)
      and it.statement.check(@sheet) is :holds
  })
}

// The rows that a changed total now counts, and didn't when the story was last approved. `findings`
// are this story's.
pub fn StoryFile.newly_counted(self, findings: [Finding]) -> List<Name> {
  if not findings.any(it => it.outcome is :changed and it.statement.tie?.kind is some(:total)) {
    return []
  }

  @comparison().gained_rows()
}

// Everything that a decision about a story depends on, including every word that readers would get.
// `edition` counts the approvals so far.
pub data Proposal {
  id: Text,
  edition: Int,
  revision: Int,
  stage: Stage?,
  wording: Wording,
  note: Text,
  byline: Text,
  language: Language,
  table_title: Text,
  source: Text,
}

pub fn Proposal.credits(self) -> Credits {
  Credits { byline: @byline, table_title: @table_title, source: @source }
}

pub fn StoryFile.proposal(self) -> Proposal {
  Proposal {
    id: @id,
    edition: @published?.edition else 0,
    revision: @revision,
    stage: @stage,
    wording: @manuscript.wording,
    note: @note(),
    byline: @author,
    language: @language,
    table_title: @sheet.title,
    source: @sheet.source,
  }
}

// The note that readers would get. A first edition has none.
pub fn StoryFile.note(self) -> Text {
  if @published is none { return "" }
  if @manuscript.note.is_blank() { @drafted_note(@manuscript.wording) } else { @manuscript.note }
}

pub fn StoryFile.drafted_note(self, draft: Wording) -> Text {
  published = @published else return ""
  notes.drafted(published.wording, draft, @comparison(), @language)
}

pub table Obstacle        | message: Literal {
  no_text                 | "The story has no text yet."
  broken_mark             | "A tie’s mark is damaged. Mend or remove the stray [[ or ]] in the text."
  flagged                 | "Some tied words aren’t true of the table, or can’t be checked. Reword them or change their ties."
  no_direction            | "A claim about a percent change has no direction, so it has to be tied again."
  touched(figure: Figure) | `A digit touches the figure “{figure}” (tie {number}), so readers would see another number.`
  wrong_leader            | "A claim’s tie is new or has moved, but its text still names the old leader or another rival. Name the tie’s own row in the tied words."
  no_change               | "This is the same as what readers already see."
  no_note                 | "The wording has changed, so readers need a note that says how."
}

// What goes in the message's placeholders.
pub fn Obstacle.values(self) -> List<(Text, Text)> {
  :touched(figure) = self else return []
  [("figure", figure.words), ("number", "{figure.number}")]
}

// Why the manuscript can't be approved, or none if it can.
pub fn StoryFile.obstacle(self) -> Obstacle? {
  // A true story with its directions, and no digit against a figure, can always be published, or
  // corrected with a note unless a claim's new tie leaves it naming only rivals.
  spec is_ready = not @manuscript.wording.body.is_blank()
    and @manuscript.wording.is_true_of(@sheet)
    and not @manuscript.wording.lacks_direction()
    and @manuscript.wording.touched_figure() is none
  claim if @published is none { (result is none) == is_ready }
  claim if not @note().is_blank() { (result is none | some(:wrong_leader)) == is_ready }

  // Nothing else is ever passed, and nor are new words without a note.
  claim if result is none { is_ready }
  claim if result is none and @published is some(last) and @note().is_blank() {
    @manuscript.wording.article() == last.wording.article()
  }

  draft = @manuscript.wording
  if draft.body.is_blank() { return :no_text }
  if draft.has_broken_mark() { return :broken_mark }
  if not draft.is_true_of(@sheet) { return :flagged }
  if draft.lacks_direction() { return :no_direction }
  if draft.touched_figure() is some(figure) { return :touched(figure) }

  published = @published else return none
  if names_wrong_leader(self) { return :wrong_leader }
  if not @note().is_blank() { return none }
  if draft == published.wording and @kept_flags().is_empty() { return :no_change }
  if draft.article() == published.wording.article() { none } else { :no_note }
}

// Whether the app's own draft changes only figures, and is ready. Another byline or source line is
// more than that. So is a claim that the app has given a new leader, or a total of more rows.
pub fn StoryFile.is_routine(self) -> Bool {
  claim if result { @stage is none and @obstacle() is none }

  // It never hides an overturned claim, a lost row or another name from the editor.
  claim if result {
    @published is some(published)
      and @proposal().credits() == published.credits
      and every finding in @findings() {
        finding.statement.tie is some(tie)
          and not has_lost_a_row(tie, published.sheet, @sheet, @lineage.since())
          and (tie.kind is not :highest(_) or is_true(tie, finding.statement.words, @sheet))
      }
  }

  // Once the table has gained a row, it never gives readers another figure for a total.
  claim if result
      and @published is some(published)
      and has_gained_a_row(published.sheet, @sheet, @lineage.since()) {
    every finding in @findings() {
      finding.statement.tie?.kind is not some(:total) or not finding.outcome.is_flagged()
    }
  }

  published = @published else return false
  if @stage is not none { return false }
  flags = @findings().filter(finding => finding.outcome.is_flagged())
  not flags.is_empty()
    and flags.all(finding => finding.outcome is :changed)
    and @newly_counted(flags).is_empty()
    and @credits() == published.credits
    and @obstacle() is none
}

fn StoryFile.credits(self) -> Credits {
  Credits { byline: @author, table_title: @sheet.title, source: @sheet.source }
}

// A routine correction. `before` has the words that readers have until it's approved.
pub data Routine { proposal: Proposal, before: Article, table_changes: Changes }

// The app works out all of a routine correction from one edition of its story and one revision of
// its table, and neither is ever rewritten. So this stands for the whole proposal, and a long list
// of them still fits in a request.
pub data RoutineKey { id: Text, edition: Int, revision: Int }

pub fn Routine.key(self) -> RoutineKey {
  RoutineKey { id: @proposal.id, edition: @proposal.edition, revision: @proposal.revision }
}

// What a story needs next. The most pressing come first.
pub type Status = needs_rewording | waiting | returned | correcting | draft | published

pub fn StoryFile.status(self) -> Status {
  status = status_of(@stage, is_published: @published is not none, obstacle: @obstacle())
  needs_a_person = status is :waiting and @stage is none and not @kept_flags().is_empty()
  if needs_a_person { :needs_rewording } else { status }
}

table status_of(stage: Stage?, is_published: Bool, obstacle: Obstacle?) -> Status {
  some(:returned(_)) | _     | _                => :returned
  some(:writing)     | false | _                => :draft
  some(:writing)     | true  | _                => :correcting
  none               | _     | some(:no_change) => :published
  _                  | _     | none             => :waiting
  _                  | _     | _                => :needs_rewording
}
