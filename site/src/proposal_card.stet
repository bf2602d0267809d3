// What would change for readers, and the buttons that decide on it.
import calls
import locale
import messages
import router
import widgets/dialog
import widgets/toasts
import ../../share/notes { Language }
import ../../share/story_file { Proposal, Published, StoryFile }
import ../../share/succession { successions }
import ../../share/ties { Tie, TieNumber }
import ../../share/wording { Wording }
import ../../src/approvals
import ../../src/stories
import ./article_diff { ArticleDiff }
import ./credit_changes { CreditChanges }
import ./statement_views { cards, obstacle_text, tie_text, verdict_text }

table Say                                    | text: Literal? {
  unpublished                                | `Not published yet`
  drafted                                    | `Correction drafted from the revised numbers`
  proposed                                   | `Proposed correction`
  until_approved                             | `Nothing changes for readers until an editor approves it.`
  sent_back(comment: Text)                   | `An editor sent this back: “{comment}”`
  note                                       | `Note to readers`
  old_note                                   | `The table has been revised since this note was written, so check what it says.`
  drafted_note                               | `To compare, the note drafted from the latest numbers`
  credits                                    | `Byline and source, as readers would see them`
  by(name: Text)                             | `By {name}`
  source(table: Text, source: Text)          | `Data: {table}. Source: {source}`
  untied(words: Text, count: Int)            | `{words} {count, plural, other {would}} no longer be tied to the table.`
  retied(words: Text, count: Int, tie: Text) | `{words} {count, plural, other {would}} be tied to: {tie}. Check that the rest of the story still fits.`
  kept(words: Text, count: Int, why: Text)   | `{words} {count, plural, one {is flagged, and would stay as it is} other {are flagged, and would stay as they are}}. {why} Approve only if the words are still right.`
  newly_counted(rows: Text)                  | `A changed total now counts {rows}, which it didn’t when this story was last approved.`
  mend                                       | `Work on the story`
  publish                                    | `Approve and publish`
  correct                                    | `Approve the correction`
  confirm_approval                           | `Show this to readers now?`
  is_permanent                               | `It can be corrected later, but stays in the story’s history.`
  approve                                    | `Approve`
  approved                                   | `Approved. Readers see it now.`
  submit                                     | `Send to an editor`
  send_back                                  | `Send back`
  comment                                    | `What needs to change`
  send                                       | `Send`
  cancel                                     | `Cancel`
  discard                                    | `Discard the draft`
  confirm_discard                            | `Discard this draft for good?`
  yes_discard                                | `Discard`
}

Say is translated

pub view ProposalCard(file: StoryFile) {
  <div class="card stack proposal">
    <hgroup>
      <h2>
        {say(
          if file.published is none {
            :unpublished
          } else if file.stage is none and file.earlier_sheet() != file.sheet {
            :drafted
          } else {
            :proposed
          }
        )}
      </h2>
      <p>{say(:until_approved)}</p>
    </hgroup>
    if file.stage is some(:returned(comment)) {
      <p class="alert warning">{say(:sent_back(comment))}</p>
    }
    if file.obstacle() is some(obstacle) {
      <p class="alert danger">{obstacle_text(obstacle)}</p>
    }
    if file.published is some(published) {
      <Changes file={file} published={published}/>
      <NewlyCounted file={file}/>
      <KeptFlags file={file}/>
      <ProposedNote file={file}/>
    }
    <Credits proposal={file.proposal()} published={file.published}/>
    if file.may_edit { <Decisions file={file}/> }
  </div>
}

// A change to a tie doesn't show in the words, so it's pointed out.
view Changes(file: StoryFile, published: Published) {
  live draft = file.manuscript.wording

  if @draft.article() != published.wording.article() {
    <ArticleDiff before={published.wording.article()} after={@draft.article()}/>
  }
  for at, warning in tie_warnings(published.wording, @draft) key at {
    <p class="alert warning">{warning}</p>
  }
}

type TieChange = retied(now: Tie) | untied(was: TieNumber)

// There's one for each tie, however many places it's used in.
fn tie_warnings(published: Wording, draft: Wording) -> List<Text> {
  var places = Map<TieChange, List<Text>>()
  for change in successions(published, draft) {
    if change.now is some(now) and now.tie is some(tie) {
      if change.is_retied() { places.get_or_insert(:retied(tie), []).push(now.words) }
    } else {
      places.get_or_insert(:untied(change.was.number), []).push(change.was.words)
    }
  }

  places.map((change, words) => match change {
    :retied(tie) => say(:retied(quoted(words), words.size, tie_text(tie)))
    :untied(_) => say(:untied(quoted(words), words.size))
  })
}

fn quoted(places: [Text]) -> Text { locale.list(places.map(words => "“{words}”")) }

view NewlyCounted(file: StoryFile) {
  live rows = file.newly_counted(file.findings()).map(name => Text(name))

  if not @rows.is_empty() {
    <p class="alert warning">{say(:newly_counted(quoted(@rows)))}</p>
  }
}

view KeptFlags(file: StoryFile) {
  for at, card in cards(file.kept_flags()) key at {
    why = verdict_text(card.finding.verdict) else panic("a flag has a reason")
    <p class="alert warning">{say(:kept(quoted(card.places), card.places.size, why))}</p>
  }
}

view ProposedNote(file: StoryFile) {
  live drafted = file.drafted_note(file.manuscript.wording)

  if file.note().is_blank() { return }
  <NoteToReaders note={file.note()} language={file.language}/>
  if file.note() != @drafted {
    if file.note_revision != file.revision { <p class="alert warning">{say(:old_note)}</p> }
    if not @drafted.is_blank() {
      <div>
        <small class="muted">{say(:drafted_note)}</small><p class="note muted">{@drafted}</p>
      </div>
    }
  }
}

pub view NoteToReaders(note: Text, language: Language) {
  <div class="reading">
    <small>{say(:note)}</small><p class="note" lang={language.code}>{note}</p>
  </div>
}

// A reporter can change these without touching the story. If only its ties change, readers keep the
// ones that they have.
pub view Credits(proposal: Proposal, published: Published?) {
  if proposal.edition > 0 and proposal.note.is_blank() { return }
  <div class="reading">
    <small>{say(:credits)}</small>
    <p class="byline">{say(:by(proposal.byline))}</p>
    <p class="byline">{say(:source(proposal.table_title, proposal.source))}</p>
    if published is some(shown) {
      <CreditChanges changes={shown.credits.changes_to(proposal.credits())}/>
    }
  </div>
}

view Decisions(file: StoryFile) {
  live decision = calls.deciding_on(file.proposal())
  live is_blocked = file.obstacle() is not none
  live needs_work = @is_blocked or not file.kept_flags().is_empty()
  var is_sending_back = false

  fn approve() {
    if await dialog.confirm(
      say(:confirm_approval),
      detail: say(:is_permanent),
      accept: say(:approve),
    ) {
      await Server.approvals.approve(@decision.seen)
      toasts.show(say(:approved), kind: :success)
    }
  }

  fn discard() {
    is_deleted = file.published is none
    if await dialog.confirm(
      say(:confirm_discard),
      accept: say(:yes_discard),
      is_destructive: true,
    ) {
      await Server.stories.discard(@decision.seen)
      if is_deleted { router.replace("/desk") }
    }
  }

  <div class="row">
    if @needs_work {
      <a class="button primary" href="/desk/{file.id}/edit">{say(:mend)}</a>
    }
    if file.may_approve {
      <button class.primary={not @needs_work} disabled={@is_blocked} on.click={await approve()}>
        {say(if file.published is none { :publish } else { :correct })}
      </button>
      <button on.click={@is_sending_back = true}>{say(:send_back)}</button>
    }
    if file.stage is some(:writing | :returned(_)) {
      <button
        class.primary={not file.may_approve and not @needs_work}
        disabled={@is_blocked}
        on.click={await Server.stories.submit(@decision.seen)}
      >
        {say(:submit)}
      </button>
    }
    if file.stage is not none {
      <button class="ghost end" on.click={await discard()}>{say(:discard)}</button>
    }
  </div>
  if @is_sending_back {
    <dialog.Dialog aria-label={say(:send_back)} on.close={@is_sending_back = false}>
      <form
        on.submit={
          await Server.approvals.send_back(@decision.seen, form)
          @is_sending_back = false
        }
      >
        <div>
          <label>{say(:comment)}<textarea name="comment" required autofocus></textarea></label>
        </div>
        <footer>
          <button class="primary">{say(:send)}</button>
          <button type="button" on.click={@is_sending_back = false}>{say(:cancel)}</button>
        </footer>
      </form>
    </dialog.Dialog>
  }
}
