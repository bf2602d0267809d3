// The button that approves a table's routine corrections in one go.
import calls
import messages
import widgets/dialog
import widgets/toasts
import ../../share/story_file { Routine }
import ../../src/approvals
import ../../src/tables
import ./article_diff { ArticleDiff }
import ./proposal_card { Credits, NoteToReaders }
import ./table_changes { ChangesSinceApproval }

table Say                     | text: Literal? {
  approve_figures(count: Int) | `Approve the changed figures ({count, number})`
  confirm(count: Int)         | `{count, plural, one {Show this correction} other {Show these # corrections}} to readers now?`
  is_permanent                | `Each story can be corrected again later, but this stays in its history.`
  approve                     | `Approve`
  cancel                      | `Cancel`
  approved(count: Int)        | `{count, plural, one {# correction was approved. Readers see it now.} other {# corrections were approved. Readers see them now.}}`
}

Say is translated

pub view RoutineApproval(table_id: Text) {
  // This isn't awaited, so the table doesn't wait for every story's note to be drafted.
  live found = Server.tables.routine_corrections(table_id)

  if @found is some(routine) and not routine.is_empty() {
    <ApproveButton table_id={table_id} routine={routine}/>
  }
}

view ApproveButton(table_id: Text, routine: List<Routine>) {
  var is_confirming = false

  <button on.click={@is_confirming = true}>{say(:approve_figures(routine.size))}</button>
  if @is_confirming {
    <Confirmation table_id={table_id} routine={routine} on.close={@is_confirming = false}/>
  }
}

// An editor approves only what they were shown, so this has all that would change for readers.
view Confirmation(table_id: Text, routine: List<Routine>, on.close) {
  live decision = calls.deciding_on(routine.map(it => it.key()))

  fn approve() {
    count = await Server.approvals.approve_routine(table_id, @decision.seen)
    toasts.show(say(:approved(count)), kind: :success)
    on.close()
  }

  <dialog.Dialog class="routine" aria-label={say(:confirm(routine.size))} on.close={on.close()}>
    <form on.submit={await approve()}>
      <hgroup><h2>{say(:confirm(routine.size))}</h2><p>{say(:is_permanent)}</p></hgroup>
      <ol tabindex="0" autofocus>
        for correction in routine key correction.proposal.id {
          <li class="stack">
            <ArticleDiff before={correction.before} after={correction.proposal.wording.article()}/>
            <ChangesSinceApproval changes={correction.table_changes}/>
            <NoteToReaders note={correction.proposal.note} language={correction.proposal.language}/>
            <Credits proposal={correction.proposal} published={none}/>
          </li>
        }
      </ol>
      <footer>
        <button class="primary">{say(:approve)}</button>
        <button type="button" on.click={on.close()}>{say(:cancel)}</button>
      </footer>
    </form>
  </dialog.Dialog>
}
