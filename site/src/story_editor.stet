// Where a story is written and tied to its table.
import calls
import drafts
import editing { Draft }
import icons { Icon }
import messages
import router
import ../../share/corrections
import ../../share/manuscript { Note }
import ../../share/roster { Roster }
import ../../share/story_file { StoryFile }
import ../../share/wording { Body, Finding, Headline, Statement, Wording }
import ../../src/stories
import ./layout { Newsroom }
import ./selection
import ./statement_views { cards, FindingCard, MarkedStory, obstacle_text }
import ./tie_dialog { Target, Tying }
import ./tying { Part }

table Say                   | text: Literal? {
  title                     | `Edit the story`
  is_private                | `Readers see none of this until an editor approves it.`
  headline                  | `Headline`
  body                      | `Story`
  save                      | `Save the draft`
  cancel                    | `Cancel`
  preview                   | `Preview`
  statements                | `Tied statements`
  tie                       | `Tie the selected words`
  tie_headline              | `Tie the headline’s selected words`
  tie_hint                  | `Tied words get a mark, as in [[1|12.5]], which readers never see.`
  note                      | `Your own note to readers`
  drafted_note              | `Note drafted from the latest numbers`
  note_is_needed            | `Any change to the wording needs one.`
  note_is_optional          | `Leave this blank to use the drafted note.`
  update                    | `Update from the table`
  change                    | `Change`
  change_tie(number: Int)   | `Change tie {number}`
  untie                     | `Untie`
  untie_number(number: Int) | `Untie {number}`
  no_statements             | `Nothing is tied yet. Select a figure or a claim in the text, and tie it to the table.`
}

Say is translated

view StoryEditor(id: Text) at "/desk/{id}/edit" in Newsroom {
  live file = await Server.stories.get_to_edit(id)
  var draft = Draft.of(@file.manuscript)

  // The preview goes on working while a field holds something that can't be saved.
  live story = Wording {
    headline: Headline.of(@draft.wording.headline.text()) else "…",
    body: Body.of(@draft.wording.body.text()) else "",
    ties: @draft.wording.ties.value() else [],
  }.following(@file.lineage.pairings)

  live findings = @file.findings_in(@story)

  var target: Target? = none

  // The form takes in a colleague's save or a new drafted correction, even under the dialog.
  live is_target_stale = match @target {
    some(:selected(it)) if it.part is :headline => it.text() != @draft.wording.headline.text()
    some(:selected(it)) => it.text() != @draft.wording.body.text()
    some(:tied(it)) => it.tie != @story.tie(it.number)
    none => false
  }

  fn ask_about_selection(part: Part) {
    selected = selection.in_field(part) else return
    if selected.touches_mark() { fail calls.invalid(tying.say(:already_tied)) }
    @target = :selected(selected)
  }

  // A field is only set if it has changed, so that one which doesn't fit keeps what was typed.
  fn rewrite(new: Wording) {
    earlier = copy @story
    if new.headline != earlier.headline { @draft.wording.headline.set(new.headline) }
    if new.body != earlier.body { @draft.wording.body.set(new.body) }
    @draft.wording.ties.set(new.ties)
  }

  <title>{say(:title)}</title>
  <header><hgroup><h1>{say(:title)}</h1><p>{say(:is_private)}</p></hgroup></header>
  <div class="with-aside">
    <form
      edits={edit @draft}
      key={id}
      on.submit={
        await Server.stories.save(id, form)
        router.push("/desk/{id}")
      }
    >
      <WritingField
        label={say(:headline)}
        id="headline"
        rows="1"
        lang={@file.language.code}
        value={edit @draft.wording.headline}
      />
      <div class="row">
        <button type="button" on.click={ask_about_selection(:headline)}>
          <Icon name={icons.anchor}/>{say(:tie_headline)}
        </button>
      </div>
      <WritingField
        label={say(:body)}
        id="body"
        lang={@file.language.code}
        value={edit @draft.wording.body}
      />
      <div class="row">
        <button type="button" on.click={ask_about_selection(:body)}>
          <Icon name={icons.anchor}/>{say(:tie)}
        </button>
        <small class="muted">{say(:tie_hint)}</small>
      </div>
      if @file.published is not none {
        <NoteField note={edit @draft.note} drafted={@file.drafted_note(@story)}/>
      }
      if @story.has_broken_mark() {
        <p class="alert danger">{obstacle_text(:broken_mark)}</p>
      }
      if @story.touched_figure() is some(figure) {
        <p class="alert danger">{obstacle_text(:touched(figure))}</p>
      }
      <drafts.Autosave name="story"/>
      <footer>
        <button class="primary">{say(:save)}</button>
        <button
          type="button"
          class="ghost"
          on.click={
            form.reset()
            router.push("/desk/{id}")
          }
        >
          {say(:cancel)}
        </button>
      </footer>
      <MarkedStory story={@story} findings={@findings} aria-label={say(:preview)}/>
    </form>
    <Statements
      story={@story}
      findings={@findings}
      file={@file}
      on.retie={@target = :tied(value)}
      on.rewrite={rewrite(value)}
    />
  </div>
  if @target is some(target) {
    <Tying
      target={target}
      pairings_made={@file.lineage.pairings.size}
      is_stale={@is_target_stale}
      story={@story}
      sheet={@file.sheet}
      on.rewrite={rewrite(value)}
      on.close={@target = none}
    />
  }
}

view WritingField(label: Text, ...textarea) {
  <div><label>{label}<textarea class="writing" ...></textarea></label></div>
}

view NoteField(edit note: Draft<Note>, drafted: Text) {
  if not drafted.is_empty() {
    <div class="reading"><small>{say(:drafted_note)}</small><p class="note">{drafted}</p></div>
  }
  <div>
    <label>
      {say(:note)}
      <textarea class="writing" value={edit @note}></textarea>
      <small>
        {say(if drafted.is_empty() { :note_is_needed } else { :note_is_optional })}
      </small>
    </label>
  </div>
}

view Statements(
  story: Wording,
  findings: List<Finding>,
  file: StoryFile,
  on.retie: Statement,
  on.rewrite: Wording,
) {
  live roster = Roster(file.sheet, file.lineage.pairings)
  live updated = corrections.corrected(story, file.comparison())

  <aside class="stack">
    <h2>{say(:statements)}</h2>
    if findings.is_empty() { <p class="empty">{say(:no_statements)}</p> }
    if @updated.article() != story.article() {
      <button on.click={on.rewrite(@updated)}><Icon name={icons.refresh_cw}/>{say(:update)}</button>
    }
    <ol class="findings" tabindex="-1">
      for at, card in cards(findings) key at {
        number = card.finding.statement.number
        <FindingCard card={card} sheet={file.sheet} roster={@roster}>
          <div class="row">
            if card.finding.statement.tie is not none {
              <button
                class="small"
                aria-label={say(:change_tie(number))}
                on.click={on.retie(card.finding.statement)}
              >
                {say(:change)}
              </button>
            }
            <button
              class="small ghost"
              aria-label={say(:untie_number(number))}
              on.click={on.rewrite(tying.untied(story, number))}
            >
              {say(:untie)}
            </button>
          </div>
        </FindingCard>
      }
    </ol>
  </aside>
}
