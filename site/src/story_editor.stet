// Where a story is written and tied to its table.
import drafts
import editing { Draft }
import messages
import router
import ../../share/wording { Body, Headline, Wording }
import ../../src/stories
import ./layout { Newsroom }
import ./statement_views { FindingCard, MarkedStory }

table Say       | text: Literal? {
  title         | `Edit the story`
  is_private    | `Readers see none of this until an editor approves it.`
  headline      | `Headline`
  body          | `Story`
  save          | `Save the draft`
  cancel        | `Cancel`
  preview       | `Preview`
  statements    | `Tied statements`
  no_statements | `Nothing is tied yet. Select a figure or a claim in the text, and tie it to the table.`
}

Say is translated

view StoryEditor(id: Text) at "/desk/{id}/edit" in Newsroom {
  live file = await Server.stories.get(id)
  var draft = Draft.of(@file.manuscript)

  // The preview goes on working while a field holds something that can't be saved.
  live story = Wording {
    headline: Headline.of(@draft.wording.headline.text()) else "…",
    body: Body.of(@draft.wording.body.text()) else "",
    ties: @draft.wording.ties.value() else [],
  }

  live findings = @story.findings(@file.sheet, @file.sheet)

  <title>{say(:title)}</title>
  <header><hgroup><h1>{say(:title)}</h1><p>{say(:is_private)}</p></hgroup></header>
  <div class="with-aside">
    <form
      edits={edit @draft}
      key={id}
      on.submit={
        await Server.stories.save(id, form)
        router.push("/desk/{id}")
      }
    >
      <div>
        <label>
          {say(:headline)}
          <input
            id="headline"
            class="writing"
            lang={@file.language.code}
            value={edit @draft.wording.headline}
            required
          />
        </label>
      </div>
      <div>
        <label>
          {say(:body)}
          <textarea
            id="body"
            class="writing"
            lang={@file.language.code}
            value={edit @draft.wording.body}
          ></textarea>
        </label>
      </div>
      <drafts.Autosave name="story"/>
      <footer>
        <button class="primary">{say(:save)}</button>
        <button
          type="button"
          class="ghost"
          on.click={
            form.reset()
            router.push("/desk/{id}")
          }
        >
          {say(:cancel)}
        </button>
      </footer>
      <MarkedStory story={@story} findings={@findings} aria-label={say(:preview)}/>
    </form>
    <aside class="stack">
      <h2>{say(:statements)}</h2>
      if @findings.is_empty() { <p class="empty">{say(:no_statements)}</p> }
      <ol class="findings" tabindex="-1">
        for at, finding in @findings key at {
          <FindingCard finding={finding} sheet={@file.sheet}></FindingCard>
        }
      </ol>
    </aside>
  </div>
}
