// One story as the newsroom sees it: how its statements stand, and what's proposed for it.
import messages
import widgets/tabs
import ../../share/roster { Roster }
import ../../share/story_file { StoryFile }
import ../../share/wording { Finding, Wording }
import ../../src/stories
import ./layout { Newsroom }
import ./proposal_card { ProposalCard }
import ./statement_views { cards, FindingCard, MarkedStory }
import ./status_badge { StatusBadge }
import ./table_changes { ChangesSinceApproval }

table Say                           | text: Literal? {
  by(name: Text)                    | `By {name}`
  table(title: Text, revision: Int) | `{title}, revision {revision}`
  approved_by(name: Text)           | `Last approved by {name}`
  as_reader                         | `See it as readers do`
  edit_story                        | `Edit`
  as_published                      | `As published`
  as_proposed                       | `As proposed`
  versions                          | `Versions`
  statements                        | `Tied statements`
  no_statements                     | `Nothing in this story is tied to its table, so no revision can flag it.`
}

Say is translated

view ReviewScreen(id: Text) at "/desk/{id}" in Newsroom {
  live file = await Server.stories.get(id)
  live status = @file.status()
  live has_two_versions = @file.published is not none and @status is not :published
  var wants_proposed = false
  live shown: (Wording, List<Finding>) = match @file.published {
    some(published) if not (@wants_proposed and @has_two_versions) =>
      (published.wording, @file.findings())
    else => (@file.manuscript.wording, @file.findings_in(@file.manuscript.wording))
  }

  <Heading file={@file}/>
  <div class="with-aside">
    <div class="stack">
      <ChangesSinceApproval changes={@file.comparison().changes()}/>
      if @status is not :published { <ProposalCard file={@file}/> }
      if @has_two_versions {
        <tabs.Tabs
          id="versions"
          aria-label={say(:versions)}
          items={[false, true]}
          selected={@wants_proposed}
          on.select={@wants_proposed = value}
        >
          view label(is_proposed) {
            {say(if is_proposed { :as_proposed } else { :as_published })}
          }
        </tabs.Tabs>
        <tabs.Panel id="versions"><MarkedStory story={@shown.0} findings={@shown.1}/></tabs.Panel>
      } else {
        <MarkedStory story={@shown.0} findings={@shown.1}/>
      }
    </div>
    <Findings findings={@shown.1} file={@file}/>
  </div>
}

view Heading(file: StoryFile) {
  <title>{file.headline()}</title>
  <header>
    <hgroup>
      <h1>{file.headline()}</h1>
      <p>
        <StatusBadge status={file.status()}/>
        " {say(:by(file.author))} · "
        <a href="/tables/{file.table_id}">{say(:table(file.sheet.title, file.revision))}</a>
        if file.published is some(published) { " · {say(:approved_by(published.approver))}" }
      </p>
    </hgroup>
    if file.published is not none {
      <a class="button ghost" href="/stories/{file.id}">{say(:as_reader)}</a>
    }
    if file.may_edit {
      <a class="button" href="/desk/{file.id}/edit">{say(:edit_story)}</a>
    }
  </header>
}

// The flagged statements come first.
view Findings(findings: List<Finding>, file: StoryFile) {
  live earlier = file.comparison().renamed()
  live roster = Roster(file.sheet, file.lineage.pairings)

  <aside class="stack">
    <h2>{say(:statements)}</h2>
    if findings.is_empty() { <p class="empty">{say(:no_statements)}</p> }
    <ol class="findings">
      for at, card in cards(findings).sorted_by(it => -Int(it.finding.outcome)) key at {
        <FindingCard card={card} sheet={file.sheet} roster={@roster}>
          if card.finding.outcome is :harmless | :changed
              and card.finding.statement.tie is some(tie)
              and @earlier is some(numbers) {
            <Movement was={tie.in_detail(numbers)} now={tie.in_detail(file.sheet)}/>
          }
        </FindingCard>
      }
    </ol>
  </aside>
}

view Movement(was: Text?, now: Text?) {
  if was is some(before) and now is some(after) and before != after {
    <small class="movement">"{before} → {after}"</small>
  }
}
