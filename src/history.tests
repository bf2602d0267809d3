// Whatever the newsroom does, in whatever order, readers get just what an editor saw and approved.
import calls { Edit, Seen }
import server/scenarios { anonymous, kill, start }
import ../share/sheet { rents, Sheet }
import ../share/story_file { Proposal, StoryFile }
import ../share/wording { Body, Wording }
import ./account
import ./approvals
import ./cast { Cast, with_draft }
import ./main { play }
import ./reading
import ./stories
import ./tables

with scenarios

// An editor does these too, since the store's rules would let any of her calls publish.
type Work = reword | change_figure | overturn_claim | change_source | rename | submit | discard

type Step = by_author(Work) | by_editor(Work) | send_back | restart

// The editor looks at the story before or after a step, and then may try to approve what she saw.
type Decision = approves_after_looking | approves_without_looking | waits
type Rounds = [(Step, Decision); 6]

fn take_step(team: Cast, step: Step, round: Int) {
  match step {
    :by_author(work) => do_work(team, work, round)
    :by_editor(work) => do_work(Cast { ..team, ana: team.elena }, work, round)
    :send_back => _ = team.elena.post_call(Server.approvals.send_back(team.seen(), "Why?"))
    :restart => {
      kill()
      start([])
    }
  }
}

fn do_work(team: Cast, work: Work, round: Int) {
  file = team.file()
  draft = file.manuscript.wording
  match work {
    :reword => team.write(Wording { ..draft, body: Body("{draft.body} More.") }, "Reworded.")
    :change_figure => team.revise(rents(jalisco: sheet.Number(11_010 + 10 * round)))
    :overturn_claim => team.revise(rents(jalisco: 12_000))
    :change_source => team.revise(Sheet { ..file.sheet, source: sheet.Title("Source {round}") })
    :rename => {
      name = team.ana.send(Server.account.me()).name
      _ = team.ana.send(Server.account.rename(Edit.of(name, account.UserName("Name {round}"))))
    }
    :submit => _ = team.ana.post_call(Server.stories.submit(team.seen()))
    :discard => team.ana.send(Server.stories.discard(team.seen()))
  }
}

fn expect_readers_get(approved: [Proposal]) {
  latest = approved[approved.size - 1]
  story = anonymous().send(Server.reading.story(latest.id))
  expect story.article == latest.wording.article()
  expect story.byline == latest.byline and story.source == latest.source
  expect story.corrections.size == approved.size - 1
  for at, correction in story.corrections.reversed() {
    expect correction.note == approved[at + 1].note
    expect correction.before == approved[at].wording.article()
    expect correction.after == approved[at + 1].wording.article()
  }
}

test "readers get just the proposals that were approved as they stood" (rounds: Rounds) {
  set_time_limit(2m)
  play(() => {
    team = with_draft()
    var approved: List<Proposal> = [team.seen().value]
    team.approve()
    for round, (step, decision) in rounds {
      earlier = team.seen()
      take_step(team, step, round)
      expect_readers_get(approved)
      if decision is :waits { continue }

      (file, seen) =
        (team.file(), if decision is :approves_after_looking { team.seen() } else { earlier })
      is_accepted = team.elena.post_call(Server.approvals.approve(seen)).status() == 200
      expect is_accepted == (seen.value == file.proposal() and file.obstacle() is none)
      if is_accepted { approved.push(seen.value) }
      expect_readers_get(approved)
    }
  })
}

// This goes by the words alone, and not by the story's flags. Its one claim is its headline.
fn changes_only_figures(file: StoryFile, last: Proposal) -> Bool {
  now = file.proposal()
  file.stage is none
    and file.obstacle() is none
    and now.wording.headline == last.wording.headline
    and now.wording.body != last.wording.body
    and now.credits() == last.credits()
}

// These lean towards new figures, since most other work leaves nothing routine for long.
type Prelude = new_figure | quiet | other(Step)

test "one press publishes just a correction of figures, as it was shown" (
  rounds: [(Prelude, Step?); 4],
) {
  set_time_limit(2m)
  play(() => {
    team = with_draft()
    var approved: List<Proposal> = [team.seen().value]
    team.approve()
    for round, (prelude, meanwhile) in rounds {
      if prelude is :new_figure { take_step(team, :by_author(:change_figure), 2 * round) }
      if prelude is :other(step) { take_step(team, step, 2 * round) }
      shown = team.elena.send(Server.tables.routine_corrections(team.table_id))
      if meanwhile is some(step) { take_step(team, step, 2 * round + 1) }

      file = team.file()
      is_routine = changes_only_figures(file, approved[approved.size - 1])
      due: List<Proposal> = if is_routine { [file.proposal()] } else { [] }
      seen = Seen.of(shown.map(it => it.key()))
      reply = team.elena.post_call(Server.approvals.approve_routine(team.table_id, seen))
      expect (reply.status() == 200) == (shown.map(it => it.proposal) == due)
      if reply.status() == 200 { approved.append(due) }
      expect_readers_get(approved)
    }
  })
}
