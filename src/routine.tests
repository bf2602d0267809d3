// Scenes in which an editor approves a table's routine corrections in one go.
import calls { Edit, Seen }
import tasks
import server/scenarios { anonymous, kill, start }
import ../share/measures { Measure }
import ../share/pairings { row_pairing }
import ../share/sheet { homes_of, Number, Sheet }
import ../share/story_file { RoutineKey }
import ../share/ties { Kind, Tie }
import ../share/wording { Body, Wording }
import ./account
import ./approvals
import ./cast { Cast, with_spanish_draft }
import ./main { play }
import ./people { invited }
import ./reading { PublicStory }
import ./stories
import ./tables

with scenarios

fn homes(jalisco: Number = 100, sonora: Number? = 30) -> Sheet {
  homes_of([("Jalisco", jalisco), ("Coahuila", 120), ("Sonora", sonora)])
}

fn saying(body: Body, kinds: [Kind]) -> Wording {
  measure = Measure { column: "2026 p/" }
  ties = List.filled_by(kinds.size, at => Tie {
    number: ties.TieNumber(at + 1),
    measure,
    kind: kinds[at],
  })

  Wording { headline: "Viviendas", body, ties }
}

fn published(team: Cast, story: Wording) -> Cast {
  added = team.another(story, :spanish)
  added.approve()
  added
}

// A total, Jalisco's value, Sonora's value and a claim about Coahuila, all published.
fn four_stories() -> (Cast, Cast, Cast, Cast) {
  a = with_spanish_draft(saying("Suman [[1|250]].", [:total]), homes())
  a.approve()
  b = published(a, saying("Jalisco tiene [[1|100]].", [:value("Jalisco")]))
  c = published(a, saying("Sonora tiene [[1|30]].", [:value("Sonora")]))
  d = published(a, saying("[[1|Coahuila encabeza.]]", [:highest("Coahuila")]))
  (a, b, c, d)
}

fn as_read(team: Cast) -> PublicStory { anonymous().send(Server.reading.story(team.story_id)) }

// Each story's text for readers, and its count of corrections.
fn texts(teams: [Cast]) -> List<Text> {
  teams.map(as_read).map(it => "{it.article.paragraphs.join(" ")} ({it.corrections.size})")
}

test "readers get what a story's own screen would have given them, and its approver is recorded" {
  play(() => {
    (a, eva) = (four_stories().0, invited("eva", :editor).0)
    twin = published(a, a.file().manuscript.wording)
    paired = homes_of([("Jal.", 110), ("Coahuila", 120), ("Sonora", 30)])
    a.revise(paired, [row_pairing("Jalisco", "Jal.")])
    twin.approve()
    expect Cast { ..a, elena: eva }.approve_routine() == 2

    (together, alone) = (as_read(a), as_read(twin))
    expect together.article == alone.article and together.byline == alone.byline
    expect together.corrections.map(it => it.note) == alone.corrections.map(it => it.note)
    expect a.file().published?.approver == "eva" and a.file().status() is :published
  })
}

test "only an editor is offered routine corrections, or can approve them" {
  play(() => {
    (a, b, _, _) = four_stories()
    a.revise(homes(jalisco: 110))
    expect a.ana.send(Server.tables.routine_corrections(a.table_id)).is_empty()
    expect a.ana.send(Server.approvals.approve_routine(a.table_id, a.seen_routine())) fails e
      and e.kind is :forbidden
    expect texts([a, b]) == ["Suman 250. (0)", "Jalisco tiene 100. (0)"]
  })
}

test "a request can't add a story that isn't routine, or name one twice" {
  play(() => {
    (a, b, _, d) = four_stories()
    a.revise(homes(jalisco: 130))
    for extra in [a, d] {
      keys = a.seen_routine().value + [RoutineKey { id: extra.story_id, edition: 1, revision: 2 }]
      expect a.elena.send(Server.approvals.approve_routine(a.table_id, Seen.of(keys))) fails e
        and e.code == "changed_elsewhere"
    }

    expect [a, b, d].all(it => as_read(it).corrections.is_empty())
  })
}

type Meanwhile = revised | saved | sent_back | approved | renamed | joined_by_another

test "nothing is published if the list has changed since the editor was shown it" {
  play(() => {
    (a, b, c, _) = four_stories()
    a.revise(homes(jalisco: 110, sonora: 31))
    c.write(c.file().manuscript.wording, "Mía.")
    approving = Server.approvals.approve_routine(a.table_id, a.seen_routine())
    match each(Meanwhile.all) {
      :revised => a.revise(homes(jalisco: 111, sonora: 31))
      :saved => b.write(b.file().manuscript.wording, "Mía.")
      :sent_back => b.elena.send(Server.approvals.send_back(b.seen(), "¿Seguro?"))
      :approved => b.approve()
      :renamed => _ = a.ana.send(Server.account.rename(Edit.of("ana", "The Editors")))
      :joined_by_another => c.ana.send(Server.stories.discard(c.seen()))
    }

    before = texts([a, b, c])
    expect a.elena.send(approving) fails e and e.code == "changed_elsewhere"
    expect texts([a, b, c]) == before
  })
}

test "editors who act at once correct each story once, or leave it waiting" {
  play(() => {
    (a, b, _, _) = four_stories()
    eva = invited("eva", :editor).0
    a.revise(homes(jalisco: 110))
    (all, one) = (
      Server.approvals.approve_routine(a.table_id, a.seen_routine()),
      Server.approvals.approve(b.seen()),
    )
    (first, is_one) = (each(0, 1), each(false, true))
    replies = simulate(only: [], () => tasks.map_index(2, at => {
      if at == first { return a.elena.post_call(all) }
      if is_one { eva.post_call(one) } else { eva.post_call(all) }
    }))

    expect replies.count(reply => reply.status() == 200) == 1
    is_a_left = is_one and replies[first].status() != 200
    expect texts([a, b])
      == [if is_a_left { "Suman 250. (0)" } else { "Suman 260. (1)" }, "Jalisco tiene 110. (1)"]
  })
}

test "they're all saved once, through crashes and a restart" {
  set_time_limit(2m)
  play(() => {
    (a, b, _, _) = four_stories()
    a.revise(homes(jalisco: 110))
    approving = Server.approvals.approve_routine(a.table_id, a.seen_routine())
    same_call = a.elena.with_header("idempotency-key", "one-press")
    _ = simulate(() => same_call.post_call(approving))
    expect same_call.send(approving) == 2
    kill()
    start([])
    expect a.elena.send(approving) fails e and e.code == "changed_elsewhere"
    expect texts([a, b]) == ["Suman 260. (1)", "Jalisco tiene 110. (1)"]
  })
}
