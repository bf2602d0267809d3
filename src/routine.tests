// Scenes in which an editor approves a table's routine corrections in one go.
import calls { Edit, Seen }
import tasks
import test_tabs { BrowserTab, css, wait }
import server/scenarios { kill, start }
import ../share/pairings { row_pairing }
import ../share/sheet { homes, homes_of, Number, Sheet, three_states }
import ../share/story_file { RoutineKey }
import ../share/wording { saying }
import ./account
import ./approvals
import ./cast { Cast, with_spanish_published }
import ./main { play }
import ./people { invited }
import ./stories
import ./tables

with scenarios, test_tabs

// A total, Jalisco's value, Sonora's value and a claim about Coahuila, all published.
fn four_stories() -> (Cast, Cast, Cast, Cast) {
  a = with_spanish_published(saying("Suman [[1|250]].", [:total]), homes())
  b = a.another_published(saying("Jalisco tiene [[1|100]].", [:value("Jalisco")]))
  c = a.another_published(saying("Sonora tiene [[1|30]].", [:value("Sonora")]))
  d = a.another_published(saying("[[1|Coahuila encabeza.]]", [:highest("Coahuila")]))
  (a, b, c, d)
}

fn texts(teams: [Cast]) -> List<Text> { teams.map(it => it.text_read()) }

test "readers get what a story's own screen would have given them, and its approver is recorded" {
  play(() => {
    (a, eva) = (four_stories().0, invited("eva", :editor).0)
    twin = a.another_published(a.file().manuscript.wording)
    paired = homes_of([("Jal.", 110), ("Coahuila", 120), ("Sonora", 30)])
    a.revise(paired, [row_pairing("Jalisco", "Jal.")])
    twin.approve()
    expect Cast { ..a, elena: eva }.approve_routine() == 2

    (together, alone) = (a.as_read(), twin.as_read())
    expect together.article == alone.article and together.byline == alone.byline
    expect together.corrections.map(it => it.note) == alone.corrections.map(it => it.note)
    expect a.file().published?.approver == "eva" and a.file().status() is :published
  })
}

test "only an editor is offered routine corrections, or can approve them" {
  play(() => {
    (a, b, _, _) = four_stories()
    a.revise(homes(jalisco: 110))
    expect a.ana.send(Server.tables.routine_corrections(a.table_id)).is_empty()
    expect a.ana.send(Server.approvals.approve_routine(a.table_id, a.seen_routine())) fails e
      and e.kind is :forbidden
    expect texts([a, b]) == ["Suman 250. (0)", "Jalisco tiene 100. (0)"]
  })
}

test "a request can't add a story that isn't routine, or name one twice" {
  play(() => {
    (a, b, _, d) = four_stories()
    a.revise(homes(jalisco: 130))
    for extra in [a, d] {
      keys = a.seen_routine().value + [RoutineKey { id: extra.story_id, edition: 1, revision: 2 }]
      expect a.elena.send(Server.approvals.approve_routine(a.table_id, Seen.of(keys))) fails e
        and e.code == "changed_elsewhere"
    }

    expect [a, b, d].all(it => it.as_read().corrections.is_empty())
  })
}

type Meanwhile = revised | saved | sent_back | approved | renamed | joined_by_another

test "no routine correction is published if the list has changed since the editor saw it" {
  play(() => {
    (a, b, c, _) = four_stories()
    a.revise(homes(jalisco: 110, sonora: 31))
    c.write(c.file().manuscript.wording, "Mía.")
    approving = Server.approvals.approve_routine(a.table_id, a.seen_routine())
    match each(Meanwhile.all) {
      :revised => a.revise(homes(jalisco: 111, sonora: 31))
      :saved => b.write(b.file().manuscript.wording, "Mía.")
      :sent_back => b.elena.send(Server.approvals.send_back(b.seen(), "¿Seguro?"))
      :approved => b.approve()
      :renamed => _ = a.ana.send(Server.account.rename(Edit.of("ana", "The Editors")))
      :joined_by_another => c.ana.send(Server.stories.discard(c.seen()))
    }

    before = texts([a, b, c])
    expect a.elena.send(approving) fails e and e.code == "changed_elsewhere"
    expect texts([a, b, c]) == before
  })
}

test "editors who act at once correct each story once, or leave it waiting" {
  play(() => {
    (a, b, _, _) = four_stories()
    eva = invited("eva", :editor).0
    a.revise(homes(jalisco: 110))
    (all, one) = (
      Server.approvals.approve_routine(a.table_id, a.seen_routine()),
      Server.approvals.approve(b.seen()),
    )
    (first, is_one) = (each(0, 1), each(false, true))
    replies = simulate(only: [], () => tasks.map_index(2, at => {
      if at == first { return a.elena.post_call(all) }
      if is_one { eva.post_call(one) } else { eva.post_call(all) }
    }))

    expect replies.count(reply => reply.status() == 200) == 1
    is_a_left = is_one and replies[first].status() != 200
    expect texts([a, b])
      == [if is_a_left { "Suman 250. (0)" } else { "Suman 260. (1)" }, "Jalisco tiene 110. (1)"]
  })
}

test "a table's routine corrections are all saved once, through crashes and a restart" {
  set_time_limit(2m)
  play(() => {
    (a, b, _, _) = four_stories()
    a.revise(homes(jalisco: 110))
    approving = Server.approvals.approve_routine(a.table_id, a.seen_routine())
    same_call = a.elena.with_header("idempotency-key", "one-press")
    _ = simulate(() => same_call.post_call(approving))
    expect same_call.send(approving) == 2
    kill()
    start([])
    expect a.elena.send(approving) fails e and e.code == "changed_elsewhere"
    expect texts([a, b]) == ["Suman 260. (1)", "Jalisco tiene 110. (1)"]
  })
}

// ## On the table's page

fn has_button(tab: BrowserTab) -> Bool { tab.screen().contains("Approve the changed figures") }

fn approve_all(tab: BrowserTab, count: Int) {
  tab.click("Approve the changed figures ({count})")
  tab.click("Approve")
}

const about_the_total: Text =
  "Una versión anterior decía: “Suman 250”. Con los datos revisados, la cifra es 260, no 250."

test "an editor is shown each changed figure, confirms once, and is told how many were approved" {
  play(() => {
    (a, b, c, d) = four_stories()
    a.revise(homes(jalisco: 110))
    tab = a.table_tab()
    tab.click("Approve the changed figures (2)")
    expect tab.texts(css("dialog .diff del")) == ["250", "100"]
    expect tab.texts(css("dialog .diff ins")) == ["260", "110"]
    expect tab.texts(css("dialog .byline"))
      == ["By ana", "Data: Homes. Source: INEGI", "By ana", "Data: Homes. Source: INEGI"]
    notes = tab.texts(css("dialog .note"))

    tab.click("Approve")
    expect tab.is_visible("2 corrections were approved. Readers see them now.")
      and not has_button(tab)
    expect texts([a, b, c, d]) == [
      "Suman 260. (1)",
      "Jalisco tiene 110. (1)",
      "Sonora tiene 30. (0)",
      "Coahuila encabeza. (0)",
    ]
    expect [a, b].map(it => it.as_read().corrections[0].note) == notes
      and notes[0] == about_the_total
  })
}

test "a story with an overturned claim still waits, even if a figure of its has changed too" {
  play(() => {
    (a, b, _, d) = four_stories()
    both = a.another_published(saying("Suman [[1|250]].\n\n[[2|Coahuila encabeza.]]", [
      :total, :highest("Coahuila"),
    ]))
    a.revise(homes(jalisco: 130))
    approve_all(a.table_tab(), 2)
    expect texts([a, b, d, both]) == [
      "Suman 280. (1)",
      "Jalisco tiene 130. (1)",
      "Coahuila encabeza. (0)",
      "Suman 250. Coahuila encabeza. (0)",
    ]
    expect [d, both].all(it => it.file().status() is :waiting)
  })
}

test "a story that can't be calculated still needs rewording" {
  play(() => {
    (a, b, c, d) = four_stories()
    a.revise(homes(jalisco: 110, sonora: none))
    tab = a.table_tab()
    approve_all(tab, 1)
    expect tab.is_visible("1 correction was approved. Readers see it now.")
    expect texts([a, b, c, d]) == [
      "Suman 250. (0)",
      "Jalisco tiene 110. (1)",
      "Sonora tiene 30. (0)",
      "Coahuila encabeza. (0)",
    ]
    expect [a, c, d].all(it => it.file().status() is :needs_rewording)
  })
}

test "no routine approval is offered for what a person has saved, sent back or newly written" {
  play(() => {
    (a, b, _, _) = four_stories()
    a.revise(homes(jalisco: 110))
    a.write(a.file().manuscript.wording, "Corregimos la suma.")
    b.elena.send(Server.approvals.send_back(b.seen(), "¿Seguro?"))
    new = a.another(saying("Sonora tiene [[1|30]].", [:value("Sonora")]), :spanish)
    for team in [a, new] { team.ana.send(Server.stories.submit(team.seen())) }

    expect not has_button(a.table_tab())
  })
}

test "“Approve the changed figures” is an editor's, can be canceled, and leaves other tables alone" {
  play(() => {
    (a, b, _, _) = four_stories()
    other_table = Cast { ..a, table_id: a.ana.send(Server.tables.add(homes())) }
    elsewhere = other_table.another_published(a.file().manuscript.wording)
    for team in [a, elsewhere] { team.revise(homes(jalisco: 110)) }

    expect not has_button(a.ana.open_tab("/tables/{a.table_id}"))
    expect not has_button(a.elena.open_tab("/tables/{a.table_id}?revision=1"))
    tab = a.table_tab()
    for button in ["Approve the changed figures (2)", "Cancel"] { tab.click(button) }

    expect texts([a, b]) == ["Suman 250. (0)", "Jalisco tiene 100. (0)"]
    approve_all(tab, 2)
    expect texts([a, b, elsewhere])
      == ["Suman 260. (1)", "Jalisco tiene 110. (1)", "Suman 250. (0)"]
    expect elsewhere.file().status() is :waiting
  })
}

test "numbers that come while an editor is confirming have to be confirmed again" {
  play(() => {
    (a, b, _, _) = four_stories()
    a.revise(homes(jalisco: 110))
    tab = a.table_tab()
    tab.click("Approve the changed figures (2)")
    a.revise(homes(jalisco: 115))
    wait(each(0s, 3s))
    tab.click("Approve")
    expect texts([a, b]) == ["Suman 250. (0)", "Jalisco tiene 100. (0)"]
    wait(3s)
    expect tab.texts(css("dialog .diff ins")) == ["265", "115"]
    tab.click("Approve")
    expect texts([a, b]) == ["Suman 265. (1)", "Jalisco tiene 115. (1)"]
  })
}

test "a reply that's lost doesn't change the count, or publish anything twice" {
  play(() => {
    (a, b, _, _) = four_stories()
    a.revise(homes(jalisco: 110))
    tab = a.table_tab()
    tab.click("Approve the changed figures (2)")
    tab.set_network(:lost_reply(1))
    tab.click("Approve")
    expect test_tabs.becomes_true(30s, () => tab.screen().contains("2 corrections were approved."))
    expect texts([a, b]) == ["Suman 260. (1)", "Jalisco tiene 110. (1)"]
  })
}

// ## What has happened to the table

fn total_and_value() -> (Cast, Cast) {
  a = with_spanish_published(saying("Suman [[1|250]].", [:total]), homes())
  (a, a.another_published(saying("Jalisco tiene [[1|100]].", [:value("Jalisco")])))
}

fn with_the_nation(is_summary: Bool) -> Sheet {
  var numbers = homes(jalisco: 110)
  numbers.rows.push(sheet.Row { name: "Nacional 1/", cells: [260], is_summary })
  numbers
}

test "a total that has gained a row waits for its own screen, which names the row" {
  play(() => {
    (a, b) = total_and_value()
    a.revise(with_the_nation(is_summary: false))
    approve_all(a.table_tab(), 1)
    expect texts([a, b]) == ["Suman 250. (0)", "Jalisco tiene 110. (1)"]

    tab = a.review_tab()
    expect tab.texts(css(".diff ins")) == ["520"] and not tab.is_disabled("Approve the correction")
    expect tab.texts(css(".proposal .alert")) == [
      "A changed total now counts “Nacional 1/”, which it didn’t when this story was last approved.",
    ]
    tab.click("Español")
    expect tab.has_text(css(".proposal .alert"), "ahora incluye “Nacional 1/”")
  })
}

test "a total is routine once its new row is made a summary, which the confirmation lists" {
  play(() => {
    (a, b) = total_and_value()
    a.revise(with_the_nation(is_summary: false))
    b.approve()
    a.revise(with_the_nation(is_summary: true))
    expect a.review_tab().count(css(".proposal .alert")) == 0

    tab = a.table_tab()
    tab.click("Approve the changed figures (1)")
    expect tab.texts(css("dialog .table-changes li")) == ["“Nacional 1/” was marked as a summary."]
    tab.click("Approve")
    expect texts([a, b]) == ["Suman 260. (1)", "Jalisco tiene 110. (1)"]
  })
}

test "the confirmation lists each story's pairings since it was last approved" {
  play(() => {
    b = with_spanish_published(saying("Jalisco tiene [[1|100]].", [:value("Jalisco")]), homes())
    paired = homes_of([("Colima", 7), ("Coahuila", 120), ("Sonora", 30)])
    b.revise(paired, [row_pairing("Jalisco", "Colima")])
    b.revise(Sheet { ..paired, rows: paired.rows.reversed() })
    tab = b.table_tab()
    tab.click("Approve the changed figures (1)")
    renamed: List<Text> = ["The row “Jalisco” was renamed “Colima”."]
    expect tab.texts(css("dialog .table-changes li")) == renamed

    var later = saying("Sonora tiene [[1|30]].", [:value("Sonora")])
    later.ties[0].naming.followed = 1
    _ = b.another_published(later)
    b.revise(homes_of([("Colima", 7), ("Coahuila", 120), ("Sonora", 31)]))
    wait(3s)
    expect [1, 2].map(at => tab.texts(css("dialog ol > li:nth-child({at}) .table-changes li")))
      == [renamed, []]
  })
}

test "a total that gains a former summary and a new row waits, and its screen lists each change" {
  play(() => {
    team = with_spanish_published(
      saying("Suman [[1|250]].", [:total]),
      homes_of(three_states + [("Otros", 5)], ["Otros"]),
    )
    team.revise(
      homes_of([("Jalisco", 100), ("Coah.", 120), ("Sonora", 30), ("Resto", 5), ("Colima", 7)]),
      [row_pairing("Coahuila", "Coah."), row_pairing("Otros", "Resto")],
    )

    expect team.drafted() == ["Suman 262."] and not has_button(team.table_tab())
    tab = team.review_tab()
    expect tab.texts(css(".table-changes li")) == [
      "The row “Coahuila” was renamed “Coah.”.",
      "The row “Otros” was renamed “Resto”.",
      "“Resto” is no longer marked as a summary.",
    ]
    expect tab.texts(css(".proposal .alert")) == [
      "A changed total now counts “Resto” and “Colima”, which it didn’t when this story was last approved.",
    ]
  })
}

test "a new row that left a total as it was is one that the story counted, once it's approved" {
  play(() => {
    story = saying("Suman [[1|250]]. Jalisco tiene [[2|100]].", [:total, :value("Jalisco")])
    team = with_spanish_published(story, homes())
    for (colima, text) in [
      (Number(0), "Suman 250. Jalisco tiene 110. (1)"),
      (Number(5), "Suman 255. Jalisco tiene 110. (2)"),
    ] {
      team.revise(homes_of([
        ("Jalisco", 110),
        ("Coahuila", 110),
        ("Sonora", 30),
        ("Colima", colima),
      ]))
      approve_all(team.table_tab(), 1)
      expect team.text_read() == text
    }
  })
}
