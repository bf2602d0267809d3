import calls { Seen }
import test_tabs { css, open_tab, wait }
import server/scenarios { anonymous, TestClient }
import server/two_worlds
import ../share/sheet { rents }
import ../share/story_file { Proposal }
import ../share/wording { rents_story, Wording }
import ./account { joined }
import ./cast { Cast, with_draft, with_published }
import ./main { play }
import ./stories
import ./tables
import ./approvals

with scenarios

test "a visitor reads a story with each of its corrections, newest first" with test_tabs {
  play(() => {
    team = with_published()
    for numbers in [rents(jalisco: 11_100), rents(jalisco: 11_200)] {
      wait(24h)
      team.revise(numbers)
      team.approve()
    }

    tab = open_tab("/")
    expect tab.texts(css(".teaser p")) == [
      "In Jalisco they rose 12.0%. Tenants are worried.",
      "By ana · March 1, 2027 2 corrections",
    ]
    tab.click("Rents rose fastest in Yucatán")
    notes: List<Text> = [
      "An earlier version said: “In Jalisco they rose 11.0%”. In the revised data, the figure is 12.0%, not 11.0%.",
      "An earlier version said: “In Jalisco they rose 10.0%”. In the revised data, the figure is 11.0%, not 10.0%.",
    ]
    expect tab.texts(css(".story p[lang]")) == [
      "In Jalisco they rose 12.0%. Tenants are worried.",
      "One flat in each state costs 41 thousand pesos.",
    ]
    expect tab.texts(css(".note")) == notes
    expect tab.texts(css(".timeline strong")).map(date => Text(date.cut(',').0))
      == ["March 3", "March 2", "March 1"]

    tab.click(css(".timeline li:first-child summary"))
    expect tab.has_text(css("del"), "11") and tab.has_text(css("ins"), "12")
    tab.click("Corrections")
    expect tab.texts(css(".note")) == notes
  })
}

test "a draft isn't on the front page, or at its own address" with test_tabs {
  play(() => {
    team = with_draft()
    expect open_tab("/").is_visible("Nothing has been published yet.")
    expect open_tab("/stories/{team.story_id}").is_visible("There's no such story.")
  })
}

test "tying words again, with no change to them, isn't a correction" {
  play(() => {
    team = with_published()
    before = team.as_read()
    team.write(Wording { ..rents_story(), headline: "Rents rose [[1|fastest in Yucatán]]" })
    team.approve()
    expect team.as_read() == before
    expect anonymous().send(Server.reading.corrections()).items.is_empty()
  })
}

test "a reporter's new name doesn't change a published byline" with test_tabs {
  play(() => {
    team = with_published()
    tab = team.ana.open_tab("/account")
    tab.type("Your name, as in a byline", "Ana Ruiz")
    tab.click("Save your name")
    expect team.file().author == "Ana Ruiz"
    expect team.as_read().byline == "ana"
  })
}

test "the front page has the newest stories, and goes on to the older ones" {
  play(() => {
    first = with_published()
    for number in 1..=20 {
      first.another(Wording { headline: "Story {number}", body: "Text." }).approve()
    }

    page = anonymous().send(Server.reading.front_page())
    expect page.items.size == 20 and page.items[0].headline == "Story 20"
    expect anonymous().send(Server.reading.front_page(page.next)).items.map(it => it.id)
      == [first.story_id]
  })
}

// These writes need several arguments to agree, so two_worlds can't make them up.
fn expect_writes_refused(rita: TestClient, team: Cast) {
  guess = Seen.of(Proposal {
    id: team.story_id,
    edition: 1,
    revision: 1,
    stage: none,
    wording: rents_story(),
    note: "",
    byline: "ana",
    language: :english,
    table_title: "Rents",
    source: "Housing survey",
  })

  expect rita.send(Server.tables.delete(team.table_id, Seen.of(1))) fails e and e.kind is :forbidden
  expect rita.send(Server.stories.submit(guess)) fails e and e.kind is :forbidden
  expect rita.send(Server.stories.discard(guess)) fails e and e.kind is :forbidden
  expect rita.send(Server.approvals.approve_routine(team.table_id, Seen.of([]))) fails e
    and e.kind is :forbidden
  expect rita.send(Server.tables.revise(team.table_id, 1, rents())) fails e and e.kind is :forbidden
}

test "no reader can tell that a table has been revised, or a correction written" {
  set_time_limit(5m)
  two_worlds.run(play, worlds => {
    (team, rita) = (with_published(), joined("rita"))
    _ = worlds.secretly(owner: team.ana, outsiders: [rita, anonymous()], () => {
      team.revise(rents(jalisco: 12_000))
      team.ana.post_call(Server.stories.save(team.story_id, team.edit_to(Wording {
        headline: "Embargoed",
      })))
    })

    expect_writes_refused(rita, team)
  })
}

test "no reader can tell that a story is being written, or what an editor said of it" {
  set_time_limit(5m)
  two_worlds.run(play, worlds => {
    (team, rita) = (with_published(), joined("rita"))
    _ = worlds.secretly(owner: team.elena, outsiders: [rita, anonymous()], () => {
      scoop = team.another(Wording { headline: "Embargoed", body: "Text." })
      team.elena.post_call(Server.approvals.send_back(scoop.seen(), "Ask the lawyer."))
    })

    expect_writes_refused(rita, team)
  })
}
