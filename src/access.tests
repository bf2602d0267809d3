import calls { Seen }
import server/access_test { Customer }
import server/scenarios { anonymous }
import server/two_worlds
import ../share/pairings { row_pairing }
import ../share/sheet { rents, rents_of }
import ../share/ties { fastest, Tie }
import ../share/wording { Wording }
import ./account { joined, signed_in }
import ./approvals
import ./cast { with_draft }
import ./main { play }
import ./people { invited }
import ./state { edition_of, revision_of, sample_state }
import ./stories
import ./tables

// The newsroom shares its work, so what this tests is the roles. It finds each export by itself,
// and fails if one serves a role that isn't listed for it below.
test "each route refuses the roles that it isn't for" with scenarios {
  set_time_limit(5m)
  access_test.run(play, set_up_users, [:shared("/*"), :shared_reply("/_calls/reading/*")])
}

// This plays a scene twice, changing only a secret, and fails if any route then sends an outsider
// something different.
test "only editors can tell what someone's email address is" with scenarios {
  set_time_limit(5m)
  two_worlds.run(play, worlds => {
    (admin, (bo, _)) = (signed_in("admin"), invited("bo", :reporter))
    _ = worlds.secretly_either(
      owner: admin,
      outsiders: [bo, anonymous()],
      () => admin.post_call(Server.people.invite("Ann", "ann@example.com", :reader)),
      () => admin.post_call(Server.people.invite("Ann", "amy@example.com", :reader)),
    )
    table_id = bo.send(Server.tables.add(rents()))
    bo.send(Server.tables.revise(table_id, 1, rents(jalisco: 1)))
    _ = bo.post_call(Server.approvals.approve_routine(table_id, Seen.of([])))
  })
}

// List what a lower role may use after `except`, so that a route that's added later is refused too.
const only_for_admins = """
  /_calls/people/* except /_calls/people/list /_calls/people/invite /_calls/people/withdraw
  /_calls/people/set_disabled
  """

const only_for_newsroom = """
  /_calls/* except /_calls/account/* /_calls/reset/* /_calls/reading/*
  /_calls/session /_calls/sign_out
  """

// This is called for each of two reporters, on one server.
fn set_up_users(name: Str) -> Customer {
  (reader, signed_out, admin) = (joined("reader-{name}"), joined("old-{name}"), signed_in("admin"))
  expect signed_out.post("/_calls/sign_out", "").status() == 204
  (leaver, leaver_id) = invited("left-{name}", :editor)
  admin.send(Server.people.set_disabled(leaver_id, true))

  team = with_draft(name, "editor-{name}")
  (reporter, editor) = (team.ana, team.elena)
  editor.send(Server.approvals.send_back(team.seen(), "Check it, {name}."))
  reporter.send(Server.stories.submit(team.seen()))
  team.approve()
  team.revise(rents(jalisco: 11_100))
  reporter.send(Server.stories.discard(team.seen()))
  expect team.approve_routine() == 1
  reporter.send(Server.tables.delete(reporter.send(Server.tables.add(rents())), Seen.of(1)))
  paired: List<Pairing> = [row_pairing("Jalisco", "Jal."), row_pairing("Yucatán", "Yuc.")]
  team.revise(rents_of([("Jal.", 1, 2), ("Yuc.", 3, 4)]), paired)
  Customer {
    people: [reporter],
    staff: [admin, copy editor],
    staff_only: ["/_calls/people/*", "/_calls/approvals/*"],
    refused: [
      (signed_out, only_for_newsroom),
      (leaver, only_for_newsroom),
      (reader, only_for_newsroom),
      (editor, only_for_admins),
    ],
  }
}

pub fn an_editor() -> Journalist { Journalist { id: "elena", is_editor: true } }

// No route publishes such a tie any more, so this builds the rows.
test "a claim that was saved with no direction goes by its story's approved numbers, if any" {
  saved = Wording {
    headline: "Rents",
    body: "[[1|They rose most in Yucatán]].",
    ties: [Tie { ..fastest, direction: none }],
  }

  (is_published, has_draft) = each((true, false), (true, true), (false, true))
  var db = sample_state()
  db.drafts.remove("story")
  if is_published { db.editions.insert(("story", 1), edition_of(saved, "")) }
  if has_draft {
    db.drafts.insert("story", Private(newsroom, Draft {
      manuscript: Manuscript { wording: saved },
    }))
  }

  elena = an_editor()
  expect story(db, elena, "story").obstacle()
    == if is_published { :no_change } else { :no_direction }

  fallen = rents_of([("Jalisco", 9, 7), ("Yucatán", 9, 8), ("Nuevo León", 9, 6)])
  db.revisions.insert(("rents", 2), revision_of(fallen))
  file = story(db, elena, "story")
  expect file.obstacle() == if is_published { :flagged } else { :no_direction }
  if is_published {
    expect file.findings().map(it => it.verdict) == [:turned(:rise, :fall)]
  }
}
