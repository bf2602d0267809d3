import calls { Edit }
import tasks
import server/scenarios { anonymous, kill, start }
import ../share/sheet { rents, Sheet }
import ../share/wording { rents_story, Wording }
import ./account { joined }
import ./cast { Cast, with_draft, with_published }
import ./main { play }
import ./people { invited }
import ./tables

with scenarios

fn published_wording(team: Cast) -> Wording? { team.file().published?.wording }

test "only an editor can approve a story or send it back" {
  play(() => {
    team = with_draft()
    for caller in [team.ana, joined("rita")] {
      expect caller.send(Server.approvals.approve(team.seen())) fails e and e.kind is :forbidden
      expect caller.send(Server.approvals.send_back(team.seen(), "No.")) fails e
        and e.kind is :forbidden
    }

    expect anonymous().send(Server.approvals.approve(team.seen())) fails e and e.kind is :signed_out
    expect published_wording(team) is none
  })
}

test "a colleague can't submit or discard someone else's draft" {
  play(() => {
    (team, beto) = (with_draft(), invited("beto", :reporter).0)
    expect beto.send(Server.stories.submit(team.seen())) fails e and e.kind is :forbidden
    expect beto.send(Server.stories.discard(team.seen())) fails e and e.kind is :forbidden
  })
}

test "a revision drafts a correction, which goes away if the numbers go back" {
  play(() => {
    team = with_published()
    team.revise(rents(jalisco: 11_100))
    expect team.file().manuscript.wording.body.contains("[[2|11.0]]")
      and team.file().obstacle() is none
    expect published_wording(team) == rents_story()

    team.revise(rents(jalisco: 11_001))
    expect team.approve() fails e and e.message == Obstacle.no_change.message
  })
}

test "an editor approves only the wording, the note and the numbers that they saw" {
  play(() => {
    team = with_published()
    team.write(rents_story(), "A clarification.")
    approving = Server.approvals.approve(team.seen())
    match each(0..3) {
      0 => team.write(Wording { ..rents_story(), headline: "Slipped in" }, "A clarification.")
      1 => team.write(rents_story(), "Another note.")
      else => team.revise(rents(jalisco: 11_001))
    }

    expect team.elena.send(approving) fails e and e.code == "changed_elsewhere"
  })
}

test "an editor approves only the byline and the source line that they saw" {
  play(() => {
    team = if each(true, false) { with_published() } else { with_draft() }
    team.write(rents_story(), "A clarification.")
    approving = Server.approvals.approve(team.seen())
    (name, title, source) = each(
      ("The Editors", "Rents", "Housing survey"),
      ("ana", "Guesses", "Housing survey"),
      ("ana", "Rents", "A rumor"),
    )

    _ = team.ana.send(Server.account.rename(Edit.of("ana", name)))
    team.revise(Sheet { ..rents(), title, source })
    expect team.elena.send(approving) fails e and e.code == "changed_elsewhere"

    team.approve()
    story = team.as_read()
    expect story.byline == name and story.table_title == title and story.source == source
  })
}

test "a story isn't published on a tie for highest, a gap or an old figure" {
  play(() => {
    team = with_draft()
    team.revise(each(rents(yucatan: 8_800), rents(yucatan: none), rents(jalisco: 11_100)))
    team.expect_refused(Obstacle.flagged.message)
  })
}

test "a story isn't published with no text, a damaged mark or a mark that has no tie" {
  play(() => {
    team = with_draft()
    (body, obstacle) = each(
      (" ", Obstacle.no_text),
      ("Up [[2|99]%", Obstacle.broken_mark),
      ("Up [[9|99]]%", Obstacle.flagged),
    )
    team.write(Wording { ..rents_story(), body: wording.Body(body) })
    expect team.approve() fails e and e.message == obstacle.message
  })
}

test "new wording needs a note, even if no number has changed" {
  play(() => {
    (team, reworded) =
      (with_published(), Wording { ..rents_story(), headline: "[[1|Yucatán leads]]" })
    team.write(reworded)
    expect team.approve() fails e and e.message == Obstacle.no_note.message
    team.write(reworded, "The headline has been shortened.")
    team.approve()
    expect published_wording(team) == reworded
  })
}

test "discarding a draft deletes a story only if it was never published" {
  play(() => {
    is_published = each(true, false)
    team = if is_published { with_published() } else { with_draft() }
    team.write(Wording { headline: "Second thoughts" })
    team.ana.send(Server.stories.discard(team.seen()))
    if is_published {
      expect team.file().manuscript.wording == rents_story()
    } else {
      expect team.file() fails e and e.kind is :not_found
    }
  })
}

test "two editors who approve at once make one correction" {
  play(() => {
    team = with_published()
    editors = [team.elena, invited("eva", :editor).0]
    team.revise(rents(jalisco: 11_100))
    approving = Server.approvals.approve(team.seen())
    replies = simulate(only: [], () => tasks.map_index(2, at => editors[at].post_call(approving)))
    expect replies.count(reply => reply.status() == 200) == 1
    expect team.file().published?.edition == 2
  })
}

// Sends the two calls at once, and returns whether each was accepted. A long scene is tried in few
// orders, so each call also gets a turn at starting first.
fn race(approve: fn() -> scenarios.Reply, interfere: fn() -> scenarios.Reply) -> (Bool, Bool) {
  approval = each(0, 1)
  replies = simulate(only: [], () => tasks.map_index(2, at => {
    if at == approval { approve() } else { interfere() }
  }))

  expect replies.all(reply => reply.status() == 200 or reply.contains("changed_elsewhere"))
  (replies[approval].status() == 200, replies[1 - approval].status() == 200)
}

test "an approval that races a revision publishes the numbers that the editor saw, or nothing" {
  play(() => {
    team = with_published()
    team.revise(rents(jalisco: 11_100))
    approving = Server.approvals.approve(team.seen())
    revising =
      Server.tables.revise(team.table_id, 2, Sheet { ..rents(jalisco: 11_200), source: "A rumor" })
    (is_approved, is_revised) =
      race(() => team.elena.post_call(approving), () => team.ana.post_call(revising))

    story = team.as_read()
    (figure, numbers) = if is_approved {
      ("11.0", rents(jalisco: 11_100))
    } else {
      ("10.0", rents())
    }

    expect story.article.paragraphs[0] == "In Jalisco they rose {figure}%. Tenants are worried."
    expect story.source == "Housing survey" and team.file().published?.sheet == numbers

    // Either way the revision is kept, and the story is flagged against it.
    expect is_revised and team.file().findings()[1].verdict == :changed("12.0")
  })
}

test "of an approval and a save at once, one is refused, and unseen words aren't published" {
  play(() => {
    team = with_published()
    (shown, unseen) = (
      Wording { ..rents_story(), headline: "[[1|Yucatán leads]]" },
      Wording { ..rents_story(), headline: "[[1|Slipped in]]" },
    )
    team.write(shown, "Shortened.")
    approving = Server.approvals.approve(team.seen())
    saving = Server.stories.save(team.story_id, team.edit_to(unseen, "Unseen."))
    (is_approved, is_saved) =
      race(() => team.elena.post_call(approving), () => team.ana.post_call(saving))

    expect is_approved != is_saved
    expect team.as_read().article == (if is_approved { shown } else { rents_story() }).article()
    expect team.notes_read().join("") == if is_approved { "Shortened." } else { "" }
    expect team.file().manuscript.wording == if is_saved { unseen } else { shown }
  })
}

test "a save that races a first approval is kept as a draft, and isn't published" {
  play(() => {
    (team, unseen) = (with_draft(), Wording { ..rents_story(), headline: "[[1|Slipped in]]" })
    approving = Server.approvals.approve(team.seen())
    saving = Server.stories.save(team.story_id, team.edit_to(unseen))
    (is_approved, is_saved) =
      race(() => team.elena.post_call(approving), () => team.ana.post_call(saving))

    expect published_wording(team) == if is_approved { some(rents_story()) } else { none }
    expect is_saved and team.file().manuscript.wording == unseen
  })
}

test "an approval that races a new name never publishes it" {
  play(() => {
    team = with_published()
    team.revise(rents(jalisco: 11_100))
    approving = Server.approvals.approve(team.seen())
    renaming = Server.account.rename(Edit.of("ana", "The Editors"))
    (is_approved, is_renamed) =
      race(() => team.elena.post_call(approving), () => team.ana.post_call(renaming))

    expect is_renamed and team.as_read().byline == "ana"
    expect team.as_read().corrections.size == if is_approved { 1 } else { 0 }
  })
}

test "an approval is saved once, through crashes and a restart" {
  set_time_limit(2m)
  play(() => {
    team = with_draft()
    approving = Server.approvals.approve(team.seen())
    same_call = team.elena.with_header("idempotency-key", "first-approval")
    _ = simulate(() => same_call.post_call(approving))
    same_call.send(approving)
    kill()
    start([])
    expect team.file().published?.edition == 1 and team.file().stage is none
  })
}
