import server/scenarios
import ../share/wording { rents_story }
import ./cast { with_draft }
import ./main { play }
import ./people { invited }

with scenarios

fn retitled(headline: Headline) -> Wording { Wording { ..rents_story(), headline } }

test "a colleague may read a draft, but only its author or an editor may change it" {
  play(() => {
    (team, beto) = (with_draft(), invited("beto", :reporter).0)
    saving = Server.stories.save(team.story_id, team.edit_to(retitled("Mine now")))
    expect not beto.send(Server.stories.get(team.story_id)).may_edit
    expect beto.send(saving) fails e and e.kind is :forbidden
    expect team.elena.send(saving).wording.headline == "Mine now"
  })
}

test "a save from a screen that's out of date doesn't undo someone else's" {
  play(() => {
    team = with_draft()
    late = Server.stories.save(team.story_id, team.edit_to(retitled("Elena's")))
    team.write(retitled("Ana's"))
    expect team.elena.send(late) fails e and e.code == "changed_elsewhere"
  })
}

test "a story needs a table that exists" {
  play(() => {
    starting = Server.stories.start("Rents", "gone", :spanish)
    expect invited("ana", :reporter).0.send(starting) fails e and e.kind is :not_found
  })
}

test "a story has up to 200 tied statements, even if they share one tie" {
  play(() => {
    (team, figure) = (with_draft(), "[[2|10.0]] ")
    team.write(Wording { ..rents_story(), body: wording.Body(figure.repeat(199)) })
    expect team.write(Wording { ..rents_story(), body: wording.Body(figure.repeat(200)) }) fails e
      and e.message == "A story can have up to 200 ties."
  })
}
