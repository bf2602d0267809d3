// Scenes in which a correction rewords more than its drafted note quotes.
import server/scenarios
import ../share/sheet { rents_at }
import ../share/story_file { Obstacle }
import ../share/wording { about_jaliscos_rise, Body, Headline, Wording }
import ./cast { with_spanish_published }
import ./main { play }

with scenarios

const worried = "La renta subió [[1|10.0]]%. Los inquilinos están preocupados."

const about_the_figure = "Una versión anterior decía: “La renta subió 10.0%”. Con los datos revisados, la cifra es 12.0%, no 10.0%."

test "a drafted note says so if the correction changes more than the sentence that it quotes" {
  (was, now, has_line) = each(
    ("subió", "subió", false),
    ("subió", "aumentó", false),
    ("preocupados", "encantados", true),
    ("preocupados.", "preocupados. Nadie se muda.", true),
    ("Rentas", "Alquileres", true),
  )

  play(() => {
    team = with_spanish_published(about_jaliscos_rise(worried), rents_at(110, 105))
    team.revise(rents_at(112, 105))
    draft = team.file().manuscript.wording
    team.write(Wording {
      ..draft,
      headline: Headline(draft.headline.replace(was, now)),
      body: Body(draft.body.replace(was, now)),
    })

    team.approve()
    line = if has_line { "\n\nTambién se hicieron otros cambios al texto." } else { "" }
    expect team.notes_read() == ["{about_the_figure}{line}"]
  })
}

test "the line about other changes is never a note by itself, and isn't added to a person's" {
  play(() => {
    team = with_spanish_published(about_jaliscos_rise(worried), rents_at(110, 105))
    is_revised = each(false, true)
    if is_revised { team.revise(rents_at(112, 105)) }
    delighted =
      about_jaliscos_rise(team.file().manuscript.wording.body.replace("preocupados", "encantados"))
    team.write(delighted)
    if not is_revised { team.expect_refused(Obstacle.no_note.message) }

    team.write(delighted, "Estaban encantados.")
    team.approve()
    expect team.notes_read() == ["Estaban encantados."]
  })
}
