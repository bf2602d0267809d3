// Scenes in which a claim's words name the wrong leader, or are given a new one.
import test_tabs { BrowserTab, css, wait }
import server/scenarios { anonymous }
import ../share/measures { Measure }
import ../share/sheet { homes_of, Name, Number, Row, Sheet, three_states }
import ../share/story_file { Obstacle }
import ../share/ties { Tie }
import ../share/wording { Body, Wording }
import ./cast { Cast, with_spanish_draft, with_spanish_published }
import ./main { play }

with scenarios, test_tabs

fn homes(rows: [(Name, Number?)]) -> Sheet { homes_of(rows, column: "Viviendas") }

fn claiming(body: Body, row: Name, column: Name = "Viviendas") -> Wording {
  Wording {
    headline: "Nota",
    body,
    ties: [Tie { number: 1, measure: Measure { column }, kind: :highest(row) }],
  }
}

// ## A tie that has moved

const coahuila_leads: Body = "[[1|Coahuila encabeza.]]"

fn with_coahuila_leading() -> Cast {
  with_spanish_published(claiming(coahuila_leads, "Coahuila"), homes(three_states))
}

fn overtaken(sonora: Number = 30) -> Sheet {
  homes([("Jalisco", 130), ("Coahuila", 120), ("Sonora", sonora)])
}

fn with_next_year() -> Sheet {
  Sheet {
    ..overtaken(),
    columns: ["Viviendas", "Viviendas 2027"],
    rows: [
      Row { name: "Jalisco", cells: [130, 135] },
      Row { name: "Coahuila", cells: [120, 125] },
      Row { name: "Sonora", cells: [30, 30] },
    ],
  }
}

test "the old leader's words can't be tied to the new one, whatever else has changed" {
  (numbers, column) = each(
    (Sheet { ..overtaken(), columns: ["VIVIENDAS"] }, Name("VIVIENDAS")),
    (with_next_year(), Name("Viviendas 2027")),
    (homes([("Jalisco", 100), ("Sonora", 30)]), Name("Viviendas")),
  )

  play(() => {
    team = with_coahuila_leading()
    team.revise(numbers)
    team.write(claiming(coahuila_leads, "Jalisco", column))
    team.expect_refused(Obstacle.old_leader.message)
    expect team.review_tab().is_disabled("Approve the correction")

    team.write(claiming("[[1|Jalisco encabeza.]]", "Jalisco", column))
    team.approve()
    expect team.text_read() == "Jalisco encabeza. (1)"
  })
}

test "they can be tied to their own row, under a new name that wasn't paired" {
  name = Name(each("Coahuila de Zaragoza", "Coah."))
  play(() => {
    team = with_coahuila_leading()
    team.revise(homes([("Jalisco", 100), (name, 120), ("Sonora", 30)]))
    team.write(claiming(coahuila_leads, name))
    team.approve()
    expect team.text_read() == "Coahuila encabeza. (0)"
  })
}

test "a drafted leader that's overtaken while a reporter is typing can't be approved" {
  play(() => {
    team = with_coahuila_leading()
    team.revise(overtaken())
    tab = team.edit_tab()
    tab.type("Story", "[[1|Jalisco encabeza.]] Habrá más datos.")
    team.revise(overtaken(sonora: 140))
    wait(3s)
    for button in ["Save the draft", "Keep mine", "Save the draft"] { tab.click(button) }

    expect team.file().manuscript.wording
      == claiming("[[1|Jalisco encabeza.]] Habrá más datos.", "Sonora")
    team.expect_refused(Obstacle.old_leader.message)
  })
}

test "a first edition that names another row is only warned of, and so is its correction" {
  play(() => {
    team = with_spanish_draft(
      claiming("Coahuila [[1|supera a Jalisco]].", "Coahuila"),
      homes(three_states),
    )
    expect team.review_tab().texts(css(".finding .warning"))
      == ["These words name Jalisco, but it’s Coahuila that is checked."]
    team.approve()
    team.write(claiming("Coahuila [[1|rebasa a Jalisco]].", "Coahuila"), "Una aclaración.")
    team.approve()
    expect team.text_read() == "Coahuila rebasa a Jalisco. (1)"
  })
}

// ## Names are whole words

fn parties(morena: Number = 120, pri: Number = 100, pan: Number = 30) -> Sheet {
  homes([("Morena", morena), ("PRI", pri), ("PAN", pan)])
}

const morena_is_first: Body = "[[1|Morena ocupa el primer lugar]]"

test "“primer” doesn't name PRI, for a warning" {
  play(() => {
    team = with_spanish_published(claiming(morena_is_first, "Morena"), parties())
    expect team.review_tab().texts(css(".finding small")) == ["Morena is highest · Viviendas"]
  })
}

test "nor for an approval" {
  play(() => {
    team = with_spanish_published(claiming(morena_is_first, "Morena"), parties())
    team.revise(parties(pri: 130))
    team.write(claiming(morena_is_first, "PRI"), "Una aclaración.")
    team.expect_refused(Obstacle.old_leader.message)
  })
}

test "nor does it stop a draft" {
  play(() => {
    team = with_spanish_published(claiming(morena_is_first, "Morena"), parties())
    team.revise(parties(pan: 130))
    team.approve()
    expect team.text_read() == "PAN ocupa el primer lugar (1)"
  })
}

test "nor does it stop a true correction" {
  play(() => {
    team = with_spanish_published(
      claiming("El PRI [[1|ocupa el primer lugar]]", "PRI"),
      parties(morena: 90),
    )
    team.revise(parties())
    team.write(claiming("Morena [[1|ocupa el primer lugar]]", "Morena"))
    team.approve()
    expect team.text_read() == "Morena ocupa el primer lugar (1)"
  })
}

test "Baja California Sur doesn't name Baja California" {
  words: Body = "[[1|Sonora encabeza, seguido de Baja California Sur]]"
  play(() => {
    var states = homes([("Sonora", 120), ("Baja California Sur", 100), ("Baja California", 30)])
    team = with_spanish_published(claiming(words, "Sonora"), states)
    states.rows[2].cells[0] = 130
    team.revise(states)
    team.write(claiming(words, "Baja California"))
    team.expect_refused(Obstacle.old_leader.message)
  })
}

// ## Drafting a new leader

fn mexicos(leader: Name, new_leader: Name? = none) -> Sheet {
  names: List<Name> = ["México", "Ciudad de México", "Jalisco"]
  homes(
    names.map(
      it => (it, some(Number(if it == new_leader { 3 } else if it == leader { 2 } else { 1 })))
    )
  )
}

fn expect_left_for_a_person(team: Cast, story: Wording) {
  expect team.file().manuscript.wording == story and team.file().status() is :needs_rewording
}

test "a name that follows an article, or may mean the country, is left for a person" {
  (words, was, now) = each(
    ("La Ciudad de México encabeza", "Ciudad de México", "Jalisco"),
    ("El Estado de México encabeza", "México", "Ciudad de México"),
    ("El Edomex tiene la renta más alta de México", "México", "Jalisco"),
  )

  play(() => {
    story = claiming(Body("[[1|{words}]]"), Name(was))
    team = with_spanish_published(story, mexicos(Name(was)))
    team.revise(mexicos(Name(was), new_leader: Name(now)))
    expect_left_for_a_person(team, story)
  })
}

test "so is a claim whose paragraph already names the new leader" {
  play(() => {
    story = claiming("[[1|Coahuila encabeza]], seguido de Jalisco.", "Coahuila")
    team = with_spanish_published(story, homes(three_states))
    team.revise(overtaken())
    expect_left_for_a_person(team, story)
  })
}

test "the next paragraph may name it" {
  play(() => {
    team = with_spanish_published(
      claiming("[[1|Coahuila encabeza]].\n\nJalisco creció.", "Coahuila"),
      homes(three_states),
    )
    team.revise(overtaken())
    team.approve()
    expect team.text_read() == "Jalisco encabeza. Jalisco creció. (1)"
  })
}
