// Scenes in which a claim's words name the wrong leader, or are given a new one.
import test_tabs { css, wait }
import server/scenarios
import ../share/sheet { homes, homes_of, Name, Number, Row, Sheet }
import ../share/story_file { Obstacle }
import ../share/wording { Body, saying, Wording }
import ./cast { Cast, with_spanish_draft, with_spanish_published }
import ./main { play }

with scenarios, test_tabs

// ## A tie that has moved

const coahuila_leads: Body = "[[1|Coahuila encabeza.]]"

fn with_coahuila_leading() -> Cast {
  with_spanish_published(saying(coahuila_leads, [:highest("Coahuila")]), homes())
}

fn with_next_year() -> Sheet {
  Sheet {
    ..homes(jalisco: 130),
    columns: ["2026 p/", "2027"],
    rows: [
      Row { name: "Jalisco", cells: [130, 135] },
      Row { name: "Coahuila", cells: [120, 125] },
      Row { name: "Sonora", cells: [30, 30] },
    ],
  }
}

test "the old leader's words can't be tied to the new one, whatever else has changed" {
  (numbers, column) = each(
    (Sheet { ..homes(jalisco: 130), columns: ["2026 P/"] }, Name("2026 P/")),
    (with_next_year(), Name("2027")),
    (homes_of([("Jalisco", 100), ("Sonora", 30)]), Name("2026 p/")),
  )

  play(() => {
    team = with_coahuila_leading()
    team.revise(numbers)
    team.write(saying(coahuila_leads, [:highest("Jalisco")], column))
    team.expect_refused(Obstacle.wrong_leader.message)
    expect team.review_tab().is_disabled("Approve the correction")

    team.write(saying("[[1|Jalisco encabeza.]]", [:highest("Jalisco")], column))
    team.approve()
    expect team.text_read() == "Jalisco encabeza. (1)"
  })
}

test "the old leader's words can be tied to its own row, under a new name that wasn't paired" {
  name = Name(each("Coahuila de Zaragoza", "Coah."))
  play(() => {
    team = with_coahuila_leading()
    team.revise(homes_of([("Jalisco", 100), (name, 120), ("Sonora", 30)]))
    team.write(saying(coahuila_leads, [:highest(name)]))
    team.approve()
    expect team.text_read() == "Coahuila encabeza. (0)"
  })
}

test "a drafted leader that's overtaken while a reporter is typing can't be approved" {
  play(() => {
    team = with_coahuila_leading()
    team.revise(homes(jalisco: 130))
    tab = team.edit_tab()
    tab.type("Story", "[[1|Jalisco encabeza.]] Habrá más datos.")
    team.revise(homes(jalisco: 130, sonora: 140))
    wait(3s)
    for button in ["Save the draft", "Keep mine", "Save the draft"] { tab.click(button) }

    expect team.file().manuscript.wording
      == saying("[[1|Jalisco encabeza.]] Habrá más datos.", [:highest("Sonora")])
    team.expect_refused(Obstacle.wrong_leader.message)
  })
}

test "a first edition that names another row is only warned of, and so is its correction" {
  play(() => {
    team = with_spanish_draft(
      saying("Coahuila [[1|supera a Jalisco]].", [:highest("Coahuila")]),
      homes(),
    )
    expect team.review_tab().texts(css(".finding .warning"))
      == ["These words name Jalisco, but it’s Coahuila that is checked."]
    team.approve()
    team.write(
      saying("Coahuila [[1|rebasa a Jalisco]].", [:highest("Coahuila")]),
      "Una aclaración.",
    )
    team.approve()
    expect team.text_read() == "Coahuila rebasa a Jalisco. (1)"
  })
}

// ## Names are whole words

fn parties(morena: Number = 120, pri: Number = 100, pan: Number = 30) -> Sheet {
  homes_of([("Morena", morena), ("PRI", pri), ("PAN", pan)])
}

const morena_is_first: Body = "[[1|Morena ocupa el primer lugar]]"

test "“primer” doesn't name PRI, so a claim about Morena gets no warning" {
  play(() => {
    team = with_spanish_published(saying(morena_is_first, [:highest("Morena")]), parties())
    expect team.review_tab().texts(css(".finding small")) == ["Morena is highest · 2026 p/"]
  })
}

test "“primer” doesn't name PRI, so Morena's words can't be tied to PRI and approved" {
  play(() => {
    team = with_spanish_published(saying(morena_is_first, [:highest("Morena")]), parties())
    team.revise(parties(pri: 130))
    team.write(saying(morena_is_first, [:highest("PRI")]), "Una aclaración.")
    team.expect_refused(Obstacle.wrong_leader.message)
  })
}

test "“primer” doesn't name PRI, so it doesn't stop a new leader from being drafted" {
  play(() => {
    team = with_spanish_published(saying(morena_is_first, [:highest("Morena")]), parties())
    team.revise(parties(pan: 130))
    team.approve()
    expect team.text_read() == "PAN ocupa el primer lugar (1)"
  })
}

test "“primer” doesn't name PRI, so it doesn't stop a true correction once PRI is overtaken" {
  play(() => {
    team = with_spanish_published(
      saying("El PRI [[1|ocupa el primer lugar]]", [:highest("PRI")]),
      parties(morena: 90),
    )
    team.revise(parties())
    team.write(saying("Morena [[1|ocupa el primer lugar]]", [:highest("Morena")]))
    team.approve()
    expect team.text_read() == "Morena ocupa el primer lugar (1)"
  })
}

test "Baja California Sur doesn't name Baja California" {
  words: Body = "[[1|Sonora encabeza, seguido de Baja California Sur]]"
  play(() => {
    var states = homes_of([("Sonora", 120), ("Baja California Sur", 100), ("Baja California", 30)])
    team = with_spanish_published(saying(words, [:highest("Sonora")]), states)
    states.rows[2].cells[0] = 130
    team.revise(states)
    team.write(saying(words, [:highest("Baja California")]))
    team.expect_refused(Obstacle.wrong_leader.message)
  })
}

// ## Drafting a new leader

fn mexicos(leader: Name, new_leader: Name? = none) -> Sheet {
  names: List<Name> = ["México", "Ciudad de México", "Jalisco"]
  homes_of(
    names.map(
      it => (it, some(Number(if it == new_leader { 3 } else if it == leader { 2 } else { 1 })))
    )
  )
}

fn expect_left_for_a_person(team: Cast, story: Wording) {
  expect team.file().manuscript.wording == story and team.file().status() is :needs_rewording
}

test "a name that follows an article, or may mean the country, is left for a person" {
  (words, was, now) = each(
    ("La Ciudad de México encabeza", "Ciudad de México", "Jalisco"),
    ("El Estado de México encabeza", "México", "Ciudad de México"),
    ("El Edomex tiene la renta más alta de México", "México", "Jalisco"),
  )

  play(() => {
    story = saying(Body("[[1|{words}]]"), [:highest(Name(was))])
    team = with_spanish_published(story, mexicos(Name(was)))
    team.revise(mexicos(Name(was), new_leader: Name(now)))
    expect_left_for_a_person(team, story)
  })
}

test "a claim whose paragraph already names the new leader is left for a person" {
  play(() => {
    story = saying("[[1|Coahuila encabeza]], seguido de Jalisco.", [:highest("Coahuila")])
    team = with_spanish_published(story, homes())
    team.revise(homes(jalisco: 130))
    expect_left_for_a_person(team, story)
  })
}

test "a new leader is drafted though the next paragraph names it" {
  play(() => {
    team = with_spanish_published(
      saying("[[1|Coahuila encabeza]].\n\nJalisco creció.", [:highest("Coahuila")]),
      homes(),
    )
    team.revise(homes(jalisco: 130))
    team.approve()
    expect team.text_read() == "Jalisco encabeza. Jalisco creció. (1)"
  })
}

test "a second claim about the old leader has to spell its name as the table does" {
  (second, is_drafted) = each(("Coahuila", true), ("COAHUILA", false))
  play(() => {
    var numbers = Sheet {
      ..homes(),
      columns: ["Viviendas", "Renta"],
      rows: [
        Row { name: "Jalisco", cells: [100, 1] },
        Row { name: "Coahuila", cells: [120, 2] },
        Row { name: "Sonora", cells: [30, 1] },
      ],
    }

    body = Body("[[1|Coahuila encabeza]], y [[2|{second} cobra más]].")
    var story = saying(body, [:highest("Coahuila"), :highest("Coahuila")], "Viviendas")
    story.ties[1].measure.column = "Renta"
    team = with_spanish_published(story, numbers)
    numbers.rows[0].cells[0] = 130
    team.revise(numbers)
    if is_drafted {
      expect team.drafted() == ["Jalisco encabeza, y Coahuila cobra más."]
    } else {
      expect_left_for_a_person(team, story)
    }
  })
}
