// Scenes in which a digit is typed against a tied figure.
import test_tabs { css }
import server/scenarios
import ../share/sheet { rents_at }
import ../share/ties { all_rents, Tie }
import ../share/wording { about_jaliscos_rise, Wording }
import ./cast { with_spanish_draft }
import ./main { play }

with scenarios, test_tabs

test "a figure with a digit against it is saved, but can't be submitted or approved" {
  body = each("Subió 1[[1|10.0]]%", "Subió [[1|10.0]]5%", "Subió [[1|10.0]][[1|10.0]]%")
  why = "A digit touches the figure “10.0” (tie 1), so readers would see another number."
  play(() => {
    team = with_spanish_draft(about_jaliscos_rise(body), rents_at(110, 105))
    expect team.file().manuscript.wording.body == body
    team.expect_refused(why)
    tab = team.review_tab()
    expect tab.is_visible(why) and team.edit_tab().is_visible(why)
    tab.click("Español")
    expect tab.has_text(css(".alert"), "pegado a la cifra “10.0” (vínculo 1)")
  })
}

test "a figure can be followed by a sign, or by its thousands" {
  (story, numbers) = each(
    (about_jaliscos_rise("Subió [[1|10.0]]%"), rents_at(110, 105)),
    (
      Wording {
        headline: "Rentas",
        body: "Unas [[1|41]],000",
        ties: [Tie { ..all_rents, number: 1 }],
      },
      rents_at(41_000, 200),
    ),
  )

  play(() => with_spanish_draft(story, numbers).approve())
}
