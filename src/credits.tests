// Scenes in which a correction changes the byline or the source line.
import calls { Edit }
import test_tabs { css, open_tab }
import server/scenarios
import ../share/sheet { rents_at, Sheet, Title }
import ../share/ties
import ../share/wording { about_jaliscos_rise }
import ./account
import ./cast { Cast, with_spanish_draft, with_spanish_published }
import ./main { play }
import ./state { UserName }

with scenarios, test_tabs

fn rename(team: Cast, name: Str) {
  _ = team.ana.send(Server.account.rename(Edit.of(UserName(team.file().author), UserName(name))))
}

test "the editor and then readers are shown a correction's new byline and source beside the old" {
  play(() => {
    team = with_spanish_draft(about_jaliscos_rise("Subió [[1|10.0]]%"), rents_at(110, 105))
    rename(team, "Ana")
    team.approve()
    team.revise(Sheet { ..rents_at(112, 105), source: "SHF" })
    rename(team, "Beto Ruiz")

    changes: List<Text> = ["Byline: was Ana, now Beto Ruiz", "Source: was INEGI, now SHF"]
    expect team.review_tab().texts(css(".credit-change")) == changes
    team.approve()
    tab = open_tab("/stories/{team.story_id}")
    expect tab.texts(css(".timeline .credit-change")) == changes
    tab.click("Español")
    expect tab.texts(css(".credit-change"))
      == ["Firma: antes Ana, ahora Beto Ruiz", "Fuente: antes INEGI, ahora SHF"]
  })
}

// The byline, the table's title and the source each have one of two names, so they often go back.
data Round { has_second_name: [Bool; 3], is_correction: Bool }

test "each correction shows just the credits that differ from those that readers had" (
  rounds: [Round; 3],
) {
  set_time_limit(5m)
  play(() => {
    team = with_spanish_published(about_jaliscos_rise("Subió [[1|10.0]]%"), rents_at(110, 105))
    var shown: List<Text> = ["ana", "Rents", "INEGI"], history = List<List<Text>>()
    for at, round in rounds {
      names = round.has_second_name.map(it => Text(if it { "Dos" } else { "Uno" }))
      rename(team, names[0])
      team.revise(Sheet { ..rents_at(110, 105), title: Title(names[1]), source: Title(names[2]) })

      // With no note, a tie's new number is approved without readers seeing any of it.
      var story = about_jaliscos_rise("Subió [[{at + 2}|10.0]]%")
      story.ties[0].number = ties.TieNumber(at + 2)
      team.write(story, if round.is_correction { "Una aclaración." } else { "" })

      var changes = List<Text>()
      if round.is_correction {
        for part, label in ["Byline", "Table’s title", "Source"] {
          if names[part] != shown[part] {
            changes.push("{label}: was {shown[part]}, now {names[part]}")
          }
        }

        shown = names
        history.insert(0, changes)
      }

      expect team.review_tab().texts(css(".credit-change")) == changes
      team.approve()
    }

    tab = open_tab("/stories/{team.story_id}")
    for at, changes in history {
      expect tab.texts(css(".timeline > li:nth-child({at + 1}) .credit-change")) == changes
    }
  })
}
