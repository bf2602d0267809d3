import test_tabs { css, wait }
import server/scenarios
import ../share/sheet { rents }
import ../share/ties { all_rents }
import ../share/wording { rents_story, Wording }
import ./account { joined, signed_in }
import ./cast { with_published }
import ./main { play }

with scenarios, test_tabs

test "the desk counts only published statements, and follows each revision" {
  play(() => {
    team = with_published()
    team.another(Wording { headline: "Basket", body: "[[3|41]]", ties: [all_rents] }).approve()
    _ = team.another(Wording { ..rents_story(), headline: "Unfinished" })
    team.revise(rents(jalisco: 11_300))

    tab = team.ana.open_tab("/desk")
    expect tab.texts(css(".totals dd")) == ["1", "1", "0", "2", "0"]
    expect tab.texts(css("tbody tr")) == [
      "Rents rose fastest in Yucatán Rents 1 overturned claim 1 changed figure 1 harmless movement Waiting for an editor ana",
      "Unfinished Rents Draft ana",
      "Basket Rents 1 harmless movement Published ana",
    ]

    team.revise(rents(yucatan: none))
    wait(2s)
    expect tab.texts(css(".totals dd")) == ["0", "0", "3", "0", "1"]
    expect tab.texts(css("tbody .badge")) == ["Needs rewording", "Needs rewording", "Draft"]
  })
}

test "a flag stays while someone is still writing its correction" {
  play(() => {
    team = with_published()
    team.revise(rents(jalisco: 11_100))
    team.write(Wording { headline: "No figures at all" })
    tab = team.elena.open_tab("/desk")
    expect tab.is_visible("1 changed figure") and tab.is_visible("Being corrected")
  })
}

test "a reader who opens the desk is told how to get in" {
  play(() => {
    expect joined("rita")
      .open_tab("/desk")
      .has_text(css("main"), "Ask an admin to make you a reporter.")
  })
}

test "an empty desk offers an example, which can be discarded again" {
  play(() => {
    tab = signed_in("admin").open_tab("/desk")
    tab.click("Try it with an example")
    expect tab.count(css(".finding.is-unchanged")) == 5
    expect tab.count(css(".finding.is-unchanged q")) == 6
    tab.click("Discard the draft")
    tab.click("Discard")
    expect tab.address() == "/desk" and tab.is_visible("Try it with an example")
  })
}
