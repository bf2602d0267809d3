// Scenes that follow the example in README.md, so keep the two in step.
import test_tabs { BrowserTab, css }
import server/scenarios
import ./account { signed_in }
import ./grid { retype, showing }
import ./main { play }

with scenarios, test_tabs

// Publishes the example, revises Jalisco's rent for 2026, and ends on the table's page.
fn with_jaliscos_rent(typed: Str) -> BrowserTab {
  tab = signed_in("admin").open_tab("/desk")
  for button in [
    "Try it with an example", "Approve and publish", "Approve",
    "Rentas en ocho estados, revision 1", "Revise the numbers",
  ] {
    tab.click(button)
  }

  retype(tab, showing("14,930"), typed)
  tab.click("Save the table")
  tab
}

fn correct_and_read(tab: BrowserTab) {
  tab.click("Nuevo León encabeza el alza de las rentas")
  for button in ["Approve the correction", "Approve", "See it as readers do"] { tab.click(button) }
}

test "a small revision of the example changes one figure, and readers get a note" {
  play(() => {
    tab = with_jaliscos_rent("15000")
    expect tab.texts(css(".tally span"))
      == ["1 changed figure", "2 harmless movements", "3 unchanged"]
    expect tab.is_visible("Approve the changed figures (1)")

    correct_and_read(tab)
    expect tab.texts(css("h1")) == ["Nuevo León encabeza el alza de las rentas"]
    expect tab.texts(css(".story p[lang]"))[1].ends_with("En Jalisco, el alza fue de 11.9%.")
    expect tab.texts(css(".note")) == [
      "Una versión anterior decía: “En Jalisco, el alza fue de 11.4%”. Con los datos revisados, la cifra es 11.9%, no 11.4%.",
    ]
  })
}

test "a larger revision of the example overturns its claim, and readers get the new leader" {
  play(() => {
    tab = with_jaliscos_rent("15200")
    expect tab.texts(css(".tally span"))
      == ["2 overturned claims", "1 changed figure", "3 unchanged"]
    expect not tab.screen().contains("Approve the changed figures")

    correct_and_read(tab)
    expect tab.texts(css("h1")) == ["Jalisco encabeza el alza de las rentas"]
    expect tab.texts(css(".story p[lang]"))[..2] == [
      "Renovar el contrato salió más caro en 2026. Entre los ocho estados analizados, las rentas subieron más rápido en Jalisco.",
      "En Nuevo León, la renta mensual aumentó 12.4% y llegó a 18,100 pesos. En Jalisco, el alza fue de 13.4%.",
    ]
    for quoted in [
      "Nuevo León encabeza el alza de las rentas",
      "Entre los ocho estados analizados, las rentas subieron más rápido en Nuevo León",
      "En Jalisco, el alza fue de 11.4%",
    ] {
      expect tab.has_text(css(".note"), "“{quoted}”")
    }
  })
}
