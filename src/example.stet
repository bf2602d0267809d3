// A table and a story for a new newsroom to try. The story is left as a draft, since a published
// one could never be deleted.
import server/backend { Tx, User }
import server/private_rows { Private }
import ../share/manuscript { Manuscript }
import ../share/measures { Measure }
import ../share/rounding { Rounding }
import ../share/sheet { Row, Sheet }
import ../share/ties { Tie }
import ../share/wording { Wording }
import ./access
import ./state { Draft, newsroom, State, Story }
import ./tables

export mutation load(user: User, edit db: State, edit tx: Tx) -> Text {
  me = access.journalist(user)
  (table_id, id) = (tx.new_id(), tx.new_id())
  tables.add_revision(edit db, me, table_id, rents(), tx.now)
  db.stories.insert(id, Story { author_id: me.id, table_id, language: :spanish })
  db.drafts.put(id, Private(newsroom, Draft { manuscript: Manuscript { wording: story() } }))
  id
}

fn rents() -> Sheet {
  Sheet {
    title: "Rentas en ocho estados",
    source: "Cifras inventadas para este ejemplo",
    row_heading: "Estado",
    columns: ["Viviendas en renta", "Renta 2025", "Renta 2026"],
    rows: [
      Row { name: "Baja California", cells: [268_400, 12_900, 13_950] },
      Row { name: "Guanajuato", cells: [221_900, 8_300, 8_790] },
      Row { name: "Jalisco", cells: [547_300, 13_400, 14_930] },
      Row { name: "Nuevo León", cells: [251_800, 16_100, 18_100] },
      Row { name: "Oaxaca", cells: [98_600, 6_200, 6_540] },
      Row { name: "Puebla", cells: [283_100, 8_700, 9_180] },
      Row { name: "Querétaro", cells: [124_500, 12_200, 13_290] },
      Row { name: "Yucatán", cells: [71_200, 10_500, 11_570] },
    ],
  }
}

fn story() -> Wording {
  rise = Measure { column: "Renta 2026", since: "Renta 2025" }
  homes = Measure { column: "Viviendas en renta" }
  tenths = Rounding { places: 1 }
  Wording {
    headline: "[[1|Nuevo León encabeza el alza]] de las rentas",
    body: """
      Renovar el contrato salió más caro en 2026. Entre los ocho estados analizados, [[1|las rentas subieron más rápido en Nuevo León]].

      En Nuevo León, la renta mensual aumentó [[2|12.4]]% y llegó a [[3|18,100]] pesos. En Jalisco, el alza fue de [[4|11.4]]%.

      En conjunto, estos estados suman [[5|1.9]] millones de viviendas en renta.
      """,
    ties: [
      Tie { number: 1, measure: rise, kind: :highest("Nuevo León"), direction: :rise },
      Tie { number: 2, measure: rise, kind: :value("Nuevo León"), rounding: tenths },
      Tie { number: 3, measure: Measure { column: "Renta 2026" }, kind: :value("Nuevo León") },
      Tie { number: 4, measure: rise, kind: :value("Jalisco"), rounding: tenths },
      Tie {
        number: 5,
        measure: homes,
        kind: :total,
        rounding: Rounding { places: 1, scale: :millions },
      },
    ],
  }
}

expect story().is_true_of(rents())
