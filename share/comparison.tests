import ./pairings { column_pairing, row_pairing }
import ./sheet { homes, homes_of }

// For a table whose names have never been paired.
pub fn unpaired(earlier: Sheet, latest: Sheet) -> Comparison { compare(earlier, latest, [], []) }

test "earlier numbers take their new names, and a row that has gone makes way for its name's taker" {
  since: List<Pairing> = [
    row_pairing("Coahuila", "Norte"), column_pairing("2026 p/", "2026"),
    row_pairing("NORTE", "Sonora"),
  ]
  (lineage, latest) = (Lineage { pairings: since }, homes_of([("Sonora", 1)], column: "2026"))
  expect Comparison(homes(), latest, lineage).renamed()
    == homes_of([("Jalisco", 100), ("Sonora", 120)], column: "2026")
  expect Comparison(homes_of([("Sonora", 30)]), latest, lineage).renamed() is none
}
