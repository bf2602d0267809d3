import ./sheet { homes_of, three_states }

pub fn row_pairing(was: Name, now: Name) -> Pairing { Pairing { axis: :row, was, now } }

pub fn column_pairing(was: Name, now: Name) -> Pairing { Pairing { axis: :column, was, now } }

test "a pairing is of a lost name with a gained one, on one axis, and one to one" {
  before = homes_of(three_states)
  after = homes_of([("JALISCO", 1), ("Norte", 2), ("Sur", 3)], column: "2026")
  good = row_pairing("Coahuila", "Norte")
  expect first_misfit([good, column_pairing("2026 p/", "2026")], before, after) is none

  bad = each(
    good,
    row_pairing("Sonora", "Norte"),
    row_pairing("Coahuila", "Sur"),
    row_pairing("COAHUILA", "Sur"),
    row_pairing("Jalisco", "Sur"),
    row_pairing("Sonora", "JALISCO"),
    row_pairing("Sonora", "2026"),
    column_pairing("Sonora", "Sur"),
    row_pairing("Colima", "Sur"),
  )

  expect first_misfit([good, bad], before, after) is not none
}
