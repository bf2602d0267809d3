import ./rounding { Rounding }
import ./sheet { max_rows, rents, rents_of }

pub const rent = Measure { column: "2026" }
pub const rise = Measure { column: "2026", since: "2025" }

const two_places = Rounding { places: 2 }

test "a value, a total and their percent changes" {
  expect two_places.print(rent, rent.value(rents(), "Yucatán")) == "9,000.00"
  expect two_places.print(rent, rent.total(rents())) == "41,000.00"
  expect two_places.print(rise, rise.value(rents(), "Yucatán")) == "12.50"

  // This is the change in the total, and not the total of the changes.
  expect two_places.print(rise, rise.total(rents())) == "7.89"
}

test "a missing number spoils its own value and the total, and nothing else" {
  (measure, gapped) = (each(rent, rise), rents(jalisco: none))
  expect measure.value(gapped, "Jalisco") fails Gap.missing("Jalisco")
  expect measure.total(gapped) fails Gap.missing("Jalisco")
  expect measure.values(gapped) fails Gap.missing("Jalisco")
  expect measure.value(gapped, "Yucatán") == measure.value(rents(), "Yucatán")
}

test "a row or a column that has gone can't be measured" {
  expect rent.value(rents(), "Colima") fails Gap.no_row("Colima")
  expect Measure { ..rise, since: "2024" }.total(rents()) fails Gap.no_column("2024")
}

test "there's no percent change from zero or less" {
  expect rise.total(rents_of([("Colima", each(0, -5), 10)])) fails Gap.no_start
}

test "equal changes from different starts are a tie" {
  expect leaders(rise.values(rents())) == [1]
  expect leaders(rise.values(rents(jalisco: 11_250))) == [0, 1]
  expect leaders(rise.values(rents(jalisco: 11_250.0001))) == [0]
}

test "the largest table of the largest numbers doesn't overflow" {
  most: Number = 99_999_999_999_999.9999
  huge = Sheet { ..rents(), rows: List.filled(max_rows, Row { name: "A", cells: [most, -most] }) }
  expect Rounding { places: 4 }.print(rent, rent.total(huge)) == "-19,999,999,999,999,999.9800"
  expect Rounding { places: 4 }.print(rise, rise.total(huge)) == "-200.0000"
  expect leaders(rise.values(huge)).size == max_rows
  expect rise.total(huge).equals(rise.value(huge, huge.rows[0].name))
}
