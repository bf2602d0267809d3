// What the claims in measures.stet and ties.stet mean, in terms of a table's cells. None of this
// runs, and it's kept apart from the code that it judges.
import ./measures { Measure }
import ./sheet { Sheet }

// A cell's number in ten-thousandths, or none if it's missing.
pub spec fn number_at(numbers: Sheet, row: Int, column: Str) -> Int? {
  if numbers.find_column(column) is some(at) { numbers.rows[row].cells[at]?.units } else { none }
}

pub spec fn lacks_number(measure: Measure, numbers: Sheet, row: Int) -> Bool {
  number_at(numbers, row, measure.column) is none
    or (measure.since is some(since) and number_at(numbers, row, since) is none)
}

pub spec data Fraction { top: Int, bottom: Int }

// A row's number, or its change as a share of where it started.
pub spec fn measured(measure: Measure, numbers: Sheet, row: Int) -> Fraction? {
  end = number_at(numbers, row, measure.column) else return none
  since = measure.since else return Fraction { top: end, bottom: 10_000 }
  start = number_at(numbers, row, since) else return none
  if start > 0 { Fraction { top: end - start, bottom: start } } else { none }
}

// Every row can be measured, and this one is strictly above each of the others.
pub spec fn is_highest(measure: Measure, numbers: Sheet, row: Str) -> Bool {
  numbers.find_row(row) is some(own) and every at in 0..numbers.rows.size {
    measured(measure, numbers, own) is some(claimed)
      and measured(measure, numbers, at) is some(other)
      and (at == own or claimed.top * other.bottom > other.top * claimed.bottom)
  }
}
