// What a story can measure in a table, worked out exactly. Nothing here guesses at a missing
// number.
import ./meaning { as_fraction, lacks_number, measured, totaled }
import ./sheet { Name, Number, Row, Sheet }

// The numbers in `column`, or else their percent change from those in the column `since`.
pub data Measure { column: Name, since: Name? = none }

// Why something can't be calculated.
pub type Gap =
  | no_column(name: Text)
  | no_row(name: Text)
  | summary(row: Text)     // It would have to be counted or ranked.
  | displaced(name: Text)  // It has gone, and a pairing has given its name to another.
  | missing(row: Text)
  | no_start  // A percent change would start from zero or less.

// No cell has this many ten-thousandths, and no change in a column's sum has more than `max_units`.
const cell_limit: i128 = 1_000_000_000_000_000_000
const max_units: i128 = cell_limit * 2 * sheet.max_rows

// An exact fraction, so that nothing is rounded twice, and a tie is really a tie.
pub data Ratio { top: i128, bottom: i128 }
  where -max_units <= top <= max_units, 0 < bottom <= max_units

pub fn Ratio.is_above(self, other: Ratio) -> Bool { @top * other.bottom > other.top * @bottom }

pub fn Ratio.equals(self, other: Ratio) -> Bool { @in_lowest_terms() == other.in_lowest_terms() }

// Totals are too large to cross-multiply, so they're compared in this form.
fn Ratio.in_lowest_terms(self) -> Ratio {
  var divisor = @bottom, rest = @top.abs()
  while rest != 0 { (divisor, rest) = (rest, divisor % rest) }

  Ratio { top: @top / divisor, bottom: @bottom / divisor }
}

const units_in_one = 10_000

// Adds up one column of these rows, in ten-thousandths.
fn add_up(rows: [Row], column: Size) -> i128 {
  require every row in rows { column < row.cells.size }

  // Missing data never counts as zero.
  claim succeeds == every row in rows { row.cells[column] is not none }
  claim if succeeds { result == rows.sum(row => row.cells[column]?.units else 0) }
  claim if succeeds { -rows.size * cell_limit <= result <= rows.size * cell_limit }

  var sum: i128 = 0
  for at, row in rows {
    invariant -at * cell_limit <= sum <= at * cell_limit

    number = row.cells[column] else fail Gap.missing(row.name)
    sum += number.units
  }

  sum
}

fn column_of(numbers: Sheet, name: Str) -> Size {
  numbers.find_column(name) else fail Gap.no_column(name)
}

// Where a measure's columns are in one table. Finding them can be slow, so it's done just once.
data Columns { column: Size, since: Size? }

fn Measure.columns_in(self, numbers: Sheet) -> Columns {
  column = column_of(numbers, @column)
  since = @since else return Columns { column, since: none }
  Columns { column, since: column_of(numbers, since) }
}

// Measures some of a table's rows together. A change is a fraction, so 5% is 1/20.
fn Columns.measure(self, rows: [Row]) -> Ratio {
  end = add_up(rows, @column)
  since = @since else return Ratio { top: end, bottom: units_in_one }
  start = add_up(rows, since)
  if start <= 0 { fail Gap.no_start }
  Ratio { top: end - start, bottom: start }
}

pub fn Measure.total(self, numbers: Sheet) -> Ratio {
  claim succeeds == (totaled(self, numbers) is not none)
  claim if succeeds { totaled(self, numbers) == as_fraction(result) }

  // Missing data never counts as zero. The first claim says so too, but only through `totaled`, so
  // it would miss a slip that `sum_of` shared with the code.
  claim if succeeds {
    every row in 0..numbers.rows.size {
      numbers.rows[row].is_summary or not lacks_number(self, numbers, row)
    }
  }

  @columns_in(numbers).measure(numbers.rows.filter(row => not row.is_summary))
}

fn Measure.at(self, numbers: Sheet, columns: Columns, row: Size) -> Ratio {
  require row < numbers.rows.size
  proved require numbers.find_column(@column) == columns.column
  proved require if @since is some(name) {
    columns.since is not none and numbers.find_column(name) == columns.since
  } else {
    columns.since is none
  }

  claim succeeds == (measured(self, numbers, row) is not none)
  claim if succeeds {
    measured(self, numbers, row) is some(it) and it.top == result.top and it.bottom == result.bottom
  }

  columns.measure(numbers.rows[row..row + 1])
}

pub fn Measure.value(self, numbers: Sheet, row: Str) -> Ratio {
  claim succeeds == (numbers.find_row(row) is some(at) and measured(self, numbers, at) is not none)
  claim if succeeds {
    numbers.find_row(row) is some(at) and measured(self, numbers, at) == as_fraction(result)
  }

  position = numbers.find_row(row) else fail Gap.no_row(row)
  @at(numbers, @columns_in(numbers), position)
}

pub type Direction = rise | flat | fall

// Which way a row's percent change went. It's none for another measure, or if there's a gap.
pub fn Measure.direction(self, numbers: Sheet, row: Str) -> Direction? {
  if @since is none { return none }
  change = @value(numbers, row) catch _ { return none }
  if change.top > 0 { :rise } else if change.top < 0 { :fall } else { :flat }
}

// Measures every row by itself, in the table's order. A summary isn't ranked, so it gets none.
pub fn Measure.values(self, numbers: Sheet) -> List<Ratio?> {
  claim succeeds == every row in 0..numbers.rows.size {
    numbers.rows[row].is_summary or measured(self, numbers, row) is not none
  }

  claim if succeeds { result.size == numbers.rows.size }
  claim if succeeds {
    every row in 0..result.size {
      if result[row] is some(value) {
        not numbers.rows[row].is_summary
          and measured(self, numbers, row) is some(it)
          and it.top == value.top
          and it.bottom == value.bottom
      } else {
        numbers.rows[row].is_summary
      }
    }
  }

  columns = @columns_in(numbers)
  var values = List<Ratio?>()
  for at, row in numbers.rows {
    values.push(if row.is_summary { none } else { some(@at(numbers, columns, at)) })
  }

  values
}

// The positions of the values that no other is above. If there are several, they're tied.
pub fn leaders(values: [Ratio?]) -> List<Size> {
  claim every at in result { at < values.size and values[at] is not none }

  var found = List<Size>()
  for at, ranked in values {
    invariant every it in found { it < values.size and values[it] is not none }

    value = ranked else continue
    if not values.any(it => it is some(other) and other.is_above(value)) { found.push(at) }
  }

  found
}
