// What the claims about figures and ties mean, in terms of a table's cells. None of this runs, and
// it's kept apart from the code that it judges.
import ./measures { Direction, Measure, Ratio }
import ./pairings { Axis, Pairing }
import ./rounding { Rounding }
import ./sheet { name_key, Row, Sheet }
import ./ties { Tie }

// A cell's number in ten-thousandths, or none if it's missing.
pub spec fn number_at(numbers: Sheet, row: Int, column: Str) -> Int? {
  if numbers.find_column(column) is some(at) { numbers.rows[row].cells[at]?.units } else { none }
}

pub spec fn lacks_number(measure: Measure, numbers: Sheet, row: Int) -> Bool {
  number_at(numbers, row, measure.column) is none
    or (measure.since is some(since) and number_at(numbers, row, since) is none)
}

pub spec data Fraction { top: Int, bottom: Int }

pub spec fn as_fraction(ratio: Ratio) -> Fraction {
  Fraction { top: ratio.top, bottom: ratio.bottom }
}

// A row's number, or its change as a share of where it started.
pub spec fn measured(measure: Measure, numbers: Sheet, row: Int) -> Fraction? {
  end = number_at(numbers, row, measure.column) else return none
  since = measure.since else return Fraction { top: end, bottom: 10_000 }
  start = number_at(numbers, row, since) else return none
  if start > 0 { Fraction { top: end - start, bottom: start } } else { none }
}

// This row is ordinary, and strictly above each other ordinary one. They can all be measured.
pub spec fn is_highest(measure: Measure, numbers: Sheet, row: Str) -> Bool {
  numbers.find_row(row) is some(own)
    and not numbers.rows[own].is_summary
    and every at in 0..numbers.rows.size {
      if not numbers.rows[at].is_summary {
        measured(measure, numbers, own) is some(claimed)
          and measured(measure, numbers, at) is some(other)
          and (at == own or claimed.top * other.bottom > other.top * claimed.bottom)
      }
    }
}

// Only a claim about a percent change has one, and only if its row can be measured.
pub spec fn true_direction(tie: Tie, numbers: Sheet) -> Direction? {
  :highest(name) = tie.kind else return none
  since = tie.measure.since else return none
  row = numbers.find_row(name) else return none
  start = number_at(numbers, row, since) else return none
  end = number_at(numbers, row, tie.measure.column) else return none
  if start <= 0 { return none }
  if end > start { :rise } else if end < start { :fall } else { :flat }
}

// A claim's row rose and no longer does, or the like. Its words will have said which way it went.
pub spec fn has_turned(tie: Tie, numbers: Sheet) -> Bool {
  tie.direction is some(was) and true_direction(tie, numbers) is some(now) and now != was
}

// ## Figures

// A column's sum is of its ordinary rows, and there's none if any of their numbers is missing.
pub spec fn sum_of(numbers: Sheet, column: Str) -> Int? {
  at = numbers.find_column(column) else return none
  ordinary = numbers.rows.filter(row => not row.is_summary)
  if any row in ordinary { row.cells[at] is none } { return none }
  ordinary.sum(row => row.cells[at]?.units else 0)
}

// A column's sum, or the change in it as a share of where it started.
pub spec fn totaled(measure: Measure, numbers: Sheet) -> Fraction? {
  end = sum_of(numbers, measure.column) else return none
  since = measure.since else return Fraction { top: end, bottom: 10_000 }
  start = sum_of(numbers, since) else return none
  if start > 0 { Fraction { top: end - start, bottom: start } } else { none }
}

// The number that a figure stands for, or none if it can't be calculated.
pub spec fn unrounded(tie: Tie, numbers: Sheet) -> Fraction? {
  if is_displaced(tie) { return none }
  match tie.kind {
    :value(row) => if numbers.find_row(row) is some(at) {
      measured(tie.measure, numbers, at)
    } else {
      none
    }
    :total => totaled(tie.measure, numbers)
    :highest(_) => none
  }
}

// This counts in the figure's last place, so 12.4% is 124.
pub spec fn rounded(style: Rounding, measure: Measure, exact: Fraction) -> Int {
  require exact.bottom > 0

  steps_in_one = [1, 10, 100, 1_000, 10_000][style.places]
  amount = exact.top * (if measure.since is none { 1 } else { 100 }) * steps_in_one
  step = exact.bottom * match style.scale {
    :ones => 1
    :thousands => 1_000
    :millions => 1_000_000
    :billions => 1_000_000_000
  }

  if style.is_fall { -whole_steps(amount, step) } else { whole_steps(amount, step) }
}

// What's left over counts as one more step if it's at least half of one.
pub spec fn whole_steps(amount: Int, step: Int) -> Int {
  opaque

  require step > 0

  steps = amount.abs() / step + (if 2 * (amount.abs() % step) >= step { 1 } else { 0 })
  if amount < 0 { -steps } else { steps }
}

pub spec fn rounded_value(tie: Tie, numbers: Sheet) -> Int? {
  exact = unrounded(tie, numbers) else return none
  rounded(tie.rounding, tie.measure, exact)
}

// How a rounded value is written, as in -12,400.5.
pub spec fn spelled(steps: Int, places: Size) -> [u8] {
  digits = zero_padded(steps.abs(), places + 1)
  point = digits.size - places
  whole = (if steps < 0 { "-" } else { "" }) + in_threes(digits[..point])
  if places == 0 { whole } else { whole + "." + digits[point..] }
}

// A comma follows each digit that has a multiple of three after it.
pub spec fn in_threes(digits: [u8]) -> [u8] {
  if digits.size <= 3 { return digits }
  [digits[0]] + (if digits[1..].size % 3 == 0 { "," } else { "" }) + in_threes(digits[1..])
}

// The only words that are true of the table, or none if the figure can't be calculated.
pub spec fn true_figure(tie: Tie, numbers: Sheet) -> [u8]? {
  steps = rounded_value(tie, numbers) else return none
  spelled(steps, tie.rounding.places)
}

// The words of a claim of being highest are for an editor to read, so only its row is judged.
pub spec fn is_true(tie: Tie, words: [u8], numbers: Sheet) -> Bool {
  if tie.kind is :highest(row) {
    is_highest(tie.measure, numbers, row) and not has_turned(tie, numbers) and not is_displaced(tie)
  } else {
    true_figure(tie, numbers) == some(words)
  }
}

// ## Revisions

pub spec fn differ_only_in_summaries(one: [Row], other: [Row]) -> Bool {
  one.size == other.size and every at in 0..one.size {
    if one[at].is_summary {
      other[at].is_summary and other[at].name == one[at].name
    } else {
      identical(other[at], one[at])
    }
  }
}

// One row or column, by its name's key and the count of others that have taken that name from it.
pub spec data Place { key: [u8], depth: Int }

pub spec fn named(name: Str) -> Place { Place { key: name_key(name), depth: 0 } }

// Whichever had the old name gets the new one, and any that has gone by either name moves along.
pub spec fn moved(place: Place, axis: Axis, pairing: Pairing) -> Place {
  if pairing.axis != axis { return place }
  if place == named(pairing.was) { return named(pairing.now) }
  freed = if place.key == name_key(pairing.was) { 1 } else { 0 }
  taken = if place.key == name_key(pairing.now) { 1 } else { 0 }
  Place { key: place.key, depth: place.depth - freed + taken }
}

pub spec fn followed(place: Place, axis: Axis, made: [Pairing]) -> Place {
  last = made.last() else return place
  moved(followed(place, axis, made[..made.size - 1]), axis, last)
}

pub spec fn is_displaced(tie: Tie) -> Bool {
  tie.naming.column > 0
    or (tie.measure.since is not none and tie.naming.since > 0)
    or (tie.kind is not :total and tie.naming.row > 0)
}

// An earlier row is an ordinary row of the latest table, by the name that it has now.
spec fn is_counted(row: Row, latest: Sheet, since: [Pairing]) -> Bool {
  any kept in latest.rows {
    not kept.is_summary and named(kept.name) == followed(named(row.name), :row, since)
  }
}

pub spec fn counts_every_row(earlier: Sheet, latest: Sheet, since: [Pairing]) -> Bool {
  every row in earlier.rows { row.is_summary or is_counted(row, latest, since) }
}

// A total and a claim of being highest need every ordinary row, and no other can stand in for one.
pub spec fn has_lost_a_row(tie: Tie, earlier: Sheet, latest: Sheet, since: [Pairing]) -> Bool {
  tie.kind is not :value(_) and not counts_every_row(earlier, latest, since)
}

// A row of the latest table was an ordinary row of the earlier one, by the name that it had then.
pub spec fn was_counted(row: Row, earlier: Sheet, since: [Pairing]) -> Bool {
  any it in earlier.rows {
    not it.is_summary and followed(named(it.name), :row, since) == named(row.name)
  }
}

pub spec fn has_gained_a_row(earlier: Sheet, latest: Sheet, since: [Pairing]) -> Bool {
  any row in latest.rows { not row.is_summary and not was_counted(row, earlier, since) }
}

// ## Lemmas

// No pairings ever make two rows into one, so no row of the latest table is counted for two.
pub proof fn pairings_keep_rows_apart(one: Place, other: Place, axis: Axis, made: [Pairing]) {
  require one != other, one.depth >= 0, other.depth >= 0
  claim followed(one, axis, made) != followed(other, axis, made)
  claim followed(one, axis, made).depth >= 0 and followed(other, axis, made).depth >= 0

  if made.size > 0 {
    pairings_keep_rows_apart(one, other, axis, made[..made.size - 1])
  }
}

pub proof fn same_ordinary_rows(one: [Row], other: [Row]) {
  require differ_only_in_summaries(one, other)
  claim identical(one.filter(row => not row.is_summary), other.filter(row => not row.is_summary))

  if one.size > 0 {
    same_ordinary_rows(one[..one.size - 1], other[..one.size - 1])
  }
}

spec fn without_separators(text: [u8]) -> [u8] { text.filter(byte => byte != ',' and byte != '.') }

proof fn commas_hide_no_digit(digits: [u8]) {
  claim without_separators(in_threes(digits)) == without_separators(digits)

  if digits.size > 3 { commas_hide_no_digit(digits[1..]) }
}

// A figure reads back as its rounded value, so no two values are written alike.
pub proof fn spelling_reads_back(steps: Int, places: Size) {
  claim parsed_int(without_separators(spelled(steps, places))) == steps

  digits = zero_padded(steps.abs(), places + 1)
  point = digits.size - places
  width = places + (if steps < 0 { 2 } else { 1 })
  commas_hide_no_digit(digits[..point])
  prove without_separators(digits[point..]) == digits[point..]
  prove without_separators(spelled(steps, places)) == (if steps < 0 { "-" } else { "" }) + digits
  prove without_separators(spelled(steps, places)) == zero_padded(steps, width)
}
