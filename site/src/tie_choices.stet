// What's chosen in the tie dialog. Each choice is kept while it doesn't apply, in case it does
// again.
import ../../share/measures { Measure }
import ../../share/roster { Roster }
import ../../share/rounding { Rounding }
import ../../share/sheet { Name, Sheet }
import ../../share/ties { Tie, TieNumber }

pub type Sort = value | total | highest

pub data Choices {
  sort: Sort,
  row: Text,
  column: Text,
  since: Text,
  is_growth: Bool = false,
  rounding: Rounding = Rounding {},
}

// A first guess from the selected words, which the writer then corrects.
pub fn guessed(words: Str, numbers: Sheet) -> Choices {
  is_figure = words.is_blank() or words.bytes.any(byte => byte.is_digit())
  rows = numbers.rows.filter(row => is_figure or not row.is_summary)
  roster = Roster(numbers, [])
  named = rows.filter(row => roster.claim_about(row.name, words).name_own_row())
  decimals = (words.cut('.').1 else "").bytes.skip(0, ascii_set("0123456789"))
  last = numbers.columns.size - 1
  Choices {
    sort: if is_figure { :value } else { :highest },
    row: (named.max_by(row => row.name.size) else rows[0]).name,
    column: numbers.columns[last],
    since: numbers.columns[max(0, last - 1)],
    rounding: Rounding { places: min(decimals, 4) },
  }
}

// A row or a column that the table no longer has is left blank, for the writer to choose.
pub fn of_tie(tie: Tie, numbers: Sheet) -> Choices {
  usual = guessed("", numbers)
  (sort, row) = match tie.kind {
    :value(name) => (Sort.value, row_named(name, tie.naming.row, numbers))
    :total => (Sort.total, usual.row)
    :highest(name) => (Sort.highest, row_named(name, tie.naming.row, numbers))
  }

  Choices {
    sort,
    row,
    column: column_named(tie.measure.column, tie.naming.column, numbers),
    since: tie.measure.since.map(name => column_named(name, tie.naming.since, numbers))
      else usual.since,
    is_growth: tie.measure.since is not none,
    rounding: tie.rounding,
  }
}

fn column_named(name: Str, depth: Size, numbers: Sheet) -> Text {
  if depth > 0 { return "" }
  numbers.columns[numbers.find_column(name) else return ""]
}

fn row_named(name: Str, depth: Size, numbers: Sheet) -> Text {
  if depth > 0 { return "" }
  numbers.rows[numbers.find_row(name) else return ""].name
}

pub fn Choices.tie(self, number: TieNumber, numbers: Sheet) -> Tie? {
  var tie = Tie {
    number,
    measure: Measure { column: try Name.of(@column) },
    kind: :total,
    rounding: @rounding,
  }

  if @is_growth {
    tie.measure.since = try Name.of(@since)
    tie.rounding.scale = :ones
  }

  match @sort {
    :total => tie
    :value => Tie { ..tie, kind: :value(try Name.of(@row)) }
    :highest => {
      tie.kind = :highest(try Name.of(@row))
      Tie { ..tie, rounding: Rounding {}, direction: tie.direction_in(numbers) }
    }
  }
}
