// A small table of numbers, as an agency published it at one time.
import text_search

pub const max_rows = 200
pub const max_columns = 12

pub type Title = Text
  where not it.is_blank() and it.char_count() <= 200, "Enter up to 200 characters."

pub type Name = Text
  where not it.is_blank() and it.char_count() <= 80, "Enter a name of up to 80 characters."

pub type Amount = Decimal(4)

// Any two of these can be multiplied in an i128, which is how percent changes are compared exactly.
pub type Number = Amount where -100_000_000_000_000 < it < 100_000_000_000_000

// A cell is none if its number is missing. Totals and rankings leave out a summary, such as the
// nation or a region, and the other rows are called ordinary.
pub data Row { name: Name, cells: List<Number?>, is_summary: Bool = false }

// `row_heading` says what the rows are, such as "State".
pub data Sheet {
  title: Title,
  source: Title,
  row_heading: Name,
  columns: List<Name>,
  rows: List<Row>,
}
  where 1 <= columns.size <= max_columns and 1 <= rows.size <= max_rows,
    "A table has 1 to 200 rows and 1 to 12 columns of numbers.",
    rows.all(row => row.cells.size == columns.size), "Each row needs a cell for each column.",
    rows.any(row => not row.is_summary), "At least one row has to be ordinary, and not a summary."

// Names are compared without their capitals and accents, so that mending "Queretaro" breaks no tie.
pub fn name_key(name: Str) -> Text { text_search.fold(name).trim() }

// These try the exact spelling first, since that's usual and is much quicker.
pub fn Sheet.find_column(self, name: Str) -> Size? {
  claim if result is some(at) { name_key(@columns[at]) == name_key(name) }
  claim (result is none) == every column in @columns { name_key(column) != name_key(name) }

  if @columns.find_where(column => column == name) is some(at) { return at }
  key = name_key(name)
  @columns.find_where(column => name_key(column) == key)
}

pub fn Sheet.find_row(self, name: Str) -> Size? {
  claim if result is some(at) { name_key(@rows[at].name) == name_key(name) }
  claim (result is none) == every row in @rows { name_key(row.name) != name_key(name) }

  if @rows.find_where(row => row.name == name) is some(at) { return at }
  key = name_key(name)
  @rows.find_where(row => name_key(row.name) == key)
}

// The cell at these names, or none if the table has no such row or column.
pub fn Sheet.cell(self, row: Str, column: Str) -> Number?? {
  some(@rows[try @find_row(row)].cells[try @find_column(column)])
}

// The columns and the rows that `other` doesn't have.
pub fn Sheet.names_not_in(self, other: Sheet) -> List<Text> {
  rows = without(@rows.map(row => row.name), other.rows.map(row => row.name))
  (without(@columns, other.columns) + rows).map(name => Text(name))
}

pub fn without(names: [Name], others: [Name]) -> List<Name> {
  keys = Set.of(others.map(name => name_key(name)))
  names.filter(name => not keys.has(name_key(name)))
}

// Returns a name that two columns or two rows share, since a tie couldn't tell them apart.
pub fn Sheet.repeated_name(self) -> Text? {
  if first_repeat(@columns) is some(name) { return name }
  first_repeat(@rows.map(row => row.name))
}

fn first_repeat(names: [Name]) -> Text? {
  var seen = Set<Text>()
  for name in names {
    if not seen.add(name_key(name)) { return name }
  }

  none
}
