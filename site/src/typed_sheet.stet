// A table while it's being typed, when any cell may hold anything.
import csv
import messages
import ../../share/numbers
import ../../share/pairings { Axis, Pairing }
import ../../share/sheet { max_columns, max_rows, name_key, Name, Number, Row, Sheet, Title }
import ./summary_choices { SummaryChoices }

// `id` stays with a row while others are added and removed.
pub data TypedRow { id: Int, name: Text, cells: List<Text> }

pub data TypedSheet {
  row_heading: Text,
  columns: List<Text>,
  rows: List<TypedRow> = [],
  base: Sheet? = none,  // This is the revision that it would replace.
  summary_choices: SummaryChoices = SummaryChoices(),
  chosen: List<Pairing> = [],
}

pub table Problem          | text: Literal? {
  column_name              | `Give each column a name of up to 80 characters.`
  row_name(number: Int)    | `Give row {number} a name of up to 80 characters.`
  not_a_number(typed: Text, row: Text, column: Text) | `“{typed}” ({row}, {column}) isn’t a number like 12,400.5, with up to 14 digits and 4 decimals.`
  size                     | `A table has 1 to 200 rows and 1 to 12 columns of numbers.`
  all_summaries            | `At least one row has to be ordinary, and not a summary.`
  paired_twice(name: Text) | `Only one name can be paired with “{name}”.`
  uneven(row: Text)        | `The row “{row}” doesn’t have one cell for each heading.`
  unreadable               | `That can’t be read as a table. Check its quotation marks.`
}

pub Problem is translated

pub fn blank() -> TypedSheet {
  var typed = TypedSheet { row_heading: "", columns: ["", ""] }
  for _ in 0..5 { typed.add_row() }

  typed
}

pub fn from_saved(saved: Sheet) -> TypedSheet {
  var typed = TypedSheet {
    row_heading: saved.row_heading,
    columns: saved.columns.map(name => Text(name)),
    base: saved,
  }

  for id, row in saved.rows {
    typed.rows.push(TypedRow { id, name: row.name, cells: row.cells.map(numbers.cell_text) })
  }

  typed
}

// Reads cells copied from a spreadsheet, or CSV. The first line has the headings.
pub fn from_pasted(text: Str) -> TypedSheet {
  separator: csv.Separator = if text.has('\t') { '\t' } else { csv.guess_separator(text) }
  var lines = csv.rows(text, separator) catch _ { fail Problem.unreadable }
  lines.retain(line => not line.all(cell => cell.is_blank()))
  if not (1 <= lines.size - 1 <= max_rows and 1 <= lines[0].size - 1 <= max_columns) {
    fail Problem.size
  }

  var typed = TypedSheet { row_heading: lines[0][0], columns: lines[0][1..] }
  for id, line in lines[1..] {
    if line.size != lines[0].size { fail Problem.uneven(line[0]) }
    typed.rows.push(TypedRow { id, name: line[0], cells: line[1..] })
  }

  typed
}

pub fn TypedSheet.replace_grid(edit self, pasted: TypedSheet) {
  @summary_choices.unpin(@rows, @rows.map(row => row.id))
  (@row_heading, @columns, @rows) = (pasted.row_heading, pasted.columns, pasted.rows)
}

fn TypedSheet.names(self, axis: Axis) -> List<Name> {
  typed = if axis is :column { @columns } else { @rows.map(row => row.name) }
  typed.filter_map(name => name_in(name))
}

pub fn TypedSheet.lost(self, axis: Axis) -> List<Name> {
  sheet.without(axis.names_in(@base else return []), @names(axis))
}

pub fn TypedSheet.gained(self, axis: Axis) -> List<Name> {
  sheet.without(@names(axis), axis.names_in(@base else return []))
}

pub fn TypedSheet.pair(edit self, axis: Axis, was: Name, new_name: Name?) {
  @chosen.retain(it => it.axis != axis or it.was != was)
  if new_name is some(now) { @chosen.push(Pairing { axis, was, now }) }
}

// A choice only counts while its first name is lost, and its second is gained.
pub fn TypedSheet.pairings(self) -> List<Pairing> {
  var found = List<Pairing>()
  for axis in Axis.all {
    gained = Map.of(@gained(axis), name => (name_key(name), name))
    for was in @lost(axis) {
      choice = @chosen.first_where(it => it.axis == axis and it.was == was) else continue
      if gained.get(name_key(choice.now)) is some(now) { found.push(Pairing { axis, was, now }) }
    }
  }

  found
}

pub fn TypedSheet.paired_twice(self) -> Name? {
  var taken = Set<(Axis, Name)>()
  for Pairing { axis, now, .. } in @pairings() {
    if not taken.add((axis, now)) { return now }
  }

  none
}

// Whether each row is a summary, in order.
pub fn TypedSheet.summaries(self) -> List<Bool> {
  @summary_choices.decide(@rows, @base, @pairings())
}

pub fn TypedSheet.set_summary(edit self, id: Int, is_summary: Bool) {
  row = @rows.first_where(it => it.id == id) else return
  @summary_choices.choose(row, is_summary)
}

// Takes the rows that one edit, paste or Delete has changed in the grid.
pub fn TypedSheet.change_rows(edit self, changed: [TypedRow]) {
  if @is_retyping(changed) {
    before = @summaries()
    @put_rows(changed)
    @summary_choices.pin(@rows, before, @summaries())
  } else {
    renamed = changed.filter(row => @rows.any(it => it.id == row.id and it.name != row.name))
    @summary_choices.unpin(@rows, renamed.map(row => row.id))
    @put_rows(changed)
  }
}

// Whether these are still the same rows, and only their names are being mended. The grid doesn't
// say what the person did, so this goes by what changed. A person retypes one name at a time,
// though they may clear several first. Several new names at once were pasted, perhaps in another
// order, and a name that changes along with its numbers is another row's.
fn TypedSheet.is_retyping(self, changed: [TypedRow]) -> Bool {
  if changed.size > 1 and changed.any(row => not row.name.is_blank()) { return false }
  changed.all(row => @rows.any(it => it.id == row.id and it.cells == row.cells))
}

fn TypedSheet.put_rows(edit self, changed: [TypedRow]) {
  for edit row in @rows {
    if changed.first_where(it => it.id == row.id) is some(new) {
      (row.name, row.cells) = (new.name, new.cells)
    }
  }
}

// For someone who keeps their own numbers, though a colleague has saved the `latest`.
pub fn TypedSheet.rebase(edit self, latest: Sheet) {
  before = @summaries()
  @base = latest
  @summary_choices.pin(@rows, before, @summaries())
}

pub fn TypedSheet.remove_rows(edit self, ids: [Int]) {
  @summary_choices.unpin(@rows, ids)
  @rows.retain(row => not ids.has(row.id))
}

pub fn TypedSheet.add_row(edit self) {
  id = (@rows.last()?.id else -1) + 1
  @rows.push(TypedRow { id, name: "", cells: List.filled(@columns.size, Text("")) })
}

pub fn TypedSheet.add_column(edit self) {
  @columns.push("")
  for edit row in @rows { row.cells.push("") }
}

pub fn TypedSheet.remove_column(edit self, at: Size) {
  _ = @columns.remove(at)
  for edit row in @rows { _ = row.cells.remove(at) }
}

// Rows that were left entirely blank are dropped.
pub fn TypedSheet.read(self, title: Title, source: Title) -> Sheet {
  row_heading = name_in(@row_heading) else fail Problem.column_name
  columns = @columns.map(column => name_in(column) else fail Problem.column_name)
  summaries = @summaries()
  var rows = List<Row>()
  for at, row in @rows {
    if row.name.is_blank() and row.cells.all(cell => cell.is_blank()) { continue }
    name = name_in(row.name) else fail Problem.row_name(at + 1)
    rows.push(Row { name, cells: @read_cells(row), is_summary: summaries[at] })
  }

  if not (1 <= rows.size <= max_rows and 1 <= columns.size <= max_columns) { fail Problem.size }
  if rows.all(row => row.is_summary) { fail Problem.all_summaries }
  if @paired_twice() is some(name) { fail Problem.paired_twice(name) }
  Sheet { title, source, row_heading, columns, rows }
}

fn name_in(typed: Str) -> Name? { Name.of(typed.trim()) }

fn TypedSheet.read_cells(self, row: TypedRow) -> List<Number?> {
  var cells = List<Number?>()
  for at, typed in row.cells {
    cell = numbers.read_cell(typed) catch _ {
      fail Problem.not_a_number(typed, row.name, @columns[at])
    }

    cells.push(cell)
  }

  cells
}
