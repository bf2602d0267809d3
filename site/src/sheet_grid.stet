// The controls for typing or pasting a table's columns and rows.
import calls
import icons { Icon }
import messages
import extra/data_table
import extra/data_table/grid
import widgets/dialog
import ../../share/numbers
import ../../share/sheet { max_columns, max_rows, Number }
import ./grid_rows { grid_row, GridRow, letters }
import ./held_still { HeldStill }
import ./table_screen { Cell, RowName }
import ./typed_sheet { TypedRow, TypedSheet }

table Say                    | text: Literal? {
  columns                    | `Column headings`
  row_heading                | `Heading for the rows`
  row_example                | `State`
  column(number: Int)        | `Column {number}`
  remove_column(number: Int) | `Remove column {number}`
  add_column                 | `Add a column`
  add_row                    | `Add a row`
  remove_rows                | `Remove the ticked rows`
  make_summaries             | `Mark as summaries`
  make_ordinary              | `Mark as ordinary`
  summary_hint               | `Tick a row to mark it as a summary, such as the nation or a region. Totals and rankings leave those out.`
  numbers                    | `Numbers`
  hint                       | `Click a cell and type, or paste a block. A blank cell is missing, and never counts as zero.`
  paste                      | `Paste a whole table`
  pasted                     | `Cells from a spreadsheet, or CSV`
  paste_hint                 | `Put the headings in the first row, and the names in the first column. This replaces all that’s in the grid.`
  use_pasted                 | `Use these cells`
  cancel                     | `Cancel`
}

Say is translated

pub view ColumnFields(edit typed: TypedSheet) {
  <fieldset class="headings">
    <legend>{say(:columns)}</legend>
    <input
      aria-label={say(:row_heading)}
      placeholder={say(:row_example)}
      value={edit @typed.row_heading}
    />
    for at, _ in @typed.columns key at {
      <div class="input">
        <input
          aria-label={say(:column(at + 1))}
          placeholder={say(:column(at + 1))}
          value={edit @typed.columns[at]}
        />
        <button
          type="button"
          class="ghost icon small"
          aria-label={say(:remove_column(at + 1))}
          disabled={@typed.columns.size == 1}
          on.click={@typed.remove_column(at)}
        >
          <Icon name={icons.x}/>
        </button>
      </div>
    }
    <button
      type="button"
      class="ghost"
      disabled={@typed.columns.size == max_columns}
      on.click={@typed.add_column()}
    >
      <Icon name={icons.plus}/>{say(:add_column)}
    </button>
  </fieldset>
}

// About how many pixels a cell needs for these words, even in capitals.
fn room_for(words: Str) -> Int { 9 * words.char_count() + 24 }

const badge_width = 80

fn grid_columns(typed: TypedSheet, summaries: [Bool]) -> List<data_table.Column> {
  var names_width = 200
  for at, row in typed.rows {
    needed = room_for(row.name) + if summaries[at] { badge_width } else { 0 }
    names_width = max(names_width, needed)
  }

  var columns: List<data_table.Column> = [
    data_table.column("name", typed.row_heading, sortable: false, width: min(names_width, 300)),
  ]
  for at, name in typed.columns {
    label = if name.is_blank() { say(:column(at + 1)) } else { name }
    longest = typed.rows.map(row => row.cells[at].size).max() else 0
    width = max(12 * longest + 24, min(room_for(label), 160)).clamp(110, 280)
    columns.push(
      data_table.column(letters[at], label, sortable: false, width: width, numeric: true)
    )
  }

  columns
}

// A spreadsheet may end even a single cell with a line break.
fn is_one_cell(pasted: Str) -> Bool {
  line = pasted.strip_suffix("\r\n") else pasted.strip_suffix("\n") else pasted
  not line.bytes.any(byte => byte is '\t' | '\n' | '\r')
}

pub view CellGrid(edit typed: TypedSheet) {
  var is_pasting = false
  var held_columns: List<data_table.Column>? = none
  live summaries = @typed.summaries()
  live columns = @held_columns else grid_columns(@typed, @summaries)
  live rows = @typed.rows.map(row => grid_row(row.id, row.name, row.cells, Text("")))
  live list =
    data_table.table(@rows, row => "{row.id}", @columns, is_paged: false, selectable: true)
  live cursor = grid.cursor(@list, can_edit: (_, _) => true, on.edit: keep_all(value))

  fn keep_all(changes: List<grid.Edit<GridRow<Text>>>) {
    changed = changes.map(change => {
      cells = change.after.cells()
      TypedRow { id: change.after.id, name: change.after.name, cells: cells[..@typed.columns.size] }
    })

    @typed.change_rows(changed)
  }

  // An open cell's field would run several cells together, and "110 120" reads as one number.
  fn paste_in_open_cell(event: TextEvent) {
    if @cursor.editing is none or is_one_cell(event.text) { return }
    event.prevent_default()
    @cursor.cancel()
    @cursor.paste(TextEvent { ..event, in_text_field: false })
  }

  fn set_ticked(is_summary: Bool) {
    for row in @list.selected_rows() { @typed.set_summary(row.id, is_summary) }

    @list.clear_selection()
  }

  fn remove_ticked() {
    @typed.remove_rows(@list.selected_rows().map(row => row.id))
    @list.clear_selection()
  }

  <HeldStill
    on.hold_columns={@held_columns = if value { some(@columns) } else { none }}
    on.release={@cursor.end_drag()}
  >
    <div class="row">
      <button type="button" disabled={@typed.rows.size == max_rows} on.click={@typed.add_row()}>
        <Icon name={icons.plus}/>{say(:add_row)}
      </button>
      if not @list.selected.is_empty() {
        <button type="button" on.click={set_ticked(true)}>{say(:make_summaries)}</button>
        <button type="button" on.click={set_ticked(false)}>{say(:make_ordinary)}</button>
        <button type="button" on.click={remove_ticked()}>{say(:remove_rows)}</button>
      }
      <button type="button" class="end" on.click={@is_pasting = true}>
        <Icon name={icons.clipboard_paste}/>{say(:paste)}
      </button>
    </div>
    <small class="muted">"{say(:hint)} {say(:summary_hint)}"</small>
    <grid.Grid
      class="sheet-grid"
      table={@list}
      cursor={@cursor}
      label={say(:numbers)}
      style.max-height="65vh"
      style.max-width="{data_table.total_width(@columns) + 70}px"
      on.paste={paste_in_open_cell(event)}
    >
      view cell(row, field) {
        if letters.find(field) is some(at) {
          <TypedCell typed={row.cells()[at]}/>
        } else {
          position = @typed.rows.find_where(it => it.id == row.id)
          <RowName name={row.name} is_summary={position is some(at) and @summaries[at]}/>
        }
      }
    </grid.Grid>
  </HeldStill>
  if @is_pasting {
    <PasteDialog
      on.close={@is_pasting = false}
      on.read={
        @typed.replace_grid(value)
        @list.clear_selection()
        @is_pasting = false
      }
    />
  }
}

// Shows a cell as it will be understood.
view TypedCell(typed: Text) {
  live reading: Number?? = some(numbers.read_cell(typed)) catch _ { none }

  if @reading is some(number) {
    <Cell number={number}/>
  } else {
    <span class="badge danger">{typed}</span>
  }
}

view PasteDialog(on.read: TypedSheet, on.close) {
  fn read_table(pasted: Text) {
    on.read(typed_sheet.from_pasted(pasted) catch problem {
      fail calls.invalid(typed_sheet.say(problem))
    })
  }

  <dialog.Dialog aria-label={say(:paste)} on.close={on.close()}>
    <form on.submit={read_table(form)}>
      <h2>{say(:paste)}</h2>
      <p class="muted">{say(:paste_hint)}</p>
      <textarea
        class="pasted"
        name="pasted"
        aria-label={say(:pasted)}
        placeholder={say(:pasted)}
        required
        autofocus
      ></textarea>
      <footer>
        <button class="primary">{say(:use_pasted)}</button>
        <button type="button" on.click={on.close()}>{say(:cancel)}</button>
      </footer>
    </form>
  </dialog.Dialog>
}
