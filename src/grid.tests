// What scenes do in a table's grid.
import test_tabs { BrowserTab, css }

// The field of the cell that's being typed in.
pub const open_cell = css("td input:not([type=checkbox])")

pub fn showing(text: Str) -> Text { css("td", text: text) }

// Rows and columns count from 0, and the first column has the names.
pub fn cell(row: Int, column: Int = 0) -> Text {
  css("tbody tr[aria-rowindex='{row + 2}'] > :nth-child({column + 2})")
}

pub fn type_and_leave_open(tab: BrowserTab, target: Str, text: Str) {
  tab.double_click(target)
  tab.type(open_cell, text)
}

pub fn retype(tab: BrowserTab, target: Str, text: Str) {
  type_and_leave_open(tab, target, text)
  tab.press("enter")
}

pub fn paste_table(tab: BrowserTab, cells: Str) {
  tab.click("Paste a whole table")
  tab.paste("Cells from a spreadsheet, or CSV", cells)
  tab.click("Use these cells")
}
