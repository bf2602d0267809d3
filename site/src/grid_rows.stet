// A table's row in the form that extra/data_table needs. It sorts and edits only a record's named
// fields, so each column that a table may have gets a letter, as in a spreadsheet.
import fields
import ../../share/sheet { max_columns }

pub data GridRow<C> {
  id: Int,
  name: Text,
  a: C,
  b: C,
  c: C,
  d: C,
  e: C,
  f: C,
  g: C,
  h: C,
  i: C,
  j: C,
  k: C,
  l: C,
}

pub GridRow<C: fields.Fields> is fields.Fields

pub const letters: [Str] = ["a", "b", "c", "d", "e", "f", "g", "h", "i", "j", "k", "l"]

expect letters.size == max_columns

pub fn grid_row<C: Copy + Owned>(id: Int, name: Str, cells: List<C>, blank: C) -> GridRow<C> {
  padded = cells + List.filled(max_columns - cells.size, blank)
  [a, b, c, d, e, f, g, h, i, j, k, l] = padded else panic("there's a letter for each column")
  GridRow { id, name, a, b, c, d, e, f, g, h, i, j, k, l }
}

pub fn GridRow.cells<C: Copy + Owned>(self) -> List<C> {
  [@a, @b, @c, @d, @e, @f, @g, @h, @i, @j, @k, @l]
}
