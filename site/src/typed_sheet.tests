import ../../share/sheet { rents, rents_of }

fn read_pasted(text: Str) -> Sheet { from_pasted(text).read("Rents", "Housing survey") }

test "cells from a spreadsheet, or CSV, become a table" {
  text = each("State\t2025\t2026\r\nColima\t1,200\t\r\n", "State,2025,2026\n\nColima,\"1,200\",ND")
  expect read_pasted(text) == rents_of([("Colima", 1_200, none)])
}

test "a row with too many cells or too few is refused, since its numbers may have slid" {
  expect read_pasted("State,2025,2026\nColima,{each("1,200,5", "5")}") fails Problem.uneven(
    "Colima"
  )
}

test "headings alone aren't a table" {
  expect read_pasted(each("", "State,2025", "State\nColima")) fails Problem.size
}

test "a table that's opened and saved is unchanged" (cell: Number?) {
  expect from_saved(rents(jalisco: cell)).read("Rents", "Housing survey") == rents(jalisco: cell)
}
