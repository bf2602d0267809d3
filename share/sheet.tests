// Each row is a state, with its rents in 2025 and 2026.
pub fn rents_of(rows: [(Name, Number?, Number?)]) -> Sheet {
  Sheet {
    title: "Rents",
    source: "Housing survey",
    row_heading: "State",
    columns: ["2025", "2026"],
    rows: rows.map(((name, earlier, later)) => Row { name, cells: [earlier, later] }),
  }
}

// Rents rise by 10% in Jalisco, 12.5% in Yucatán and 5% in Nuevo León, where they're highest. They
// add up to 38,000 and 41,000.
pub fn rents(jalisco: Number? = 11_000, yucatan: Number? = 9_000) -> Sheet {
  rents_of([
    ("Jalisco", 10_000, jalisco),
    ("Yucatán", 8_000, yucatan),
    ("Nuevo León", 20_000, 21_000),
  ])
}

// Both rents were 100 in 2025.
pub fn rents_at(jalisco: Number, colima: Number) -> Sheet {
  Sheet { ..rents_of([("Jalisco", 100, jalisco), ("Colima", 100, colima)]), source: "INEGI" }
}

// A table of one column. `summaries` names the rows that aren't ordinary.
pub fn homes_of(rows: [(Name, Number?)], summaries: [Str] = [], column: Name = "2026 p/") -> Sheet {
  Sheet {
    title: "Homes",
    source: "INEGI",
    row_heading: "Estado",
    columns: [column],
    rows: rows.map(((name, cell)) => Row { name, cells: [cell], is_summary: summaries.has(name) }),
  }
}

pub const three_states: List<(Name, Number?)> = [
  ("Jalisco", 100), ("Coahuila", 120), ("Sonora", 30),
]

// The three states, in which Coahuila leads and the total is 250.
pub fn homes(jalisco: Number = 100, sonora: Number? = 30) -> Sheet {
  homes_of([("Jalisco", jalisco), ("Coahuila", 120), ("Sonora", sonora)])
}

pub fn with_summary(numbers: Sheet, name: Name, cells: List<Number?>) -> Sheet {
  var extended = numbers
  extended.rows.insert(0, Row { name, cells, is_summary: true })
  extended
}

test "a name is found whatever its capitals and accents, but not by a part of it" {
  expect rents().find_row(each("Yucatán", "YUCATAN", " yucatan ")) == 1
  expect rents().find_row("León") is none
  expect rents().find_column("2026") == 1
}

test "names that differ only in their accents are repeats" {
  expect rents().repeated_name() is none
  expect rents_of([("México", 1, 2), ("mexico", 3, 4)]).repeated_name() == "mexico"
  expect Sheet { ..rents(), columns: ["Año", "año"] }.repeated_name() == "año"
}
