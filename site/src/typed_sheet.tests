import ../../share/sheet { homes_of, rents, rents_of, three_states }

fn read_pasted(text: Str) -> Sheet { from_pasted(text).read("Rents", "Housing survey") }

test "cells from a spreadsheet, or CSV, become a table" {
  text = each("State\t2025\t2026\r\nColima\t1,200\t\r\n", "State,2025,2026\n\nColima,\"1,200\",ND")
  expect read_pasted(text) == rents_of([("Colima", 1_200, none)])
}

test "a row with too many cells or too few is refused, since its numbers may have slid" {
  expect read_pasted("State,2025,2026\nColima,{each("1,200,5", "5")}") fails Problem.uneven(
    "Colima"
  )
}

test "headings alone aren't a table" {
  expect read_pasted(each("", "State,2025", "State\nColima")) fails Problem.size
}

test "a table that's opened and saved is unchanged" (cell: Number?) {
  expect from_saved(rents(jalisco: cell)).read("Rents", "Housing survey") == rents(jalisco: cell)
}

test "a new row starts out as a summary just if it has one of the usual names" {
  usual = each("Nacional", " TOTAL ", "Total Nacional", "Estados Unidos Mexicanos")
  expect from_pasted("Estado,2026\n{usual},3\nTotal norte,2\nMéxico,1").summaries()
    == [true, false, false]
}

test "the summaries that a paste keeps stay summaries, whether they were saved or just chosen" {
  var typed = from_saved(homes_of([("Norte", 1), ("Nacional", 2), ("Sur", 3)], ["Norte"]))
  typed.set_summary(2, true)
  typed.replace_grid(from_pasted("Estado,2026\nNacional,2\nColima,4\nSUR,3\nNORTE,1"))
  expect typed.summaries() == [false, false, true, true]
}

test "a paired row stays a summary or ordinary, whatever its new name, until the person changes it" {
  var typed = from_saved(homes_of([("País", 1), ("Otros", 2)], ["País"]))
  typed.replace_grid(from_pasted("Estado,2026 p/\nRepública,1\nTotal,2"))
  expect typed.pairings().is_empty() and typed.summaries() == [false, true]
  typed.pair(:row, "País", "República")
  typed.pair(:row, "Otros", "Total")
  is_summary = each(true, false)
  typed.set_summary(0, is_summary)
  expect typed.summaries()[0] == is_summary
}

fn with_retyped_summary(name: Str) -> TypedSheet {
  var typed = from_saved(homes_of([("Norte", 1), ("Colima", 2)], ["Norte"]))
  typed.change_rows([TypedRow { id: 0, name, cells: ["1"] }])
  typed
}

test "a retyped summary can still be made a summary or ordinary" {
  var typed = with_retyped_summary(each("País", "", "Colima"))
  is_summary = each(true, false)
  typed.set_summary(0, is_summary)
  expect typed.summaries()[0] == is_summary
}

test "a retyped summary follows its new name through a paste, unless that was another row's" {
  (name, is_its_own) = each(("País", true), ("Colima", false))
  var typed = with_retyped_summary(name)
  match each(0..3) {
    0 => typed.change_rows([
      TypedRow { id: 0, name: "Sur", cells: ["1"] },
      TypedRow { id: 1, name, cells: ["3"] },
    ])
    way => {
      if way == 1 { typed.remove_rows([0]) }
      typed.replace_grid(from_pasted("Estado,2026\nSur,1\n{name},3"))
    }
  }

  expect typed.summaries() == [false, is_its_own]
}

test "a person's choice for a name beats the saved table, which beats the usual names" {
  var typed = from_saved(homes_of([("Total", 1), ("Norte", 2), ("Sur", 3)], ["Norte"]))
  expect typed.summaries() == [false, true, false]
  typed.set_summary(0, true)
  typed.set_summary(1, false)
  expect typed.summaries() == [true, false, false]

  // A paired name takes the old one's choice, and not what was saved for it.
  typed.replace_grid(from_pasted("Estado,2026 p/\nTodos,1\nNacional,2\nSur,3"))
  typed.pair(:row, "Total", "Todos")
  typed.pair(:row, "Norte", "Nacional")
  expect typed.summaries() == [true, false, false]
}

test "a pairing lapses if its old name comes back, or its new one goes" {
  var typed = from_saved(homes_of([("Coah.", 1)]))
  typed.replace_grid(from_pasted("Estado,2026 p/\nCoahuila,1"))
  typed.pair(:row, "Coah.", "Coahuila")
  typed.replace_grid(from_pasted("Estado,2026 p/\n{each("Coahuila,1\nCoah.,1", "Colima,1")}"))
  expect typed.pairings().is_empty()
}

// ## Any retyping

// How the last row came to be a summary.
type Origin = saved | usual_name | ticked | paired

fn with_summary_from(origin: Origin) -> TypedSheet {
  had: List<(Name, Number?)> = if origin is :saved | :paired { [("Norte", 150)] } else { [] }
  var typed = from_saved(homes_of(three_states + had, ["Norte"]))
  if origin is :saved { return typed }

  name = if origin is :usual_name { "Nacional" } else { "Región" }
  typed.replace_grid(from_pasted("Estado,2026 p/\nJalisco,1\nCoahuila,2\nSonora,3\n{name},6"))
  if origin is :paired { typed.pair(:row, "Norte", "Región") }
  if origin is :ticked { typed.set_summary(3, true) }
  typed
}

type Spot = Size where it < 4

// `suits_a_summary` is for a name that a summary usually has, or that one has had here.
table NewName | text: Str | suits_a_summary: Bool {
  blank       | ""        | false
  fresh       | "Colima"  | false
  taken       | "Jalisco" | false
  usual       | "Total"   | true
  saved       | "Norte"   | true
}

// In a colleague's revision, each of my last row's names is missing, or is an ordinary row's.
type Step = retype(Spot, NewName) | clear_every_name | keep_mine(has_my_names: Bool)

fn take_step(edit typed: TypedSheet, step: Step) {
  rows = typed.rows.map(it => TypedRow { id: it.id, name: "", cells: it.cells })
  match step {
    :retype(row, name) => typed.change_rows([TypedRow { ..rows[row], name: name.text }])
    :clear_every_name => typed.change_rows(rows)
    :keep_mine(has_my_names) => {
      names: List<Name> = if has_my_names { ["Norte", "Nacional", "Región", "Total"] } else { [] }
      typed.rebase(homes_of(three_states + names.map(name => (name, some(Number(1))))))
    }
  }
}

test "no retyping, and no keeping of my numbers, turns a summary into an ordinary row" (
  origin: Origin,
  steps: List<Step>,
) {
  var typed = with_summary_from(origin)
  var expected: List<Bool> = [false, false, false, true], may_gain = [false; 4]
  for step in steps {
    take_step(edit typed, step)
    if step is :retype(row, name) { may_gain[row] = name.suits_a_summary }
    shown = typed.summaries()
    for row in 0..4 {
      expected[row] = expected[row] or (may_gain[row] and shown[row])
    }

    expect shown == expected
  }
}
