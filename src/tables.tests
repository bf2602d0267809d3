import tasks
import test_tabs { BrowserTab, css, in_row, role, wait }
import server/scenarios { anonymous }
import ../share/pairings { column_pairing, row_pairing }
import ../share/sheet { homes_of, Number, rents, rents_of, Row, with_summary }
import ./account { joined }
import ./cast { with_draft, with_published }
import ./example
import ./grid { cell, open_cell, paste_table, retype, showing }
import ./main { play }
import ./people { invited }
import ./stories

with scenarios

test "a table is listed for the newsroom, and for nobody else" with test_tabs {
  play(() => {
    (ana, _) = invited("ana", :reporter)
    _ = ana.send(Server.tables.add(rents()))
    expect ana.open_tab("/tables").texts(css("tbody a")) == ["Rents"]
    expect joined("rita").send(Server.tables.list()) fails e and e.kind is :forbidden
    expect anonymous().send(Server.tables.list()) fails e and e.kind is :signed_out
  })
}

test "two rows can't share a name" {
  play(() => {
    twins = rents_of([("México", 1, 2), ("Mexico", 3, 4)])
    expect invited("ana", :reporter).0.send(Server.tables.add(twins)) fails e
      and e.message.starts_with("“Mexico” is there twice.")
  })
}

test "a revision shows what it changed, and the earlier numbers are kept" with test_tabs {
  play(() => {
    (ana, _) = invited("ana", :reporter)
    id = ana.send(Server.tables.add(rents()))
    revised = rents_of([("Yucatán", none, 9_000), ("Jalisco", 10_000, 11_250.5), ("Colima", 0, 1)])
    ana.send(Server.tables.revise(id, 1, revised))

    tab = ana.open_tab("/tables/{id}")
    expect rows_shown(tab)
      == ["Yucatán 8,000 missing 9,000", "Jalisco 10,000 11,000 11,250.5", "Colima new 0 1"]
    expect tab.texts(css("td del")) == ["8,000", "11,000"]
    expect tab.is_visible("Removed in this revision: Nuevo León")

    tab.click("Revision 1")
    expect rows_shown(tab)
      == ["Jalisco 10,000 11,000", "Yucatán 8,000 9,000", "Nuevo León 20,000 21,000"]
  })
}

test "a revision shows its pairings and summaries, and compares paired cells" with test_tabs {
  play(() => {
    (ana, _) = invited("ana", :reporter)
    id = ana.send(
      Server.tables.add(with_summary(rents_of([("Yuc.", 1, 2), ("Colima", 3, 4)]), "Sur", [5, 6]))
    )
    var revised = with_summary(rents_of([("Yucatán", 1, 7), ("Sur", 5, 8)]), "Total", [6, 15])
    revised.columns[1] = "2026 r/"
    paired: List<Pairing> = [column_pairing("2026", "2026 r/"), row_pairing("Yuc.", "Yucatán")]
    ana.send(Server.tables.revise(id, 1, revised, paired))
    ana.send(Server.tables.revise(id, 2, rents()))

    tab = ana.open_tab("/tables/{id}?revision=2")
    expect tab.texts(css(".table-changes li")) == [
      "The column “2026” was renamed “2026 r/”.",
      "The row “Yuc.” was renamed “Yucatán”.",
      "“Total” was marked as a summary.",
      "“Sur” is no longer marked as a summary.",
    ]
    expect rows_shown(tab) == ["Total summary new 6 15", "Yucatán 1 2 7", "Sur 5 6 8"]
    expect tab.is_visible("Removed in this revision: Colima")
    tab.click("Revision 1")
    expect rows_shown(tab) == ["Sur summary 5 6", "Yuc. 1 2", "Colima 3 4"]
  })
}

fn rows_shown(tab: BrowserTab) -> List<Text> {
  tab.texts(css("tbody tr")).filter(row => not row.is_empty())
}

test "of three people who revise a table at once, just one is saved" {
  play(() => {
    reporters = ["ana", "beto", "caro"].map(name => invited(name, :reporter).0)
    id = reporters[0].send(Server.tables.add(rents()))
    replies = simulate(only: [], () => tasks.map_index(3, at => {
      reporters[at].post_call(Server.tables.revise(id, 1, rents(jalisco: Number(at))))
    }))

    expect replies.count(reply => reply.status() == 200) == 1
    expect reporters[0].send(Server.tables.get(id)).number == 2
  })
}

test "of two people who save one release with different pairings, the second is told" {
  play(() => {
    reporters = ["ana", "beto"].map(name => invited(name, :reporter).0)
    id = reporters[0].send(Server.tables.add(rents()))
    choices: List<List<Pairing>> = [[], [row_pairing("Yucatán", "Sur")]]
    replies = simulate(only: [], () => tasks.map_index(2, at => {
      reporters[at].post_call(Server.tables.revise(id, 1, rents_of([("Sur", 1, 2)]), choices[at]))
    }))

    saved = reporters[0].send(Server.tables.get(id)).pairings
    expect replies.map(reply => reply.status() == 200) == choices.map(choice => choice == saved)
  })
}

// ## Through the editor

test "a reporter pastes a table, is told of a bad cell, and mends it" with test_tabs {
  play(() => {
    tab = invited("ana", :reporter).0.open_tab("/tables")
    expect tab.is_visible("There are no tables yet.")
    tab.click("New table")
    tab.type("Title", "Rents")
    tab.type("Source", "Housing survey")
    paste_table(tab, "State\t2026\nColima\t12,4\nSonora\tND")
    tab.click("Save the table")
    expect tab.has_text(css("form"), "“12,4” (Colima, 2026) isn’t a number")

    retype(tab, showing("12,4"), "12.4")
    tab.click("Save the table")
    expect tab.is_visible("Revision 1") and rows_shown(tab) == ["Colima 12.4", "Sonora missing"]
  })
}

test "rows and columns are removed and added" with test_tabs {
  play(() => {
    (ana, _) = invited("ana", :reporter)
    tab = ana.open_tab("/tables/{ana.send(Server.tables.add(rents()))}/revise")
    tab.click("Remove column 1")
    tab.click("Add a column")
    tab.type("Column 2", "2027")
    tab.click(in_row("Yucatán", role(:checkbox)))
    tab.click("Remove the ticked rows")
    tab.click("Add a row")
    tab.click("Save the table")
    expect rows_shown(tab) == ["Jalisco 11,000 missing", "Nuevo León 21,000 missing"]
    expect tab.is_visible("Removed in this revision: 2025 and Yucatán")
  })
}

// Opens the cell that shows `shown`, selects its text, and pastes.
fn paste_over(tab: BrowserTab, shown: Str, pasted: Str) {
  tab.double_click(showing(shown))
  tab.press("control+a")
  tab.paste(open_cell, pasted)
}

test "a column that's pasted into an open cell goes in three rows, and one line is one number"
    with test_tabs {
  (pasted, jalisco) = each(("110\n120\n300", "110"), ("110 120 300", "110,120,300"))

  play(() => {
    (ana, _) = invited("ana", :reporter)
    id = ana.send(Server.tables.add(homes_of([
      ("Jalisco", 100), ("Coahuila", 120), ("Sonora", 300),
    ])))
    tab = ana.open_tab("/tables/{id}/revise")
    paste_over(tab, "100", pasted)
    tab.click("Save the table")
    expect rows_shown(tab) == ["Jalisco 100 {jalisco}", "Coahuila 120", "Sonora 300"]
  })
}

test "any block of cells is pasted the same way, whether or not the cell is open" with test_tabs {
  set_time_limit(2m)
  (shown, block) = each(
    ("10,000", "110\r\n120\r\n"),
    ("10,000", "110\r120"),
    ("10,000", "110\t120"),
    ("10,000", "\n110\n120"),
    ("8,000", "1\t2\t3\n400\t500\t600\n700\t800\t900"),
    ("Jalisco", "Colima\nSonora"),
  )

  play(() => {
    (ana, _) = invited("ana", :reporter)
    path = "/tables/{ana.send(Server.tables.add(rents()))}/revise"
    closed = ana.open_tab(path)
    closed.click(showing(shown))
    closed.paste(css("[role=grid]"), block)

    opened = ana.open_tab(path)
    paste_over(opened, shown, block)
    expect opened.count(open_cell) == 0 and rows_shown(opened) == rows_shown(closed)
  })
}

test "one cell that's pasted into an open one goes in at the caret" with test_tabs {
  pasted = each("5", "5\n", "5\r\n")
  play(() => {
    (ana, _) = invited("ana", :reporter)
    tab = ana.open_tab("/tables/{ana.send(Server.tables.add(homes_of([("Jalisco", 10)])))}/revise")
    tab.double_click(showing("10"))
    tab.press("end")
    tab.paste(open_cell, pasted)
    tab.click("Save the table")
    expect rows_shown(tab) == ["Jalisco 10 105"]
  })
}

test "the example fits a window of 1,280 pixels, with or without a summary" with test_tabs {
  summary = each("", "Nacional", "TOTAL NACIONAL", "Estados Unidos Mexicanos")
  play(() => {
    (ana, _) = invited("ana", :reporter)
    file = ana.send(Server.stories.get(ana.send(Server.example.load())))
    if summary != "" {
      revised = with_summary(file.sheet, sheet.Name(summary), [1_866_800, 11_900, 13_050])
      ana.send(Server.tables.revise(file.table_id, 1, revised))
    }

    tab = ana.open_tab("/tables/{file.table_id}/revise")
    tab.resize(1_280, 800)
    expect not tab.overflows_horizontally(css(".sheet-grid"))
    for column in 2..=5 {
      expect not tab.overflows_horizontally(css("tr[aria-rowindex='2'] > :nth-child({column})"))
    }
  })
}

test "a grid that's out of date saves nothing until the person chooses" with test_tabs {
  play(() => {
    (ana, beto) = (invited("ana", :reporter).0, invited("beto", :reporter).0)
    id = ana.send(Server.tables.add(rents()))
    tab = ana.open_tab("/tables/{id}/revise")
    retype(tab, showing("11,000"), "11001")
    tab.type("Source", "Ana's release")
    beto.send(Server.tables.revise(id, 1, rents(yucatan: 9_001)))
    wait(2s)
    tab.click("Save the table")
    expect tab.has_text(css("form"), "Someone else revised this table")

    tab.click("Start again from theirs")
    retype(tab, showing("11,000"), "11001")
    tab.click("Save the table")
    expect ana.send(Server.tables.get(id)).sheet == rents(11_001, 9_001)
  })
}

test "choosing between two revisions takes the whole of one" with test_tabs {
  play(() => {
    (team, keeps_mine) = (with_draft(), each(true, false))
    mine = Sheet {
      title: "A",
      source: "B",
      row_heading: "C",
      columns: ["D", "2026"],
      rows: rents(jalisco: 1).rows,
    }

    theirs = Sheet {
      title: "E",
      source: "F",
      row_heading: "G",
      columns: ["2025", "H"],
      rows: rents(yucatan: 2).rows,
    }

    tab = team.elena.open_tab("/tables/{team.table_id}/revise")
    tab.type("Title", mine.title)
    tab.type("Source", mine.source)
    tab.type("Heading for the rows", mine.row_heading)
    tab.type("Column 1", mine.columns[0])
    retype(tab, showing("11,000"), "1")
    team.revise(theirs)
    wait(2s)
    tab.click(if keeps_mine { "Keep my numbers" } else { "Start again from theirs" })
    tab.click("Save the table")
    expect team.file().sheet == if keeps_mine { mine } else { theirs }
  })
}

test "a reporter sees what new numbers would do to a story, before saving them" with test_tabs {
  play(() => {
    team = with_published()
    tab = team.revise_tab()
    expect tab.texts(css(".tally span")) == ["3 unchanged"]
    retype(tab, showing("11,000"), "11,100")
    expect tab.texts(css(".tally span")) == ["1 changed figure", "2 harmless movements"]
    expect team.file().revision == 1

    tab.click("Save the table")
    expect tab.is_visible("Revision 2") and tab.is_visible("1 changed figure")
  })
}

test "whoever added a table can delete it, unless a story uses it" with test_tabs {
  play(() => {
    (team, beto) = (with_draft(), invited("beto", :reporter).0)
    spare = team.ana.send(Server.tables.add(rents()))
    expect beto.send(Server.tables.delete(spare, Seen.of(1))) fails e and e.kind is :forbidden
    expect team.elena.send(Server.tables.delete(team.table_id, Seen.of(1))) fails e
      and e.message.starts_with("A story uses")

    tab = team.ana.open_tab("/tables/{spare}")
    tab.click("Delete the table")
    tab.click("Delete")
    expect tab.address() == "/tables" and tab.count(css("tbody a")) == 1
  })
}

test "a reporter types a table, and the cell that's still open is saved too" with test_tabs {
  play(() => {
    tab = invited("ana", :reporter).0.open_tab("/tables/new")
    for field in ["Title", "Source", "Heading for the rows", "Column 1", "Column 2"] {
      tab.type(field, field)
    }

    tab.click(cell(0))
    for key in ["x", "tab", "0", "tab", "7", "5"] { tab.press(key) }

    tab.click("Save the table")
    expect rows_shown(tab) == ["x 0 75"]
  })
}

test "the longest table is counted and shown in full" with test_tabs {
  play(() => {
    (ana, _) = invited("ana", :reporter)
    id = ana.send(Server.tables.add(rents()))
    rows = List.filled_by(200, at => Row { name: "Town {at}", cells: [Number(at), none] })
    ana.send(Server.tables.revise(id, 1, Sheet { ..rents(), rows }))

    tab = ana.open_tab("/tables")
    expect rows_shown(tab)[0].starts_with("Rents Housing survey 200 2 Mar 1, 2027")
    tab.click("Rents")
    expect rows_shown(tab).size == 200 and rows_shown(tab)[199] == "Town 199 new 199 missing"
  })
}
