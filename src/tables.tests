import tasks
import test_tabs { BrowserTab, css }
import server/scenarios { anonymous }
import ../share/sheet { Number, rents, rents_of }
import ./account { joined }
import ./main { play }
import ./people { invited }

with scenarios

test "a table is listed for the newsroom, and for nobody else" with test_tabs {
  play(() => {
    (ana, _) = invited("ana", :reporter)
    _ = ana.send(Server.tables.add(rents()))
    expect ana.open_tab("/tables").texts(css("tbody a")) == ["Rents"]
    expect joined("rita").send(Server.tables.list()) fails e and e.kind is :forbidden
    expect anonymous().send(Server.tables.list()) fails e and e.kind is :signed_out
  })
}

test "two rows can't share a name" {
  play(() => {
    twins = rents_of([("México", 1, 2), ("Mexico", 3, 4)])
    expect invited("ana", :reporter).0.send(Server.tables.add(twins)) fails e
      and e.message.starts_with("“Mexico” is there twice.")
  })
}

test "a revision shows what it changed, and the earlier numbers are kept" with test_tabs {
  play(() => {
    (ana, _) = invited("ana", :reporter)
    id = ana.send(Server.tables.add(rents()))
    revised = rents_of([("Yucatán", none, 9_000), ("Jalisco", 10_000, 11_250.5), ("Colima", 0, 1)])
    ana.send(Server.tables.revise(id, 1, revised))

    tab = ana.open_tab("/tables/{id}")
    expect rows_shown(tab)
      == ["Yucatán 8,000 missing 9,000", "Jalisco 10,000 11,000 11,250.5", "Colima new 0 1"]
    expect tab.texts(css("td del")) == ["8,000", "11,000"]
    expect tab.is_visible("Removed in this revision: Nuevo León")

    tab.click("Revision 1")
    expect rows_shown(tab)
      == ["Jalisco 10,000 11,000", "Yucatán 8,000 9,000", "Nuevo León 20,000 21,000"]
  })
}

fn rows_shown(tab: BrowserTab) -> List<Text> {
  tab.texts(css("tbody tr")).filter(row => not row.is_empty())
}

test "of three people who revise a table at once, just one is saved" {
  play(() => {
    reporters = ["ana", "beto", "caro"].map(name => invited(name, :reporter).0)
    id = reporters[0].send(Server.tables.add(rents()))
    replies = simulate(only: [], () => tasks.map_index(3, at => {
      reporters[at].post_call(Server.tables.revise(id, 1, rents(jalisco: Number(at))))
    }))

    expect replies.count(reply => reply.status() == 200) == 1
    expect reporters[0].send(Server.tables.get(id)).number == 2
  })
}
