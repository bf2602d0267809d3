import test_tabs { css }
import server/scenarios { anonymous }
import ../share/sheet { rents, rents_of }
import ./account { joined }
import ./main { play }
import ./people { invited }

with scenarios

test "a table is listed for the newsroom, and for nobody else" with test_tabs {
  play(() => {
    (ana, _) = invited("ana", :reporter)
    _ = ana.send(Server.tables.add(rents()))
    expect ana.open_tab("/tables").texts(css("tbody a")) == ["Rents"]
    expect joined("rita").send(Server.tables.list()) fails e and e.kind is :forbidden
    expect anonymous().send(Server.tables.list()) fails e and e.kind is :signed_out
  })
}

test "two rows can't share a name" {
  play(() => {
    twins = rents_of([("México", 1, 2), ("Mexico", 3, 4)])
    expect invited("ana", :reporter).0.send(Server.tables.add(twins)) fails e
      and e.message.starts_with("“Mexico” is there twice.")
  })
}
