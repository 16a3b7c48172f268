import test_tabs { css }
import server/scenarios { anonymous }
import ./account { joined, signed_in }
import ./main { play }

test "an operator adds a building, but not two of one name" with scenarios, test_tabs {
  play(() => {
    operator = signed_in("admin")
    _ = operator.send(Server.buildings.add("Library"))
    expect operator.send(Server.buildings.add("LIBRARY")) fails e
      and e.message == "Another building has that name."
    expect operator.open_tab("/").texts(css("td")) == ["Library"]
  })
}

test "someone with no building can't see or add any" with scenarios {
  play(() => {
    stranger = joined("mal")
    expect stranger.send(Server.buildings.list()) fails e and e.kind is :forbidden
    expect stranger.send(Server.buildings.add("Shed")) fails e and e.kind is :forbidden
    expect anonymous().send(Server.buildings.list()) fails e and e.kind is :signed_out
  })
}
