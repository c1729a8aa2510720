import server/scenarios
import ./account { joined }
import ./main { play }
import ./people { invited }

test "the catalog starts empty, and is only for the office" with scenarios {
  play(() => {
    expect invited("sam", :shop).0.send(Server.catalog.list()).is_empty()
    expect joined("ann").send(Server.catalog.list()) fails e and e.kind is :forbidden
  })
}
