// An account passes from one customer to the next, and its cases don't.
import calls { Edit }
import server/scenarios
import ./account { joined }
import ./helpers { Office, ann_has_a_meter, anns_case, crediting, home_of, receiving, staff_on }
import ./main { play }
import ./cases
import ./households

with scenarios

// Ann's meter has come back, and her case has been closed.
fn anns_case_is_closed() -> Office {
  _ = ann_has_a_meter()
  Office { clerk, shop } = staff_on("04-13")
  shop.send(receiving(shop, anns_case, "04-13"))
  clerk.send(crediting(clerk, anns_case))
  Office { clerk, shop }
}

test "putting Bo's email on Ann's account doesn't show him her complaint" {
  play(() => {
    (clerk, bo) = (anns_case_is_closed().clerk, joined("bo"))
    _ = clerk.post_call(Server.households.update("100001", Edit.of(home_of("ann"), home_of("bo"))))
    expect bo.send(Server.cases.one(anns_case)) fails e and e.kind is :not_found
  })
}
