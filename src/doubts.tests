// The shop finds a fault in a meter that's at a home, or back from one.
import calls { ExportCall, Seen }
import server/scenarios { TestClient }
import ./helpers {
  Office, ann_has_a_meter, anns_case, crediting, file, listing, receiving, staff_on,
}
import ./main { play }
import ./desk
import ./workshop

with scenarios

fn taking_out(shop: TestClient, fault: Str) -> ExportCall<()> {
  Server.workshop.withdraw(Seen.of(listing(shop, "CM-101")), fault)
}

test "a meter that's taken out of service at the home is on the desk, and settles nothing" {
  play(() => {
    _ = ann_has_a_meter()
    march = staff_on("03-22")
    march.shop.send(taking_out(march.shop, "Reads 20% high"))
    listed = march.clerk.send(Server.desk.problems())

    Office { clerk, shop } = staff_on("04-13")
    shop.send(receiving(shop, anns_case, "04-13"))
    expect clerk.send(crediting(clerk, anns_case)) fails e and e.kind is :invalid
    expect file(clerk, anns_case).on_hold == 50
    expect listed.map(it => it.holder) == ["ann"]
  })
}
