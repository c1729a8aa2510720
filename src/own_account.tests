// Ann works in the billing office, and disputes her own bill.
import server/scenarios
import ./helpers {
  Office, ann_has_a_meter, anns_case, crediting, file, receiving, refusal, staff_on,
}
import ./main { play }
import ./people { invited }
import ./roles { Role }

with scenarios

const not_hers = "That account has your email on file, so another clerk has to do this."

test "a clerk or an admin can't credit their own bill, and another clerk can" {
  play(() => {
    _ = ann_has_a_meter()
    Office { clerk, shop } = staff_on("04-13")
    shop.send(receiving(shop, anns_case, "04-13"))
    ann = invited("ann", each(Role.clerk, :admin)).0
    expect refusal(ann, crediting(ann, anns_case)) == not_hers
    expect file(ann, anns_case).on_hold == 50
    clerk.send(crediting(clerk, anns_case))
  })
}
