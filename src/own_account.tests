// Ann works in the billing office, and disputes her own bill.
import calls { Edit }
import test_tabs { css }
import server/scenarios
import ../share/days { span }
import ./account { joined, signed_in }
import ./fixtures {
  ann_has_a_meter, anns_case, anns_meter_is_back, book_for, booking, small_office,
}
import ./helpers { crediting, entering, file, home_of, lending, refusal, request_for }
import ./households { Details }
import ./main { play }
import ./offers { Swap }
import ./people { id_of, invited }
import ./requests
import ./roles { Role }
import ./sample

with scenarios

const not_hers = "Account 100001 has your email on file, so another clerk has to do this."

test "a clerk or an admin can't credit their own bill, and another clerk can" {
  play(() => {
    clerk = anns_meter_is_back().clerk
    ann = invited("ann", each(Role.clerk, :admin)).0
    expect refusal(ann, crediting(ann, anns_case)) == not_hers
    expect file(ann, anns_case).on_hold == 50
    clerk.send(crediting(clerk, anns_case))
  })
}

test "she can enter a reading, but not run her loan on or take her email off the account" {
  play(() => {
    (clerk, ann) = (ann_has_a_meter().clerk, invited("ann", each(Role.clerk, :admin)).0)
    ann.send(entering(anns_case, "03-05", 4000, 10))
    running_on = lending(ann, anns_case, "CM-101", span("03-05", "05-12"))
    expect refusal(ann, running_on) == not_hers
    clerk.send(running_on)

    change = Edit.of(home_of("ann"), Details { ..home_of("ann"), email: none })
    unlinking = Server.households.update("100001", change, :same_customer)
    expect refusal(ann, unlinking) == not_hers
    expect clerk.send(unlinking).email is none
  })
}

test "she can't swap her own meter by booking another home, even if she signs in with capitals" {
  play(() => {
    clerk = small_office().clerk
    before = file(clerk, book_for(clerk, "100001", "CM-101", 0))
    bos = clerk.send(Server.requests.open("100002", request_for(0)))
    (ann, admin) = (joined("Ann"), signed_in("admin"))
    admin.send(Server.people.set_role(id_of(admin, "Ann"), :clerk))
    swapping =
      booking(ann, bos, "CM-101", 0, Swap { case_id: anns_case, holder: "ann", to: "CM-102" })
    expect refusal(ann, swapping) == not_hers and file(clerk, anns_case) == before
    ann.send(booking(ann, bos, "CM-102", 0))
  })
}

test "her own screens have a customer's buttons, and say why" with test_tabs {
  play(() => {
    _ = anns_meter_is_back()
    tab = invited("ann", :clerk).0.open_tab("/cases/{anns_case}")
    expect tab.has_text(css(".alert"), "another clerk has to")
    expect tab.texts(css("main button, main .button")) == ["Withdraw", "Add reading"]
    tab.visit("/accounts/100001")
    expect tab.has_text(css(".alert"), "another clerk has to")
      and not tab.is_visible("Edit account")
    tab.visit("/cases/{anns_case}/book")
    tab.click("Book CM-102")
    expect tab.is_visible(not_hers)
  })
}

test "an admin can load the sample, even if one of its invented homes has their email" {
  play(() => invited("grace", :admin).0.send(Server.sample.load()))
}
