import test_tabs { open_tab }
import server/scenarios { TestClient, anonymous, checkpoint }
import ./account { mailed_code, signed_in }
import ./helpers { refusal }
import ./main { play }
import ./people
import ./reset
import ./roles { Role }

// Returns someone whom the admin has invited, and their account's id.
pub fn invited(name: Str, role: Role = :customer) -> (TestClient, Text) {
  (admin, since) = (signed_in("admin"), checkpoint())
  admin.send(Server.people.invite(name, "{name}@example.com", role))
  anonymous().send(Server.reset.set_password(mailed_code(name, since), "a-password"))
  (signed_in(name), id_of(admin, name))
}

pub fn id_of(staff: TestClient, name: Str) -> Text {
  everyone = staff.send(Server.people.list())
  copy (everyone.first_where(it => it.email == "{name}@example.com") else panic("not listed")).id
}

test "an admin invites someone as a clerk, demotes them, and disables them"
    with scenarios, test_tabs {
  play(() => {
    (office, since) = (signed_in("admin").open_tab("/account"), checkpoint())
    office.click("People")
    office.type("Their name", "ann")
    office.type("Their email", "ann@example.com")
    office.type("Their role", "Clerk")
    office.click("Invite")
    anonymous().send(Server.reset.set_password(mailed_code("ann", since), "a-password"))

    ann = signed_in("ann")
    expect ann.send(Server.people.list()).size == 2
    office.click("Change ann@example.com")
    office.click("Make customer")
    expect ann.send(Server.people.list()) fails e and e.kind is :forbidden
    office.click("Change ann@example.com")
    office.click("Disable")
    expect ann.send(Server.people.list()) fails e and e.kind is :signed_out
  })
}

test "staff can't give a role, or change their equals or an admin" with scenarios {
  play(() => {
    ((ann, _), _) = (invited("ann", :clerk), invited("bo", :clerk))
    inviting = Server.people.invite("cy", "cy@example.com", :clerk)
    expect ann.send(inviting) fails e and e.kind is :forbidden
    for person in ann.send(Server.people.list()) {
      expect ann.send(Server.people.set_disabled(person.id, true)) fails e and e.kind is :forbidden
    }
  })
}

test "an admin can disable another, even the first, but not themselves" with scenarios {
  play(() => {
    ((ann, ann_id), first) = (invited("ann", :admin), signed_in("admin"))
    ann.send(Server.people.set_disabled(id_of(ann, "admin"), true))
    expect first.send(Server.people.list()) fails e and e.kind is :signed_out
    expect ann.send(Server.people.set_disabled(ann_id, true)) fails e and e.kind is :forbidden
  })
}

test "a clerk can't let back in a shop worker whom an admin disabled" with scenarios {
  play(() => {
    ((clerk, _), (_, sam)) = (invited("cleo", :clerk), invited("sam", :shop))
    signed_in("admin").send(Server.people.set_disabled(sam, true))
    expect clerk.send(Server.people.set_disabled(sam, false)) fails e and e.kind is :forbidden
    expect anonymous().send(Server.account.sign_in("sam@example.com", "a-password")) fails _
  })
}

test "a clerk's refused invitation leaves the admin's link working, and she has no menu for the shop"
    with scenarios, test_tabs {
  play(() => {
    (clerk, _, since) = (invited("cleo", :clerk).0, invited("ann"), checkpoint())
    signed_in("admin").send(Server.people.invite("sue", "sue@example.com", :shop))
    code = mailed_code("sue", since)
    expect refusal(clerk, Server.people.invite("sue", "sue@example.com", :customer))
      == "Only an admin can do that to someone who isn't a customer."
    anonymous().send(Server.reset.set_password(code, "a-password"))
    expect signed_in("sue").send(Server.account.me()).role is :shop

    tab = clerk.open_tab("/people")
    expect tab.is_visible("Change ann@example.com") and not tab.is_visible("Change sue@example.com")
  })
}

// ## Who may do what to whom

// Each starts from the only state that it applies to.
type Change = disable | enable | withdraw | invite_again | invite_again_with_capitals

test "a clerk manages only customers, an admin anyone, and each is offered just that"
    with scenarios {
  set_time_limit(2m)
  (manager, role, change) = (each(Role.clerk, :admin), each(Role.all), each(Change.all))
  is_allowed = manager is :admin or role is :customer
  play(() => {
    (admin, staff) = (signed_in("admin"), invited("cleo", manager).0)
    if change is :disable | :enable {
      _ = invited("sue", role)
    } else {
      admin.send(Server.people.invite("sue", "sue@example.com", role))
    }

    id = id_of(admin, "sue")
    if change is :enable { admin.send(Server.people.set_disabled(id, true)) }
    before = staff.send(Server.people.list())
    status = staff.post_call(match change {
      :disable | :enable => Server.people.set_disabled(id, change is :disable)
      :withdraw => Server.people.withdraw(id)
      :invite_again => Server.people.invite("Susan", "sue@example.com", :customer)
      :invite_again_with_capitals => Server.people.invite("Susan", "Sue@Example.com", :customer)
    }).status()

    expect status == if is_allowed { 200 } else { 403 }
    expect (staff.send(Server.people.list()) != before) == is_allowed
    expect before.first_where(it => it.id == id)?.may_change == is_allowed
  })
}
