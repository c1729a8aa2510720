import test_tabs { css }
import server/scenarios
import ../share/days { on }
import ./account { joined, signed_in }
import ./fixtures { small_office }
import ./helpers { home_of, refusal }
import ./main { play }
import ./overviews
import ./people { invited }
import ./rounds

with scenarios

test "an account is the customer's whose email is on it, for as long as it is" {
  play(() => {
    (clerk, ann, bo) = (invited("cleo", :clerk).0, joined("Ann"), invited("bo").0)
    _ = clerk.send(Server.rounds.add("North", on("03-08")))
    _ = clerk.send(Server.households.add("100001", home_of("ann")))
    _ = clerk.send(Server.households.add("100002", Details { ..home_of("cy"), email: none }))
    expect ann.send(Server.overviews.mine()).size == 1
    expect bo.send(Server.overviews.mine()).is_empty()

    change = Edit.of(home_of("ann"), Details { ..home_of("bo"), holder: "ann" })
    expect refusal(ann, Server.households.update("100001", change, none))
      == "Only a billing clerk can do that."
    _ = clerk.send(Server.households.update("100001", change, none))
    expect ann.send(Server.overviews.mine()).is_empty()
    expect bo.send(Server.overviews.mine()).size == 1
  })
}

test "an account needs a round, and a number of its own" {
  play(() => {
    (admin, adding) = (signed_in("admin"), Server.households.add("100001", home_of("ann")))
    expect refusal(admin, adding) == "Choose a reading round."
    _ = admin.send(Server.rounds.add("North", on("03-08")))
    _ = admin.send(adding)
    expect refusal(admin, adding) == "There's already an account with that number."
  })
}

test "a clerk adds an account, corrects it, and books for it" with test_tabs {
  play(() => {
    tab = small_office().clerk.open_tab("/accounts")
    expect tab.texts(css("tbody tr"))[0]
      == "ann 100001 1 ann Street ann@example.com North Single-phase"
    tab.click("Add account")
    tab.type("Account number", "100004")
    tab.type("Holder's name", "Di")
    tab.type("Street address", "4 High Street")
    tab.click("Add the account")

    tab.click("Edit account")
    tab.type("Email on file", "Di@Example.com")
    tab.click("Save")
    tab.type("Amount in dispute, $", "60")
    tab.type("What looks wrong?", "She phoned about February's bill.")
    tab.click("8 Mar – 8 Apr")
    tab.click("Open a case and choose a meter")
    tab.click("Book CM-102")
    expect joined("di").open_tab("/").texts(css(".stats dd"))
      == ["Booked", "$60.00", "$60.00", "8 Mar – 8 Apr"]
  })
}
