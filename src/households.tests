import server/scenarios
import ../share/days { on }
import ./account { joined, signed_in }
import ./helpers { home_of, refusal }
import ./main { play }
import ./people { invited }
import ./rounds
import ./overviews

with scenarios

test "an account is the customer's whose email is on it, for as long as it is" {
  play(() => {
    (clerk, ann, bo) = (invited("cleo", :clerk).0, joined("Ann"), invited("bo").0)
    _ = clerk.send(Server.rounds.add("North", on("03-08")))
    clerk.send(Server.households.add("100001", home_of("ann")))
    clerk.send(Server.households.add("100002", Details { ..home_of("cy"), email: none }))
    expect ann.send(Server.overviews.mine()).size == 1
    expect bo.send(Server.overviews.mine()).is_empty()

    change = Edit.of(home_of("ann"), home_of("bo"))
    expect refusal(ann, Server.households.update("100001", change))
      == "Only a billing clerk can do that."
    _ = clerk.send(Server.households.update("100001", change))
    expect ann.send(Server.overviews.mine()).is_empty()
    expect bo.send(Server.overviews.mine()).size == 1
  })
}

test "an account needs a round, and a number of its own" {
  play(() => {
    (admin, adding) = (signed_in("admin"), Server.households.add("100001", home_of("ann")))
    expect refusal(admin, adding) == "Choose a reading round."
    _ = admin.send(Server.rounds.add("North", on("03-08")))
    admin.send(adding)
    expect refusal(admin, adding) == "There's already an account with that number."
  })
}
