import server/scenarios
import ../share/days { on }
import ./account { joined }
import ./fixtures { Office, book_for, booking, small_office }
import ./helpers { delivering, entering, file, job, refusal, request_for, wait_until }
import ./main { play }
import ./offers { Swap }
import ./requests
import ./trips

test "readings are from days that the meter was there, and only count up" with scenarios {
  play(() => {
    (Office { clerk, shop }, ann, bo) = (small_office(), joined("ann"), joined("bo"))
    id = book_for(clerk, "100001", "CM-101", 0)
    expect refusal(ann, entering(id, "03-01", 1, 1)) == "The check meter hasn't been delivered yet."
    wait_until("03-10")
    shop.send(delivering(shop, id, "03-05"))
    ann.send(entering(id, "03-09", 4100, 50))
    expect refusal(ann, entering(id, "03-04", 4000, 0)).contains("wasn't at the home")
    expect refusal(ann, entering(id, "03-11", 4200, 90)).contains("hasn't come yet")
    expect refusal(ann, entering(id, "03-09", 4101, 50)).contains("already a reading")
    expect refusal(ann, entering(id, "03-10", 4099, 60))
      == "That's less than the 4,100 of Tue 9 Mar."
    expect refusal(ann, entering(id, "03-08", 4090, 51)) == "That's more than the 50 of Tue 9 Mar."
    clerk.send(entering(id, "03-08", 4090, 40))
    expect file(ann, id).readings.map(it => it.day) == [on("03-08"), on("03-09")]

    removing = Server.readings.remove(id, Seen.of(file(ann, id).readings[0]))
    for outsider in [bo, shop] {
      expect outsider.send(entering(id, "03-10", 4200, 90)) fails e and e.kind is :not_found
      expect outsider.send(removing) fails e and e.kind is :not_found
    }

    ann.send(removing)
    expect file(ann, id).readings.map(it => it.day) == [on("03-09")]
  })
}

test "a home whose meter is swapped doesn't keep the other meter's readings" with scenarios {
  play(() => {
    (Office { clerk, shop }, ann) = (small_office(), joined("ann"))
    id = book_for(clerk, "100001", "CM-101", 0)
    bos = clerk.send(Server.requests.open("100002", request_for(0)))
    wait_until("03-04")
    shop.send(delivering(shop, id, "03-04"))
    ann.send(entering(id, "03-04", 4000, 900))
    shop.send(Server.trips.undo(job(shop, id)))
    clerk.send(booking(clerk, bos, "CM-101", 0, Swap { case_id: id, holder: "ann", to: "CM-102" }))

    wait_until("03-08")
    shop.send(delivering(shop, id, "03-05"))
    ann.send(entering(id, "03-08", 4050, 12))
    expect file(ann, id).readings.map(it => it.check) == [12] and file(ann, id).on_hold == 120.5
  })
}
