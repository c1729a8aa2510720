// The folder before_entries has the data that the last release without entries saved in a scene.
// Dee had made the two bookings of fixtures.tests, and closed case 100003-1 with a credit on 4
// March.
import test_tabs
import server/scenarios
import ../share/days { on }
import ./account { joined, signed_in }
import ./batches
import ./catalog
import ./fixtures { anns_case }
import ./helpers { delivering, job, putting_off, refusal, wait_until, withdrawing }
import ./main { play_from }
import ./screens { backlog_on_desk, bill_of, totals, unposted_rows }

with scenarios

const first_log: [u8] = embed "before_entries/state.0"
const second_log: [u8] = embed "before_entries/state.1"
const log_end: [u8] = embed "before_entries/state.end"

fn play_on_old_data(scene: fn()) {
  play_from(
    [("data/state.0", first_log), ("data/state.1", second_log), ("data/state.end", log_end)],
    scene,
  )
}

test "earlier holds and credits count as posted, and releasing one makes an entry" with test_tabs {
  play_on_old_data(() => {
    wait_until("03-05")
    (dee, ann) = (signed_in("dee"), joined("ann"))
    expect totals(dee) == ["$1,284.50", "$0.00"]
    expect backlog_on_desk(dee) == ["There are no unposted entries."]
    expect refusal(dee, Server.batches.make()) == "No entries are waiting."
    expect bill_of(ann, anns_case).is_empty() and bill_of(dee, "100003-1").is_empty()
    expect dee.send(Server.catalog.chart(0)).diaries[2].entries.map(it => it.holder) == ["Cy"]

    ann.send(withdrawing(ann, anns_case))
    expect unposted_rows(dee) == ["1 5 Mar 2027 100001-1 Ann Lee Release $50.00 Waiting"]
    expect totals(dee) == ["$1,284.50", "−$50.00"]
    dee.send(Server.batches.confirm(dee.send(Server.batches.make()), []))
    expect totals(dee) == ["$1,234.50", "$0.00"]
  })
}

test "a loan that was saved before collections could be put off can be" {
  play_on_old_data(() => {
    wait_until("04-13")
    admin = signed_in("admin")
    admin.send(delivering(admin, anns_case, "03-05"))
    expect not job(admin, anns_case).value.is_put_off
    admin.send(putting_off(admin, anns_case, "04-20"))
    expect job(admin, anns_case).value.span.last == on("04-20")
  })
}
