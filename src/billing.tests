import test_tabs { css }
import server/scenarios { TestClient }
import ./account { joined, signed_in }
import ./entry { close_both_cases, two_bookings }
import ./main { play }
import ./sample { sample_office }

with scenarios

// The texts that a selector finds on a screen.
pub fn shown(reader: TestClient, address: Str, selector: Str) -> List<Text> {
  tab = reader.open_tab(address)
  found = tab.texts(css(selector))
  tab.close()
  found
}

// What's posted, and then what isn't.
pub fn totals(clerk: TestClient) -> List<Text> { shown(clerk, "/billing", ".stats dd") }

pub fn unposted_rows(clerk: TestClient) -> List<Text> {
  shown(clerk, "/billing", "#unposted tbody tr")
}

pub fn on_the_desk(clerk: TestClient) -> List<Text> {
  shown(clerk, "/desk", "#backlog p, #backlog li")
}

test "an empty office has nothing to post" with test_tabs {
  play(() => {
    admin = signed_in("admin")
    expect totals(admin) == ["$0.00", "$0.00"]
    expect admin.open_tab("/billing").is_visible("Every entry has been posted.")
    expect on_the_desk(admin) == ["There are no unposted entries."]
  })
}

test "the Billing screen lists the unposted entries, and its totals leave out credits"
    with test_tabs {
  play(() => {
    cleo = two_bookings().cleo
    expect totals(cleo) == ["$0.00", "$1,284.50"]
    expect on_the_desk(cleo) == ["2 unposted entries, the oldest from 1 Mar 2027."]

    dee = close_both_cases().dee
    expect totals(dee) == ["$0.00", "$0.00"]
    expect on_the_desk(dee) == ["5 unposted entries, the oldest from 1 Mar 2027."]
    expect unposted_rows(dee) == [
      "1 1 Mar 2027 100001-1 Ann Lee Hold $50.00 Waiting",
      "2 1 Mar 2027 100002-1 Park, Bo Hold $1,234.50 Waiting",
      "3 13 Apr 2027 100001-1 Ann Lee Release $50.00 Waiting",
      "4 13 Apr 2027 100001-1 Ann Lee Credit $20.00 Waiting",
      "5 13 Apr 2027 100002-1 Park, Bo Release $1,234.50 Waiting",
    ]
  })
}

test "the sample office has entries waiting" with test_tabs {
  play(() => {
    admin = sample_office()
    expect totals(admin) == ["$0.00", "$1,450.04"]
    expect on_the_desk(admin) == ["15 unposted entries, the oldest from 5 Jan 2027."]
  })
}

test "only clerks and admins have a Billing screen" with test_tabs {
  play(() => {
    expect shown(two_bookings().cleo, "/desk", "nav a").has("Billing")
    for outsider in [joined("ann"), signed_in("sam")] {
      expect not shown(outsider, "/account", "nav a").has("Billing")
      expect shown(outsider, "/billing", "h1") == ["Only a billing clerk can do that."]
    }

    expect scenarios.anonymous().open_tab("/billing").is_visible("Password")
  })
}
