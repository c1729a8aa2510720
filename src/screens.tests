// What the scenes share for reading a screen back.
import test_tabs { BrowserTab, css }
import server/scenarios { TestClient }

// The texts that a selector finds on a screen.
pub fn shown(reader: TestClient, address: Str, selector: Str) -> List<Text> {
  tab = reader.open_tab(address)
  found = tab.texts(css(selector))
  tab.close()
  found
}

// What's posted, and then what isn't.
pub fn totals(clerk: TestClient) -> List<Text> { shown(clerk, "/billing", ".stats dd") }

pub fn unposted_rows(clerk: TestClient) -> List<Text> {
  shown(clerk, "/billing", "#unposted tbody tr")
}

pub fn backlog_on_desk(clerk: TestClient) -> List<Text> {
  shown(clerk, "/desk", "#backlog p, #backlog li")
}

// A case's entries.
pub fn bill_of(reader: TestClient, id: Str) -> List<Text> {
  shown(reader, "/cases/{id}", "#bill li")
}

// Measures a bar in Chromium, on a timeline of this many weeks. Returns how many days in it starts,
// and how many days long it is.
pub fn drawn_days(tab: BrowserTab, selector: Str, weeks: Int) -> (Int, Int) {
  (track, bar) = (tab.bounding_boxes(css(".track"))[0], tab.bounding_box(css(selector)))
  day_width = track.width / F64(weeks * 7)
  (nearest((bar.x - track.x) / day_width), nearest(bar.width / day_width))
}

fn nearest(number: F64) -> Int {
  number.round().to_int() else panic("the timeline has no width")
}
