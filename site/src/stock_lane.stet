// One instrument's line on a timeline, with its loans and the end of its calibration.
import ../../share/days
import ../../share/days { Span }
import ../../share/frame { Frame }
import ../../src/catalog { Diary }
import ./timeline { Bar, Lane, LoanBar }

// The shop can't open a case, so only a clerk's bars are links.
pub view StockLane(frame: Frame, diary: Diary, has_links: Bool, children: view(), remark: view()) {
  listing = diary.listing
  lapse = days.plus(listing.calibration.due, 1)

  <Lane frame={frame} id="lane-{listing.tag}">
    view heading() {
      <a class="tag" href="/catalog/{listing.tag}">{listing.tag}</a>
      <small>
        {listing.model} if listing.supply is :three_phase { " · 3-phase" }
      </small>
    }
    view note() { remark() }
    <Bar
      frame={frame}
      span={Span { first: lapse, last: max(lapse, frame.span.last) }}
      class="lapsed"
    />
    children()
    for i, loan in diary.entries key i {
      <LoanBar frame={frame} booking={loan.booking}>
        if has_links { <a href="/cases/{loan.case_id}">{loan.holder}</a> } else { {loan.holder} }
      </LoanBar>
    }
  </Lane>
}

pub view Legend(children: view()) {
  <ul class="legend">
    children()
    <li><i class="loan booked"></i>"Booked"</li>
    <li><i class="loan out"></i>"At a home"</li>
    <li><i class="loan late"></i>"Overdue"</li>
    <li><i class="loan back"></i>"Returned"</li>
    <li><i class="lapsed"></i>"Past calibration"</li>
  </ul>
}
