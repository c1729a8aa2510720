// Every instrument that the office lends, on one timeline.
import time { Date }
import ../../share/days
import ../../src/account
import ../../src/catalog { Listing, Shift }
import ./instrument_screen { NewInstrumentDialog }
import ./layout { Shell }
import ./stock_lane { Legend, StockLane }
import ./timeline { Timeline }

view CatalogScreen(weeks: Shift = 0) at "/catalog" in Shell {
  live me = await Server.account.me()
  live chart = await Server.catalog.chart(weeks)
  live frame = @chart.frame
  var is_adding = false

  <title>"Catalog"</title>
  <header>
    <hgroup>
      <h1>"Catalog"</h1>
      <p>
        "{@chart.diaries.size.with_noun("check meter", "check meters")}, from {days.long(@frame.span.first)} to {days.long(@frame.span.last)}"
      </p>
    </hgroup>
    <div class="row">
      <a class="button ghost" href="/catalog?weeks={weeks - 8}">"← Earlier"</a>
      <a class="button ghost" href="/catalog">"Today"</a>
      <a class="button ghost" href="/catalog?weeks={weeks + 8}">"Later →"</a>
      if @me.does_workshop {
        <button on.click={@is_adding = true}>"Add instrument"</button>
      }
    </div>
  </header>
  if @is_adding {
    <NewInstrumentDialog today={@frame.today} on.close={@is_adding = false}/>
  }
  if @chart.diaries.is_empty() {
    <p class="empty">"The meter shop hasn't added any instruments yet."</p>
  } else {
    <Timeline frame={@frame} aria-label="Instruments">
      for diary in @chart.diaries key diary.listing.tag {
        <StockLane frame={@frame} diary={diary} has_links={@me.does_billing}>
          view remark() {
            <Condition listing={diary.listing} today={@frame.today}/>
          }
        </StockLane>
      }
    </Timeline>
    <Legend/>
  }
}

pub view Condition(listing: Listing, today: Date) {
  due = listing.calibration.due

  if listing.fault is not none {
    <span class="danger">"Out of service"</span>
  } else if due < today {
    <span class="danger">"Lapsed {days.long(due)}"</span>
  } else {
    <span class={if is_due_soon(listing, today) { "warning" } else { "muted" }}>
      "Calibrated to {days.long(due)}"
    </span>
  }
}

pub fn is_due_soon(listing: Listing, today: Date) -> Bool {
  listing.calibration.due <= days.plus(today, 30)
}
