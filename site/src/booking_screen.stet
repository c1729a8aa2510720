// Where a clerk picks the dates and the instrument for a case.
import calls
import router
import widgets/tabs
import ../../share/days
import ../../share/figures { dollars }
import ../../src/bookings { Choice }
import ../../src/offers { Obstacle }
import ../../src/planner { Offer, Sheet }
import ./before_booking { BookingWarnings, Occasion, ShortageWarning, confirm_booking }
import ./layout { Shell }
import ./stock_lane { Legend, StockLane }
import ./timeline { Bar, Lane, ReadingMark, Timeline }

view BookingScreen(id: Text, edit period: Int? = none) at "/cases/{id}/book" in Shell {
  live plan = await Server.planner.plan(id)
  live file = @plan.file
  live decision = calls.deciding_on(@file.stamp)
  live occasion = Occasion.of_case(@file)
  live shown = @plan.sheets.first_where(it => it.slot.period == @period)
    else @plan.sheets.first_where(it => it.slot.readings == @file.period)
    else @plan.sheets.first()

  fn book(choice: Choice) {
    if not await confirm_booking(@occasion, choice) { return }
    await Server.bookings.book(@decision.seen, choice)
    router.push("/cases/{id}")
  }

  details = @file.household.details

  <title>"Book a meter"</title>
  <hgroup>
    <h1>"A meter for {details.holder}"</h1>
    <p>
      <a href="/cases/{id}">"Case {id}"</a>
      " · {details.address} · {details.supply.label} · {dollars(@file.request.amount)} "
      if @file.on_hold > 0 { "stays on hold" } else { "goes on hold when you book" }
    </p>
  </hgroup>
  <BookingWarnings occasion={@occasion}/>
  if @shown is some(sheet) {
    <tabs.Tabs
      id="slots"
      aria-label="Official readings"
      items={@plan.sheets.map(it => it.slot)}
      selected={sheet.slot}
      on.select={@period = value.period}
    >
      view label(slot) {
        {slot.readings.label()} if slot.period == @file.request.period { " (requested)" }
      }
    </tabs.Tabs>
    <tabs.Panel id="slots" class="stack">
      <SheetView
        sheet={sheet}
        is_out={@file.status is :out}
        is_agreed={@file.booking?.is_put_off == true}
        on.choose={await book(value)}
      />
    </tabs.Panel>
  } else {
    <p class="empty">
      "There are no dates to offer. Either the meter has to come back first, or the round needs more reading days."
    </p>
  }
}

view SheetView(sheet: Sheet, is_out: Bool, is_agreed: Bool, on.choose: Choice) {
  Sheet { slot, frame, offers } = sheet
  free = offers.count(it => it.verdict is :free)

  <p class="lead">
    if is_out and is_agreed and offers.any(it => it.is_current) {
      "The meter is at the home, and the agreed collection covers these readings."
    } else if is_out {
      "The meter is at the home, so only its return can change. These readings need it until {days.short(slot.needed.last)}."
    } else {
      "{free} of {offers.size} free from {days.short(slot.needed.first)} to {days.short(slot.needed.last)}."
    }
  </p>
  <Timeline frame={frame} aria-label="Instruments">
    <Lane frame={frame}>
      view heading() {
        <strong>"Needed"</strong><small>{slot.needed.label()}</small>
      }
      <Bar frame={frame} span={slot.needed} class="loan wanted">
        "Both readings, with delivery and return"
      </Bar>
      <ReadingMark frame={frame} day={slot.readings.first}/>
      <ReadingMark frame={frame} day={slot.readings.last}/>
    </Lane>
    for offer in offers key offer.diary.listing.tag {
      <StockLane frame={frame} diary={offer.diary} has_links={true}>
        view remark() {
          <OfferNote sheet={sheet} offer={offer} on.choose={await on.choose(value)}/>
        }
        <Bar frame={frame} span={slot.needed} class="window" class.free={offer.verdict is :free}/>
      </StockLane>
    }
  </Timeline>
  <Legend><li><i class="window free"></i>"Free"</li></Legend>
}

view OfferNote(sheet: Sheet, offer: Offer, on.choose: Choice) {
  tag = offer.diary.listing.tag
  choice = Choice { slot: sheet.slot, instrument: tag, needed_by: offer.needed_by }

  if not offer.is_current { <ShortageWarning homes={offer.needed_by}/> }
  match offer.verdict {
    // An agreed collection can cover the readings without all the days that a new booking needs.
    :free | :swap(_) | :blocked(:promised(_) | :calibration_ends(_)) if offer.is_current => <strong>
      "Booked for this case"
    </strong>
    :free => <button class="primary small" on.click={await on.choose(choice)}>"Book {tag}"</button>
    :swap(swap) => <button
      class="small"
      data-tip="{swap.holder} would get {swap.to}"
      on.click={await on.choose(Choice { ..choice, swap })}
    >
      "Swap for {tag}"
    </button>
    :blocked(obstacle) => <span class="muted">{describe(obstacle)}</span>
  }
}

fn describe(obstacle: Obstacle) -> Text {
  match obstacle {
    :unsuited => "Wrong supply"
    :out_of_service => "Out of service"
    :calibration_ends(day) => "Calibration ends {days.brief(day)}"
    :overdue => "Overdue elsewhere"
    :promised(span) => "Promised {span.label()}"
  }
}
