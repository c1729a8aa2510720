// One instrument, and the meter shop's forms for it.
import calls
import time { Date }
import widgets/dialog
import widgets/toasts
import ../../share/days
import ../../src/account
import ../../src/catalog { Listing }
import ../../src/workshop { Replacement }
import ./catalog_screen { Condition }
import ./forms { Buttons, Modal, SupplyOptions }
import ./layout { Field, Shell }
import ./stock_lane { Legend, StockLane }
import ./timeline { Timeline }

view InstrumentScreen(tag: Text) at "/catalog/{tag}" in Shell {
  live me = await Server.account.me()
  live chart = await Server.catalog.chart_of(tag)
  live diary = @chart.diaries[0]
  live listing = @diary.listing

  <title>{tag}</title>
  <hgroup>
    <h1>{tag}</h1>
    <p>
      "{@listing.model} · {@listing.supply.label} · last calibrated {days.long(@listing.calibration.done)}"
    </p>
  </hgroup>
  if @listing.fault is some(fault) { <p class="alert danger">"Out of service: {fault}"</p> }
  <Timeline frame={@chart.frame} aria-label="Its loans">
    <StockLane frame={@chart.frame} diary={@diary} has_links={@me.does_billing}>
      view remark() {
        <Condition listing={@listing} today={@chart.frame.today}/>
      }
    </StockLane>
  </Timeline>
  <Legend/>
  if @me.does_workshop {
    <div class="columns">
      <section>
        <h2>"Calibration"</h2><CalibrationForm listing={@listing} today={@chart.frame.today}/>
      </section>
      <section><h2>"Service"</h2><ServiceForm listing={@listing}/></section>
    </div>
  }
}

view CalibrationForm(listing: Listing, today: Date) {
  live decision = calls.deciding_on(listing)

  fn record(done: Date, due: Date) {
    homes = await Server.workshop.replacements(listing.tag, done, due)
    if not homes.is_empty()
        and not await dialog.confirm(
          "Replace the certificate that {listing.tag} went out under?",
          detail: describe_replacing(homes, done, due),
          accept: "Replace it",
          is_destructive: true,
        ) {
      return
    }

    await Server.workshop.calibrate(@decision.seen, done, due, homes)
    toasts.show("The calibration has been recorded.", kind: :success)
  }

  // allow(unchecked-edit): it only suggests today's date.
  <form on.submit={await record(form)}>
    <CalibrationFields today={today}/>
    <footer><button class="primary">"Record calibration"</button></footer>
  </form>
}

// Every date has its year, since that's what gets mistyped.
fn describe_replacing(homes: [Replacement], done: Date, due: Date) -> Text {
  var text = ""
  for home in homes {
    which: Text = match home.went_out_under {
      some(was) => "from {days.long(was.done)} to {days.long(was.due)}"
      none => "that's no longer on record"
    }

    text += "It went to {home.holder} on {days.long(home.delivered)}, under a certificate {which}. "
  }

  loans = if homes.size == 1 { "that loan" } else { "each of those loans" }
  "{text}This one, from {days.long(done)} to {days.long(due)}, replaces it, and decides whether {loans} can give a finding."
}

view CalibrationFields(today: Date) {
  <div class="fields">
    <Field label="Calibrated on" name="done" type="date" value="{today}" required/>
    <Field label="Good until" name="due" type="date" value="{days.plus(today, 365)}" required/>
  </div>
}

view ServiceForm(listing: Listing) {
  live decision = calls.deciding_on(listing)

  if listing.fault is none {
    <form on.submit={await Server.workshop.withdraw(@decision.seen, form)}>
      <Field label="What's wrong with it?" name="fault" required/>
      <footer><button>"Take out of service"</button></footer>
    </form>
  } else {
    <p class="muted">"It isn't being offered, and its open loans are on the clerks' desk."</p>
    <form data-never-store="" on.submit={await Server.workshop.restore(@decision.seen, form)}>
      <fieldset name="was_measuring_correctly">
        <legend>"Was it measuring correctly?"</legend>
        <label>
          <input type="radio" name="was_measuring_correctly" value="true" required/>"Yes, it was"
        </label>
        <label>
          <input type="radio" name="was_measuring_correctly" value="false" required/>"No, it wasn't"
        </label>
        <small class="muted">
          "If it wasn't, no open case that it has been out for can be closed on its figures. That can't be undone."
        </small>
      </fieldset>
      <footer><button>"Put back in service"</button></footer>
    </form>
  }
}

pub view NewInstrumentDialog(today: Date, on.close) {
  <Modal title="Add an instrument" on.close={on.close()}>
    // allow(unchecked-edit): it only suggests today's date.
    <form
      on.submit={
        await Server.workshop.add(form)
        on.close()
      }
    >
      <div class="fields">
        <Field label="Tag" name="tag" placeholder="CM-111" required/>
        <Field label="Model" name="model" required/>
      </div>
      <label>"Supply" <select name="supply"><SupplyOptions/></select></label>
      <CalibrationFields today={today}/>
      <Buttons label="Add to the catalog" on.cancel={on.close()}/>
    </form>
  </Modal>
}
