// The meter shop's first screen: what to deliver, what to collect and what to calibrate.
import calls
import time { Date }
import widgets/dialog
import ../../share/days
import ../../src/catalog
import ../../src/trips { Job, Jobs }
import ./catalog_screen { Condition, is_due_soon }
import ./forms { Buttons, Modal }
import ./layout { Field, Shell }

view ShopScreen() at "/shop" in Shell {
  live jobs = await Server.trips.list()
  live chart = await Server.catalog.chart(0)
  live today = @jobs.today
  live bench = @chart.diaries
    .map(it => it.listing)
    .filter(it => it.fault is not none or is_due_soon(it, @today))

  <title>"Meter shop"</title>
  <hgroup><h1>"Meter shop"</h1><p>"{days.short(@today)} {@today.year}"</p></hgroup>
  <div class="columns">
    <JobList
      id="deliveries"
      title="To deliver"
      sheet={@jobs}
      jobs={@jobs.all.filter(it => it.progress is :booked).sorted_by(it => it.span.first)}
    />
    <JobList
      id="collections"
      title="To collect"
      sheet={@jobs}
      jobs={@jobs.all.filter(it => it.progress is :out(_)).sorted_by(it => collect_from(it))}
    />
  </div>
  <div class="columns">
    <section id="bench">
      <h2>"To calibrate or repair"</h2>
      if @bench.is_empty() { <p class="muted">"There's nothing here."</p> }
      <ul class="list">
        for listing in @bench {
          <li>
            <div>
              <a class="tag" href="/catalog/{listing.tag}">{listing.tag}</a>
              <small>{listing.fault else listing.model}</small>
            </div>
            <Condition listing={listing} today={@today}/>
          </li>
        }
      </ul>
    </section>
    <JobList
      id="returns"
      title="Lately returned"
      sheet={@jobs}
      jobs={@jobs.all.filter(it => it.progress is :back(_))}
    />
  </div>
}

fn collect_from(job: Job) -> Date {
  if job.is_put_off { job.span.last } else { job.readings.last }
}

view JobList(title: Str, jobs: [Job], sheet: Jobs, ...section) {
  <section ...>
    <h2>{title}</h2>
    if jobs.is_empty() { <p class="muted">"There's nothing here."</p> }
    <ul class="list">
      for job in jobs {
        <JobRow job={job} today={sheet.today} undo_from={sheet.undo_from}/>
      }
    </ul>
  </section>
}

view JobRow(job: Job, today: Date, undo_from: Date) {
  live decision = calls.deciding_on(job)
  var is_recording = false
  var is_putting_off = false

  fn undo() {
    step = if job.progress is :back(_) { "return" } else { "delivery" }
    if await dialog.confirm(
      "Was the {step} of {job.instrument} recorded by mistake?",
      accept: "Undo the {step}",
    ) {
      await Server.trips.undo(@decision.seen)
    }
  }

  verb = if job.progress is :booked { "Record delivery" } else { "Record return" }
  (instruction, is_urgent) = instruction_for(job, today)

  <li>
    <div>
      <span><span class="tag">{job.instrument}</span>" {job.holder}, {job.address}"</span>
      <small class.danger={is_urgent}>{instruction}</small>
    </div>
    if job.progress is :back(_) or (job.progress is :out(since) and undo_from <= since) {
      <button class="ghost small" aria-label="Undo for {job.holder}" on.click={await undo()}>
        "Undo"
      </button>
    }
    if job.progress is :out(_) {
      <button
        class="ghost small"
        aria-label="Put off for {job.holder}"
        on.click={@is_putting_off = true}
      >
        "Put off"
      </button>
    }
    if job.progress is :out(_) or (job.progress is :booked and job.span.has(today)) {
      <button class="small" aria-label="{verb} for {job.holder}" on.click={@is_recording = true}>
        {verb}
      </button>
    }
    if @is_recording {
      <Modal title="{job.instrument} at {job.address}" on.close={@is_recording = false}>
        // allow(unchecked-edit): it only suggests today's date.
        <form
          on.submit={
            if job.progress is :booked {
              await Server.trips.deliver(@decision.seen, form)
            } else {
              await Server.trips.receive(@decision.seen, form)
            }
          }
        >
          if job.progress is :out(_) and today < job.readings.last {
            <p class="alert warning">
              "The closing reading isn't until {days.short(job.readings.last)}. If the meter comes back now, the loan has to be made again."
            </p>
          }
          <Field label="On" name="day" type="date" value="{today}" required/>
          <Buttons label={verb} on.cancel={@is_recording = false}/>
        </form>
      </Modal>
    }
    if @is_putting_off {
      <Modal title="{job.instrument} at {job.address}" on.close={@is_putting_off = false}>
        <form
          on.submit={
            await Server.trips.put_off(@decision.seen, form)
            @is_putting_off = false
          }
        >
          <p>"Its present due day is {days.short(job.span.last)}."</p>
          <Field label="Collect it on" name="day" type="date" required/>
          <Buttons label="Put off the collection" on.cancel={@is_putting_off = false}/>
        </form>
      </Modal>
    }
  </li>
}

// Also returns whether the job is late.
fn instruction_for(job: Job, today: Date) -> (Text, Bool) {
  (opening, closing) = (days.short(job.readings.first), days.short(job.readings.last))
  due = days.short(job.span.last)
  match job.progress {
    :booked if job.readings.first < today => ("It was needed by {opening}.", true)
    :booked if job.readings.first < job.span.first =>
      ("The reading has moved. Wait for the clerk.", false)
    :booked => ("From {days.short(job.span.first)}, for the reading on {opening}.", false)
    :out(_) if job.span.last < job.readings.last and today <= job.readings.last => {
      agreed: Text = if job.is_put_off { "It was put off to {due}. " } else { "" }
      ("{agreed}The reading has moved to {closing}. Ask the clerk first.", false)
    }
    :out(_) if job.span.last < today => ("It was due back on {due}.", true)
    :out(_) if job.is_put_off => ("Collect it on {due}, after the reading on {closing}.", false)
    :out(_) => ("After the reading on {closing}, and by {due}.", false)
    :back(stay) => ("It came back on {days.short(stay.last)}.", false)
  }
}
