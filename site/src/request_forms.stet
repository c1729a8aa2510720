// Asking for a check meter, and changing what was asked.
import editing { Draft }
import time { Date }
import ../../share/frame { Frame }
import ../../src/case { Request }
import ../../src/cases { CaseFile }
import ../../src/overviews { Opening, Overview }
import ../../src/requests
import ./layout { Field }
import ./timeline { Bar, Lane, ReadingMark, Timeline }

// `on.open` is given the new case's id.
pub view NewRequestForm(overview: Overview, label: Str, on.open: Text) {
  var draft = Draft<Request>.blank()

  if overview.openings.is_empty() {
    <p class="empty">
      "No more reading days have been set for this round, so there's no slot to ask for yet."
    </p>
  } else {
    <form
      class="request"
      edits={edit @draft}
      key={overview.household.number}
      on.submit={
        id = await Server.requests.open(overview.household.number, form)
        await on.open(id)
      }
    >
      <RequestFields request={edit @draft} openings={overview.openings} today={overview.today}/>
      <div><button class="primary">{label}</button></div>
    </form>
  }
}

pub view RequestEditor(file: CaseFile, on.close) {
  live overview = Server.overviews.one(file.household.number)
  var draft = Draft.of(file.request)

  <form
    class="request"
    edits={edit @draft}
    key={file.stamp.id}
    on.submit={
      await Server.requests.correct(file.stamp.id, form)
      on.close()
    }
  >
    <RequestFields request={edit @draft} openings={@overview?.openings else []} today={file.today}/>
    <div class="row">
      <button class="primary">"Save request"</button>
      <button type="button" on.click={on.close()}>"Cancel"</button>
    </div>
  </form>
}

view RequestFields(edit request: Draft<Request>, openings: [Opening], today: Date) {
  <div class="amount-and-words">
    <Field label="Amount in dispute, $" value={edit @request.amount} inputmode="decimal" required/>
    <div>
      <label>
        "What looks wrong?" <textarea value={edit @request.complaint} required></textarea>
      </label>
    </div>
  </div>

  last = openings.last() else return
  frame = Frame.around(today, last.slot.needed.last, today)

  <fieldset>
    <legend>"From which official reading to the next?"</legend>
    <Timeline frame={frame} aria-label="Slots">
      for opening in openings key opening.slot.period {
        slot = opening.slot
        <Lane frame={frame}>
          view heading() {
            <label>
              <input
                type="radio"
                name="period"
                value="{slot.period}"
                checked={edit @request.period}
                required
              />
              {slot.readings.label()}
            </label>
          }
          view note() {
            if opening.has_meter {
              <span class="success">"A meter is free"</span>
            } else {
              <span class="muted">"Fully booked for now"</span>
            }
          }
          <Bar
            frame={frame}
            span={slot.needed}
            class="loan wanted"
            role="presentation"
            on.click={@request.period.set(slot.period)}
          />
          <ReadingMark frame={frame} day={slot.readings.first} has_label={false}/>
          <ReadingMark frame={frame} day={slot.readings.last} has_label={false}/>
        </Lane>
      }
    </Timeline>
  </fieldset>
}
