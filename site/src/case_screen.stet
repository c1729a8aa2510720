// One case. Its customer and the clerks see the same facts, with different buttons.
import ../../share/days
import ../../share/figures { dollars }
import ../../share/frame { Frame }
import ../../src/account
import ../../src/cases { BillItem, CaseFile }
import ./case_actions { CaseActions }
import ./comparison { ClosingSection, SettlementSection }
import ./layout { OwnAccountNote, Shell, is_clerk_of }
import ./readings_section { ReadingsSection }
import ./ready_to_close
import ./request_forms { RequestEditor }
import ./timeline { Bar, Lane, LoanBar, ReadingMark, Timeline, drawn_span }

view CaseScreen(id: Text) at "/cases/{id}" in Shell {
  live me = await Server.account.me()
  live file = await Server.cases.one(id)
  live history = await Server.cases.history(id)
  live entries = await Server.cases.entries(id)
  live household = @file.household
  live is_clerk = is_clerk_of(@me, @household.number)
  var is_revising = false

  <title>"Case {id}"</title>
  <header>
    <hgroup>
      <h1>{@household.details.holder}</h1>
      <p>
        "Case {id} · "
        <a href="/accounts/{@household.number}">{@household.details.address}</a>
        " · {@household.round_name} round"
      </p>
    </hgroup>
    <CaseActions file={@file} may_book={@is_clerk} on.revise={@is_revising = true}/>
  </header>
  <OwnAccountNote me={@me} number={@household.number}/>
  if @is_revising {
    <RequestEditor file={@file} on.close={@is_revising = false}/>
  } else {
    <CaseSummary file={@file}/>
  }
  if @file.stage is :settled(settlement) {
    <SettlementSection settlement={settlement} disputed={@file.request.amount}/>
  } else if @is_clerk and ready_to_close.by_file(@file) {
    <ClosingSection file={@file}/>
  }
  if not @entries.is_empty() { <BillSection items={@entries}/> }
  <div class="columns">
    if @file.booking?.progress is some(:out(_) | :back(_)) { <ReadingsSection file={@file}/> }
    <section>
      <h2>"History"</h2>
      <blockquote>{@file.request.complaint}</blockquote>
      <ol class="list history">
        for i, line in @history key i {
          <li><div>{line.text}<small>"{days.long(line.day)} · {line.author}"</small></div></li>
        }
      </ol>
    </section>
  </div>
}

view BillSection(items: [BillItem]) {
  <section id="bill">
    <h2>"Holds and credits"</h2>
    <ol class="list">
      for i, item in items key i {
        <li>
          <div>
            "{item.kind.label} of {dollars(item.amount)}"<small>{days.long(item.day)}</small>
          </div>
          if item.posted is some(day) {
            <span>"posted on {days.long(day)}"</span>
          } else {
            <span class="muted">"not yet on the bill"</span>
          }
        </li>
      }
    </ol>
  </section>
}

pub view CaseSummary(file: CaseFile) {
  is_stuck = not file.is_covered or file.is_in_doubt or file.needs_later_readings

  <p class="lead" class.warning={is_stuck}>{next_step(file)}</p>
  <dl class="stats">
    <div><dt>"Status"</dt><dd>{file.status.label}</dd></div>
    <div><dt>"Disputed"</dt><dd>{dollars(file.request.amount)}</dd></div>
    <div><dt>"On hold"</dt><dd>{dollars(file.on_hold)}</dd></div>
    <div><dt>"Official readings"</dt><dd>{file.period.label()}</dd></div>
  </dl>
  if file.status is not :dropped { <CaseTimeline file={file}/> }
}

fn next_step(file: CaseFile) -> Text {
  if file.stage is :dropped(reason) { return "This case was withdrawn: {reason}" }
  if file.stage is :settled(settlement) { return settlement.note }
  if file.needs_later_readings {
    return "It's too late to deliver a meter for the reading on {days.short(file.period.first)}, so this request needs later readings. Nothing is on hold until a meter is booked."
  }

  booking = file.booking
    else return "The request is with the billing office. The amount goes on hold once a meter is booked."
  if file.is_in_doubt {
    return "The meter shop has put this check meter's figures in doubt, so the case can't be closed on them. The amount stays on hold meanwhile."
  }

  if not file.is_covered {
    return "This loan no longer covers both official readings, so the office has to change it. The amount stays on hold meanwhile."
  }

  (opening, closing) = (days.short(file.period.first), days.short(file.period.last))
  match booking.progress {
    :booked =>
      "The check meter will be delivered between {days.short(booking.span.first)} and {opening}."
    :out(_) if file.today <= file.period.first =>
      "Read both meters on {opening}, and again on {closing}."
    :out(_) if file.today <= file.period.last => "Read both meters on {closing}. The check meter is due back by {days.short(booking.span.last)}."
    :out(_) if booking.is_put_off and file.today <= booking.span.last => "Both reading days have passed, and the meter shop will collect the check meter on {days.short(booking.span.last)}."
    :out(_) => "Both reading days have passed, and the meter shop will collect the check meter."
    :back(_) => "The check meter is back, and a clerk will compare the two meters."
  }
}

view CaseTimeline(file: CaseFile) {
  span = file.booking.map(it => drawn_span(it)) else file.period
  frame =
    Frame.around(min(span.first, file.period.first), max(span.last, file.period.last), file.today)

  <Timeline frame={frame} class="no-notes" aria-label="The loan and its readings">
    <Lane frame={frame}>
      view heading() {
        if file.booking is some(booking) {
          <span class="tag">{booking.instrument}</span><small>{span.label()}</small>
        } else {
          <span class="muted">"No meter yet"</span>
        }
      }
      if file.booking is some(booking) {
        <LoanBar frame={frame} booking={booking}>"Check meter"</LoanBar>
      } else {
        <Bar frame={frame} span={file.period} class="loan wanted">"Requested"</Bar>
      }
      <ReadingMark frame={frame} day={file.period.first}/>
      <ReadingMark frame={frame} day={file.period.last}/>
    </Lane>
  </Timeline>
}
