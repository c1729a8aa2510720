// Ruled timelines. A Timeline has a ruler and some Lanes, and a Lane has Bars and ReadingMarks.
import time { Date }
import zone
import ../../share/days
import ../../share/days { Span }
import ../../share/frame { Frame }
import ../../src/cases { Booking }

pub view Timeline(frame: Frame, children: view(), ...div) {
  <div class="timeline" role="group" ...>
    <div class="lane ruler" aria-hidden="true">
      <div class="track">
        for month in frame.months() key month.first {
          <Bar frame={frame} span={month} class="month">
            if month.day_count() * 14 > frame.span.day_count() {
              {zone.format("%b", month.first.start_of_day())}
            }
          </Bar>
        }
        for week in 0..frame.week_count() {
          monday = days.plus(frame.span.first, week * 7)
          <Bar frame={frame} span={Span.of(monday)} class="monday">"{monday.day}"</Bar>
        }
      </div>
    </div>
    children()
    <div class="lane foot" aria-hidden="true">
      <div class="track">
        <Bar frame={frame} span={Span.of(frame.today)}><span>"Today"</span></Bar>
      </div>
    </div>
  </div>
}

pub view Lane(frame: Frame, heading: view(), children: view(), note: view(), ...div) {
  <div class="lane" ...>
    <div class="lane-heading">heading()</div>
    <div class="track" style.background-size="{100.0 / F64(frame.week_count())}% 100%">
      children()
      <Bar frame={frame} span={Span.of(frame.today)} class="today"/>
    </div>
    <div class="lane-note">note()</div>
  </div>
}

pub view Bar(frame: Frame, span: Span, children: view(), ...div) {
  if frame.place(span) is some(place) {
    <div class="bar" style.left="{place.left}%" style.width="{place.width}%" ...>children()</div>
  }
}

// An official reading day.
pub view ReadingMark(frame: Frame, day: Date, has_label: Bool = true) {
  <Bar frame={frame} span={Span.of(day)} class="mark">
    if has_label { <span>{days.brief(day)}</span> }
  </Bar>
}

// A loan that's over is drawn for the days that it really took.
pub fn drawn_span(booking: Booking) -> Span {
  if booking.progress is :back(stay) { stay } else { booking.span }
}

// A late loan grows a tail, up to today.
pub view LoanBar(frame: Frame, booking: Booking, children: view()) {
  span = drawn_span(booking)
  kind: Literal = match booking.progress {
    :booked => "booked"
    :out(_) => "out"
    :back(_) => "back"
  }

  <Bar frame={frame} span={span} class="loan {kind}" data-tip={span.label()}>
    children()
    <span class="sr-only">"({kind}, {span.label()})"</span>
  </Bar>
  if booking.progress is :out(_) and span.last < frame.today {
    <Bar
      frame={frame}
      span={Span { first: days.plus(span.last, 1), last: frame.today }}
      class="loan late"
      data-tip="Overdue"
    />
  }
}
