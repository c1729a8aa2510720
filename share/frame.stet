// The days that a timeline shows, and where each falls on it.
import time { Date }
import ./days
import ./days { Span }

// `span` is always whole weeks, from a Monday.
pub data Frame { span: Span, today: Date }

pub fn Frame.of_weeks(first: Date, weeks: Int, today: Date) -> Frame {
  monday = first.monday()
  Frame { span: Span { first: monday, last: days.plus(monday, weeks * 7 - 1) }, today }
}

// This leaves a few days at each end, for the labels.
pub fn Frame.around(first: Date, last: Date, today: Date) -> Frame {
  monday = days.plus(first, -3).monday()
  Frame.of_weeks(monday, (time.days_between(monday, last) + 4).ceil_div(7), today)
}

pub fn Frame.week_count(self) -> Int { @span.day_count() / 7 }

// In percent of the timeline's width.
pub data Place { left: F64, width: F64 }

// Returns none if no part of the span shows.
pub fn Frame.place(self, span: Span) -> Place? {
  if not @span.overlaps(span) { return none }
  shown = Span { first: max(span.first, @span.first), last: min(span.last, @span.last) }
  day_width = 100.0 / F64(@span.day_count())
  Place {
    left: F64(time.days_between(@span.first, shown.first)) * day_width,
    width: F64(shown.day_count()) * day_width,
  }
}

// The part of each month that shows.
pub fn Frame.months(self) -> List<Span> {
  starts = @span.first.through(@span.last).filter(day => day.day == 1 or day == @span.first)
  starts.map(first => Span { first, last: min(first.with_day(31), @span.last) })
}
