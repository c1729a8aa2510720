// A loan that needs attention: what's wrong, where it falls short, and the remedies.
import calls
import time { Date }
import widgets/toasts
import ../../share/days
import ../../share/days { Span }
import ../../share/frame { Frame }
import ../../src/bookings { Choice }
import ../../src/doubts { Doubt }
import ../../src/troubles { Problem }
import ./before_booking { BookingWarnings, Occasion, ShortageWarning, confirm_booking }
import ./timeline { Bar, Lane, LoanBar, ReadingMark, Timeline, drawn_span }

// A preview is of a move that hasn't been made, so its remedies have no buttons.
pub view ProblemCard(problem: Problem, today: Date, is_preview: Bool = false) {
  live decision = calls.deciding_on(problem.stamp)
  live occasion = Occasion.of_remedy(problem)

  fn apply(choice: Choice) {
    done: Text = "{problem.holder} has {choice.instrument} for {choice.slot.needed.label()}."
    if not await confirm_booking(@occasion, choice) { return }
    await Server.bookings.book(@decision.seen, choice)
    toasts.show(done, kind: :success)
  }

  <article class="problem">
    <div>
      <h3><a href="/cases/{problem.stamp.id}">{problem.holder}</a></h3>
      <p class="trouble">{describe_trouble(problem)}</p>
      for i, doubt in problem.doubts key i { <p class="doubt">{describe_doubt(doubt)}</p> }
      if not is_preview and not problem.remedies.is_empty() {
        <BookingWarnings occasion={@occasion}/>
      }
      <ul class="remedies">
        for choice in problem.remedies key choice.instrument {
          <li>
            if not is_preview {
              verb = if choice.swap is none { "Apply" } else { "Swap" }
              <button
                class="small"
                aria-label="{verb} {choice.instrument} for {problem.holder}"
                on.click={await apply(choice)}
              >
                {verb}
              </button>
            }
            <span>
              {describe_remedy(problem, choice)}
              if not is_preview { <ShortageWarning homes={choice.needed_by}/> }
            </span>
          </li>
        }
        if problem.remedies.is_empty() {
          <li><span class="muted">{last_resort(problem)}</span></li>
        }
      </ul>
    </div>
    <Shortfall problem={problem} today={today}/>
  </article>
}

// The loan is drawn over these days, so whatever it lacks shows in red. It lacks nothing at an end
// where it's there for the reading, however quick that trip was.
fn days_in_red(problem: Problem) -> Span? {
  Problem { needed, covers_opening, covers_closing, .. } = problem
  if covers_opening and covers_closing { return none }
  drawn = drawn_span(problem.booking)
  Span {
    first: if covers_opening { max(needed.first, drawn.first) } else { needed.first },
    last: if covers_closing { min(needed.last, drawn.last) } else { needed.last },
  }
}

view Shortfall(problem: Problem, today: Date) {
  Problem { booking, period, needed, .. } = problem
  frame = Frame.around(
    min(booking.span.first, needed.first),
    max(today, max(booking.span.last, needed.last)),
    today,
  )

  <Timeline frame={frame} class="bare" aria-hidden="true">
    <Lane frame={frame}>
      if days_in_red(problem) is some(span) {
        <Bar frame={frame} span={span} class="loan lacking"/>
      }
      <LoanBar frame={frame} booking={booking}>{booking.instrument}</LoanBar>
      <ReadingMark frame={frame} day={period.first}/>
      <ReadingMark frame={frame} day={period.last}/>
    </Lane>
  </Timeline>
}

fn describe_trouble(problem: Problem) -> Text {
  (tag, span) = (problem.booking.instrument, problem.booking.span)
  (opening, closing) = (days.short(problem.period.first), days.short(problem.period.last))
  match (problem.trouble, problem.booking.progress) {
    (:misses_opening, :booked) =>
      "{tag} leaves on {days.short(span.first)}, too late for the reading on {opening}."
    (:misses_opening, _) => "{tag} was delivered after the reading on {opening}."
    (:misses_closing, :back(stay)) if problem.period.last <= stay.last =>
      "{tag}'s calibration ran out before the reading on {closing}."
    (:misses_closing, :back(_)) => "{tag} came back before the reading on {closing}."
    (:misses_closing, _) =>
      "{tag} is due back on {days.short(span.last)}, too soon for the reading on {closing}."
    (:undelivered, _) => "{tag} wasn't delivered for the reading on {opening}."
    (:faulty, _) => "{tag} has been taken out of service."
    (:still_elsewhere, _) =>
      "{tag} should leave on {days.short(span.first)}, but is overdue from another home."
    (:overdue, _) => "{tag} was due back on {days.short(span.last)}."
    (:in_doubt, _) => "The case can't be closed on {tag}'s figures."
  }
}

fn describe_doubt(doubt: Doubt) -> Text {
  match doubt {
    :misreading(fault) => "It wasn't measuring correctly: {fault}"
    :out_of_service(fault) => "It's out of service: {fault}"
  }
}

fn describe_remedy(problem: Problem, choice: Choice) -> Text {
  (tag, needed) = (choice.instrument, choice.slot.needed)
  action: Text = if problem.booking.progress is :out(_) {
    "Keep {tag} there until {days.short(needed.last)}"
  } else {
    "Send {tag} for {needed.label()}"
  }

  delay = if choice.slot.readings == problem.period { "" } else { ", to test a later period" }
  swap = choice.swap else return "{action}{delay}."
  "{action}{delay}, and send {swap.to} to {swap.holder} instead."
}

fn last_resort(problem: Problem) -> Str {
  if problem.trouble is :overdue { return "It's on the meter shop's list to collect." }
  if problem.booking.progress is :out(_) {
    return match problem.doubts.first() {
      none => "It can't stay any longer. Once it's back, lend again for a later period."
      some(:misreading(_)) =>
        "Keeping it there won't help. Once it's back, lend again for a later period."
      some(:out_of_service(_)) =>
        "The meter shop has yet to say whether it was measuring correctly."
    }
  }

  "Nothing is free for these readings or later ones, even with a swap."
}
