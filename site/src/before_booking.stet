// All that a clerk is told and asked before she books. A screen that books draws BookingWarnings
// above its choices and ShortageWarning beside each one, and calls confirm_booking.
import widgets/dialog
import ../../share/days
import ../../src/bookings { Choice }
import ../../src/cases { Booking, CaseFile }
import ../../src/folder { Stamp }
import ../../src/shortages { Shortage }
import ../../src/troubles { Problem }

// The case that's being booked, with any booking that it has now. A remedy's own words give its
// swap, so there she's asked about an agreed day. Elsewhere she's shown that day, and asked about a
// swap.
pub type Occasion { stamp: Stamp, holder: Text, booking: Booking?, is_remedy: Bool }

pub fn Occasion.of_case(file: CaseFile) -> Occasion {
  holder = file.household.details.holder
  Occasion { stamp: file.stamp, holder, booking: file.booking, is_remedy: false }
}

pub fn Occasion.of_remedy(problem: Problem) -> Occasion {
  Problem { stamp, holder, booking, .. } = problem
  Occasion { stamp, holder, booking, is_remedy: true }
}

pub view BookingWarnings(occasion: Occasion) {
  // Only a meter that stays at the home keeps its readings.
  if occasion.booking?.progress is not some(:out(_)) and not occasion.stamp.readings.is_empty() {
    <p class="alert warning">
      "A new loan starts the comparison afresh, so the readings from the last one will be cleared."
    </p>
  }
  if not occasion.is_remedy and occasion.agreed_day_warning() is some(warning) {
    <p class="alert warning">{warning}</p>
  }
}

pub view ShortageWarning(homes: [Shortage]) {
  for home in homes { <small class="warning shortage">{describe(home)}</small> }
}

// Returns false as soon as she says no. app.stet claims that nothing is booked without this.
pub fn confirm_booking(occasion: Occasion, choice: Choice) -> Bool {
  for question in occasion.questions(choice) {
    if not await dialog.confirm(question.title, detail: question.detail, accept: question.yes) {
      return false
    }
  }

  true
}

data Question { title: Text, detail: Text, yes: Text }

fn Occasion.questions(self, choice: Choice) -> List<Question> {
  var questions = List<Question>()
  if not @is_remedy and choice.swap is some(swap) {
    questions.push(Question {
      title: "Swap to free {choice.instrument}?",
      detail: "{swap.holder} gets {swap.to} instead, for the same dates.",
      yes: "Swap and book",
    })
  }

  if @is_remedy and @agreed_day_warning() is some(warning) {
    questions.push(Question {
      title: "Replace the collection that was agreed with {@holder}?",
      detail: "{warning} It would be due back by {days.short(choice.slot.needed.last)}.",
      yes: "Replace it",
    })
  }

  if not choice.needed_by.is_empty() {
    needs = choice.needed_by.map(it => describe(it)).join(" ")
    questions.push(Question {
      title: "Book days that another home needs?",
      detail: "A reading has moved. {needs} This booking would prevent that.",
      yes: "Book anyway",
    })
  }

  questions
}

fn Occasion.agreed_day_warning(self) -> Text? {
  booking = try @booking
  if not booking.is_put_off or booking.progress is :back(_) { return none }
  "The meter shop has agreed to collect the meter on {days.short(booking.span.last)}. Changing the booking replaces that day."
}

fn describe(home: Shortage) -> Text {
  "{home.holder} needs {home.instrument} for {home.needed.label()}."
}
