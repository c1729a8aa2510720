// What a clerk is told before she books days that another home needs. Each screen that books uses
// both of these.
import widgets/dialog
import ../../src/bookings { Choice }
import ../../src/shortages { Shortage }

pub view ShortageWarning(homes: [Shortage]) {
  for home in homes { <small class="warning shortage">{describe(home)}</small> }
}

pub fn confirm_shortages(choice: Choice) -> Bool {
  if choice.needed_by.is_empty() { return true }
  needs = choice.needed_by.map(it => describe(it)).join(" ")
  await dialog.confirm(
    "Book days that another home needs?",
    detail: "A reading has moved. {needs} This booking would prevent that.",
    accept: "Book anyway",
  )
}

fn describe(home: Shortage) -> Text {
  "{home.holder} needs {home.instrument} for {home.needed.label()}."
}
