// Both meters' usage side by side: as a clerk enters it, and as it stands once a case is settled.
import calls
import editing { Draft }
import ../../share/days
import ../../share/figures { Money, Reading, dollars }
import ../../share/usage { Usage }
import ../../src/case { Settlement }
import ../../src/cases { CaseFile }
import ../../src/closing { Decision }
import ./layout { Field }

pub view SettlementSection(settlement: Settlement, disputed: Money) {
  Settlement { opening, closing: last, credit, .. } = settlement

  <section>
    <h2>"Side by side"</h2>
    <Comparison usage={Usage.between(opening, last)}>
      view billing() {
        <Figure label="On {days.short(opening.day)}" value={opening.billing.with_commas()}/>
        <Figure label="On {days.short(last.day)}" value={last.billing.with_commas()}/>
      }
      view check() {
        <Figure label="On {days.short(opening.day)}" value={opening.check.with_commas()}/>
        <Figure label="On {days.short(last.day)}" value={last.check.with_commas()}/>
      }
    </Comparison>
    <p class="lead outcome">{outcome(disputed, credit)}</p>
  </section>
}

fn outcome(held: Money, credit: Money) -> Text {
  "Of the {dollars(held)} in dispute, {dollars(credit)} is credited and {dollars(held - credit)} is to be paid."
}

pub view ClosingSection(file: CaseFile) {
  live decision = calls.deciding_on(file.stamp)
  var draft = Draft<Decision>.blank().preset((edit new) => suggest(edit new, file))

  (first, last) = (days.short(file.period.first), days.short(file.period.last))

  <section>
    <hgroup>
      <h2>"Side by side"</h2>
      <p>
        "The customer's readings are filled in where there are any. Check them against the official ones."
      </p>
    </hgroup>
    <form
      class="closing"
      edits={edit @draft}
      key={file.stamp.id}
      on.submit={await Server.closing.settle(@decision.seen, form)}
    >
      <Comparison usage={usage_in(@draft, file)}>
        view billing() {
          <div class="fields">
            <Field
              label="Billing, {first}"
              value={edit @draft.billing_opening}
              inputmode="numeric"
              required
            />
            <Field
              label="Billing, {last}"
              value={edit @draft.billing_closing}
              inputmode="numeric"
              required
            />
          </div>
        }
        view check() {
          <div class="fields">
            <Field
              label="Check, {first}"
              value={edit @draft.check_opening}
              inputmode="numeric"
              required
            />
            <Field
              label="Check, {last}"
              value={edit @draft.check_closing}
              inputmode="numeric"
              required
            />
          </div>
        }
      </Comparison>
      // Once she has begun to type, a reading that's added or corrected doesn't reach her fields.
      for reading in file.readings if differs_from(@draft, file, reading) {
        <p class="alert warning mismatch">
          "The reading entered for {days.short(reading.day)} is {reading.billing.with_commas()} on the billing meter and {reading.check.with_commas()} on the check meter."
        </p>
      }
      <div class="amount-and-words">
        <Field label="Credit, $" value={edit @draft.credit} inputmode="decimal" required/>
        <div>
          <label>
            "Note to the customer" <textarea value={edit @draft.note} required></textarea>
          </label>
        </div>
      </div>
      <div class="row">
        <button class="primary">"Close the case"</button>
        if @draft.credit.value() is some(credit) and 0 <= credit <= file.on_hold {
          <output>"{outcome(file.on_hold, credit)} This can't be undone."</output>
        }
      </div>
    </form>
  </section>
}

fn suggest(edit draft: Draft<Decision>, file: CaseFile) {
  for reading in file.readings {
    if reading.day == file.period.first {
      draft.billing_opening.set(reading.billing)
      draft.check_opening.set(reading.check)
    } else if reading.day == file.period.last {
      draft.billing_closing.set(reading.billing)
      draft.check_closing.set(reading.check)
    }
  }
}

fn differs_from(draft: Draft<Decision>, file: CaseFile, reading: Reading) -> Bool {
  if reading.day == file.period.first {
    draft.billing_opening.value() != reading.billing or draft.check_opening.value() != reading.check
  } else if reading.day == file.period.last {
    draft.billing_closing.value() != reading.billing or draft.check_closing.value() != reading.check
  } else {
    false
  }
}

fn usage_in(draft: Draft<Decision>, file: CaseFile) -> Usage? {
  Usage.between(
    Reading {
      day: file.period.first,
      billing: try draft.billing_opening.value(),
      check: try draft.check_opening.value(),
    },
    Reading {
      day: file.period.last,
      billing: try draft.billing_closing.value(),
      check: try draft.check_closing.value(),
    },
  )
}

view Comparison(usage: Usage?, billing: view(), check: view()) {
  most = max(usage?.billing else 0, usage?.check else 0)

  <div class="comparison">
    <MeterColumn title="Billing meter" used={usage?.billing} most={most}>billing()</MeterColumn>
    <MeterColumn title="Check meter" used={usage?.check} most={most}>check()</MeterColumn>
  </div>
  if usage is some(both) {
    <p class="lead finding">
      <strong>"{both.finding().label}: "</strong>
      {both.grounds()}
    </p>
  }
}

// The two meters' gauges share a scale, on which `most` is the full width.
view MeterColumn(title: Str, used: Int?, most: Int, children: view()) {
  <div class="ledger">
    <h3>{title}</h3>
    children()
    if used is some(count) {
      <Figure label="Used" value="{count.with_commas()} kWh" class="total"/>
      <div class="gauge" style.width="{F64(count) * 100.0 / F64(max(most, 1))}%"></div>
    }
  </div>
}

view Figure(label: Str, value: Str, ...p) {
  <p class="entry" ...><span>{label}</span>" "<span>{value}</span></p>
}
