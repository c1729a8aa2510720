// The readings of a case, and the form for the next one.
import calls
import fields
import time { Date }
import extra/data_table
import ../../share/days
import ../../share/figures { Reading }
import ../../share/usage { Usage }
import ../../src/cases { CaseFile }
import ../../src/readings
import ./layout { Field }

// `used` is what each meter has counted since the reading before.
data Row { reading: Reading, used: Usage? }

Row is fields.Fields

fn rows_of(taken: [Reading]) -> List<Row> {
  List.filled_by(taken.size, i => Row {
    reading: taken[i],
    used: if i > 0 { Usage.between(taken[i - 1], taken[i]) } else { none },
  })
}

pub view ReadingsSection(file: CaseFile) {
  live is_open = file.stage is :held(_)
  live columns = [
    data_table.column("reading.day", "Day", sortable: false),
    data_table.column("reading.billing", "Billing meter", sortable: false),
    data_table.column("reading.check", "Check meter", sortable: false),
    data_table.actions_column("Actions", width: 96),
  ]
  live table = data_table.table(rows_of(file.readings), row => "{row.reading.day}", @columns)

  <section class="wide readings">
    <h2>"Readings"</h2>
    <data_table.Table table={@table} label="Readings" empty="No readings have been entered.">
      view cell(row, field) {
        match field {
          "reading.day" => "{days.short(row.reading.day)}"
          "reading.billing" => <Register shown={row.reading.billing} used={row.used?.billing}/>
          "reading.check" => <Register shown={row.reading.check} used={row.used?.check}/>
          else => if @is_open {
            <RemoveButton id={file.stamp.id} reading={row.reading}/>
          }
        }
      }
    </data_table.Table>
    if @table.page_count > 1 { <data_table.Footer table={@table}/> }
    if @is_open { <ReadingForm id={file.stamp.id} day={latest_day(file)}/> }
  </section>
}

fn latest_day(file: CaseFile) -> Date {
  if file.booking?.progress is some(:back(stay)) { stay.last } else { file.today }
}

view Register(shown: Int, used: Int?) {
  "{shown.with_commas()} "
  <span class="used">
    if used is some(count) { "+{count.with_commas()}" }
  </span>
}

view RemoveButton(id: Str, reading: Reading) {
  live decision = calls.deciding_on(reading)

  <button
    class="ghost small"
    aria-label="Remove the reading of {days.short(reading.day)}"
    on.click={await Server.readings.remove(id, @decision.seen)}
  >
    "Remove"
  </button>
}

view ReadingForm(id: Str, day: Date) {
  // allow(unchecked-edit): it only suggests today's date.
  <form
    on.submit={
      await Server.readings.add(id, form)
      form.reset()
    }
  >
    <div class="fields">
      <Field label="Read on" name="day" type="date" value="{day}" required/>
      <Field label="Billing meter, kWh" name="billing" inputmode="numeric" required/>
      <Field label="Check meter, kWh" name="check" inputmode="numeric" required/>
    </div>
    <footer><button>"Add reading"</button></footer>
  </form>
}
