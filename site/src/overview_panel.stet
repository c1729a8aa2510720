// An account's cases, or the form that opens one. Its customer and the clerks both get this.
import router
import ../../share/days
import ../../share/figures { dollars }
import ../../src/cases { CaseFile }
import ../../src/overviews { Overview }
import ./case_screen { CaseSummary }
import ./request_forms { NewRequestForm }

pub view OverviewPanel(overview: Overview, may_book: Bool = false) {
  if overview.open is some(file) {
    <section>
      <header>
        <h2>"Case {file.stamp.id}"</h2>
        <a class="button primary" href="/cases/{file.stamp.id}">
          if file.status is :out { "Enter readings" } else { "Open the case" }
        </a>
      </header>
      <CaseSummary file={file}/>
    </section>
  }
  if not overview.closed.is_empty() {
    <section>
      <h2>"Closed cases"</h2>
      <ul class="list closed">
        for file in overview.closed key file.stamp.id { <ClosedRow file={file}/> }
      </ul>
    </section>
  }
  if overview.open is none {
    <section>
      <h2>"Request a check meter"</h2>
      <NewRequestForm
        overview={overview}
        label={if may_book { "Open a case and choose a meter" } else { "Request this slot" }}
        on.open={
          if may_book { router.push("/cases/{value}/book") } else { router.push("/cases/{value}") }
        }
      />
    </section>
  }
}

view ClosedRow(file: CaseFile) {
  <li>
    <div>
      <a href="/cases/{file.stamp.id}">"Case {file.stamp.id}"</a>
      <small>
        "{dollars(file.request.amount)} disputed · {days.brief(file.period.first)} – {days.long(file.period.last)}"
      </small>
    </div>
    <span>
      if file.stage is :settled(settlement) {
        "{dollars(settlement.credit)} credited"
      } else {
        "Withdrawn"
      }
    </span>
  </li>
}
