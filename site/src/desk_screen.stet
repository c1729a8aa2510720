// The clerk's first screen: everything that's waiting on her.
import router
import text_search
import widgets/combobox
import ../../share/days
import ../../share/figures { dollars }
import ../../src/billing { Backlog }
import ../../src/cases { Summary }
import ../../src/desk
import ../../src/households { Household }
import ../../src/sample
import ./layout { Shell }
import ./problem_card { ProblemCard }
import ./ready_to_close

view DeskScreen() at "/desk" in Shell {
  live tray = await Server.desk.tray()
  live problems = await Server.desk.problems()
  live backlog = await Server.billing.backlog()
  live can_load_sample = await Server.sample.can_load()
  live requests = @tray.open.filter(it => it.status is :requested)
  live returned = @tray.open.filter(it => ready_to_close.by_summary(it))

  <title>"Desk"</title>
  <header>
    <hgroup><h1>"Desk"</h1><p>"{days.short(@tray.today)} {@tray.today.year}"</p></hgroup>
    <AccountFinder/>
  </header>
  if @can_load_sample {
    <div class="empty">
      <p>
        "The office is empty. Add your own rounds, accounts and instruments, or try an invented set. It can't be removed afterward."
      </p>
      <button class="primary" on.click={await Server.sample.load()}>
        "Load the sample office"
      </button>
    </div>
  }
  <dl class="stats">
    <div><dt>"Open cases"</dt><dd>"{@tray.open.size}"</dd></div>
    <div><dt>"Booked"</dt><dd>"{@tray.open.count(it => it.status is :booked)}"</dd></div>
    <div><dt>"Meters at homes"</dt><dd>"{@tray.open.count(it => it.status is :out)}"</dd></div>
    <div><dt>"On hold"</dt><dd>{dollars(@tray.open.sum(it => it.on_hold))}</dd></div>
  </dl>
  <BacklogSection backlog={@backlog}/>
  <section>
    <h2>"Loans that need attention"</h2>
    if @problems.is_empty() { <p class="muted">"Every loan covers its readings."</p> }
    for problem in @problems key problem.stamp.id {
      <ProblemCard problem={problem} today={@tray.today}/>
    }
  </section>
  <div class="columns">
    <section id="requests">
      <h2>"Waiting for a meter"</h2>
      <Queue cases={@requests} empty="Nobody is waiting."/>
    </section>
    <section id="returned">
      <h2>"Ready to close"</h2>
      <Queue cases={@returned} empty="No meters are waiting to be compared."/>
    </section>
  </div>
}

view BacklogSection(backlog: Backlog) {
  <section id="backlog">
    <h2>"Not yet on the bill"</h2>
    if backlog.oldest is some(day) {
      <p>
        <a href="/billing">{backlog.count.with_noun("unposted entry", "unposted entries")}</a>
        ", the oldest from {days.long(day)}."
      </p>
    } else {
      <p class="muted">"There are no unposted entries."</p>
    }
    <ul class="list">
      for home in backlog.rejected {
        <li>
          <div>
            <a href="/accounts/{home.account}">"{home.account} · {home.holder}"</a>
            <small class="danger">"Rejected by billing: {home.reason}"</small>
          </div>
        </li>
      }
    </ul>
  </section>
}

view Queue(cases: [Summary], empty: Str) {
  if cases.is_empty() { <p class="muted">{empty}</p> }
  <ul class="list">
    for case in cases {
      <li>
        <div>
          <a href="/cases/{case.id}">{case.holder}</a>
          <small>"{dollars(case.amount)} · {case.period.label()}"</small>
          if case.needs_later_readings {
            <small class="danger">"Too late to book, so it needs later readings."</small>
          }
        </div>
        if case.status is :requested {
          <a class="button small" href="/cases/{case.id}/book" aria-label="Book for {case.holder}">
            "Book"
          </a>
        } else {
          <a class="button small" href="/cases/{case.id}" aria-label="Compare for {case.holder}">
            "Compare"
          </a>
        }
      </li>
    }
  </ul>
}

view AccountFinder() {
  var typed = ""
  live all = Server.households.list()
  live found = (@all else []).filter(
    it => text_search.contains("{it.number} {it.details.holder} {it.details.address}", @typed)
  )

  <div class="finder">
    <combobox.Combobox
      aria-label="Book by account"
      placeholder="Book by account number, name or address"
      mode={:auto_highlight}
      text={@typed}
      options={@found[..min(8, @found.size)]}
      on.input={@typed = value}
      on.pick={router.push("/accounts/{value.number}")}
    >
      view row(household) {
        "{household.number} · {household.details.holder}, {household.details.address}"
      }
    </combobox.Combobox>
  </div>
}
