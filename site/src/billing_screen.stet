// The holds and credits that the billing system doesn't have yet, and the batches that take them
// there.
import browser
import extra/data_table { DataTable }
import ../../share/days
import ../../share/figures { dollars }
import ../../src/batches
import ../../src/billing { BatchRow, Item }
import ../../src/records { Signed }
import ./layout { Shell }

view BillingScreen() at "/billing" in Shell {
  live ledger = await Server.billing.ledger()

  <title>"Billing"</title>
  <header>
    <hgroup>
      <h1>"Billing"</h1>
      <p>"Each total is of holds less releases. Together they're the amount on hold."</p>
    </hgroup>
    if @ledger.batches.last() is some(last) and last.confirmed is none {
      <a class="button primary" href="/billing/{last.number}">"Confirm batch {last.number}"</a>
    } else {
      <button class="primary" on.click={_ = await Server.batches.make()}>"Make a batch"</button>
    }
  </header>
  <dl class="stats">
    <div><dt>"Posted"</dt><dd>{dollars(@ledger.posted)}</dd></div>
    <div><dt>"Not yet posted"</dt><dd>{dollars(@ledger.not_posted)}</dd></div>
  </dl>
  <UnpostedSection items={@ledger.unposted}/>
  <BatchesSection rows={@ledger.batches}/>
}

view UnpostedSection(items: List<Item>) {
  live columns = [
    data_table.column("number", "Entry"),
    data_table.column("line.day", "Date"),
    data_table.column("case_id", "Case"),
    data_table.column("line.holder", "Name"),
    data_table.column("line.kind", "Kind"),
    data_table.column("line.amount", "Amount"),
    data_table.column("batch", "Status"),
  ]
  live table = data_table.table(items, it => "{it.number}", @columns, default_sort: "number")

  <section id="unposted">
    <h2>"Unposted entries"</h2>
    <DataTable table={@table} label="Unposted entries" empty="Every entry has been posted.">
      view cell(item, field) {
        match field {
          "number" => "{item.number}"
          "line.day" => "{days.long(item.line.day)}"
          "case_id" => <a href="/cases/{item.case_id}">{item.case_id}</a>
          "line.kind" => "{item.line.kind.label}"
          "line.amount" => "{dollars(item.line.amount)}"
          "batch" => if item.batch is some(batch) { "In batch {batch}" } else { "Waiting" }
          else => "{@table.cell_text(item, field)}"
        }
      }
    </DataTable>
  </section>
}

view BatchesSection(rows: List<BatchRow>) {
  live columns = [
    data_table.column("number", "Batch"),
    data_table.column("entry_count", "Entries"),
    data_table.column("made.day", "Made", also_shows: ["made.by"]),
    data_table.column("confirmed.day", "Confirmed", also_shows: ["confirmed.by"]),
    data_table.column("rejections", "Rejected", sortable: false, has_data: false),
    data_table.actions_column("File", width: 120),
  ]
  live table = data_table.table(rows, it => "{it.number}", @columns, default_sort: "-number")

  <section id="batches">
    <h2>"Batches"</h2>
    <DataTable table={@table} label="Batches" empty="No batch has been made yet.">
      view cell(row, field) {
        match field {
          "number" => "{row.number}"
          "entry_count" => "{row.entry_count}"
          "made.day" => "{describe(row.made)}"
          "confirmed.day" => "{row.confirmed.map(it => describe(it)) else "Not yet"}"
          "rejections" => for rejection in row.rejections {
            <div class="reason">"{rejection.account}: {rejection.reason}"</div>
          }
          else => <DownloadButton number={row.number} class="ghost small"/>
        }
      }
    </DataTable>
  </section>
}

pub fn describe(signed: Signed) -> Text { "{days.long(signed.day)} by {signed.by}" }

pub view DownloadButton(number: Int, ...button) {
  <button
    aria-label="Download batch {number}"
    on.click={
      text = await Server.batches.file(number)
      Files.download(File([text], "batch-{number}.csv", type: "text/csv"))
    }
    ...
  >
    "Download"
  </button>
}
