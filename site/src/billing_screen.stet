// The holds and credits that the billing system doesn't have yet.
import extra/data_table { DataTable }
import ../../share/days
import ../../share/figures { dollars }
import ../../src/billing { Item }
import ./layout { Shell }

view BillingScreen() at "/billing" in Shell {
  live ledger = await Server.billing.ledger()

  <title>"Billing"</title>
  <header>
    <hgroup>
      <h1>"Billing"</h1>
      <p>"Each total is of holds less releases. Together they're the amount on hold."</p>
    </hgroup>
  </header>
  <dl class="stats">
    <div><dt>"Posted"</dt><dd>{dollars(@ledger.posted)}</dd></div>
    <div><dt>"Not yet posted"</dt><dd>{dollars(@ledger.not_posted)}</dd></div>
  </dl>
  <UnpostedSection items={@ledger.unposted}/>
}

view UnpostedSection(items: List<Item>) {
  live columns = [
    data_table.column("number", "Entry"),
    data_table.column("line.day", "Date"),
    data_table.column("case_id", "Case"),
    data_table.column("line.holder", "Name"),
    data_table.column("line.kind", "Kind"),
    data_table.column("line.amount", "Amount"),
  ]
  live table = data_table.table(items, it => "{it.number}", @columns, default_sort: "number")

  <section id="unposted">
    <h2>"Unposted entries"</h2>
    <DataTable table={@table} label="Unposted entries" empty="Every entry has been posted.">
      view cell(item, field) {
        match field {
          "number" => "{item.number}"
          "line.day" => "{days.long(item.line.day)}"
          "case_id" => <a href="/cases/{item.case_id}">{item.case_id}</a>
          "line.kind" => "{item.line.kind.label}"
          "line.amount" => "{dollars(item.line.amount)}"
          else => "{@table.cell_text(item, field)}"
        }
      }
    </DataTable>
  </section>
}
