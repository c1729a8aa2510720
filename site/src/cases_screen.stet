// Every case, open or closed.
import extra/data_table { DataTable }
import ../../share/days
import ../../share/figures { Money, dollars }
import ../../src/cases
import ../../src/folder { Status }
import ./layout { Shell }

view CasesScreen() at "/cases" in Shell {
  live all = await Server.cases.list()
  live statuses = Status.all.map(it => data_table.FilterOption { value: it.name, label: it.label })
  live columns = [
    data_table.column("holder", "Customer"),
    data_table.column("id", "Case"),
    data_table.column("status", "Status", options: @statuses),
    data_table.column("period.first", "Official readings"),
    data_table.column("instrument", "Meter"),
    data_table.column("amount", "Disputed"),
    data_table.column("on_hold", "On hold"),
    data_table.column("credit", "Credited"),
  ]
  live table = data_table.table(@all, it => it.id, @columns, default_sort: "-period.first")

  <title>"Cases"</title>
  <hgroup>
    <h1>"Cases"</h1>
    <p>
      "{dollars(@all.sum(it => it.on_hold))} is on hold, and {dollars(@all.sum(it => it.credit))} has been credited."
    </p>
  </hgroup>
  <DataTable table={@table} label="Cases" empty="Nobody has disputed a bill yet.">
    view cell(case, field) {
      match field {
        "holder" => <a class="row-link" href="/cases/{case.id}">{case.holder}</a>
        "status" => <span class.danger={not case.is_covered or case.is_in_doubt}>
          {case.status.label} if not case.is_covered { ", misses a reading" }
          if case.is_in_doubt { ", meter in doubt" }
        </span>
        "period.first" => "{days.brief(case.period.first)} – {days.long(case.period.last)}"
        "instrument" => <span class="tag">{case.instrument}</span>
        "amount" => "{dollars(case.amount)}"
        "on_hold" => "{dash_for_zero(case.on_hold)}"
        "credit" => "{dash_for_zero(case.credit)}"
        else => "{@table.cell_text(case, field)}"
      }
    }
  </DataTable>
}

fn dash_for_zero(amount: Money) -> Text {
  if amount == 0 { "–" } else { dollars(amount) }
}
