// A clerk records billing's answer to a batch.
import fields
import router
import extra/data_table { DataTable }
import widgets/dialog
import ../../src/account
import ../../src/batches
import ../../src/billing { Item }
import ../../src/case { Remark }
import ../../src/entry { Rejection }
import ./billing_screen { DownloadButton, describe }
import ./forms { Buttons, Modal }
import ./layout { Shell }

// Billing accepts or rejects all of an account's lines together.
data Row { account: Text, holder: Text, entry_count: Int = 0 }

Row is fields.Fields

fn rows_of(items: [Item], batch: Int) -> List<Row> {
  var rows = Map<Text, Row>()
  for item in items {
    if item.batch != batch { continue }
    rows.get_or_insert(item.account, Row {
      account: item.account,
      holder: item.line.holder,
    }).entry_count += 1
  }

  rows.values()
}

// The number is in the address, so an answer can't go to a batch that has been made meanwhile.
view BatchScreen(number: Int) at "/billing/{number}" in Shell {
  live me = await Server.account.me()
  live ledger = await Server.billing.ledger()
  live rows = rows_of(@ledger.unposted, number)
  var rejections = List<Rejection>()

  fn confirm() {
    answer = copy @rejections
    rejected = if answer.is_empty() { "none" } else { answer.map(it => it.account).join(", ") }
    if await dialog.confirm(
      "Confirm batch {number}?",
      detail: "Rejected accounts: {rejected}. Every other account's entries will count as posted. This can't be undone.",
      accept: "Confirm it",
    ) {
      await Server.batches.confirm(number, answer)
      router.push("/billing")
    }
  }

  <title>"Batch {number}"</title>
  if @ledger.batches.first_where(it => it.number == number) is some(batch) {
    <header>
      <hgroup><h1>"Batch {number}"</h1><p>"Made on {describe(batch.made)}"</p></hgroup>
      <DownloadButton number={number}/>
    </header>
    if batch.confirmed is some(signed) {
      <p class="lead">"This batch was confirmed on {describe(signed)}."</p>
    } else if @rows.any(it => @me.own_accounts.has(it.account)) {
      <p class="alert">
        "This batch has an entry on your own account, so another clerk has to confirm it."
      </p>
    } else {
      <p class="lead">
        "Load the file into the billing system, once. Then mark each account that it rejected, and confirm the batch."
      </p>
      <Answers rows={@rows} rejections={edit @rejections}/>
      <div class="row">
        <button class="primary" on.click={await confirm()}>"Confirm the batch"</button>
      </div>
    }
  } else {
    <h1>"There's no batch {number}."</h1>
  }
}

view Answers(rows: List<Row>, edit rejections: List<Rejection>) {
  live columns = [
    data_table.column("account", "Account"),
    data_table.column("holder", "Name"),
    data_table.column("entry_count", "Entries"),
    data_table.column("answer", "Billing's answer", sortable: false, has_data: false),
    data_table.actions_column("Actions", width: 120),
  ]
  live table = data_table.table(rows, it => it.account, @columns, default_sort: "account")
  var rejecting: Text? = none

  fn reject(account: Text, reason: Remark) {
    @rejections.push(Rejection { account, reason })
    @rejecting = none
  }

  <DataTable table={@table} label="Accounts in the batch">
    view cell(row, field) {
      reason = @rejections.first_where(it => it.account == row.account)?.reason
      match field {
        "account" | "holder" | "entry_count" => "{@table.cell_text(row, field)}"
        "answer" => if reason is some(why) {
          <div class="reason danger">"Rejected: {why}"</div>
        } else {
          "Accepted"
        }
        else => if reason is none {
          <button
            class="ghost small"
            aria-label="Reject {row.account}"
            on.click={@rejecting = row.account}
          >
            "Reject"
          </button>
        } else {
          <button
            class="ghost small"
            aria-label="Accept {row.account}"
            on.click={@rejections.retain(it => it.account != row.account)}
          >
            "Accept"
          </button>
        }
      }
    }
  </DataTable>
  if @rejecting is some(account) {
    <Modal title="Why did billing reject {account}?" on.close={@rejecting = none}>
      <form key={account} on.submit={reject(account, form)}>
        <div><label>"Reason" <textarea name="reason" required></textarea></label></div>
        <Buttons label="Mark as rejected" on.cancel={@rejecting = none}/>
      </form>
    </Modal>
  }
}
