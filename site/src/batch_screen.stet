// A clerk records billing's answer to a batch.
import fields
import json { Json }
import router
import storage
import extra/data_table { DataTable }
import widgets/dialog
import ../../src/account
import ../../src/batches
import ../../src/billing { Item }
import ../../src/case { Remark }
import ../../src/entry { Rejection }
import ./billing_screen { DownloadButton, describe }
import ./forms { Buttons, Modal }
import ./layout { Shell }

// Billing accepts or rejects all of an account's lines together.
data Row { account: Text, holder: Text, entry_count: Int = 0 }

Row is fields.Fields

fn rows_of(items: [Item], batch: Int) -> List<Row> {
  var rows = Map<Text, Row>()
  for item in items {
    if item.batch != batch { continue }
    rows.get_or_insert(item.account, Row {
      account: item.account,
      holder: item.line.holder,
    }).entry_count += 1
  }

  rows.values()
}

// A rejection that a clerk has entered, which her browser keeps until its batch is confirmed.
data MarkedRejection { batch: Int, account: Text, reason: Remark }

MarkedRejection is Json

// Any marks on an earlier batch go too, since another clerk must have confirmed that.
fn unmark(edit marks: List<MarkedRejection>, batch: Int, account: Str) {
  marks.retain(it => it.batch > batch or (it.batch == batch and it.account != account))
}

// The number is in the address, so an answer can't go to a batch that has been made meanwhile.
view BatchScreen(number: Int) at "/billing/{number}" in Shell {
  live me = await Server.account.me()
  live ledger = await Server.billing.ledger()
  live rows = rows_of(@ledger.unposted, number)

  // This area outlasts a sign-out and a crash, and each clerk has her own.
  live marks = storage.slot("rejections", List<MarkedRejection>(), area: :unsent)
  live rejections = @marks.value
    .filter(mark => mark.batch == number and @rows.any(it => it.account == mark.account))
    .map(it => Rejection { account: it.account, reason: it.reason })

  fn accept(account: Text) {
    batch = number
    @marks.change(all => unmark(edit all, batch, account))
  }

  fn reject(rejection: Rejection) {
    mark = MarkedRejection { batch: number, account: rejection.account, reason: rejection.reason }
    @marks.change(all => {
      unmark(edit all, mark.batch, mark.account)
      all.push(mark)
    })
  }

  fn confirm() {
    (batch, answer) = (number, copy @rejections)
    rejected = if answer.is_empty() { "none" } else { answer.map(it => it.account).join(", ") }
    if await dialog.confirm(
      "Confirm batch {number}?",
      detail: "Rejected accounts: {rejected}. Every other account's entries will count as posted. This can't be undone.",
      accept: "Confirm it",
    ) {
      await Server.batches.confirm(number, answer)
      @marks.change(all => all.retain(it => it.batch > batch))
      router.push("/billing")
    }
  }

  <title>"Batch {number}"</title>
  if @ledger.batches.first_where(it => it.number == number) is some(batch) {
    <header>
      <hgroup><h1>"Batch {number}"</h1><p>"Made on {describe(batch.made)}"</p></hgroup>
      <DownloadButton number={number}/>
    </header>
    if batch.confirmed is some(signed) {
      <p class="lead">"This batch was confirmed on {describe(signed)}."</p>
    } else if @rows.any(it => @me.own_accounts.has(it.account)) {
      <p class="alert">
        "This batch has an entry on your own account, so another clerk has to confirm it."
      </p>
    } else {
      <p class="lead">
        "Load the file into the billing system, once. Then mark each account that it rejected, and confirm the batch."
      </p>
      <Answers
        rows={@rows}
        rejections={@rejections}
        on.reject={reject(value)}
        on.accept={accept(value)}
      />
      <div class="row">
        <button class="primary" on.click={await confirm()}>"Confirm the batch"</button>
      </div>
    }
  } else {
    <h1>"There's no batch {number}."</h1>
  }
}

view Answers(rows: List<Row>, rejections: [Rejection], on.reject: Rejection, on.accept: Text) {
  live columns = [
    data_table.column("account", "Account"),
    data_table.column("holder", "Name"),
    data_table.column("entry_count", "Entries"),
    data_table.column("answer", "Billing's answer", sortable: false, has_data: false),
    data_table.actions_column("Actions", width: 120),
  ]
  live table = data_table.table(rows, it => it.account, @columns, default_sort: "account")
  var rejecting: Text? = none

  fn reject(account: Text, reason: Remark) {
    on.reject(Rejection { account, reason })
    @rejecting = none
  }

  <DataTable table={@table} label="Accounts in the batch">
    view cell(row, field) {
      reason = rejections.first_where(it => it.account == row.account)?.reason
      match field {
        "account" | "holder" | "entry_count" => "{@table.cell_text(row, field)}"
        "answer" => if reason is some(why) {
          <div class="reason danger">"Rejected: {why}"</div>
        } else {
          "Accepted"
        }
        else => if reason is none {
          <button
            class="ghost small"
            aria-label="Reject {row.account}"
            on.click={@rejecting = row.account}
          >
            "Reject"
          </button>
        } else {
          <button
            class="ghost small"
            aria-label="Accept {row.account}"
            on.click={on.accept(row.account)}
          >
            "Accept"
          </button>
        }
      }
    }
  </DataTable>
  if @rejecting is some(account) {
    <Modal title="Why did billing reject {account}?" on.close={@rejecting = none}>
      <form key={account} on.submit={reject(account, form)}>
        <div><label>"Reason" <textarea name="reason" required></textarea></label></div>
        <Buttons label="Mark as rejected" on.cancel={@rejecting = none}/>
      </form>
    </Modal>
  }
}
