// The clerks' list of billing accounts, and one account.
import editing { Draft }
import router
import extra/data_table { DataTable }
import ../../src/account
import ../../src/households { Details, Household }
import ../../src/overviews
import ../../src/records { Supply }
import ../../src/rounds
import ./forms { Buttons, Modal, SupplyOptions }
import ./layout { Field, OwnAccountNote, Shell, is_clerk_of }
import ./overview_panel { OverviewPanel }

view HouseholdsScreen() at "/accounts" in Shell {
  live all = await Server.households.list()
  live supplies = Supply.all.map(it => data_table.FilterOption { value: it.name, label: it.label })
  live columns = [
    data_table.column("details.holder", "Holder"),
    data_table.column("number", "Account"),
    data_table.column("details.address", "Address"),
    data_table.column("details.email", "Email"),
    data_table.column("round_name", "Round", filter: true),
    data_table.column("details.supply", "Supply", options: @supplies),
  ]
  live table = data_table.table(@all, it => it.number, @columns, default_sort: "number")
  var is_adding = false

  <title>"Accounts"</title>
  <header>
    <h1>"Accounts"</h1>
    <button on.click={@is_adding = true}>"Add account"</button>
  </header>
  if @is_adding { <NewHouseholdDialog on.close={@is_adding = false}/> }
  <DataTable
    table={@table}
    label="Accounts"
    empty="There are no accounts yet. Add a reading round, and then its accounts."
  >
    view cell(household, field) {
      match field {
        "details.holder" => <a class="row-link" href="/accounts/{household.number}">
          {household.details.holder}
        </a>
        else => "{@table.cell_text(household, field)}"
      }
    }
  </DataTable>
}

view HouseholdScreen(number: Text) at "/accounts/{number}" in Shell {
  live me = await Server.account.me()
  live overview = await Server.overviews.one(number)
  live details = @overview.household.details
  live is_clerk = is_clerk_of(@me, number)
  var is_editing = false

  <title>{@details.holder}</title>
  <header>
    <hgroup>
      <h1>{@details.holder}</h1>
      <p>
        "Account {number} · {@details.address} · {@overview.household.round_name} round · {@details.supply.label}"
        if @details.email is some(address) { " · {address}" }
      </p>
    </hgroup>
    if @is_clerk {
      <button on.click={@is_editing = true}>"Edit account"</button>
    }
  </header>
  <OwnAccountNote me={@me} number={number}/>
  if @is_editing {
    has_cases = @overview.open is not none or not @overview.closed.is_empty()
    <HouseholdEditor
      household={@overview.household}
      has_cases={has_cases}
      on.close={@is_editing = false}
    />
  }
  <OverviewPanel overview={@overview} may_book={@is_clerk}/>
}

view NewHouseholdDialog(on.close) {
  var draft = Draft<Details>.blank()

  <Modal title="Add an account" on.close={on.close()}>
    <form
      edits={edit @draft}
      key={1}
      on.submit={
        number = await Server.households.add(form)
        router.push("/accounts/{number}")
      }
    >
      <Field label="Account number" name="number" inputmode="numeric" required/>
      <DetailFields details={edit @draft}/>
      <Buttons label="Add the account" on.cancel={on.close()}/>
    </form>
  </Modal>
}

view HouseholdEditor(household: Household, has_cases: Bool, on.close) {
  var draft = Draft.of(household.details)

  <Modal title="Account {household.number}" on.close={on.close()}>
    <form
      edits={edit @draft}
      key={household.number}
      on.submit={
        await Server.households.update(household.number, form)
        on.close()
      }
    >
      <DetailFields details={edit @draft}/>
      if has_cases or household.details.email is not none { <TenancyFields/> }
      <Buttons label="Save" on.cancel={on.close()}/>
    </form>
  </Modal>
}

// An answer isn't stored on the device, or it would be preselected for the next edit.
view TenancyFields() {
  <fieldset name="tenancy">
    <legend>"Whose account is it now?"</legend>
    <label>
      <input type="radio" name="tenancy" value="same_customer" data-never-store=""/>"Same customer"
    </label>
    <label>
      <input type="radio" name="tenancy" value="new_customer" data-never-store=""/>"New customer"
    </label>
    <small class="muted">
      "Choose one if you change the name or the email. The same customer keeps their cases. With a new one, the cases so far are only for the office, and that can't be undone."
    </small>
  </fieldset>
}

view DetailFields(edit details: Draft<Details>) {
  live schedules = Server.rounds.list()

  <Field label="Holder's name" value={edit @details.holder} required/>
  <Field label="Street address" value={edit @details.address} required/>
  <div>
    <label>"Email on file" <input type="email" value={edit @details.email}/></label>
    <small class="muted">"Whoever signs in with it can see this customer's cases."</small>
  </div>
  <div class="fields">
    <label>
      "Reading round"
      <select value={edit @details.round}>
        for round in @schedules else [] { <option value="{round.number}">{round.name}</option> }
      </select>
    </label>
    <label>"Kind of supply" <select value={edit @details.supply}><SupplyOptions/></select></label>
  </div>
}
