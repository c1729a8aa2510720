// A customer's own accounts.
import ../../src/overviews
import ./layout { Shell }
import ./overview_panel { OverviewPanel }

view HomeScreen() at "/" in Shell {
  live mine = await Server.overviews.mine()

  if @mine.is_empty() {
    <h1>"We haven't found your account"</h1>
    <p class="lead">
      "Ask the billing office to put the email address that you signed in with on your electricity account. It will then show up here."
    </p>
  }
  for overview in @mine key overview.household.number {
    household = overview.household
    <hgroup>
      <h1>{household.details.address}</h1>
      <p>
        "Account {household.number} · {household.details.holder} · {household.round_name} round"
      </p>
    </hgroup>
    <OverviewPanel overview={overview}/>
  }
}
