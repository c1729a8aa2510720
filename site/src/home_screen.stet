// A customer's own accounts. Staff who have none are sent on to their work.
import router
import ../../src/account
import ../../src/overviews
import ./layout { Shell }
import ./overview_panel { OverviewPanel }

view HomeScreen() at "/" in Shell {
  live me = await Server.account.me()
  live mine = await Server.overviews.mine()

  task go_to_work {
    run while @mine.is_empty() and @me.role is not :customer

    if @me.does_billing { router.replace("/desk") } else { router.replace("/shop") }
  }

  if @mine.is_empty() and @me.role is :customer {
    <h1>"We haven't found your account"</h1>
    <p class="lead">
      "Ask the billing office to put the email address that you signed in with on your electricity account. It will then show up here."
    </p>
  }
  for overview in @mine key overview.household.number {
    household = overview.household
    <hgroup>
      <h1>{household.details.address}</h1>
      <p>
        "Account {household.number} · {household.details.holder} · {household.round_name} round"
      </p>
    </hgroup>
    <OverviewPanel overview={overview}/>
  }
}
