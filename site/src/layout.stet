// What the screens share.
import router
import widgets/dialog
import widgets/toasts
import widgets/tooltips
import ../../src/account
import ./sign_in { SignInAgain }

// Goes around every screen.
pub view Layout(children: view()) {
  <title>"Check Meter Loans"</title>
  if Server.session_ended { <SignInAgain/> }

  // An invisible screen keeps its typing and its scroll position.
  <div class.signed-out={Server.session_ended}>
    children()
    <dialog.ConfirmDialog/>
    <toasts.ToastList/>
    <tooltips.Tooltips/>
  </div>

  // The last title wins, and the screen's may be private.
  if Server.session_ended { <title>"Sign in again"</title> }
}

// Goes around the screens that a visitor can reach.
pub view VisitorLayout(children: view()) in Layout { <Doorway>children()</Doorway> }

pub view Doorway(children: view()) {
  <main class="flow narrow doorway">
    <hgroup>
      <p class="masthead">"Check Meter Loans"</p>
      <p>
        "Think your electricity bill is too high? Borrow a second meter from one official reading to the next. The amount you dispute stays on hold while the two are compared."
      </p>
    </hgroup>
    children()
  </main>
}

// Goes around the screens that need a sign-in.
pub view Shell(children: view()) in Layout {
  live me = await Server.account.me()

  task live { await Server.follow_changes() }

  <div class="shell">
    <header>
      <a class="brand" href="/">"Check Meter Loans"</a>
      <nav>
        if @me.role is :customer {
          <a href="/" aria-current={if router.segments().is_empty() { "page" }}>
            "Your account"
          </a>
        }
        for section in Section.all if section.is_for(@me) {
          <a
            href="/{section.name}"
            aria-current={if router.segments().first() == section.name { "page" }}
          >
            {section.label}
          </a>
        }
      </nav>
      <div class="row">
        <a class="me" href="/account">
          {@me.name} <small class="wide-only muted">{@me.role.label}</small>
        </a>
        <button class="ghost small" on.click={Server.sign_out("/")}>"Sign out"</button>
      </div>
    </header>
    <main class="flow">children()</main>
  </div>
}

table Section | label: Str {
  desk        | "Desk"
  shop        | "Shop"
  catalog     | "Catalog"
  cases       | "Cases"
  billing     | "Billing"
  accounts    | "Accounts"
  rounds      | "Rounds"
  people      | "People"
}

fn Section.is_for(self, me: account.Me) -> Bool {
  match self {
    :shop => me.does_workshop
    :catalog => me.does_billing or me.does_workshop
    else => me.does_billing
  }
}

// Whether to offer someone a clerk's buttons on this account.
pub fn is_clerk_of(me: account.Me, number: Str) -> Bool {
  me.does_billing and not me.own_accounts.has(number)
}

// Tells a clerk why those buttons are missing.
pub view OwnAccountNote(me: account.Me, number: Str) {
  if me.does_billing and me.own_accounts.has(number) {
    <p class="alert">
      "This account has your email on file, so another clerk has to book for it, change its booking, close its case with a finding or edit it."
    </p>
  }
}

// An input and its label. If what's typed is refused, Stet puts the reason after the label, inside
// the div.
pub view Field(label: Str, ...input) {<div><label>{label} <input .../></label></div>}
