# Check Meter Loans

A billing office's catalog of check meters. When a customer disputes an electricity bill, a clerk lends one from one official reading to the next, and the disputed amount is on hold until the two meters have been compared.

- **Customers** request a slot, follow their case and enter readings.
- **Clerks** book by account, move reading days, lengthen or swap the loans that a move leaves short, and close cases with both meters side by side.
- **The meter shop** records deliveries, returns, calibrations and faults.

[NOTES.md](NOTES.md) has the rules and the open questions. The app records holds and credits, but isn't connected to a billing system. It sends mail only for signing in.

## Starting it

    ADMIN_EMAIL=admin@example.com ADMIN_PASSWORD=choose-a-password stet run --watch

Open http://127.0.0.1:8081, sign in as that admin, and press **Load the sample office**. Invite clerks and the shop from **People**. To be a sample customer, create an account as ruth@example.com, who has a meter on loan, or omar@example.com, who has no case yet. With no mail settings, each code and invitation is printed in the terminal. Admins can demote or disable each other.

`stet test` runs the tests, which need Node 22.15 or later, and Chromium for those that measure a timeline. `stet prove` runs the proofs. After changing a saved type, run `stet accept`.

## What's proved, and what's tested

| Rule | How it's held |
|-|-|
| No instrument is promised to two homes for one day, recorded as being at two homes, or promised past its calibration date | Checked on every change, by checks that are proved to let no such state through (src/promises.stet). Clerks who book at once are tested |
| An instrument is called free for some days exactly when it suits the supply, is in service and calibrated, and is neither promised for those days nor overdue | Proved of `offers.obstacle`. Working out the days from the readings, and finding swaps, are only tested |
| A case or its history opens only for a clerk, an admin, or the person whose email is on its account | Proved of `access.unseal`, and the compiler checks that no query or mutation has another way in. Saving a case under the right account, and hiding accounts and loans, are only tested |
| A finding needs a meter that was in place for both readings | Proved of `closing.check_can_settle`. That closing calls it, and that a lapsed calibration is noted at the return, are only tested |
| A billing meter is called high or low exactly when it's out by over 2% and over 1 kWh | Proved of `Usage.finding`. Subtracting the readings is only tested |
| The amount is on hold just for the loan, no credit exceeds it, and a closed case is never edited | Checked on every change, and tested |
| A closed case goes on showing the same reading days and round | That a withdrawal saves its days is checked on every change. That they're the right ones, and that nothing later shows in the case, are tested on drawn steps. Cases that the first release withdrew still follow their round's days |
| Only a clerk makes, changes or cancels a booking, and only the shop records a trip. Withdrawing a case also ends its booking, unless the meter has been delivered | Checked on every change. It's also proved that no mutation fails that check, once the office has a round (src/state.stet). That a customer withdraws only their own case is checked on every change, and tested |
| What the rules let someone do to a case works, and the rest is refused with a reason | Tested for every kind of person, action and status (src/case_actions.tests) |
| A refused change leaves the booking and its hold untouched | Each change is one transaction. That's tested, with crashes and lost replies too |

Nothing about the page is proved. Its tests read back its figures and lists, and measure the bars that it draws.

## Reading the code

- src/state.stet has the tables and the rules that every change has to pass. Their rows are in records.stet, case.stet and loan.stet.
- src/access.stet says who may see and do what.
- src/offers.stet decides what's free and what could be swapped, bookings.stet books it, and troubles.stet finds the loans that need attention.
- site/src/ has the screens, which draw with timeline.stet. share/ has the dates and sums that both sides use.

The page uses Stet's look, data tables, dialogs, tabs, menus, toasts, tooltips and combobox. The timelines are drawn by hand, since Stet has no chart. They don't use extra/zoomable, because their type should stay one size, so the catalog moves by whole weeks instead. It leaves out widgets/shortcuts too, since each task is only a few presses and none is repeated quickly.

## Putting it online
Stet's pages are experimental, and `stet doc KNOWN.pages` lists their known bugs.

For a hosting service, run `stet release --verify --target x86_64-linux-gnu` and then `stet deploy docker`, which adds a Dockerfile and out/backup. Ship everything in out/, and give it these settings. `stet doc DEPLOY BACKUPS` has the rest.
- HOST=0.0.0.0 serves other machines, and PORT is 8080 by default. HOSTS lists the names that people call it by, separated by commas, such as notes.example.com or a router's nas.lan or nas.fritz.box. The server refuses any other, apart from an address or a local name such as localhost.
- STET_BEHIND_PROXY=https says that a proxy in front of it handles TLS. With no proxy, as on a local network, set it to `none`. Passwords and cookies then travel unencrypted.
- DATA is the folder that it saves in, which has to be on a disk that lasts. After the first start, set DATA_THERE=1, so that it won't start empty if that disk is missing. Back it up with `out/backup --from FOLDER --to NEW_FOLDER`, and never with cp.
- ADMIN_EMAIL and ADMIN_PASSWORD add an admin. Use an address that's yours, since its mail can reset the password. If no admin can sign in, a new address adds another.
- SMTP is the mail relay's HOST:PORT, and SMTP_LOGIN is user:password@HOST if it needs a login. MAIL_FROM is the sender's address, and SITE_URL is where a mail's links lead.
- TZ is the office's time zone, such as America/Chicago. It decides when a day ends, and defaults to the machine's.
