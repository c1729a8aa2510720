# Check Meter Loans

A billing office's catalog of check meters. When a customer disputes an electricity bill, a clerk lends one from one official reading to the next, and the disputed amount is on hold until the two meters have been compared.

- **Customers** request a slot, follow their case and enter readings.
- **Clerks** book by account, move reading days, lengthen or swap the loans that a move leaves short, close cases with both meters side by side, and take each hold, release and credit to the billing system in batches.
- **The meter shop** records deliveries, returns, calibrations and faults, and puts off a collection when nobody's home.

[NOTES.md](NOTES.md) has the rules and the open questions. The app isn't connected to the billing system. On the **Billing** screen a clerk makes a batch, downloads its file, loads that into billing, and then confirms what billing accepted. Until then the accounts that she marks as rejected are kept only in her browser. It sends mail only for signing in.

**An entry can't be struck out.** If billing will never accept an account's lines, a clerk settles them there by hand, and then confirms them as accepted.

Four protections are only as good as what the office enters:

- **"Posted" relies on the clerk's word.** The app can't tell whether she loaded a batch's file, loaded it twice, or missed a rejection. Holds and credits from before there were entries count as posted, so finish copying those by hand when you upgrade.
- **Keeping an earlier customer's cases from a new one relies on the clerk's answer.** When she changes the email of an account that has cases, or the name on one that has cases or an email, she says "same customer" or "new customer". If she wrongly says it's the same one, the email on file sees both people's cases. Changes of name or email from before the app asked count as the same customer.
- **A yes to replacing a certificate is believed.** The shop is asked before it saves one that's dated on or before the delivery of an open case's loan. If it says yes to wrong dates, a lapsed meter can give a finding, and entering a later certificate doesn't undo that.
- **Keeping a clerk or an admin off their own account goes by email alone.** The app can't tell that an account is theirs if it has another address on file, or none.

A clerk is asked before she books the days that a short loan needs on its own meter. **She isn't asked before she books a spare meter that it could have used,** even the last one. Nor is the shop asked before it puts off a collection into a short loan's days.

**A collection can't be put off into another home's booking, or past the meter's calibration date.** A clerk can move the booking first. A meter whose calibration runs out at a home stays overdue until it's collected.

## Starting it

    ADMIN_EMAIL=admin@example.com ADMIN_PASSWORD=choose-a-password stet run --watch

Open http://127.0.0.1:8081, sign in as that admin, and press **Load the sample office**. Invite clerks and the shop from **People**. To be a sample customer, create an account as ruth@example.com, who has a meter on loan, or omar@example.com, who has no case yet. With no mail settings, each code and invitation is printed in the terminal. Admins can demote or disable each other.

`stet test` runs the tests, which need Node 22.15 or later, and Chromium for those that measure a timeline. With `--scripts` it also runs the built server, which needs Python 3. `stet prove` runs the proofs. After changing a saved type, run `stet accept`.

## What's proved, and what's tested

The proofs are about what the server saves and answers. That it answers in time is only tested. test/large_office.py books 1,000 meters, and gives the preview of a move, the desk and the booking screen five seconds each.

### Every change
Each of these rules is checked before a change is saved. It's also proved that the app never tries to save a change that would fail one of those checks (src/state.stet).

- No instrument is promised to two homes for one day, is out at two homes, or is promised past its calibration date. An overdue one can still be at a home during the next booking, or past that date.
- The disputed amount is on hold exactly while a case is open and has a loan. A hold's amount and date never change, and a waiting request can't be settled.
- No case is closed with a finding while its meter is out of service, or on a loan whose meter the shop found wasn't measuring correctly. The loan stays marked until a clerk books again.
- Nobody books for, credits or edits an account that has their own email on file, and an admin can't put off its collection.
- A closed case, its loan and its history never change. Once it's marked as an earlier customer's, it stays so. The name that it was closed with is saved for the catalog.
- Each hold that starts or ends, and each credit above zero, gets one entry for its amount. Nothing else makes an entry, and what one says never changes.
- An entry is waiting or in the unconfirmed batch until it's posted. It's posted once, and never ahead of an earlier entry on its account.
- A batch is only made once the last is confirmed, and is confirmed once. Its file never changes.
- Only a clerk or an admin makes or confirms a batch, and never one with an entry on an account that has their own email on file.
- An account has one open case at most, and keeps its round and supply while it does.
- A case, its loan and its history are saved under its account.
- Only a clerk books or settles, or changes a round or an account. Only the shop records a trip, puts off a collection or changes an instrument. An admin can do both jobs. A customer changes only their own case, and ends a booking only by withdrawing before delivery.

A check could itself be wrong. Those on promises, holds and a case's changes are proved to refuse just what breaks their rules (src/promises.stet, src/holds.stet). Those on entries are proved to keep every entry, numbered with no gaps and posted in order (src/postings.stet). The other checks are only tested, by breaking each rule. The proofs stop in three places:

- **Loading the sample** skips them. Its data is fixed, and still has to pass the checks.
- **Rows that the sample or an earlier release saved** are taken to be valid. A start tests their promises, but not their cases, holds or entries.
- **A panic isn't ruled out.** One saves nothing, and shows "Something went wrong." That a new case's, entry's or batch's number is unused is checked that way on every call.

Five more rules are proved of every change but loading the sample. They aren't checked as a change is saved, so an earlier release's rows may break them.

- A returned loan notes whether its meter's calibration ran out at the home. While the case is open, that agrees with the certificate that the meter went out under, even if it's corrected later. That a newer certificate leaves the loan alone is only tested.
- An instrument's calibration isn't dated between a loan's delivery and its return. That's only tested for a loan that has been replaced by lending again.
- An open case keeps none of its readings if its booking is canceled or it's given a different instrument. That lending the same one again clears them is only tested.
- An open case's loan can't give a finding if it was delivered before the day that its meter was last put back in service as not having measured correctly, whichever was entered first.
- A case's hold and its credit move by just what its new entries say. The Billing screen works out the posted total as the amount on hold less the unposted total, so the two add up by construction. That this is also what billing was sent is only tested.

### Answers
| Proved | Only tested |
|-|-|
| A loan needs two working days before its opening reading and two after its closing one, or a collection that's agreed for any day after that. A request's slots are the first four periods with time for that, and a booking is offered its own while there's time. A meter that's at a home is given a slot for each earlier period that it could still test | Which day it is in the office's time zone |
| A case is marked as needing later readings exactly when it's a request with under two working days left before its opening reading | That its screens and the desk say so |
| An instrument is called free exactly when it suits the supply, is in service and calibrated, and no other case has it for those days or has it overdue. A case's own loan is never in its way, even an overdue one. The one exception is a delivered loan going back to an earlier period | That going back stays within the days that the loan already has, and keeps its readings. That the catalog and a customer's list of slots ask about every instrument, and which later periods a loan that's under way may have |
| A swap that's offered frees the instrument, by giving one booking whose meter isn't due to have left a free one of the same kind. An instrument isn't called blocked if one swap would free it | Which swap is picked, if there are several |
| A booking is refused unless it comes with the names of all the homes that were found to need its days | Finding those homes, and that the page asks the clerk first |
| A booking is the one that was chosen, and covers two readings in a row. It changes no other case or loan, except that a swapped one gets its new instrument and loses any readings. A refused booking changes nothing | That other refusals, crashes and lost replies leave nothing half saved |
| A collection is only put off while the meter is at the home, from the due day that was shown to a later working day, from today to 30 days on. That changes only the due day, and no reading, hold, entry or other loan. It leaves the loan not overdue, and still there for any reading that it covered. A refusal changes nothing | That a good day is accepted, what the history's line says, that the screens give the new day, and that a clerk is told before she replaces it |
| A move puts that one reading on the new day, and changes no loan or hold. The desk lists every open case whose loan misses a reading, or whose figures are in doubt. The preview lists exactly the open cases' loans on that reading that wouldn't be there for its new day | That the desk also lists late trips and bookings of faulty meters, and nothing without cause. The order of both lists, and which reading a preview names |
| A loan is said to need attention exactly when it does, and the reason that's given is true. Each remedy is a booking that's on offer for that case | That a remedy is found if there is one, and that keeping a meter that misread isn't offered as one |
| When the shop puts a meter back in service as not having measured correctly, that marks exactly the open cases' loans that it's out on or back from. If it was measuring correctly, no loan changes | That the desk shows the shop's words, and a customer's screen doesn't |
| A certificate that's dated on or before the delivery of an open case's loan is refused without a yes for that home, and no certificate changes a loan without one | That the page asks, the names and dates that it gives, and that a certificate is accepted with every yes or when none is needed |
| A finding needs a meter that was in place and calibrated for both readings, by the shop's records. The credit is the clerk's, and no more than was held | That the figures saved are the ones that she entered, when a trip or a calibration may be recorded or undone, and that an instrument's past stays don't overlap |
| A billing meter is called high or low exactly when it's out by over 2% and over 1 kWh | Subtracting the readings, which ones a customer may enter, and the words that explain a finding |
| Closing or withdrawing a case saves the reading days that it had | That it saves its name and address too, and that the case's screens go on showing them all. Cases that the first release withdrew still follow their round's days |
| A batch takes every waiting entry that isn't on its maker's account, and no other. A clerk who has one to send is refused only while a batch is unconfirmed | What its file says, the order of its lines, an entry's day and name, and that an empty batch is refused |
| Confirming puts the listed accounts' entries back to wait, posts the batch's others, saves the reasons and changes no other entry. A refusal changes nothing | That a good answer is accepted, that the page asks first, and what the desk and a case show of the entries |
| A batch's file opens only for a clerk or an admin | That no other reply tells a customer or the shop of a batch or a reason |
| A case, its history or an entry opens only for a clerk, an admin, or the person whose email is on its account. An earlier customer's opens only for a clerk or an admin. The compiler checks that no query or mutation has another way in. Anyone else who names a case or an account in one of a customer's nine calls gets the same refusal, whether or not it exists (src/privacy.stet) | That a person has confirmed the address that they're known by, and that no other reply tells a neighbor of a case, or tells the shop its complaint, amount or readings |
| Saying "new customer" is refused while the account has an unposted entry. Once accepted, it marks all of that account's cases and no others. Unless the clerk says "same customer", an edit that changes the name or the email marks them all too, and one that changes the name doesn't leave the old email on file | That no other reply tells a new customer what an earlier case was about. Its number does show in theirs, as 100001-2 follows 100001-1 |
| The check on whose sign-in a clerk may change allows only a customer's | That disabling, enabling, withdrawing an invitation and inviting again all make that check |

A server that refused everything would keep most of those claims, so that valid work is accepted is tested:

- src/weeks.tests runs sixteen drawn spells of eight weeks, in which seven homes share four meters, with swaps, moved readings, late returns, collections that are put off, undone trips, calibrations, faults, batches, rejections and restarts. The server has to accept and refuse just what a plain model does (src/paper.tests), and to show the same offers, loans, holds, troubles, remedies, catalog, entries and files. No booking may take away a short loan's days without naming its home. A model of billing loads each file, must never get a line twice or out of turn, and has to hold the posted total.
- src/case_actions.tests tries every action on a case, by every kind of person, in every status. It also tests that each change stops a decision from a stale screen, and bounds what a customer can save in a day.
- src/new_customer.tests draws runs of cases and edits to an account's name and email, and checks who sees which.
- src/before_entries.tests starts on data that the last release without entries saved.
- Clerks race each other, the shop and a customer, and the shop races an admin, in src/bookings.tests and src/races.tests, in only 4 to 20 orders each.

Nothing about the page is proved. Its tests read back its figures and lists, and measure the bars that it draws.

## Reading the code

- src/state.stet has the tables and the rules that every change has to pass. Their rows are in records.stet, case.stet, loan.stet and entry.stet, and promises.stet, holds.stet, certificates.stet and postings.stet say what the main rules mean.
- src/access.stet says who may see and do what.
- src/offers.stet decides what's free and what could be swapped, bookings.stet books it, and troubles.stet finds the loans that need attention. shortages.stet finds the homes that need a booking's days, and doubts.stet what the shop has said against a loan's figures.
- src/batches.stet makes and confirms batches, and billing.stet has the totals and what's unposted.
- site/src/ has the screens, which draw with timeline.stet. share/ has the dates and sums that both sides use.

The page uses Stet's look, data tables, dialogs, tabs, menus, toasts, tooltips and combobox. The timelines are drawn by hand, since Stet has no chart. They don't use extra/zoomable, because their type should stay one size, so the catalog moves by whole weeks instead. It leaves out widgets/shortcuts too, since each task is only a few presses and none is repeated quickly.

## Putting it online
Stet's pages are experimental, and `stet doc KNOWN.pages` lists their known bugs.

For a hosting service, run `stet release --verify --target x86_64-linux-gnu` and then `stet deploy docker`, which adds a Dockerfile and out/backup. Ship everything in out/, and give it these settings. `stet doc DEPLOY BACKUPS` has the rest.
- HOST=0.0.0.0 serves other machines, and PORT is 8080 by default. HOSTS lists the names that people call it by, separated by commas, such as notes.example.com or a router's nas.lan or nas.fritz.box. The server refuses any other, apart from an address or a local name such as localhost.
- STET_BEHIND_PROXY=https says that a proxy in front of it handles TLS. With no proxy, as on a local network, set it to `none`. Passwords and cookies then travel unencrypted.
- DATA is the folder that it saves in, which has to be on a disk that lasts. After the first start, set DATA_THERE=1, so that it won't start empty if that disk is missing. Back it up with `out/backup --from FOLDER --to NEW_FOLDER`, and never with cp.
- ADMIN_EMAIL and ADMIN_PASSWORD add an admin. Use an address that's yours, since its mail can reset the password. If no admin can sign in, a new address adds another.
- SMTP is the mail relay's HOST:PORT, and SMTP_LOGIN is user:password@HOST if it needs a login. MAIL_FROM is the sender's address, and SITE_URL is where a mail's links lead.
- TZ is the office's time zone, such as America/Chicago. It decides when a day ends, and defaults to the machine's.
