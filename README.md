# Check Meter Loans

This is a billing office's catalog of check meters. When a customer disputes an electricity bill, a clerk lends them a second meter from one official reading to the next. The disputed amount is on hold until the two meters have been compared.

Customers request a slot, follow their case and enter readings. Clerks book the meters, move reading days, close cases, and take each hold and credit to the billing system. The meter shop records deliveries, returns, calibrations and faults. An admin can do both jobs. [NOTES.md](NOTES.md) has the rules.

## A first day at the desk

This example runs as shown on any day, since the sample's dates count from the day that it's loaded.

1. **Start the app** in this folder, with the command below. Open http://127.0.0.1:8081, and sign in with that email and password. You see the desk of an empty office.

       ADMIN_EMAIL=admin@example.com ADMIN_PASSWORD=choose-a-password stet run --watch

2. **Load the sample** by pressing **Load the sample office**. The desk now shows 13 open cases, with $1,450.04 on hold. Four loans need attention, three homes are waiting for a meter, and Edith Crane's case is ready to close.
3. **Book a waiting request.** Press **Book** beside Sofia Brandt. You see a timeline of the instruments that suit her home, with the days that she needs. Press **Book CM-110**. Her case opens as "Booked", with a hold of $67.40 that's "not yet on the bill".
4. **Close a returned loan.** Go back to the **Desk**, and press **Compare** beside Edith Crane. Her two meters are side by side, above the words "The billing meter reads high". Enter a credit of 100 and a note to her, and press **Close the case**. It now says "Of the $142.75 in dispute, $100.00 is credited and $42.75 is to be paid."
5. **Take the entries to billing.** Open **Billing**, where $1,374.69 is not yet posted. Press **Make a batch** and then **Download**. You get batch-1.csv, with 18 entries, which a real office would load into its billing system. Press **Confirm batch 1**. This is where you would mark any account that billing rejected. Press **Confirm the batch** and then **Confirm it**. Billing now shows $1,374.69 as posted, and says "Every entry has been posted."

To see a customer's side, sign out and create an account as ruth@example.com, who has a meter on loan, or omar@example.com, who has no case yet. An admin invites clerks and the shop from **People**. Until mail is set up, each code and invitation is printed in the terminal. The office is saved in the folder data, so stop the app and delete that to start again.

## What's proved, and what's only tested

These rules are checked before each change is saved, and it's proved that the app never tries to save a change that would fail those checks.

- No instrument is promised to two homes for one day, is out at two homes, or is promised past its calibration date. An overdue one can still be at a home after its days are up.
- The disputed amount is on hold exactly while a case is open and has a loan. No case is closed on figures that the shop has put in doubt, and a closed case never changes.
- Each hold, release and credit gets one entry, which is posted once and in its account's order. A batch's file never changes.
- Only a clerk books, closes with a finding or handles a batch, and never on her own account. Only the shop records a trip or changes an instrument.

It's also proved that an open case's loan is marked if its meter is found to have misread, or if the certificate on record ran out while it was at the home, whichever the shop enters first. The table is about what the server answers.

| Proved | Only tested |
|-|-|
| A case opens only for a clerk, an admin, or the customer whose email is on its account. An earlier customer's opens only for a clerk or an admin. | Nothing else in a reply gives a case away, and people have confirmed their addresses. |
| A slot leaves time for delivery and return. A booking is the one that was chosen, and a refused booking changes nothing. | Other refusals, crashes and lost replies leave nothing half saved. |
| The booking screen calls an instrument free just when it is, offers only swaps that work, and calls none blocked that one swap would free. | It lists every suitable instrument, and a loan that goes back to an earlier period stays within its days. |
| The desk lists every open case whose loan misses a reading or is in doubt. A move's preview lists just the loans that would miss the new day. Each remedy on either is a booking that's on offer. | A remedy is found if there is one, and so is each home that needs a booking's days. |
| A finding needs a meter that was in place and calibrated for both readings, by the shop's records, and the credit is no more than was held. A meter is called high or low just when it's out by over 2% and over 1 kWh. | The readings are saved and subtracted correctly. |
| Putting off a collection changes only its due day. No certificate changes a loan without the shop's yes for that home. | A good day or certificate is accepted. |
| A batch takes every waiting entry that isn't on its maker's account. Confirming it posts all but the rejected accounts' entries. | Its file and the Billing screen's totals are right. |
| No screen books without first calling the step that asks the clerk. | That step asks the right questions, and the screens show and draw the right things. |

The proofs skip loading the sample, and take the rows that it or an earlier release saved to be valid. They trust Stet's libraries, and don't rule out a panic, which saves nothing and shows "Something went wrong." A check could itself be wrong, so each is tested by breaking its rule, and those on promises and holds are proved too.

That valid work is accepted, and in good time, is mostly only tested. The tests compare the server with an office that's run on paper through weeks of random work, try every action as every kind of person, and race a few changes against each other. One script times the desk with 1,000 meters.

## Limits

- The app sends mail only for signing in, so a customer has to sign in to hear of a booking.
- It isn't connected to the billing system, so "posted" relies on the clerk's word. Holds and credits from before there were entries count as posted, so finish copying those by hand when you upgrade.
- An entry can't be struck out. If billing will never accept an account's lines, settle them there by hand, and then confirm them as accepted.
- The rejections that a clerk has marked are kept only in her own browser, until she confirms the batch.
- If a clerk wrongly says that an account has the "same customer", the email on file sees both people's cases. Changes from before the app asked count as the same customer.
- The app knows a clerk's or an admin's own account only by the email on file.
- Someone in the shop can keep their own bill on hold, by putting off their own collection again and again.
- A collection that's put off to the wrong day can't be brought forward. The customer is told that day, and nobody else can have the meter until it's back.
- A collection can't be put off into another home's booking until a clerk moves that, even if that home has already missed its reading. Nor can it go past the calibration date. The loan then stays overdue, and shows its old date.
- Nobody is asked before the shop puts off a collection into the days that a short loan needs, or before a clerk books the last spare meter that it could have used. Either can cost that home a month.
- The shop's list doesn't warn of a collection that's agreed for the day of the closing reading, although the desk calls that loan short.
- A reading can't be moved back to a day that has passed, so moving the wrong one can cost a finished loan its finding. The preview doesn't say that the move is final.
- **Lend again** replaces a finished loan without asking, and canceling the new booking doesn't bring it back.
- The desk can advise lending again when there's no need. If a calibration ends the day after the closing reading, a meter that's back by then still gives a finding.
- If a customer withdraws after a delivery but before the shop has entered it, it can't be entered. The meter is then on none of the shop's lists, and can be booked for another home.
- If the shop says yes to replacing a certificate with wrong dates, a lapsed meter can give a finding. A later certificate doesn't undo that.
- If the shop says that a meter wasn't measuring correctly, that spoils an open case's loan even if the meter only broke on the shelf afterward.
- An instrument's supply can't be corrected, and its tag can't be added again. It can only be left out of service.
- Searching Billing or Cases misses some words that the rows show, such as "Waiting", "misses a reading" and "$210.00". Searching for 210 works.

## Working on the code

[AGENTS.md](AGENTS.md) says where things are. `stet prove` runs the proofs. `stet test` runs the tests, which need Node 22.15 or later and Chromium, and with `--scripts` they need Python 3 too.

The page uses Stet's look, data tables, dialogs, tabs, menus, toasts, tooltips and combobox. The timelines are drawn by hand, since Stet has no chart, and leave out extra/zoomable so that their type stays one size. The page also leaves out widgets/shortcuts, since no task is repeated quickly.

## Putting it online
Stet's pages are experimental, and `stet doc KNOWN.pages` lists their known bugs.

For a hosting service, run `stet release --verify --target x86_64-linux-gnu` and then `stet deploy docker`, which adds a Dockerfile and out/backup. Ship everything in out/, and give it these settings. `stet doc DEPLOY BACKUPS` has the rest.
- HOST=0.0.0.0 serves other machines, and PORT is 8080 by default. HOSTS lists the names that people call it by, separated by commas, such as notes.example.com or a router's nas.lan or nas.fritz.box. The server refuses any other, apart from an address or a local name such as localhost.
- STET_BEHIND_PROXY=https says that a proxy in front of it handles TLS. With no proxy, as on a local network, set it to `none`. Passwords and cookies then travel unencrypted.
- DATA is the folder that it saves in, which has to be on a disk that lasts. After the first start, set DATA_THERE=1, so that it won't start empty if that disk is missing. Back it up with `out/backup --from FOLDER --to NEW_FOLDER`, and never with cp.
- ADMIN_EMAIL and ADMIN_PASSWORD add an admin. Use an address that's yours, since its mail can reset the password. If no admin can sign in, a new address adds another. Admins can demote or disable each other.
- SMTP is the mail relay's HOST:PORT, and SMTP_LOGIN is user:password@HOST if it needs a login. MAIL_FROM is the sender's address, and SITE_URL is where a mail's links lead.
- TZ is the office's time zone, such as America/Chicago. It decides when a day ends, and defaults to the machine's.
