# Notes

## Open questions
- **Should a case that was closed before names were saved with it keep the old name when its account gets a new customer?** It's hidden from the new customer like any other. But it has no name of its own, so the office still sees it under the account's present holder, as "Closed cases" says below.

## Rules that must always hold

### Who may see and do what
- A **customer** sees only their own accounts and cases. They request a slot, correct their request, enter readings and withdraw their case. They can't make or change a booking. They can end one only by withdrawing their own case, and never while its meter is at the home.
- An account's cases never pass to another name or email, unless a clerk says "same customer".
- A customer never sees an earlier customer's case. Once a clerk has said that an account has a new customer, its cases so far are for clerks and admins only, for good. To a customer they look like cases that don't exist.
- `State.invariants` doesn't look inside cases, so the privacy claim in src/main.stet has no exception for it.
- The **meter shop** sees the instruments, and the name, address and dates of each loan. It records deliveries, returns and calibrations, puts off collections, and takes instruments in and out of service. It never sees a complaint, an amount, a reading, an entry or a batch, and can't book.
- A **clerk** sees every account and case. She keeps the accounts and rounds, moves reading days, books, swaps and closes, and makes, downloads and confirms batches. She can't record a return or a calibration, or put off a collection. Only the shop or an admin can.
- An **admin** can do all that a clerk and the shop can, gives out roles, and may load the sample office into an empty one. Only an admin disables or enables anyone but a customer, or withdraws or replaces their invitation. A clerk isn't offered those actions.
- A **visitor** who hasn't signed in sees nothing.
- Nobody credits their own account. On an account that has their own email on file, a clerk or an admin can't book, change or cancel a booking, close with a finding or edit the account, and is told that another clerk has to. That includes a swap that would move their own booking. Nor can an admin put off its collection, which is left to the shop. Someone in the shop may put off their own. They can still do all that its customer can.
- Nobody puts an entry on their own account in a batch, or confirms a batch that has one.
- A customer sees their case's entries, but never an entry's number, a batch or why billing rejected one.
- Whatever these rules let a person do to a case works for that person. Anything else is refused with a reason, and never with "Something went wrong."

### Loans
- No instrument is promised to two homes for the same day, even when clerks book at the same moment. The days for delivery and return count.
- No instrument is at two homes. One that's late coming back can't be delivered to the next, and a delivery can't be dated before it came back. That holds even if the first home has since been lent another meter.
- No instrument is promised for a day past its calibration date.
- An instrument's calibration isn't dated between a delivery and its return, whichever is entered first.
- No certificate changes whether a loan was calibrated unless someone was asked about that home.
- A booking runs from one official reading to the next, with time for delivery and return.
- Putting off a collection never changes which two official readings the loan tests, the readings entered or the hold, and makes no entry.
- A refused change leaves the booking and its hold as they were. A swap moves both loans or neither.

### Money
- The disputed amount is on hold from the booking until the case is closed or the booking is canceled, and at no other time.
- Changing a loan's dates or its instrument never changes its hold.
- Nobody is credited more than was held, or credited twice.
- No case is closed on figures that the shop has put in doubt. While a meter is out of service, each open case whose loan it's out on or back from is on the desk with the shop's words, and can't be closed with a finding.
- Putting a meter back in service, the shop says whether it was measuring correctly. If it was, those cases go on as before. If not, those loans can never give a finding, and stay on the desk, with their holds, until the case is lent a meter again or withdrawn.
- An account has one open case at most.

### Getting onto the bill
- Starting a hold makes a `hold` entry, and ending one makes a `release` of the same amount. Closing with a credit above zero then makes a `credit`. Nothing else makes one.
- Entries are numbered from 1 across the office, and keep the day and the holder's name as they were then.
- Every entry stays waiting or in the unconfirmed batch until it's posted. It's posted only once, and never ahead of an earlier entry on its account.
- The two totals, posted and not yet posted, are each of holds less releases. They always add up to the amount that the app has on hold.
- Holds and credits from before there were entries count as posted, and are never sent. Releasing such a hold makes an entry as usual.
- A batch has all the waiting entries in number order, but for those on its maker's own account. It's refused if that leaves none, or if the last batch isn't confirmed.
- A batch's file never changes, and can be downloaded at any time.
- An entry can't be struck out.
- A batch is confirmed once, and for good. Each rejected account needs a reason, and its entries wait again under the same numbers. All the others are posted.
- Batches add no history lines, and don't stop a decision from a screen that's already open.
- An account can't have a new customer while it has an open case or an unposted entry.

### Closed cases
- A closed case never changes, and that includes its name and address, its dates, its round, its loan and its history. The one exception is that its entries come to show the day that they were posted. A case that was closed before names were saved with it shows its account's.
- The catalog draws a closed case's loans under the name that it was closed with. One that was closed before there were entries is drawn under its account's present holder.
- A withdrawn case keeps the two reading days that it showed just before, wherever it's shown. Those are its booking's if it had one, and otherwise its request's. A case that the first release withdrew has no saved days, and still shows its round's.

## Other rules that a user would notice
- Delivery and return take two working days each. Weekends don't count, and public holidays do.
- Two meters agree when the billing meter is within 2% of the check meter, or within 1 kWh. The app gives that finding, and the clerk decides the credit.
- A customer is tied to an account by the email address that the clerk has on file for it. They confirm that address when they join.
- Nobody is mailed about a case. A customer sees a booking, a change or a closing when they sign in.
- A customer sees "a meter is free" or "fully booked" for each of their own periods, and nothing of who has the meters.
- An instrument suits either single-phase or three-phase homes, and is only offered to those.
- An instrument that's out of service isn't offered for any dates, except to put its own loan back to an earlier period. One that's overdue isn't offered to another home, but a clerk can lengthen its own loan or put that back.
- A customer is told that their meter is in doubt, but isn't shown the shop's words, which could name another home.
- A new booking can't start in the past.
- Once it's too late to deliver for a request's opening reading, its case, its account's page and the desk say that it needs later readings. It stays a request, with nothing on hold, until it's changed, booked or withdrawn.
- Moving a reading day changes no loan by itself. The loans that no longer cover it wait on the clerk's desk, each with its remedies. Missing days are drawn only at an end where a reading is missed.
- The days that a short loan needs are still offered to other homes. Wherever a clerk can book them or swap them away, she's told which home needs them and is asked first, and a screen that didn't know is refused. Customers see none of this.
- Those are the days on the loan's own meter, for its own readings, while there's still time to use them. A short booking that would itself be swapped is named if its new meter doesn't have them.
- Once a meter is at the home, its loan can be lengthened, but not given another instrument or canceled. A clerk can't lengthen a loan whose meter wasn't measuring correctly.
- A collection can be put off while the meter is at the home, overdue or not, and more than once. The new day is a working day, later than the present due day, and from today to 30 days from today. A day that's promised to another home, or is past the calibration date, is refused. A refusal says why, and a screen that shows an old due day is refused.
- The loan is then due back on the new day on every screen, and the shop's list says to collect it on that day. The history gets one line, with who put it off and both days, and no reason.
- The shop can put off collecting a meter that's out of service or wasn't measuring correctly, and the doubt stays. It isn't asked before it takes days that a short loan needs.
- A collection that's agreed for any day after the closing reading covers it, without the two working days. One on the same day doesn't.
- The new day stands if a reading moves or a trip is undone. A clerk who changes the booking replaces it. The booking screen says so first, and a remedy on the desk or a round's screen gives the day and asks.
- While a meter is at the home, its loan can also be put back to any earlier period that it was delivered in time for, and whose day for return hasn't passed. That keeps the hold and the readings, and frees the later days.
- A swap moves one other booking to another instrument, for the same dates, and only if its meter isn't due to have left yet.
- A loan can be asked for in any of the round's next four periods, even one that's fully booked. A request reserves nothing. A booking can be changed within its own period too, while there's time to deliver.
- Once an account's cases have had 30 lines of history in a day, its customer can't open or correct a request until the next day. They can still withdraw and enter readings, and a clerk has no limit.
- A reading day can be moved until a week after it, to a day that hasn't passed and is between its neighbors.
- A calibration can't be shortened to end before a loan does, and lasts five years at most.
- A certificate that's dated on or before a meter's delivery corrects the one that it went out under. While the case is open, that can stop a finding or allow one, and the history says so.
- The shop is asked before such a certificate is saved, whether the meter is back or not. One question names each open case's home, with the old certificate's dates unless the meter has been calibrated again since. It's refused without a yes for each, including a home that gets the meter while the question is open.
- A delivery is recorded for a day from the loan's first to the opening reading. It can be undone for a week. A return can be undone until the case is closed, or the instrument is delivered, calibrated or promised for those days again.
- A delivery that's dated before the day its meter was put back as not having measured correctly can't give a finding either, even if it's entered afterward. Undoing a trip doesn't clear the shop's word on a loan.
- A customer enters at most one pair of readings a day, in whole kWh, and they can't go backward. A dial that has rolled over is entered with a leading 1.
- Undoing a trip, or giving it another date, leaves the readings as they are. They're cleared when a booking that hasn't been delivered is changed, swapped or canceled.
- A reading that's added or removed stops the next decision on that case from a screen that was already open. The closing form points out an entered reading that differs from the clerk's figures, and hers are the ones that count.
- A case is closed with a finding only after the meter has come back, having been in place and in calibration for both readings. Otherwise the clerk lends again, which keeps the hold and clears the readings. The catalog goes on drawing each earlier stay, as a returned loan.
- A customer or a clerk can withdraw a case whenever its meter isn't at the home. That releases the hold with no credit, frees a booked instrument and takes its delivery off the shop's list. The history says who withdrew.
- An account's round and supply can't change while it has an open case.
- A clerk who adds, changes or removes the email of an account that has cases has to choose "same customer" or "new customer". So does one who changes the name, in any way, on an account that has cases or an email.
- "New customer" is refused if it changes the name and leaves the old email on file. It's accepted if the name and the email both stay as they are.
- An account's cases go on being numbered in order, so a new customer's first may be 100001-2. An earlier customer's history doesn't count toward their 30 lines.
- A case shows each of its entries as "not yet on the bill", or with the day that its batch was confirmed. A hold from before there were entries isn't listed.
- The desk gives the number of unposted entries and the oldest one's date. It lists each rejected account, with the latest reason, until the rejected entries are posted.
- A clerk's rejections and their reasons are kept in her browser until she changes them or the batch is confirmed, even if she signs out. Another clerk or another browser doesn't have them.
- A clerk is asked before she confirms a batch. A reason for a rejection has up to 1,000 characters, like the app's other remarks.
- A batch's file is UTF-8 CSV with no byte-order mark, and its lines end in CR LF. Every amount in it is positive. A name that begins with `=`, `+`, `-`, `@`, a space, a tab or a line break (CR or LF) gets an apostrophe in front.
- All of the sample office's entries are waiting.
