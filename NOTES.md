# Notes

There are no open questions. README.md lists the app's limits.

## Rules that must always hold

### Who may see and do what
- A **customer** sees only their own accounts and cases. They request a slot, correct their request, enter readings and withdraw their case. They can't make or change a booking, and can end one only by withdrawing. They see their case's entries, but never an entry's number, a batch or why billing rejected one.
- The **meter shop** sees the instruments, and the name, address and dates of each loan. It records deliveries, returns and calibrations, puts off collections, and takes instruments in and out of service. It never sees a complaint, an amount, a reading, an entry or a batch, and can't book.
- A **clerk** sees every account and case. She keeps the accounts and rounds, moves reading days, books, swaps and closes, and makes, downloads and confirms batches. She can't do the shop's work.
- An **admin** can do all that a clerk and the shop can, gives out roles, and may load the sample office into an empty one. Only an admin disables or enables anyone but a customer, or withdraws or replaces their invitation.
- A **visitor** who hasn't signed in sees nothing.
- **Nobody decides their own case.** On an account that has their own email on file, a clerk or an admin can do all that its customer can. But they can't make, change, swap or cancel its booking, close its case with a finding, edit it, put its entries in a batch or confirm a batch that has one. Nor can an admin put off its collection.
- **A customer never sees an earlier customer's case.** An account's cases pass to another name or email only if a clerk says "same customer". Once she says "new customer", its cases so far are for clerks and admins only, for good, and look to a customer like cases that don't exist. She can't say that while the account has an open case or an unposted entry.
- Whatever these rules let a person do to a case works for that person. Anything else is refused with a reason, and never with "Something went wrong."

### Loans
- No instrument is promised to two homes for the same day, even when clerks book at the same moment. The days for delivery and return count.
- No instrument is at two homes. One that's late coming back can't be delivered to the next, and a delivery can't be dated before it came back. That holds even if the first home has since been lent another meter.
- No instrument is promised for a day past its calibration date.
- An instrument's calibration isn't dated between a delivery and its return, whichever is entered first. No certificate changes whether a loan was calibrated unless the shop has said yes for that home.
- A booking runs from one official reading to the next, with time for delivery and return.
- Putting off a collection never changes which two official readings the loan tests, or the readings that were entered.
- A refused change leaves the booking and its hold as they were. A swap moves both loans or neither.

### Money
- The disputed amount is on hold from the booking until the case is closed or the booking is canceled, and at no other time. Changing a loan's dates or its instrument never changes its hold.
- Nobody is credited more than was held, or credited twice.
- An account has one open case at most.
- No case is closed on figures that the shop has put in doubt. While a meter is out of service, each open case whose loan it's out on or back from is on the desk with the shop's words, and can't be closed with a finding.
- Putting a meter back in service, the shop says whether it was measuring correctly. If not, those loans can never give a finding, even if a trip is undone. Nor can a loan that was delivered before that day and entered afterward. Each stays on the desk, with its hold, until its case is lent a meter again or withdrawn.

### Getting onto the bill
- Starting a hold makes a `hold` entry, and ending one makes a `release` of the same amount. Closing with a credit above zero then makes a `credit`. Nothing else makes one.
- Entries are numbered from 1 across the office, and keep the day and the holder's name as they were then.
- Every entry stays waiting or in the unconfirmed batch until it's posted. It's posted only once, and never ahead of an earlier entry on its account.
- The two totals, posted and not yet posted, are each of holds less releases. They always add up to the amount that the app has on hold.
- Holds and credits from before there were entries count as posted, and are neither sent nor listed on their case. Releasing such a hold makes an entry.
- A batch has all the waiting entries in number order, but for those on its maker's own account. It's refused if that leaves none, or if the last batch isn't confirmed. Its file never changes, and can be downloaded at any time.
- A batch is confirmed once, and for good. Each rejected account needs a reason, and its entries wait again under the same numbers. All the others are posted.
- Batches add no history lines, and don't stop a decision from a screen that's already open.

### Closed cases
- A closed case never changes, and that includes its name and address, its dates, its round, its loan and its history. The one exception is that its entries come to show the day that they were posted.
- Every screen gives the name that a case was closed with. The office sees a case that has no saved name under its account's present holder, and the catalog has no name for one that was closed before there were entries.
- A withdrawn case keeps the two reading days that it showed just before, which are its booking's if it had one, and otherwise its request's. A case that the first release withdrew has no saved days, and shows its round's.

## Other rules that a user would notice

### Accounts and requests
- A customer is tied to an account by the email address that the clerk has on file for it. They confirm that address when they join.
- A clerk has to choose "same customer" or "new customer" when she adds, changes or removes the email of an account that has cases, or changes the name on one that has cases or an email. "New customer" is refused if it changes the name and leaves the old email on file. Cases are numbered within their account, so a new customer's first may be 100001-2.
- An account's round and supply can't change while it has an open case.
- A loan can be asked for in any of the round's next four periods, even one that's fully booked, and a request reserves nothing. A customer sees "a meter is free" or "fully booked" for each, and nothing of who has the meters.
- Once it's too late to deliver for a request's opening reading, its case, its account's page and the desk say that it needs later readings. It stays a request until it's changed, booked or withdrawn.
- Once a customer's cases on an account have had 30 lines of history in a day, they can't open or correct a request there until the next day. A clerk has no limit.
- A customer or a clerk can withdraw a case whenever its meter isn't at the home. That releases the hold with no credit, frees a booked instrument and takes its delivery off the shop's list. The history says who withdrew.

### Booking
- Delivery and return take two working days each. Weekends don't count, and public holidays do.
- A new booking can't start in the past. One can be changed within its own period while there's time to deliver.
- An instrument suits either single-phase or three-phase homes, and is only offered to those. One that's out of service isn't offered, and one that's overdue isn't offered to another home.
- A swap moves one other booking to another instrument, for the same dates, and only if its meter isn't due to have left yet.
- Once a meter is at the home, its loan can't be given another instrument or canceled. It can be lengthened, even when it's overdue, unless the meter wasn't measuring correctly.
- Such a loan can also be put back to any earlier period that it was delivered in time for, and whose day for return hasn't passed, even if the meter is out of service. That keeps the readings, and frees the later days.

### Moving a reading day
- A reading day can be moved until a week after it, to a day that hasn't passed and is between its neighbors.
- A move changes no loan by itself. The loans that no longer cover the reading wait on the desk, each with its remedies. Missing days are drawn only at an end where a reading is missed.
- A short loan needs the days for its own readings on its own meter, while there's time to use them. Other homes can have those days, but the clerk is told which home needs them and is asked first, and a screen that didn't know is refused. A short booking that would itself be swapped is named if its new meter doesn't have them. Customers see none of this.

### The meter shop
- A delivery is recorded for a day from the loan's first to the opening reading. It can be undone for a week. A return can be undone until the case is closed, or the instrument is delivered, calibrated or promised for those days again.
- A collection can be put off while the meter is at the home, more than once, and even if it's overdue or in doubt. The new day is a working day after the present due day, from today to 30 days on. A refusal says why, and a screen that shows an old due day is refused. The history gets one line, with who put it off and both days.
- The agreed day is the loan's due day on every screen, and covers a closing reading on any earlier day. It stands until a clerk changes the booking. The booking screen warns her of that, and a remedy gives the day and asks.
- A calibration can't be shortened to end before a loan does, and lasts five years at most.
- A certificate that's dated on or before a meter's delivery corrects the one that it went out under. While the case is open, that can stop a finding or allow one, and the history says so. So one question first names each such home, with the old certificate's dates if they're on record. The certificate is refused without a yes for each, including a home that gets the meter while the question is open.
- A customer is told that their meter is in doubt, but isn't shown the shop's words, which could name another home.

### Readings and findings
- A customer enters at most one pair of readings a day, in whole kWh, and they can't go backward. A dial that has rolled over is entered with a leading 1.
- Readings outlast a trip that's undone or redated. They're cleared when a booking that hasn't been delivered is changed, swapped or canceled.
- A reading that's added or removed stops the next decision on that case from a screen that was already open. The closing form points out an entered reading that differs from the clerk's figures, and hers are the ones that count.
- A case is closed with a finding only after the meter has come back, having been in place and in calibration for both readings. Otherwise the clerk lends again, which keeps the hold and clears the readings. The catalog draws each earlier stay as a returned loan.
- Two meters agree when the billing meter is within 2% of the check meter, or within 1 kWh. The app gives that finding, and the clerk decides the credit.

### Billing
- A case shows each of its entries as "not yet on the bill", or with the day that its batch was confirmed.
- The desk gives the number of unposted entries and the oldest one's date. It lists each rejected account, with the latest reason, until the rejected entries are posted.
- A rejection that a clerk has marked lasts until she changes it or the batch is confirmed, even if she signs out. Its reason has up to 1,000 characters. She's asked before she confirms the batch.
- A batch's file is UTF-8 CSV with no byte-order mark, and its lines end in CR LF. Every amount in it is positive. A name that begins with `=`, `+`, `-`, `@`, a space, a tab or a line break (CR or LF) gets an apostrophe in front.
