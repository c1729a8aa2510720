# Reviews

## 8 January 2027, at f95c55a

### What I tried
- **The built server:** a visitor and a neighbor, 12 bookings of one meter at once, 6 answers to one batch at once, a kill and a restart, odd names and emails, the years 0 and 9999, the smallest and largest amounts, and 100 to 1,000 meters.
- **The page, in scenes:** putting off twice, with a lost reply, from a list that someone else had changed and in far time zones. A reading moved to just before, on and after the agreed day. A list left open overnight, oddly typed amounts and readings, random clicks on six screens, and loading the sample on each of 400 days.

I found no double booking, no leak and no wrong sum.

### Bugs, worst first
**1. In a large office, moving one reading takes down the desk and every round's screen.**

- **Input.** On 8 January, add 1,000 meters and ten rounds that are each first read on 20 January. Book each meter for a different home for 18 Jan – 24 Feb, 100 homes to a round, and deliver none. Move the first round's reading of 22 February to 24 February. Open the desk.
- **Right answer.** Within seconds, the desk lists those 100 loans, each of which only has to keep its own meter two days longer. SPEC.md says that when a reading moves, the clerk sees which loans no longer cover it and what could be swapped. Tags allow 1,000 meters.
- **What it did.** The preview of the move got a 504 after 30 s, but the move was saved. The desk's list had taken 0.01 s, and now got a 504 too, also after a restart. In Chromium, the desk, that round's screen and another round's each stayed blank for 30 s, and then said "The server can't be reached." So the clerk can't see which loans are short, or move the reading back. A case's own booking screen still opens.

Smaller offices that are set up the same way:

| Meters, all booked | Loans on the moved round | Each load of the desk's list |
|-|-|-|
| 100 | 100 | 0.6 s |
| 200 | 200 | 6 s |
| 300 | 60 | 3.5 s |
| 500 | 100 | 15 s |
| 400 | 400 | a 504 after 30 s |

**2. An overdue meter is offered for later dates on its own case.** This one is minor.

- **Input.** Ann has CM-101 for 5 Mar – 13 Apr. It's still there on 15 April, and a clerk opens her booking screen.
- **Right answer.** NOTES.md says that an overdue instrument "isn't offered for any dates, except to put its own loan back to an earlier period". But it also says that a loan can be lengthened once its meter is at the home, so the note may be what's wrong.
- **What it did.** It offered "Book CM-101" for the readings of 9 Apr – 10 May, and that made the meter due back on 12 May.

### For the owner to decide
I saw each of these. None breaks a written rule, and README.md or NOTES.md already names 3 to 5. In 2 to 6, Ann has CM-101, due back on 13 April.

1. **A batch's marked rejections are lost with no notice.** Mark an account "Rejected: Account locked", and then reload, or open Accounts and press Back. The account shows "Accepted" again. The only sign is that the last question says "Rejected accounts: none". Confirming then posts its hold for good, though billing never took it. Should the marks be kept, or the clerk be asked before she leaves?
2. **A mistyped collection day can't be corrected.** Sam chooses 13 May in place of 20 April. The shop is refused an earlier day, and the clerk's screen says "Booked for this case", with no button for those readings. Until the meter is back, Ann is told 13 May and nobody else can have those days.
3. **Putting off can cost another home a month, and nobody is asked.** Bo's opening reading has moved, so he needs CM-101 from 20 April, and the desk offers that. There's no spare. Sam puts Ann's collection off to 20 April, and Bo's remedy becomes 26 May – 30 Jun.
4. **Some agreed days can't be entered.** If Bo is booked from 14 April and Ann's meter is still there on the 20th, the 21st is refused, although Bo has already missed his reading. If the calibration ended on 13 April, every day is refused. Either way Ann stays overdue and sees the old date.
5. **Someone in the shop can keep their own bill on hold.** With Ann in the shop, she put off her own collection to 13 May and then to 11 June. Her $50.00 stayed on hold, and the desk showed no trouble.
6. **The desk replaces an agreed day without saying so.** The collection is put off to 20 April, and the closing reading then moves to the 19th. The desk offers "Keep CM-101 there until Wed 21 Apr". Only the booking screen warns that a day was agreed. After Apply, the shop's list says "After the reading on Mon 19 Apr, and by Wed 21 Apr", so it may call on a day when Ann is still away.

## 8 January 2027, again, at c53eedf

The code hasn't changed since the review above, so its bugs stand. I looked elsewhere.

### What I tried
- **The built server:** upgrading data from the first release and from 4911440, and going back. A second server on the same data, a data file cut short and a misspelled time zone. 30,000 accounts, and a batch of 10,000 entries with half of its accounts rejected.
- **The page, in Chromium:** double clicks, a slow network, reloading half-filled forms, a customer with two accounts, a clerk demoted with a case open, searching and sorting the tables, odd addresses, a phone's width, and downloading a batch with odd names.
- **Scenes:** a change of tenant, an invited customer who joins instead, and correcting mistakes in readings, certificates and bookings.

I found no double booking, wrong sum or panic, and the upgrades lost nothing.

### Bugs, worst first
**1. A new tenant sees the last tenant's case, although the clerk follows the form and answers truthfully.**

- **Input.** Account 100009 is Old Tenant's, and has no email. A clerk opens a case for them and withdraws it. Dee moves in, and the clerk changes the holder's name to Dee. She leaves "Whose account is it now?" blank, since the form says "Choose one if you change the email". Dee phones about a bill, and the clerk opens 100009-2 and books it. Dee then gives an email, to follow her case, and the clerk puts it on file.
- **Right answer.** Dee sees 100009-2 alone. SPEC.md says that customers see only their own case, and NOTES.md that a customer never sees an earlier customer's. README.md warns only of a clerk who wrongly says that it's the same customer.
- **What it did.** It saved the new name with no answer. At the email, "New customer" was refused, since 100009-2 is open. "Same customer", which is true of Dee, was accepted. Dee's first screen then listed 100009-1, and it opened with Old Tenant's name, complaint, amount and history.

**2. Searching a table misses words that it shows.** This one is minor.

- **Input.** Load the sample. On Billing, search the unposted entries for `Waiting` or `$210.00`. On Cases, search for `misses a reading` or `$210.00`.
- **Right answer.** The rows that show those words. Every entry says "Waiting", two cases say "misses a reading", and Ruth Adler's rows say "$210.00".
- **What it did.** Each search said "No results". `210` finds Ruth's case, and `210.00` her entry.

### For the owner to decide
I saw each of these, and the written rules allow them. In 2 to 5 and in 8, Ann has CM-101 for the readings of 9 March and 9 April, and it's due back on 13 April.

1. **After "New customer" with the email left as it was, the old customer has the new one's cases.** The clerk changes Ann's name to Dee, says "New customer", and books a case for Dee. Ann read Dee's name, complaint and hold, and withdrew Dee's case. Should that answer clear the email, or warn?
2. **Correcting a certificate's mistyped year doesn't undo what it did.** CM-101's calibration ends on 13 April, the closing reading moves to the 15th, and the meter comes back on the 16th. Closing is rightly refused. Sam recalibrates it, types 16 April 2026, and at once corrects that to 2027. The history still says "CM-101 was calibrated for the whole loan", and the case closed with a $50.00 credit. Sam was told nothing of the case, and the old certificate's dates are no longer shown.
3. **Moving the wrong reading can cost a finished loan for good.** The meter came back on 13 April. On the 14th, a clerk means to move 10 May to 7 May, but picks 9 April. The preview says that one loan would no longer cover it, but not that the move is final. Moving it back is refused, "That day has already passed", so Ann needs another month's loan.
4. **So can "Lend again".** With the meter back and the case ready to close, "Lend again" and "Book CM-101" replace the loan with no question. If Ann entered no readings, there's no warning either. Canceling the new booking doesn't bring the finished loan back.
5. **The desk can advise lending again when there's no need.** The calibration ends on 13 April, and the closing reading moves to the 12th. The desk says "Once it's back, lend again for a later period", and Ann is told that the loan no longer covers her readings. But it came back on its due day, and the case closed with a finding.
6. **A delivery that's entered a day late can be lost.** The shop delivers on 4 March, and the customer withdraws on the 5th, before that's entered. The shop is then refused, "That booking has been canceled". The meter is on none of its lists, and can be booked for another home.
7. **An instrument's supply can't be corrected.** Add the three-phase CM-303, and leave Supply at its default. It's offered to single-phase homes, nothing edits it, and its tag can't be added again. It can only be left out of service.
8. **A meter that breaks on the shelf spoils a loan that was over.** Ann's came back on 13 April and passed a calibration that day. It's dropped on the 20th, before her case is closed, and the shop says that it wasn't measuring correctly. Her loan can then never give a finding.
