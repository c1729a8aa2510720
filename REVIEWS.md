# Reviews

## 8 January 2027, at f95c55a

### What I tried
- **The built server:** a visitor and a neighbor, 12 bookings of one meter at once, 6 answers to one batch at once, a kill and a restart, odd names and emails, the years 0 and 9999, the smallest and largest amounts, and 100 to 1,000 meters.
- **The page, in scenes:** putting off twice, with a lost reply, from a list that someone else had changed and in far time zones. A reading moved to just before, on and after the agreed day. A list left open overnight, oddly typed amounts and readings, random clicks on six screens, and loading the sample on each of 400 days.

I found no double booking, no leak and no wrong sum.

### Bugs, worst first
**1. In a large office, moving one reading takes down the desk and every round's screen.**

- **Input.** On 8 January, add 1,000 meters and ten rounds that are each first read on 20 January. Book each meter for a different home for 18 Jan – 24 Feb, 100 homes to a round, and deliver none. Move the first round's reading of 22 February to 24 February. Open the desk.
- **Right answer.** Within seconds, the desk lists those 100 loans, each of which only has to keep its own meter two days longer. SPEC.md says that when a reading moves, the clerk sees which loans no longer cover it and what could be swapped. Tags allow 1,000 meters.
- **What it did.** The preview of the move got a 504 after 30 s, but the move was saved. The desk's list had taken 0.01 s, and now got a 504 too, also after a restart. In Chromium, the desk, that round's screen and another round's each stayed blank for 30 s, and then said "The server can't be reached." So the clerk can't see which loans are short, or move the reading back. A case's own booking screen still opens.

Smaller offices that are set up the same way:

| Meters, all booked | Loans on the moved round | Each load of the desk's list |
|-|-|-|
| 100 | 100 | 0.6 s |
| 200 | 200 | 6 s |
| 300 | 60 | 3.5 s |
| 500 | 100 | 15 s |
| 400 | 400 | a 504 after 30 s |

**2. An overdue meter is offered for later dates on its own case.** This one is minor.

- **Input.** Ann has CM-101 for 5 Mar – 13 Apr. It's still there on 15 April, and a clerk opens her booking screen.
- **Right answer.** NOTES.md says that an overdue instrument "isn't offered for any dates, except to put its own loan back to an earlier period". But it also says that a loan can be lengthened once its meter is at the home, so the note may be what's wrong.
- **What it did.** It offered "Book CM-101" for the readings of 9 Apr – 10 May, and that made the meter due back on 12 May.

### For the owner to decide
I saw each of these. None breaks a written rule, and README.md or NOTES.md already names 3 to 5. In 2 to 6, Ann has CM-101, due back on 13 April.

1. **A batch's marked rejections are lost with no notice.** Mark an account "Rejected: Account locked", and then reload, or open Accounts and press Back. The account shows "Accepted" again. The only sign is that the last question says "Rejected accounts: none". Confirming then posts its hold for good, though billing never took it. Should the marks be kept, or the clerk be asked before she leaves?
2. **A mistyped collection day can't be corrected.** Sam chooses 13 May in place of 20 April. The shop is refused an earlier day, and the clerk's screen says "Booked for this case", with no button for those readings. Until the meter is back, Ann is told 13 May and nobody else can have those days.
3. **Putting off can cost another home a month, and nobody is asked.** Bo's opening reading has moved, so he needs CM-101 from 20 April, and the desk offers that. There's no spare. Sam puts Ann's collection off to 20 April, and Bo's remedy becomes 26 May – 30 Jun.
4. **Some agreed days can't be entered.** If Bo is booked from 14 April and Ann's meter is still there on the 20th, the 21st is refused, although Bo has already missed his reading. If the calibration ended on 13 April, every day is refused. Either way Ann stays overdue and sees the old date.
5. **Someone in the shop can keep their own bill on hold.** With Ann in the shop, she put off her own collection to 13 May and then to 11 June. Her $50.00 stayed on hold, and the desk showed no trouble.
6. **The desk replaces an agreed day without saying so.** The collection is put off to 20 April, and the closing reading then moves to the 19th. The desk offers "Keep CM-101 there until Wed 21 Apr". Only the booking screen warns that a day was agreed. After Apply, the shop's list says "After the reading on Mon 19 Apr, and by Wed 21 Apr", so it may call on a day when Ann is still away.
