// The office as it would be run on paper, by the rules in NOTES.md. weeks.tests compares the server
// with this, so it uses the server's types but none of its logic.
import time { Date }
import ../share/days { Span }
import ../share/figures { Money }
import ./bookings { Choice }
import ./folder { Status }
import ./loan { Progress }
import ./offers { Swap }
import ./records { Supply }
import ./shortages { Shortage }
import ./slots { Slot }
import ./troubles { Trouble }

// `mended` has each day that it was put back as not having measured correctly.
pub data Meter {
  supply: Supply,
  done: Date,
  due: Date,
  is_faulty: Bool = false,
  mended: List<Date> = [],
}

pub data Home { round: Int, supply: Supply }

// `good_until` is the last day of the certificate that its meter went out under.
pub data Trip {
  tag: Text,
  span: Span,
  progress: Progress,
  good_until: Date? = none,
  is_spoiled: Bool = false,
  is_put_off: Bool = false,
}

pub data Card {
  account: Text,
  amount: Money,
  asked_for: Int,
  period: Int,
  trip: Trip? = none,
  closed: (Status, Span)? = none,
}

// An entry for billing. Its number is its place in the pile, from 1.
pub data Slip {
  day: Date,
  id: Text,
  account: Text,
  kind: Text,
  amount: Money,
  posted: Date? = none,
  was_rejected: Bool = false,
}

pub const usual_credit: Money = 10

pub data Paper {
  today: Date,
  meters: Map<Text, Meter> = Map(),
  rounds: Map<Int, List<Date>> = Map(),
  homes: Map<Text, Home> = Map(),
  cards: Map<Text, Card> = Map(),
  earlier_trips: List<(Text, Trip)> = [],  // of the cases that have been lent a meter again
  slips: List<Slip> = [],
  batch_count: Int = 0,
  at_billing: List<Int> = [],  // the numbers in the unconfirmed batch
}

pub type Work =
  | open(account: Text, period: Int, amount: Money)
  | book(id: Text, period: Int, tag: Text)
  | cancel(id: Text)
  | withdraw(id: Text)
  | settle(id: Text)
  | deliver(id: Text, day: Date)
  | put_off(id: Text, day: Date)
  | receive(id: Text, day: Date)
  | undo(id: Text)
  | move(round: Int, index: Int, day: Date)
  | calibrate(tag: Text, done: Date, due: Date, yes_for: List<Text>)
  | take_out(tag: Text)
  | put_back(tag: Text, was_correct: Bool)
  | make_batch(own_account: Text?)  // that of the clerk who does it
  | confirm(own_account: Text?, rejected: List<Text>)
  | go_home

// ## Looking things up

pub fn Paper.card(self, id: Str) -> Card { @cards.get(id) else panic("there's no such case") }
pub fn Paper.meter(self, tag: Str) -> Meter { @meters.get(tag) else panic("there's no such meter") }

pub fn Paper.home(self, number: Str) -> Home {
  @homes.get(number) else panic("there's no such home")
}

pub fn Paper.round(self, number: Int) -> List<Date> {
  @rounds.get(number) else panic("there's no such round")
}

pub fn Card.status(self) -> Status {
  if @closed is some((status, _)) { return status }
  match @trip?.progress {
    none => :requested
    some(:booked) => :booked
    some(:out(_)) => :out
    some(:back(_)) => :back
  }
}

pub fn Paper.readings_of(self, card: Card) -> Span {
  card.closed?.1 else @slot(card.account, card.period).readings
}

// How many days two working days take, back from and on from each of Monday to Sunday.
const days_to_deliver = [4, 4, 2, 2, 2, 2, 3]
const days_to_return = [2, 2, 2, 4, 4, 3, 2]

pub fn Paper.slot(self, account: Str, period: Int) -> Slot {
  round = @round(@home(account).round)
  (first, last) = (round[period], round[period + 1])
  needed = Span {
    first: later(first, -days_to_deliver[first.weekday() - 1]),
    last: later(last, days_to_return[last.weekday() - 1]),
  }

  Slot { period, readings: Span { first, last }, needed }
}

pub fn later(day: Date, count: Int) -> Date { Date.from_day_number(day.day_number() + count) }

pub const period_count = 12

fn all_periods() -> List<Int> { List.filled_by(period_count, period => period) }

fn Paper.next_periods(self, account: Str) -> List<Int> {
  var periods = all_periods().filter(period => @today <= @slot(account, period).needed.first)
  periods.truncate(4)
  periods
}

// A meter's trips, apart from those of some cases.
fn Paper.trips(self, tag: Str, except: [Str] = []) -> List<Trip> {
  var found = @earlier_trips.filter(it => not except.has(it.0)).map(it => it.1)
  for id, card in @cards {
    if card.trip is some(trip) and not except.has(id) { found.push(trip) }
  }

  found.filter(trip => trip.tag == tag)
}

fn Trip.is_promised_in(self, span: Span) -> Bool {
  @progress is not :back(_) and max(@span.first, span.first) <= min(@span.last, span.last)
}

fn Trip.is_late(self, today: Date) -> Bool { @progress is :out(_) and @span.last < today }

// ## What a clerk is offered, and what's on her desk

pub fn Paper.offers(self, id: Str) -> List<Choice> {
  all_periods().flat_map(period => @meters.keys().filter_map(tag => @offer(id, period, tag)))
}

pub fn Paper.offer(self, id: Str, period: Int, tag: Str) -> Choice? {
  choice = try @room_for(id, period, tag)
  others = @cards.keys().sorted().filter(it => it != id)
  Choice { ..choice, needed_by: others.filter_map(other => @shortage(other, id, choice)) }
}

// A short loan is named if the choice would put a booking on days that it needs, or would move it
// to a meter that doesn't have them.
fn Paper.shortage(self, id: Str, booked: Str, choice: Choice) -> Shortage? {
  card = @card(id)
  trip = try card.trip
  if trip.is_spoiled or card.status() is not :booked | :out { return none }
  needed = (try @slot_for(card, card.period, trip.tag)).needed
  if trip.span.first <= needed.first and not @leaves_too_soon(card, trip) { return none }

  stretched = Trip { ..trip, span: needed }
  is_named = match choice.swap {
    some(swap) if swap.case_id == id =>
      not @is_free(swap.to, @home(card.account).supply, needed, [id, booked])
    some(swap) if swap.to == trip.tag =>
      stretched.is_promised_in((try @card(swap.case_id).trip).span)
    else => choice.instrument == trip.tag and stretched.is_promised_in(choice.slot.needed)
  }

  if not is_named { return none }
  Shortage { case_id: id, holder: card.account, instrument: trip.tag, needed }
}

fn Paper.room_for(self, id: Str, period: Int, tag: Str) -> Choice? {
  card = @card(id)
  (slot, supply) = (try @slot_for(card, period, tag), @home(card.account).supply)
  is_put_back =
    card.status() is :out and period < card.period and slot.needed.last <= (try card.trip).span.last
  if is_put_back or @is_free(tag, supply, slot.needed, [id]) {
    return Choice { slot, instrument: tag }
  }

  for other_id, other in @cards {
    theirs = other.trip else continue
    if theirs.progress is not :booked or theirs.span.first < @today { continue }
    if not @is_free(tag, supply, slot.needed, [id, other_id]) { continue }
    for to, _ in @meters {
      if to != tag and @is_free(to, @home(other.account).supply, theirs.span, [id, other_id]) {
        swap = Swap { case_id: other_id, holder: other.account, to }
        return Choice { slot, instrument: tag, swap }
      }
    }
  }

  none
}

// A loan that's under way keeps its meter and its first day, and can run on into the next period.
// Once it's at the home, it can go back to any earlier one too.
fn Paper.slot_for(self, card: Card, period: Int, tag: Str) -> Slot? {
  slot = @slot(card.account, period)
  is_out = card.status() is :out
  if not is_out and @next_periods(card.account).has(period) { return slot }
  if card.status() is :booked and period == card.period and @today <= slot.needed.first {
    return slot
  }

  trip = try card.trip
  if is_out and trip.is_spoiled and trip.span.last < slot.needed.last { return none }
  is_under_way = match trip.progress {
    :booked => trip.span.first <= slot.needed.first < @today <= slot.readings.first
    :out(since) => since <= slot.readings.first and @today <= slot.needed.last
    :back(_) => false
  }

  is_in_reach = period - card.period is 0 | 1 or (is_out and period < card.period)
  if not is_under_way or tag != trip.tag or not is_in_reach { return none }
  Slot { ..slot, needed: Span { first: trip.span.first, last: slot.needed.last } }
}

fn Paper.is_free(self, tag: Str, supply: Supply, span: Span, except: [Str]) -> Bool {
  meter = @meter(tag)
  is_taken = @trips(tag, except).any(trip => trip.is_late(@today) or trip.is_promised_in(span))
  meter.supply == supply and not meter.is_faulty and span.last <= meter.due and not is_taken
}

pub fn Paper.trouble(self, card: Card) -> Trouble? {
  if card.closed is not none { return none }
  (trip, Slot { readings, needed, .. }) = (try card.trip, @slot(card.account, card.period))
  match trip.progress {
    :booked if readings.first < @today => :undelivered
    :booked if needed.first < trip.span.first => :misses_opening
    :out(_) if max(trip.span.last, readings.last) < @today => :overdue
    :out(since) if readings.first < since => :misses_opening
    :booked | :out(_) if @leaves_too_soon(card, trip) => :misses_closing
    :booked if trip.is_spoiled => :in_doubt
    :booked if @meter(trip.tag).is_faulty => :faulty
    :booked if @trips(trip.tag).any(other => other.is_late(@today)) => :still_elsewhere
    :back(stay) if readings.first < stay.first => :misses_opening
    :back(stay) if min(stay.last, try trip.good_until) < readings.last => :misses_closing
    :out(_) | :back(_) if trip.is_spoiled or @meter(trip.tag).is_faulty => :in_doubt
    else => none
  }
}

// A collection needs two working days after the closing reading, or an agreed day that's after it.
fn Paper.leaves_too_soon(self, card: Card, trip: Trip) -> Bool {
  Slot { readings, needed, .. } = @slot(card.account, card.period)
  trip.span.last < if trip.is_put_off { later(readings.last, 1) } else { needed.last }
}

// The first three ways to keep its readings, or else the soonest later ones. Its own meter comes
// first, and swaps last.
pub fn Paper.remedies(self, id: Str) -> List<Choice> {
  card = @card(id)
  trip = card.trip else return []
  if @trouble(card) is none | some(:overdue) { return [] }
  if card.status() is :out and trip.is_spoiled { return [] }
  ahead = @offers(id).filter(it => card.period <= it.slot.period)
  soonest = ahead.filter(it => it.slot == ahead[0].slot)
  others = soonest.filter(it => it.instrument != trip.tag)
  var listed = soonest.filter(it => it.instrument == trip.tag)
    + others.filter(it => it.swap is none)
    + others.filter(it => it.swap is not none)
  listed.truncate(3)
  listed
}

// ## What billing is told

pub fn Paper.slip(self, number: Int) -> Slip { @slips[number - 1] }

pub fn Paper.unposted(self) -> List<Int> {
  List.filled_by(@slips.size, i => i + 1).filter(number => @slip(number).posted is none)
}

fn Paper.next_batch(self, own_account: Text?) -> List<Int> {
  @unposted().filter(number => @slip(number).account != own_account)
}

fn Paper.write_slips(edit self, work: Work) {
  match work {
    :book(id, _, _) if @card(id).status() is :requested => @write_slip(id, "hold", @card(id).amount)
    :cancel(id) | :withdraw(id) | :settle(id) if @card(id).status() is not :requested =>
      @write_slip(id, "release", @card(id).amount)
    else => {}
  }

  if work is :settle(id) { @write_slip(id, "credit", usual_credit) }
}

fn Paper.write_slip(edit self, id: Str, kind: Str, amount: Money) {
  @slips.push(Slip { day: @today, id, account: @card(id).account, kind, amount })
}

// ## What may be done, and what it does

pub fn Paper.allows(self, work: Work) -> Bool {
  match work {
    :open(account, period, _) => {
      has_one = @cards.any((_, card) => card.account == account and card.closed is none)
      not has_one and @next_periods(account).has(period)
    }
    :book(id, period, tag) => @card(id).closed is none and @offer(id, period, tag) is not none
    :cancel(id) => @card(id).status() is :booked
    :withdraw(id) => @card(id).status() is :requested | :booked | :back
    :settle(id) => @card(id).status() is :back and @trouble(@card(id)) is none
    :deliver(id, day) => @may_deliver(@card(id), day)
    :put_off(id, day) => @may_put_off(id, day)
    :receive(id, day) => @card(id).trip?.progress is some(:out(since)) and since <= day <= @today
    :undo(id) => @card(id).closed is none and @may_undo(id)
    :move(number, index, day) => {
      round = @round(number)
      is_between = round[..index].all(it => it < day) and round[index + 1..].all(it => day < it)
      is_between and day != round[index] and @today <= min(day, later(round[index], 7))
    }
    :calibrate(tag, done, due, yes_for) => done <= @today
      and done < due
      and @may_calibrate(tag, done, due)
      and @cases_to_ask_about(tag, done).all(id => yes_for.has(id))
    :put_back(tag, _) => @meter(tag).is_faulty
    :make_batch(own_account) => @at_billing.is_empty() and not @next_batch(own_account).is_empty()
    :confirm(own_account, rejected) => {
      accounts = @at_billing.map(number => @slip(number).account)
      not accounts.is_empty()
        and accounts.all(it => it != own_account)
        and rejected.all(it => accounts.has(it))
    }
    :take_out(_) | :go_home => true
  }
}

fn Paper.may_deliver(self, card: Card, day: Date) -> Bool {
  trip = card.trip else return false
  was_in_the_shop = @trips(trip.tag).all(other => match other.progress {
    :booked => true
    :out(_) => false
    :back(stay) => stay.last <= day
  })

  trip.progress is :booked
    and trip.span.first <= day <= @today <= trip.span.last
    and day <= @readings_of(card).first
    and @meter(trip.tag).done <= day
    and not @meter(trip.tag).is_faulty
    and was_in_the_shop
}

fn Paper.may_put_off(self, id: Str, day: Date) -> Bool {
  trip = @card(id).trip else return false
  if trip.progress is not :out(_) or day <= trip.span.last { return false }
  extra_days = Span { first: later(trip.span.last, 1), last: day }
  day.weekday() is 1..=5
    and @today <= day <= later(@today, 30)
    and day <= @meter(trip.tag).due
    and not @trips(trip.tag, except: [id]).any(other => other.is_promised_in(extra_days))
}

fn Paper.may_undo(self, id: Str) -> Bool {
  trip = @card(id).trip else return false
  if trip.progress is :out(since) { return @today <= later(since, 7) }
  :back(stay) = trip.progress else return false
  is_used_again = @trips(trip.tag, except: [id]).any(other => match other.progress {
    :booked => other.is_promised_in(trip.span)
    :out(_) => true
    :back(next) => stay.last <= next.first
  })

  meter = @meter(trip.tag)
  not is_used_again and meter.done <= stay.first and trip.span.last <= meter.due
}

fn Paper.may_calibrate(self, tag: Str, done: Date, due: Date) -> Bool {
  @trips(tag).all(trip => match trip.progress {
    :booked => trip.span.last <= due
    :out(since) => trip.span.last <= due and done <= since
    :back(stay) => done <= stay.first or stay.last <= done
  })
}

// The open cases that this meter left the shop for on or after the day.
pub fn Paper.cases_to_ask_about(self, tag: Str, day: Date) -> List<Text> {
  @cards.keys().filter(id => {
    card = @card(id)
    card.closed is none and card.trip?.tag == tag and match card.trip?.progress {
      some(:out(since)) => day <= since
      some(:back(stay)) => day <= stay.first
      else => false
    }
  })
}

pub fn Paper.write_down(edit self, work: Work) {
  @write_slips(work)
  match work {
    :open(account, period, amount) => {
      number = @cards.count((_, card) => card.account == account) + 1
      @cards["{account}-{number}"] = Card { account, amount, asked_for: period, period }
    }
    :book(id, period, tag) => {
      (card, choice) = (@card(id), @offer(id, period, tag) else panic("that isn't offered"))
      if card.trip is some(trip) and trip.progress is :back(_) { @earlier_trips.push((id, trip)) }
      progress: Progress = if card.trip?.progress is some(:out(since)) {
        :out(since)
      } else {
        :booked
      }

      is_spoiled = card.status() is :out and card.trip?.is_spoiled == true
      @cards[id] = Card {
        ..card,
        period,
        trip: Trip { tag, span: choice.slot.needed, progress, is_spoiled },
      }

      if choice.swap is some(swap) {
        other = @card(swap.case_id)
        @cards[swap.case_id] = Card {
          ..other,
          trip: other.trip.map(it => Trip { ..it, tag: swap.to, is_spoiled: false }),
        }
      }
    }
    :cancel(id) => @cards[id] = Card { ..@card(id), period: @card(id).asked_for, trip: none }
    :withdraw(id) => @close(id, :dropped)
    :settle(id) => @close(id, :settled)
    :deliver(id, day) => {
      @advance(id, :out(day))
      if @card(id).trip is some(trip) and @meter(trip.tag).mended.any(it => day < it) { @spoil(id) }
    }
    :put_off(id, day) => if edit @cards.get(id) is some(card) and edit card.trip is some(trip) {
      trip.span = Span { ..trip.span, last: day }
      trip.is_put_off = true
    }
    :receive(id, day) => if @card(id).trip?.progress is some(:out(first)) {
      @advance(id, :back(Span { first, last: day }))
    }
    :undo(id) => match @card(id).trip?.progress {
      some(:back(stay)) => @advance(id, :out(stay.first))
      else => @advance(id, :booked)
    }
    :move(number, index, day) => if edit @rounds.get(number) is some(round) { round[index] = day }
    :calibrate(tag, done, due, _) => {
      @meters[tag] = Meter { ..@meter(tag), done, due }
      for id, card in copy @cards {
        if card.trip?.tag == tag
            and card.trip?.progress is some(:back(stay))
            and done <= stay.first {
          @advance(id, :back(stay))
        }
      }
    }
    :take_out(tag) => @meters[tag] = Meter { ..@meter(tag), is_faulty: true }
    :put_back(tag, was_correct) => {
      @meters[tag] = Meter { ..@meter(tag), is_faulty: false }
      if not was_correct and edit @meters.get(tag) is some(meter) { meter.mended.push(@today) }
      for id, card in copy @cards {
        if not was_correct and card.trip?.tag == tag and card.status() is :out | :back {
          @spoil(id)
        }
      }
    }
    :make_batch(own_account) => {
      @at_billing = @next_batch(own_account)
      @batch_count += 1
    }
    :confirm(_, rejected) => for number in replace(edit @at_billing, []) {
      edit slip = @slips[number - 1]
      if rejected.has(slip.account) { slip.was_rejected = true } else { slip.posted = @today }
    }
    :go_home => @today = later(@today, 1)
  }
}

fn Paper.close(edit self, id: Str, status: Status) {
  card = @card(id)
  trip = if card.status() is :back { card.trip } else { none }
  @cards[id] = Card { ..card, trip, closed: (status, @readings_of(card)) }
}

fn Paper.spoil(edit self, id: Str) {
  card = @card(id)
  @cards[id] = Card { ..card, trip: card.trip.map(it => Trip { ..it, is_spoiled: true }) }
}

fn Paper.advance(edit self, id: Str, progress: Progress) {
  card = @card(id)
  trip = card.trip else panic("it has no loan")
  @cards[id] = Card { ..card, trip: Trip { ..trip, progress, good_until: @meter(trip.tag).due } }
}

// ## The harm that a booking can do to others

// This tries the booking, and sees who could have kept their meter for their readings and now
// can't.
pub fn Paper.homes_hurt_by(self, work: Work) -> List<Text> {
  :book(booked, _, _) = work else return []
  var after = copy self
  after.write_down(work)
  @cards.keys().filter(id => id != booked and @can_be_mended(id) and not after.can_be_mended(id))
}

pub fn Paper.can_be_mended(self, id: Str) -> Bool {
  card = @card(id)
  trip = card.trip else return false
  card.status() is :booked | :out
    and not trip.is_spoiled
    and @trouble(card) is some(:misses_opening | :misses_closing)
    and @room_for(id, card.period, trip.tag) is some(choice)
    and choice.swap is none
}
