// Draws weeks of work for weeks.tests, with the paper office to say what's worth trying.
import random
import time { Date }
import ../share/days { on }
import ../share/figures { Money }
import ./paper { Card, Home, Meter, Paper, Work, later, period_count }
import ./records { Supply }
import ./troubles { Trouble }

// Seven homes share four meters. The two rounds are read every 7 and 9 days, so that each meter can
// go out several times.
pub fn busy_office() -> Paper {
  var paper = Paper { today: on("03-01") }
  paper.rounds[1] = List.filled_by(period_count + 1, index => later(on("03-04"), index * 7))
  paper.rounds[2] = List.filled_by(period_count + 1, index => later(on("03-08"), index * 9))
  for i in 1..=7 {
    supply: Supply = if i == 4 { :three_phase } else { :single_phase }
    paper.homes["10000{i}"] = Home { round: 1 + i % 2, supply }
    if i <= 4 {
      paper.meters["CM-10{i}"] = Meter {
        supply,
        done: on("01-04"),
        due: later(paper.today, 25 * i),
      }
    }
  }

  paper
}

pub const seed_count = 16

// When a job comes up, it's tried once in a way that has to be refused, and once in a way that has
// to work.
pub fn eight_weeks(seed: Int) -> List<Work> {
  var paper = busy_office(), dice = random.new(u32(seed)), done = List<Work>()
  for _ in 0..56 {
    for kind in Job.all {
      if dice.below(10) >= kind.days_in_ten { continue }
      drawn = List.filled_by(20, _ => draw(paper, kind, edit dice)).filter_map(it => it)
      if drawn.first_where(it => not paper.allows(it)) is some(work) { done.push(work) }
      work = drawn.first_where(it => paper.allows(it)) else continue
      paper.write_down(work)
      done.push(work)
    }

    paper.write_down(:go_home)
    done.push(:go_home)
  }

  done
}

table Job       | days_in_ten: Int {
  request       | 8
  first_booking | 8
  any_booking   | 2
  remedy        | 4
  new_period    | 2
  needed_days   | 10
  delivery      | 9
  going_away    | 1
  nobody_home   | 3
  collection    | 3
  early_return  | 1
  undo          | 2
  finding       | 4
  ending        | 1
  move          | 3
  calibration   | 3
  correction    | 2
  fault         | 1
  repair        | 3
  batch         | 6
  answer        | 5
}

// Draws one way to do a job, which usually isn't allowed. It's none if no case calls for that job.
fn draw(paper: Paper, kind: Job, edit dice: random.Rng) -> Work? {
  (tag, round) = (Text("CM-10{1 + dice.below(4)}"), 1 + dice.below(2))
  recently = later(paper.today, 1 - dice.below(6))
  soon = max(0, paper.round(round).count(day => day < paper.today) + dice.below(3) - 1)
  waiting = paper.cards.keys().filter(id => calls_for(paper, paper.card(id), kind))
  id = waiting.get(dice.below(max(waiting.size, 1)))
  yes_for = waiting.filter(_ => kind is :calibration | :correction and dice.below(2) == 0)
  match kind {
    :request => :open("10000{1 + dice.below(7)}", soon, Money.units(1_000 + dice.below(50_000)))
    :first_booking | :any_booking | :remedy => :book(try id, soon, tag)
    :new_period => :book(try id, max(0, paper.card(try id).period + 1 - 2 * dice.below(2)), tag)
    :needed_days => {
      booked = try id
      if not paper.cards.keys().any(it => paper.can_be_mended(it)) { return none }
      paper.offers(booked)
        .map(it => Work.book(booked, it.slot.period, it.instrument))
        .first_where(it => not paper.homes_hurt_by(it).is_empty())
    }
    :delivery => :deliver(try id, recently)
    :going_away | :nobody_home =>
      :put_off(try id, later(paper.today, dice.below(if dice.below(4) == 0 { 35 } else { 8 }) - 1))
    :collection | :early_return => :receive(try id, recently)
    :undo => :undo(try id)
    :finding => :settle(try id)
    :ending => if dice.below(2) == 0 { :cancel(try id) } else { :withdraw(try id) }
    :move => :move(round, soon, later(paper.round(round)[soon], dice.below(11) - 4))
    :calibration => :calibrate(tag, recently, later(paper.today, dice.below(60)), yes_for)
    :correction =>
      :calibrate(tag, paper.meter(tag).done, later(paper.today, dice.below(30) - 8), yes_for)
    :fault => :take_out(tag)
    :repair => :put_back(tag, dice.below(2) == 0)
    :batch => :make_batch(either_clerk(edit dice))
    :answer => :confirm(either_clerk(edit dice), paper.homes.keys().filter(_ => dice.below(4) == 0))
  }
}

// One of the two clerks who handle batches is this account's customer.
pub const clerks_account = "100001"

fn either_clerk(edit dice: random.Rng) -> Text? {
  if dice.below(2) == 0 { clerks_account } else { none }
}

fn calls_for(paper: Paper, card: Card, kind: Job) -> Bool {
  card.closed is none and match kind {
    :first_booking => card.trip is none
    :remedy => paper.trouble(card) is not none
    :delivery | :early_return | :undo => card.trip is not none
    :new_period | :going_away => card.status() is :out
    :nobody_home => paper.trouble(card) is some(:overdue)
    :collection => card.status() is :out and paper.readings_of(card).last <= paper.today
    else => true
  }
}

// ## What the draws reach

fn describe(paper: Paper, work: Work) -> Text {
  match work {
    :open(_, _, _) => "request"
    :book(id, period, tag) if paper.offer(id, period, tag)?.swap is not none => "swap"
    :book(id, period, _) if paper.card(id).status() is :out and period < paper.card(id).period =>
      "putting back"
    :book(id, _, _) => "booking when {paper.card(id).status().name}"
    :cancel(_) => "cancellation"
    :withdraw(_) => "withdrawal"
    :settle(_) => "finding"
    :deliver(_, _) => "delivery"
    :put_off(id, _) if paper.trouble(paper.card(id)) is some(:overdue) => "putting off when overdue"
    :put_off(_, _) => "putting off"
    :receive(id, day) if paper.card(id).trip is some(trip) and trip.span.last < day => "late return"
    :receive(_, _) => "return"
    :undo(id) => "undo when {paper.card(id).status().name}"
    :move(_, _, _) => "move"
    :calibrate(tag, done, _, _) if not paper.cases_to_ask_about(tag, done).is_empty() =>
      "replaced certificate"
    :calibrate(_, _, _, _) => "calibration"
    :take_out(_) => "fault"
    :put_back(_, true) => "repair"
    :put_back(_, false) => "misreading"
    :make_batch(own) if paper.unposted().any(it => paper.slip(it).account == own) => "partial batch"
    :make_batch(_) => "batch"
    :confirm(_, rejected) => if rejected.is_empty() { "acceptance" } else { "rejection" }
    :go_home => "night"
  }
}

test "the drawn weeks have every kind of work and of trouble, several times each" {
  set_time_limit(2m)
  var seen = List<Text>()
  for seed in 0..seed_count {
    var paper = busy_office()
    for work in eight_weeks(seed) {
      if not paper.allows(work) { continue }
      seen.push(describe(paper, work))
      if not paper.homes_hurt_by(work).is_empty() { seen.push("booking of needed days") }
      paper.write_down(work)
      if work is :go_home {
        seen += paper.cards.values()
          .filter_map(card => paper.trouble(card).map(it => Text(it.name)))
      }
    }
  }

  kinds: List<Str> = [
    "request",
    "swap",
    "booking when requested",
    "booking when booked",
    "booking when out",
    "booking when back",
    "booking of needed days",
    "putting back",
    "cancellation",
    "withdrawal",
    "finding",
    "delivery",
    "putting off",
    "putting off when overdue",
    "return",
    "late return",
    "undo when out",
    "undo when back",
    "move",
    "calibration",
    "replaced certificate",
    "fault",
    "repair",
    "misreading",
    "batch",
    "partial batch",
    "acceptance",
    "rejection",
  ]

  for kind in kinds + Trouble.all.map(it => it.name) { expect seen.count(it => it == kind) >= 10 }
}

// The server agrees with the paper, so this asks whether the rules that they share do any harm. It
// goes by the shop's own log, which nothing that's done to a case can rub out.
data Visit { id: Text, tag: Text, left: Date, back: Date? = none }

test "no work that's allowed puts a meter in two homes, by the shop's log" {
  set_time_limit(5m)
  var paper = busy_office(), log = List<Visit>()
  for work in eight_weeks(each(0..200)) {
    if not paper.allows(work) { continue }
    paper.write_down(work)
    match work {
      :deliver(id, day) =>
        log.push(Visit { id, tag: paper.card(id).trip?.tag else panic("it's out"), left: day })
      :receive(id, day) => log[latest(log, id)].back = day
      :undo(id) if log[latest(log, id)].back is none => _ = log.remove(latest(log, id))
      :undo(id) => log[latest(log, id)].back = none
      else => continue
    }

    for i, visit in log {
      expect log[..i].all(
        earlier => earlier.tag != visit.tag or (earlier.back is some(day) and day <= visit.left)
      )
    }
  }
}

fn latest(log: [Visit], id: Str) -> Int {
  log.find_last_where(it => it.id == id) else panic("it was never delivered")
}
