// A disputed bill, from the customer's request to the clerk's finding.
import json { Json }
import time { Date }
import ../share/days { Span }
import ../share/figures { Money, Reading }
import ./records { Name }

pub type Amount = Money where 0 < it <= 100_000, "Enter an amount from $0.01 to $100,000."

pub type Remark = Text
  where not it.is_blank() and it.char_count() <= 1_000, "Write a few words, up to 1,000 characters."

// `period` is the slot that was asked for, by its number in the account's round.
pub data Request { amount: Amount, complaint: Remark, period: Int }

pub data Settlement { opening: Reading, closing: Reading, credit: Money, note: Remark }

pub type Stage = requested | held(since: Date) | settled(Settlement) | dropped(reason: Remark)

// Whose case it is, as the screens show it.
pub data Heading { holder: Name, address: Name }

pub data Case {
  account: Text,
  round: Int,  // The account may move to another once the case is closed.
  opened: Date,
  request: Request,
  stage: Stage = :requested,
  readings: List<Reading> = [],
  // The reading days that it had when it was withdrawn. The first release didn't save these.
  kept_period: Span? = none,
  // What it was closed under. Cases that an earlier release closed don't have this.
  kept_heading: Heading? = none,
} where if stage is :settled(settlement) { 0 <= settlement.credit <= request.amount }

pub fn Case.is_open(self) -> Bool { @stage is :requested | :held(_) }

pub fn Case.on_hold(self) -> Money {
  claim (result > 0) == (@stage is :held(_))
  claim result == 0 or result == @request.amount

  if @stage is :held(_) { @request.amount } else { 0 }
}

// A line of a case's history. Its customer reads these, so they never mention another case.
pub data Event { day: Date, author: Text, text: Text }

pub Event is Json
