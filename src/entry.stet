// What the billing system has to be told of each hold and credit, and the batches that tell it.
import time { Date }
import server/private_rows { Private }
import ../share/figures { Money }
import ./case { Remark }
import ./records { Signed }

pub table Kind | label: Str {
  hold         | "Hold"
  release      | "Release"
  credit       | "Credit"
}

// What billing is told, as it was on the day.
pub data Line { day: Date, holder: Text, kind: Kind, amount: Money }

// How far it moves the amount on hold.
pub fn Line.change_in_hold(self) -> Money {
  match @kind {
    :hold => @amount
    :release => -@amount
    :credit => 0
  }
}

pub type Posting = waiting | sent(batch: Int) | posted(batch: Int)

// Its line is owned by its account's number, as its case is.
pub data Entry {
  case_id: Text,
  line: Private<Line>,
  posting: Posting = :waiting,
  rejection: Remark? = none,  // why billing last rejected it
}

pub fn Entry.account(self) -> Text { @line.owner }

pub data Rejection { key account: Text, reason: Remark }

pub data Batch {
  entry_count: Int,
  made: Signed,
  confirmed: Signed? = none,
  rejections: List<Rejection> = [],
}
