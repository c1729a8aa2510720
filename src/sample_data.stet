// An invented office. Its dates count from the day that it's loaded.
import ../share/figures { Money }
import ./records { Supply }

// Each round's name, and how many working days there are until its next reading.
pub const rounds: List<(Text, Int)> = [
  ("Harborside", 2), ("Mill Quarter", 6), ("Orchard Hill", 10), ("Old Town", 14),
  ("Canal Side", 17),
]

pub data Meter {
  tag: Text,
  model: Text,
  days_left: Int,
  supply: Supply = :single_phase,
  fault: Text? = none,
}

pub const meters: List<Meter> = [
  Meter { tag: "CM-101", model: "Corvin S1", days_left: 210 },
  Meter { tag: "CM-102", model: "Corvin S1", days_left: 180 },
  Meter { tag: "CM-103", model: "Corvin S1", days_left: 240 },
  Meter { tag: "CM-104", model: "Corvin S1", days_left: 150 },
  Meter { tag: "CM-105", model: "Halden 200", days_left: 66 },
  Meter { tag: "CM-106", model: "Halden 200", days_left: 270 },
  Meter { tag: "CM-107", model: "Halden 200", days_left: 130 },
  Meter { tag: "CM-108", model: "Halden 200", days_left: 19 },
  Meter { tag: "CM-109", model: "Tessel Clip", days_left: 95, fault: "Cracked terminal cover" },
  Meter { tag: "CM-110", model: "Tessel Clip", days_left: 330 },
  Meter { tag: "CM-301", model: "Corvin T3", days_left: 200, supply: :three_phase },
  Meter { tag: "CM-302", model: "Corvin T3", days_left: 41, supply: :three_phase },
]

pub data Home { number: Text, holder: Text, address: Text, round: Int, supply: Supply }

fn home(
  number: Str,
  holder: Str,
  address: Str,
  round: Int,
  supply: Supply = :single_phase,
) -> Home {
  Home { number, holder, address, round, supply }
}

pub const homes: List<Home> = [
  home("410118", "Marta Okafor", "14 Quay Street", 1),
  home("410264", "Dennis Pruitt", "3 Ropewalk", 1),
  home("410377", "Lena Sorensen", "27 Pilot Lane", 1),
  home("410452", "Omar Haddad", "8 Chandler Court", 1),
  home("420139", "Ruth Adler", "52 Weir Road", 2),
  home("420281", "Tomas Reyes", "9 Spindle Row", 2),
  home("420346", "Grace Whitlock", "71 Fuller Street", 2),
  home("420490", "Ivan Petrov", "2 Millrace Yard", 2, supply: :three_phase),
  home("430105", "Priya Nair", "18 Russet Drive", 3),
  home("430222", "Walter Boyd", "Pippin Farm, Ridge Road", 3, supply: :three_phase),
  home("430368", "Chloe Marsh", "40 Quince Avenue", 3),
  home("430431", "Samuel Osei", "6 Damson Close", 3),
  home("440157", "Hana Kobayashi", "11 Market Square", 4),
  home("440213", "Frank Delaney", "33 Chapel Street", 4),
  home("440395", "Nora Lindqvist", "5 Glover Alley", 4),
  home("440476", "Victor Amato", "The Bakery, 20 High Street", 4, supply: :three_phase),
  home("450184", "Edith Crane", "1 Lock Cottages", 5),
  home("450249", "Jamal Wright", "64 Towpath Road", 5),
  home("450320", "Sofia Brandt", "12 Basin Wharf", 5),
  home("450463", "Colin Hughes", "29 Barge Street", 5),
]

// How far a case has got.
pub type Reached = requested | booked | out | back | settled

// `error` is how many percent too much the billing meter counts.
pub data Story {
  number: Text,
  period: Int,
  instrument: Text,
  reached: Reached,
  amount: Money,
  error: Int,
  complaint: Text,
}

fn story(
  number: Str,
  period: Int,
  instrument: Str,
  reached: Reached,
  amount: Money,
  error: Int,
  complaint: Str,
) -> Story {
  Story { number, period, instrument, reached, amount, error, complaint }
}

// Period 2 is the one that's running on every round.
pub const stories: List<Story> = [
  story("420346", 1, "CM-101", :settled, 88.4, 14, "The bill rose by half for no reason."),
  story("430431", 1, "CM-102", :settled, 64, 1, "I pay far more than my neighbors do."),
  story("450184", 1, "CM-103", :back, 142.75, 11, "I live alone, and my bill has doubled."),
  story("440213", 1, "CM-104", :out, 57.2, 0, "The dial turns with everything off."),
  story("410118", 2, "CM-105", :out, 96.1, 6, "It's been high since the meter was changed."),
  story("420139", 2, "CM-106", :out, 210, 9, "We were away for three weeks of that bill."),
  story("420281", 2, "CM-107", :out, 73.85, 0, "It's twice what we used last winter."),
  story("430222", 2, "CM-301", :out, 486.3, -1, "The cold store was off all month."),
  story("450249", 2, "CM-101", :out, 49.99, 3, "The bill jumped after the power cut."),
  story("410264", 3, "CM-102", :booked, 118.6, 0, "We heat with gas, so this can't be right."),
  story("430105", 3, "CM-104", :booked, 81.25, 0, "My own plug-in monitor shows much less."),
  story("440157", 3, "CM-106", :booked, 134, 0, "I may be paying for the shop downstairs."),
  story("450320", 3, "", :requested, 67.4, 0, "Each bill is higher than the one before."),
  story("440476", 3, "", :requested, 352.9, 0, "Our new ovens should be using less."),
  story("410377", 4, "", :requested, 45, 0, "The house was empty while it was painted."),
]
