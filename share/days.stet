// Calendar days, and how the office writes them.
import time { Date }
import zone

// As in "Mon 8 Mar".
pub fn short(day: Date) -> Text { zone.format("%a %-d %b", day.start_of_day()) }

// As in "8 Mar 2027".
pub fn long(day: Date) -> Text { zone.format("%-d %b %Y", day.start_of_day()) }
