// A day of 2027, written as "03-08". Scenes start on Monday 03-01.
pub fn on(month_and_day: Str) -> Date {
  Date.parse("2027-{month_and_day}") else panic("that isn't a day")
}

expect short(on("03-08")) == "Mon 8 Mar" and long(on("03-08")) == "8 Mar 2027"
