import tzdata
import ../share/days { on }

test "the day is the office's own, and not UTC's" {
  evening = on("03-02").start_of_day() + 3h
  expect today(evening, tzdata.load("America/Chicago") else panic("that's a zone")) == on("03-01")
}
