// What a customer would conclude from "+48 kWh (+12.0%), where 2% is allowed."
fn sounds_allowed(grounds: Str) -> Bool {
  if grounds.contains("just over") { return false }
  words = grounds.words().list()
  if grounds.ends_with("where 1 kWh is allowed.") { return number_in(words[0]) <= 1.0 }
  is_small = words[0] == "0" or (words[2].starts_with("(") and number_in(words[2]) <= 2.0)
  grounds.ends_with("where 2% is allowed.") and is_small
}

fn number_in(word: Str) -> F64 {
  digits = word.bytes.filter(c => c.is_digit() or c == '.')
  digits.utf8()?.to_float() else panic("it has no number")
}

test "the figures that a customer is shown bear out the finding" {
  for check in 0..=1_200 {
    for billing in max(0, check - 30)..=check + 30 {
      both = Usage { billing, check }
      expect (both.grounds(), sounds_allowed(both.grounds()))
        == (both.grounds(), both.finding() is :agrees)
    }
  }
}
