// Points and lengths of time, in whole seconds.
pub module

import time

// Seconds since 1970 in UTC, in the years that a certificate can name, which are 0 to 9999.
pub type Time = distinct Int where -62_167_219_200 <= it <= 253_402_300_799

// A length of time, up to the 10,000 years that Time covers.
pub type Seconds = distinct Int where 0 <= it <= 315_569_520_000

// How long a certificate is valid for.
pub type Lifetime = Seconds where it > 0

// When a certificate is valid. As in X.509, both ends are included.
pub data Window { not_before: Time, not_after: Time } where not_before <= not_after

pub fn Window.length(self) -> Lifetime { Lifetime(Int(@not_after) - Int(@not_before) + 1) }

pub const all_time: Window = Window { not_before: -62_167_219_200, not_after: 253_402_300_799 }

pub Time is Shown, FromText {
  misfit = "must be a date, or a time in whole seconds such as 2027-03-01T09:30:00Z"

  fn text(self) -> Text {
    time.Timestamp.of(Moment.from_seconds(Int(self))).format_fixed(0)
  }

  fn read(text: Str) -> Time? {
    if time.Date.parse(text) is some(date) { return Time.of(date.start_of_day().seconds()) }
    timestamp = time.Timestamp.parse(text) catch _ { return none }

    // Neither has a Time of its own, and rounding either way would move an end of validity.
    if has_fraction(text) or is_leap_second(text) { return none }
    Time.of(timestamp.to_parts().0)
  }
}

// This looks at the text, since the parser drops every digit after the ninth.
fn has_fraction(timestamp: Str) -> Bool {
  (_, some(rest)) = timestamp.cut('.') else return false
  cut_places(rest).0 > 0
}

// Takes the text after a decimal point. Returns how many places it has, not counting zeros at the
// end, and what follows them.
fn cut_places(text: Str) -> (Size, Str) {
  end = text.skip(0, ascii_set("0123456789"))
  (text[..end].trim_end_chars("0").size, text[end..])
}

// This looks at the text too, since the parser reads 23:59:60 as the next day's first second.
fn is_leap_second(timestamp: Str) -> Bool { timestamp.slice(16, 19) == ":60" }

const units: [(Str, Int); 4] = [("d", 86_400), ("h", 3600), ("m", 60), ("s", 1)]

pub Seconds is Shown, FromText {
  misfit = "must be a length of time in whole seconds, such as 30d, 12h or 1d30m"

  fn text(self) -> Text {
    var text = "", left = Int(self)
    for (unit, size) in units {
      if left >= size { text.add("{left / size}{unit}") }
      left %= size
    }

    if text.is_empty() { "0s" } else { text }
  }

  fn read(text: Str) -> Seconds? {
    duration = try time.parse_duration(text)
    if Duration.from_seconds(duration.seconds()) != duration { return none }
    if splits_a_nanosecond(text) { return none }

    // The parser rounds down to a microsecond, so stray nanoseconds only show once it's negated.
    unsigned = text.trim_chars(ascii_set("+-")).replace(" ", "")
    if time.parse_duration("-{unsigned}") is some(negated) and negated + duration != 0s {
      return none
    }

    Seconds.of(duration.seconds())
  }
}

// The parser drops such a part of any number in a length, so it only shows in the text.
fn splits_a_nanosecond(length: Str) -> Bool {
  length.split('.').list()[1..].any(rest => {
    (places, unit) = cut_places(rest)
    places > places_to_a_nanosecond(unit.trim_start())
  })
}

// The text may go on after the unit. In a unit above a second, a number with over nine places is
// never whole seconds.
fn places_to_a_nanosecond(unit: Str) -> Int {
  if unit.starts_with("ns") { return 0 }
  if ["us", "µs", "μs"].any(micro => unit.starts_with(micro)) { return 3 }
  if unit.starts_with("ms") { 6 } else { 9 }
}
