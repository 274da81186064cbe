test "a time is read from a date or a timestamp, and printed in UTC" {
  expect Time.read("1970-01-02") == Time(86_400)
  expect Time.read("1970-01-01T02:00:01+02:00") == Time(1)
  expect Time.read("1969-12-31T23:59:59.000Z") == Time(-1)
  expect "{Time(1_799_280_000)}" == "2027-01-07T00:00:00Z"
  expect "{all_time.not_after}" == "9999-12-31T23:59:59Z"
}

test "what isn't a time in whole seconds is refused" {
  expect Time.read(each("", "2027-02-29", "2027-01-07T00:00:00", "2027-01-07T00:00:00.5Z")) is none
  expect Time.read("9999-12-31T23:59:59-01:00") is none
}

test "a length of time is read and printed with units" {
  expect Seconds.read("1y") == Seconds(365 * 86_400)
  expect Seconds.read("36h1s") == Seconds(129_601)
  expect "{Seconds(129_601)}" == "1d12h1s"
  expect "{Seconds(0)}" == "0s"
}

test "what isn't a length of time in whole seconds is refused" {
  expect Seconds.read(each("", "30", "-1s", "1.5s", "10ms", "20000y")) is none
}

test "a fraction is refused even if it's too fine for the parsers to keep" {
  expect Time.read("2027-01-07T00:00:00.0000000001Z") is none
  expect Seconds.read(each("1s1ns", "1s 1ns", "500ns", "+1.0000001s", "PT1.0000001S")) is none
  expect Time.read("1970-01-01T02:00:01.0000000000+02:00") == Time(1)
  expect Seconds.read(each("1.5m", "+90s", "1min 30s", "90000ms", "PT1M30S")) == Seconds(90)
}

test "what's printed reads back" (at: Time, length: Seconds) {
  expect Time.read("{at}") == at
  expect Seconds.read("{length}") == length
}

// Each minute is the last or first of a day, either on the writer's clock or in UTC.
test "a timestamp is read as the very second that was written, or else refused" {
  date = each("2027-02-28", "2027-06-30", "2027-07-01", "2027-12-31", "2028-01-01")
  minute = each("00:00", "01:59", "18:29", "23:59", "24:00")
  second = each(0, 1, 59, 60, 61)
  (fraction, is_whole) = each(("", true), (".000", true), (".5", false), (".0000000001", false))
  (zone, offset) = each(("Z", 0), ("+02:00", 7200), ("-05:30", -19_800))

  clock = "{date}T{minute}:{second.zero_pad(2)}"
  if Time.read("{clock}{fraction}{zone}") is some(at) {
    expect is_whole and "{Time(Int(at) + offset)}" == "{clock}Z"
  } else {
    expect not is_whole or minute == "24:00" or second > 59
  }
}

test "a part finer than a nanosecond isn't dropped from a length" {
  expect Seconds.read(each("1.0000000001s", "1s0.5ns", "0.33333333333333333334d")) is none
}

// The number is `whole` and then `digits`, which end at the given decimal place.
test "a length in any unit is read exactly if it's whole seconds, and else refused" {
  (before, unit, nanoseconds) = each(
    ("", "ns", 1),
    ("", "us", 1000),
    ("", " µs", 1000),
    ("", "μs", 1000),
    ("", "ms", 1_000_000),
    ("", " msec", 1_000_000),
    ("", "s", 1_000_000_000),
    ("PT", "S", 1_000_000_000),
    ("+", "m", 60_000_000_000),
    ("PT", "M", 60_000_000_000),
    ("", " hours", 3_600_000_000_000),
    ("", "y", 31_536_000_000_000_000),
  )
  whole = each(0, 1000)
  (digits, places) = each((0, 18), (5, 1), (1, 4), (78_125, 7), (1, 7), (1, 9), (10, 10), (1, 18))

  scale = i128(10.pow(places))
  scaled_length = (whole * scale + digits) * nanoseconds
  scaled_second = scale * 1_000_000_000
  text = "{before}{whole}.{digits.zero_pad(places)}{unit}"
  if scaled_length % scaled_second == 0 {
    expect Seconds.read(text) == Seconds(Int(scaled_length / scaled_second))
  } else {
    expect Seconds.read(text) is none
  }
}
