const friday = Moment.from_seconds(1_799_400_600)  // 2027-01-08, 10:30 in Berlin

fn times(typed: Str, after: Moment, length: Duration) -> List<Text> {
  berlin = zone.parse_posix("CET-1CEST,M3.5.0,M10.5.0/3") else panic("that's a zone")
  parse(typed).between(after, after + length, berlin).map(at => berlin.format("%a %H:%M %Z", at))
}

test "it's times of day after any weekdays, and 18:00 if it's empty" {
  expect parse(each("", "  ", "18:00")) == Schedule {}
  expect parse(each("08:00 20:00", " 20:00  8:00 08:00")).text() == "08:00 20:00"
  expect parse(each("tue sat 18:00", "Saturday TUES sat 18:00")).text() == "tue sat 18:00"
}

test "anything else is refused" {
  typed = each(
    "tue",
    "25:00",
    "24:00",
    "soon",
    "18:00 tue",
    "18:00 tue 19:00",
    "tu 18:00",
    "18",
    ":30",
    "18:00:30",
    "08:00, 20:00",
    "today 18:00",
    "é:00",
  )
  expect parse(typed) fails :unreadable
}

test "no text makes it panic, and what's shown can be typed again" (typed: Text) {
  schedule = parse(typed) catch _ { Schedule {} }
  expect parse(schedule.text()) == schedule
}

test "the times are local, on the chosen days, and strictly within the trip" {
  expect times("00:15 10:30", friday, 48h) == ["Sat 00:15 CET", "Sat 10:30 CET", "Sun 00:15 CET"]
  expect times("mon sun 18:00", friday, 240h) == ["Sun 18:00 CET", "Mon 18:00 CET", "Sun 18:00 CET"]
  expect times("tue 18:00", friday, 72h) == []
}

test "each time comes once and in order when the clocks change" {
  expect times("sun 01:30 02:00 02:30 03:00", friday + 78 * 24h, 48h)
    == ["Sun 01:30 CET", "Sun 03:00 CEST", "Sun 03:30 CEST"]
  expect times("sun 01:30 02:30", friday + 295 * 24h, 48h) == ["Sun 01:30 CEST", "Sun 02:30 CET"]
}

test "a measure is a whole number from 10 to 5000, or none if it's empty" {
  expect parse_measure(each("", "  ")) is none
  (typed, milliliters) = each(("10", 10), (" 237 ", 237), ("5000", 5000))
  expect parse_measure(typed) is some(measure) and measure == milliliters
}

test "any other measure is refused" {
  typed = each("0", "9", "5001", "12.5", "12,5", "cup", "-200", "2 00", "99999999999999999999")
  expect parse_measure(typed) fails :unreadable
}
