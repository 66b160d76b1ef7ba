const now = Moment.from_seconds(1_799_400_600)  // Friday 2027-01-08, 10:30 in Berlin

fn back(typed: Str) -> Text {
  berlin = zone.parse_posix("CET-1CEST,M3.5.0,M10.5.0/3") else panic("that's a zone")
  berlin.format("%a %F %H:%M %Z", parse(typed, now, berlin))
}

test "the length of a trip counts from now" {
  expect back(each("3d", "3 days", "72H", " 2d 24h ")) == "Mon 2027-01-11 10:30 CET"
  expect back("1w12h") == "Fri 2027-01-15 22:30 CET"
}

test "a time of day is the next one" {
  expect back("18:00") == "Fri 2027-01-08 18:00 CET"
  expect back(each("9:00", "tomorrow 09:00", "Sat 9:00")) == "Sat 2027-01-09 09:00 CET"
}

test "a day by itself means its end, and today's name means next week" {
  expect back(each("sunday", "2027-01-10")) == "Sun 2027-01-10 23:59 CET"
  expect back("fri 18:00") == "Fri 2027-01-15 18:00 CET"
}

test "a time that the clocks show twice is the second" {
  expect back("2027-10-31 02:30") == "Sun 2027-10-31 02:30 CET"
}

test "other text is refused" {
  expect back(
    each("", "3", "3m", "1.5d", "-2d", "soon", "25:00", "2027-02-30", "é")
  ) fails :unreadable
  expect back(each("0h", "today 10:30", "2026-12-31")) fails :past
  expect back("999999999999999w") fails :too_far
}

test "no text makes it panic" (typed: Text) {
  _ = back(typed) catch _ { "" }
}
