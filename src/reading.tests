fn parse(text: Str) -> Line? { parse_line(text, Zone.new_utc()) }

const morning = Moment.from_seconds(1_799_400_600)  // 2027-01-08 09:30 UTC

test "a line gives a pot's weight and temperature, to the nearest whole number" {
  time = each("2027-01-08T09:30:00Z", "2027-01-08T10:30+01:00", "2027-01-08 09:30", "1799400600")
  expect parse("{time}, Sweet basil ,1480.6, 21.3\r")
    == Line { pot: "Sweet basil", reading: Reading { at: morning, grams: 1481, celsius: 21 } }
}

test "a time with no offset is local" {
  tokyo = zone.parse_posix("JST-9") else panic("that's a zone")
  expect parse_line("2027-01-08 18:30:00,Fig,900", tokyo)?.reading.at == morning
}

test "a missing or broken thermometer leaves the weight usable" {
  ending = each("", ",", ",nan", ",-127", ",85.0")
  expect parse("1799400600,Fig,-3{ending}")?.reading == Reading { at: morning, grams: -3 }
}

test "blank lines, comments and headings hold no reading" {
  expect parse(each("", " \r", "# rebooted", "\u{feff}Time,pot,grams,celsius")) is none
}

test "a damaged line says what's wrong with it" {
  expect parse_line([0xff], Zone.new_utc()) fails BadLine.not_text
  expect parse("1799400600,Fig") fails BadLine.wrong_fields
  expect parse("noon,Fig,900") fails BadLine.bad_time
  expect parse("1799400600, ,900") fails BadLine.no_name
  expect parse("1799400600,Fig,{each("", "nan", "inf", "8388607", "9oo")}") fails BadLine.bad_weight

  // A scale lost power partway through a line, and the next one was added to it.
  expect parse("1799400600,Fig,900,21799400660,Fig,899,20") fails BadLine.bad_temperature
}

test "what a scale writes reads back" (seconds: u32, grams: Grams, celsius: Celsius) {
  expect parse("{seconds},Fig,{grams},{celsius}")?.reading
    == Reading { at: Moment.from_seconds(seconds), grams, celsius }
}

test "no bytes make it panic" (bytes: List<u8>) {
  _ = parse_line(bytes, Zone.new_utc()) catch _ { none }
}
