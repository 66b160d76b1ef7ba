// One line of the scales' file, such as `2027-01-08T09:30:00Z,Basil,1480.5,21.3`.
import unicode
import zone { Zone }

// An empty scale can read below zero. A tonne either way is a fault and not a pot.
pub type Grams = Int where -1_000_000 <= it <= 1_000_000

// Broken thermometers report values outside this range, such as -127 and 85.
pub type Celsius = Int where -40 <= it <= 70

pub data Reading { at: Moment, grams: Grams, celsius: Celsius? = none }

pub data Line { pot: Text, reading: Reading }

pub table BadLine | message: Str {
  not_text        | "it isn't UTF-8 text"
  wrong_fields    | "expected time,pot,grams,celsius"
  bad_time        | "its time can't be read"
  no_name         | "its pot has no name"
  bad_weight      | "its weight can't be read"
  bad_temperature | "its temperature can't be read"
}

// Returns none for a blank line, a comment or a heading. A time with no offset is in `local`.
pub fn parse_line(bytes: [u8], local: Zone) -> Line? {
  whole = bytes.utf8() else fail BadLine.not_text
  text = whole.trim_prefix("\u{feff}").trim()
  if text.is_empty() or text.starts_with("#") { return none }

  (time_text, some(after_time)) = text.cut(',') else fail BadLine.wrong_fields
  (name, some(after_name)) = after_time.cut(',') else fail BadLine.wrong_fields
  (weight, temperature) = after_name.cut(',')
  if time_text.trim().equals_no_case_ascii("time") { return none }

  at = parse_time(time_text.trim(), local) else fail BadLine.bad_time
  pot = unicode.trim(name)
  if pot.is_empty() { fail BadLine.no_name }
  grams = parse_grams(weight.trim()) else fail BadLine.bad_weight
  Line { pot, reading: Reading { at, grams, celsius: parse_celsius((temperature else "").trim()) } }
}

fn parse_time(text: Str, local: Zone) -> Moment? {
  if text.to_int() is some(seconds) { return Moment.checked_from_seconds(seconds) }
  match (try zone.parse_iso8601(text)).moment_in(local) {
    :unique(at) | :ambiguous(at, _) | :skipped(_, at) => at
  }
}

fn parse_grams(text: Str) -> Grams? { Grams.of(try (try text.to_float()).round().to_int()) }

// A thermometer's fault doesn't spoil the weight beside it, so that gives none and doesn't fail.
fn parse_celsius(text: Str) -> Celsius? {
  if text.is_empty() or text.equals_no_case_ascii("nan") { return none }
  degrees = text.to_float() else fail BadLine.bad_temperature
  Celsius.of(try degrees.round().to_int())
}
