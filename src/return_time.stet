// Reads when the gardener will be back, from text such as `3d`, `fri 18:00` or `2027-01-12`.
// Where the text could mean two times, it's the later, so that no pot is left short.
import time { Date, TimeOfDay }
import zone { LocalTime, Zone }

pub const weekdays: [Str; 7] = [
  "monday", "tuesday", "wednesday", "thursday", "friday", "saturday", "sunday",
]

const end_of_day = TimeOfDay { hour: 23, minute: 59, second: 0, ms: 0 }

pub table BadTime | message: Str {
  unreadable      | "Try 3d, 1w 12h, 18:00, fri 18:00 or 2027-01-12."
  past            | "That time has already passed."
  too_far         | "That's past the end of the calendar."
}

pub BadTime is Shown {
  fn text(self) -> Text { @message }
}

pub fn parse(typed: Str, now: Moment, local: Zone) -> Moment {
  claim if succeeds { result > now }

  text = typed.lower_ascii()
  words = text.words().list()
  back = if length_of_trip(words.join("")) is some(length) {
    now + length
  } else {
    clock_time(words, now, local) else fail BadTime.unreadable
  }

  if back <= now { fail BadTime.past }
  if back.ms() > time.max_millis { fail BadTime.too_far }
  back
}

const digits = ascii_set("0123456789")
const letters = ascii_set_where(c => c is 'a'..='z')

// Reads one or more counts with units, with no spaces.
fn length_of_trip(text: Str) -> Duration? {
  var total = 0s, at = 0
  loop {
    unit_start = text.skip(at, digits)
    unit_end = text.skip(unit_start, letters)
    total += (try unit_length(text[unit_start..unit_end])) * (try text[at..unit_start].to_int())
    if unit_end == text.size { return total }
    at = unit_end
  }
}

// There's no `m`, which could be minutes or months.
fn unit_length(unit: Str) -> Duration? {
  match unit {
    "h" | "hour" | "hours" => 1h
    "d" | "day" | "days" => 24h
    "w" | "week" | "weeks" => 168h
    else => none
  }
}

fn clock_time(words: [Str], now: Moment, local: Zone) -> Moment? {
  today = local.to_local(now).date
  match words {
    [day, clock] => moment_of(try date_of(day, today), try time_of_day(clock), local)
    [word] if time_of_day(word) is some(clock) => {
      later_today = moment_of(today, clock, local)
      if later_today > now { later_today } else { moment_of(try today.plus_days(1), clock, local) }
    }
    [day] => moment_of(try date_of(day, today), end_of_day, local)
    else => none
  }
}

fn date_of(word: Str, today: Date) -> Date? {
  if word == "today" { return today }
  if word == "tomorrow" { return today.plus_days(1) }
  if weekday_of(word) is some(day) {
    return today.plus_days((day - 1 - today.weekday()).floor_mod(7) + 1)
  }

  Date.parse(word)
}

// Monday is 1.
pub fn weekday_of(word: Str) -> Int? {
  if word.size < 3 { return none }
  (try weekdays.find_where(name => name.starts_with(word))) + 1
}

pub fn time_of_day(word: Str) -> TimeOfDay? { TimeOfDay.parse(word.pad_start(5, '0')) }

pub fn moment_of(date: Date, clock: TimeOfDay, local: Zone) -> Moment {
  match local.to_moment(LocalTime { date, time: clock }) {
    :unique(at) | :ambiguous(_, at) | :skipped(_, at) => at
  }
}
