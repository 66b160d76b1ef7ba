// When the helper can come, from text such as `08:00 20:00` or `tue sat 18:00`, and what they
// measure water with.
import time { TimeOfDay }
import zone { Zone }
import ./return_time { moment_of, time_of_day, weekday_of, weekdays }

// Monday is 1.
pub type Weekday = Int where 1 <= it <= 7
pub type TimesOfDay = List<TimeOfDay> where not it.is_empty()

// No days means every day. The times are local.
pub data Schedule {
  days: List<Weekday> = [],
  times: TimesOfDay = [TimeOfDay { hour: 18, minute: 0, second: 0, ms: 0 }],
}

pub table BadSchedule | message: Str {
  unreadable          | "Try 18:00, 08:00 20:00 or tue sat 18:00."
}

pub BadSchedule is Shown {
  fn text(self) -> Text { @message }
}

// An empty answer gives the default.
pub fn parse(typed: Str) -> Schedule {
  if typed.is_blank() { return Schedule {} }
  var days = List<Weekday>(), times = List<TimeOfDay>()
  text = typed.lower_ascii()
  for word in text.words() {
    if times.is_empty() and weekday_of(word) is some(day) {
      days.push_unique(Weekday(day))
    } else {
      times.push_unique(hours_and_minutes(word) else fail BadSchedule.unreadable)
    }
  }

  if times.is_empty() { fail BadSchedule.unreadable }
  Schedule { days: days.sorted(), times: times.sorted() }
}

fn hours_and_minutes(word: Str) -> TimeOfDay? {
  if 4 <= word.size <= 5 { time_of_day(word) } else { none }
}

// It's written as it could be typed.
pub fn Schedule.text(self) -> Text {
  days = @days.map(day => "{weekdays[day - 1][..3]}")
  (days + @times.map(clock => "{clock.hour.zero_pad(2)}:{clock.minute.zero_pad(2)}")).join(" ")
}

// Each time that the helper can come, in order.
pub fn Schedule.between(self, after: Moment, before: Moment, local: Zone) -> List<Moment> {
  claim every at in result { after < at < before }
  claim result.is_sorted()

  var moments = List<Moment>()
  for date in local.to_local(after).date.through(local.to_local(before).date) {
    if @days.is_empty() or @days.has(date.weekday()) {
      moments += @times.map(clock => moment_of(date, clock, local))
    }
  }

  // A time that the clocks skip moves on, perhaps onto another or past it.
  moments.retain(at => after < at < before)
  moments.sort()
  moments.dedup()
  moments
}

// The milliliters in the one cup or can that the helper goes round with.
pub type Measure = Int where 10 <= it <= 5000

pub table BadMeasure | message: Str {
  unreadable         | "Type a whole number from 10 to 5000."
}

pub BadMeasure is Shown {
  fn text(self) -> Text { @message }
}

// An empty answer means no measure.
pub fn parse_measure(typed: Str) -> Measure? {
  if typed.is_blank() { return none }
  milliliters = typed.trim().parse_digits(10) else fail BadMeasure.unreadable
  measure = Measure.of(milliliters) else fail BadMeasure.unreadable
  measure
}
