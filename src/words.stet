// How amounts and times are written on the screen.
import zone { Zone }

pub fn grams(amount: Int) -> Text { "{amount.with_commas()} g" }

pub fn milliliters(amount: Int) -> Text { "{amount.with_commas()} ml" }

pub fn weather(warmer: Int) -> Text {
  if warmer == 0 { return "like the last day" }
  "{warmer.abs()} °C {if warmer > 0 { "warmer" } else { "cooler" }}"
}

// Rounds down, so that a countdown never promises too much.
pub fn countdown(duration: Duration) -> Text {
  minutes = duration / 1m
  (days, hours) = (minutes / 1440, minutes / 60 % 24)
  if days > 0 { return "{days}d {hours}h" }
  if hours > 0 { "{hours}h {minutes % 60}m" } else { "{minutes}m" }
}

pub fn day_and_time(at: Moment, local: Zone) -> Text { local.format("%a %-d %b %H:%M", at) }

pub fn time_and_countdown(at: Moment, now: Moment, local: Zone) -> Text {
  "{day_and_time(at, local)}, in {countdown(at - now)}"
}

expect [59s, 59m, 61m, 47h + 59m].map(duration => countdown(duration))
  == ["0m", "59m", "1h 1m", "1d 23h"]

expect day_and_time(Moment.epoch(), Zone.new_utc()) == "Thu 1 Jan 00:00"
