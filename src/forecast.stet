// How much a pot will dry, if each coming day's temperatures are like the latest day's.
import ./pot { Pot, hour_of_day }

// A countdown looks no further ahead than this.
pub const horizon = 24h * 365

// The milligrams that it will lose in each hour of the day, in UTC.
pub data Forecast { hourly: [Int; 24] }

// `warmer` is added to every temperature.
pub fn Forecast.new(pot: Pot, warmer: Int) -> Forecast {
  claim every hour in 0..24 {
    result.hourly[hour] == pot.drying.rate_at(pot.temperatures[hour], warmer)
  }

  // Expecting warmer weather never makes a pot look as if it will last longer.
  claim every hour in 0..24 {
    warmer < 0 or result.hourly[hour] >= pot.drying.rate_at(pot.temperatures[hour])
  }

  var hourly = [0; 24]
  for hour, celsius in pot.temperatures { hourly[hour] = pot.drying.rate_at(celsius, warmer) }
  Forecast { hourly }
}

// The milligrams that it loses in these hours, which are counted from 1970.
spec fn Forecast.in_hours(self, first: Int, end: Int) -> Int {
  decreases end - first

  if end <= first { 0 } else { @in_hours(first, end - 1) + @hourly[(end - 1).floor_mod(24)] }
}

// The milligrams that it has lost by this second, since the start of that hour.
spec fn Forecast.in_part_of_hour(self, second: Int) -> Int {
  @hourly[second.floor_div(3600).floor_mod(24)] * second.floor_mod(3600) / 3600
}

spec fn Forecast.milligrams(self, from: Int, to: Int) -> Int {
  @in_hours(from.floor_div(3600), to.floor_div(3600))
    - @in_part_of_hour(from)
    + @in_part_of_hour(to)
}

// Every hour on the way is counted, at its own rate.
pub spec fn Forecast.hour_by_hour(self, from: Moment, to: Moment) -> Int {
  if to <= from {
    0
  } else {
    (max(@milligrams(from.seconds(), to.seconds()), 0) + 999) / 1000
  }
}

// The grams that it will lose, rounded up.
pub fn Forecast.loss(self, from: Moment, to: Moment) -> Int {
  claim result >= 0

  claim result == @hour_by_hour(from, to)

  if to <= from { return 0 }
  days = to.seconds().floor_div(86_400) - from.seconds().floor_div(86_400)
  milligrams = days * @hourly.sum() + @since_midnight(to) - @since_midnight(from)
  proof hours_add_up(self, from.seconds().floor_div(3600), to.seconds().floor_div(3600))
  max(milligrams, 0).ceil_div(1000)
}

// How long it will take to lose `grams`, to the minute. Returns none if that's past the horizon.
pub fn Forecast.time_to_lose(self, from: Moment, grams: Int) -> Duration? {
  claim (result is none) == (@loss(from, from + 365 * 24h) < grams)
  claim if result is some(time) {
    @loss(from, from + time) >= grams and (time == 0s or @loss(from, from + (time - 1m)) < grams)
  }

  if @loss(from, from + horizon) < grams { return none }
  var low = 0, high = horizon / 1m
  while low < high {
    invariant 0 <= low <= high <= horizon / 1m and @loss(from, from + 1m * high) >= grams

    // It's gone by `high`, and wasn't a minute before `low`, so they meet at the first such minute.
    invariant low == 0 or @loss(from, from + 1m * (low - 1)) < grams

    middle = (low + high) / 2
    if @loss(from, from + 1m * middle) < grams { low = middle + 1 } else { high = middle }
  }

  1m * low
}

fn Forecast.since_midnight(self, at: Moment) -> Int {
  hour = hour_of_day(at)
  @hourly[..hour].sum() + @hourly[hour] * at.seconds().floor_mod(3600) / 3600
}

// Counting whole days at once comes to the same as counting each hour.
proof fn hours_add_up(forecast: Forecast, first: Int, end: Int) {
  require first <= end
  decreases end - first

  claim forecast.in_hours(first, end)
    == (end.floor_div(24) - first.floor_div(24)) * forecast.hourly.sum()
      + forecast.hourly[..end.floor_mod(24)].sum()
      - forecast.hourly[..first.floor_mod(24)].sum()

  if first < end {
    hours_add_up(forecast, first, end - 1)
    hour = (end - 1).floor_mod(24)
    prove forecast.hourly[..hour + 1].sum() == forecast.hourly[..hour].sum() + forecast.hourly[hour]
  }
}

// A longer trip never takes less water.
pub proof fn loss_grows(forecast: Forecast, from: Moment, soon: Moment, late: Moment) {
  require soon <= late, every rate in forecast.hourly { rate >= 0 }

  claim forecast.hour_by_hour(from, soon) <= forecast.hour_by_hour(from, late)

  if from < soon {
    milligrams_grow(forecast, from.seconds(), soon.seconds(), late.seconds())
  }
}

proof fn milligrams_grow(forecast: Forecast, from: Int, soon: Int, late: Int) {
  require from <= soon <= late, every rate in forecast.hourly { rate >= 0 }
  decreases late - soon

  claim forecast.milligrams(from, soon) <= forecast.milligrams(from, late)

  if soon < late { milligrams_grow(forecast, from, soon, late - 1) }
}
