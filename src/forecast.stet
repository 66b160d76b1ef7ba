// How much a pot will dry, if each coming day's temperatures are like the latest day's.
import ./pot { Pot, hour_of_day }

// A countdown looks no further ahead than this.
pub const horizon = 24h * 365

// The milligrams that it will lose in each hour of the day, in UTC.
pub data Forecast { hourly: [Int; 24] }

// `warmer` is added to every temperature.
pub fn Forecast.new(pot: Pot, warmer: Int) -> Forecast {
  var hourly = [0; 24]
  for hour, celsius in pot.temperatures { hourly[hour] = pot.drying.rate_at(celsius, warmer) }
  Forecast { hourly }
}

// The grams that it will lose, rounded up.
pub fn Forecast.loss(self, from: Moment, to: Moment) -> Int {
  claim result >= 0

  if to <= from { return 0 }
  days = to.seconds().floor_div(86_400) - from.seconds().floor_div(86_400)
  milligrams = days * @hourly.sum() + @since_midnight(to) - @since_midnight(from)
  max(milligrams, 0).ceil_div(1000)
}

// How long it will take to lose `grams`, to the minute. Returns none if that's past the horizon.
pub fn Forecast.time_to_lose(self, from: Moment, grams: Int) -> Duration? {
  if @loss(from, from + horizon) < grams { return none }
  var low = 0, high = horizon / 1m
  while low < high {
    middle = (low + high) / 2
    if @loss(from, from + 1m * middle) < grams { low = middle + 1 } else { high = middle }
  }

  1m * low
}

fn Forecast.since_midnight(self, at: Moment) -> Int {
  hour = hour_of_day(at)
  @hourly[..hour].sum() + @hourly[hour] * at.seconds().floor_mod(3600) / 3600
}
