import ./testing/bench { Bench, dawn_of_test }
import ./testing/checks { is_near }

fn learned(warmer: Int = 0) -> Forecast {
  var bench = Bench {}
  bench.wait(26h)
  Forecast.new(bench.pot(), warmer)
}

test "a day costs more than a night" {
  expect is_near(learned().loss(dawn_of_test + 9h, dawn_of_test + 19h), 300, 10)
  expect is_near(learned().loss(dawn_of_test + 21h, dawn_of_test + 31h), 60, 10)
  expect is_near(learned().loss(dawn_of_test, dawn_of_test + 72h), 3 * 432, 30)
}

test "a warmer forecast is thirstier" {
  expect is_near(learned(warmer: 5).loss(dawn_of_test, dawn_of_test + 24h), 576, 30)
}

test "the countdown slows down overnight" {
  expect learned().time_to_lose(dawn_of_test + 9h, 60) is some(by_day) and 110m <= by_day <= 130m
  expect learned().time_to_lose(dawn_of_test + 21h, 45) is some(by_night) and 6h <= by_night <= 8h
}

test "a pot that doesn't dry has no countdown, unless it's dry already" {
  still = Forecast { hourly: [0; 24] }
  expect still.time_to_lose(dawn_of_test, 1) is none and still.time_to_lose(dawn_of_test, 0) == 0s
}

test "it agrees with adding up each minute" (rates: [u8; 24], start: u16, minutes: u16) {
  var forecast = Forecast { hourly: [0; 24] }
  for hour, rate in rates { forecast.hourly[hour] = Int(rate) * 60_000 }
  var grams = 0
  for minute in Int(start)..Int(start) + minutes { grams += rates[minute / 60 % 24] }
  from = Moment.epoch() + 1m * Int(start)
  expect forecast.loss(from, from + 1m * Int(minutes)) == grams

  taken = forecast.time_to_lose(from, grams) else panic("it's within the horizon")
  expect forecast.loss(from, from + taken) == grams
  expect taken == 0s or forecast.loss(from, from + taken - 1m) < grams
}
