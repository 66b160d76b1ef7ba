// It loses 6 g an hour at 12 °C, and 30 g an hour at 27 °C.
fn tomato() -> Drying {
  var drying = Drying.new()
  drying.observe(72, 12h, 12)
  drying.observe(360, 12h, 27)
  drying
}

test "bands are five degrees wide, and open at both ends" {
  expect [-40, 9, 10, 14, 15, 34, 35, 70].map(degrees => Int(band_of(degrees)))
    == [0, 0, 1, 1, 2, 5, 6, 6]
}

test "each temperature has its own rate" {
  expect tomato().rate_at(10) == 6000 and tomato().rate_at(29) == 30_000
  expect tomato().rate_at(12, warmer: 15) == 30_000
}

test "heat that hasn't been seen is thirstier, and cold is no less so" {
  expect tomato().rate_at(32) == 40_000 and tomato().rate_at(17) == 8000
  expect tomato().rate_at(2) == 6000
}

test "with no thermometer, the average is used" {
  expect tomato().rate_at(none) == 18_000
  expect tomato().rate_at(none, warmer: 5) == 24_000
  expect tomato().rate_at(none, warmer: -5) == 18_000
}

test "it takes a day to learn, and two hours to learn a temperature" {
  var drying = Drying.new()
  drying.observe(220, 22h, 12)
  drying.observe(90, 1h, 30)
  expect not drying.is_learned() and drying.seen_rate(band_of(30)) is none
  drying.observe(90, 1h, 30)
  expect drying.is_learned() and drying.seen_rate(band_of(30)) == 90_000
}

test "the rate follows a plant that has grown" {
  var drying = Drying.new()
  for _ in 0..2000 { drying.observe(10, 1h, 20) }
  for _ in 0..240 { drying.observe(30, 1h, 20) }
  expect 29_000 <= drying.rate_at(20) <= 30_000
}

test "dew doesn't make a rate negative" {
  var drying = Drying.new()
  drying.observe(-5, 3h, 8)
  expect drying.rate_at(8) == 0
}

test "the rates follow a plant that has grown, though each temperature only comes now and then" {
  var drying = Drying.new()
  for hour in 0..24 * 60 { drying.observe(10, 1h, 12 + hour % 24) }
  for hour in 0..24 * 10 { drying.observe(30, 1h, 12 + hour % 24) }
  expect 29_000 <= drying.rate_at(each(12, 22, 32)) <= 30_000
}

type GramsAnHour = Int where 1 <= it <= 100
type Degrees = Int where 5 <= it <= 39

test "whatever a plant used weeks ago, no forecast is much slower than what it uses now" (
  was: GramsAnHour,
  is_now: GramsAnHour,
  old_days: [Degrees; 24],
  new_days: [Degrees; 24],
  next: Degrees,
) {
  var drying = Drying.new()
  for hour in 0..24 * 60 { drying.observe(was, 1h, old_days[hour % 24]) }
  for hour in 0..24 * 21 { drying.observe(is_now, 1h, new_days[hour % 24]) }
  expect drying.rate_at(next) >= 900 * is_now

  // Nor is a temperature that it has spent long at lately held to its old thirst.
  if new_days.count(degrees => band_of(degrees) == band_of(next)) >= 4 {
    expect drying.rate_at(next) <= 1000 * is_now + 50 * was
  }
}

test "a heat wave is remembered, unless the plant has outgrown it" {
  var drying = Drying.new()
  drying.observe(450, 5h, 32)
  (grams, expected) = each((30, 90_000), (120, 160_000))
  for _ in 0..24 * 30 { drying.observe(grams, 1h, 27) }
  expect drying.rate_at(32) == expected and drying.learned_rate(band_of(32)) == expected
  expect drying.learned_rate(band_of(37)) is none
}
