import ../testing/bench { after_a_day, after_a_soak }
import ../testing/checks { below_full, changes, is_near }

test "day and night rates are learned, from a quick, slow or noisy scale" {
  pot = after_a_day(each(10s, 5m, 30m), jitter: each(0, 4)).pot()
  expect pot.drying.is_learned() and pot.events.is_empty()
  expect is_near(pot.drying.rate_at(27), 30_000, 1500)
  expect is_near(pot.drying.rate_at(12), 6000, 1500)
}

test "nothing is learned from a long silence" {
  var bench = after_a_day()
  before = bench.pot()
  bench.interval = 12h
  bench.wait(12h)
  expect bench.pot().used == before.used and bench.pot().events.is_empty()
}

test "days spent wilting don't make the plant look frugal" {
  var bench = after_a_soak()
  bench.wait(96h)  // It runs out of water on the first of these days.
  expect is_near(bench.pot().drying.rate_at(27), 30_000, 1500)
}

test "what dries during an outage that began just after a watering isn't taken for a picking" {
  var bench = after_a_soak()
  bench.water += 20.0
  bench.wait(5m)
  bench.interval = 24h
  bench.water -= 288.0  // The bench takes the whole interval for night.
  bench.wait(24h)
  bench.interval = 5m
  bench.wait(2h)
  expect changes(bench.pot()) == [] and is_near(below_full(bench), 797, 5)
}
