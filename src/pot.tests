import ./bench { Bench, dawn_of_test, is_near }
import ./reading { Grams }

// It's 02:00, and the panel has watched for a day.
fn after_a_day(interval: Duration = 5m, jitter: Int = 0) -> Bench {
  var bench = Bench { interval, jitter }
  bench.wait(26h)
  bench
}

fn changes(pot: Pot) -> List<Int> {
  pot.events.filter_map(event => if event.happening is :changed(grams) { grams } else { none })
}

test "an empty scale isn't a pot" {
  expect Pot.new(Reading { at: dawn_of_test, grams: each(-300, 0, 20) }) is none
}

test "day and night rates are learned, from a quick, slow or noisy scale" {
  pot = after_a_day(each(10s, 5m, 30m), jitter: each(0, 4)).pot()
  expect pot.drying.is_learned() and pot.events.is_empty()
  expect is_near(pot.drying.rate_at(27), 30_000, 1500)
  expect is_near(pot.drying.rate_at(12), 6000, 1500)
}

test "a scale that counts in steps of 20 g still shows drying" {
  var bench = after_a_day()
  for edit reading in bench.readings { reading.grams = Grams(reading.grams / 20 * 20) }
  expect bench.pot().events.is_empty() and is_near(bench.pot().used, 444, 20)
}

test "lifting a pot isn't drying, with or without a saucer left behind" {
  var bench = after_a_day()
  used = bench.pot().used
  away = each(5m, 3h, 12h)
  bench.lift(away, saucer: each(-40, 0, 300))
  expect bench.pot().lifted_at is not none
  bench.wait(10m)
  pot = bench.pot()
  expect pot.used == used and pot.lifted_at is none and pot.phase is :drying(_)
  expect pot.events.map(event => event.happening) == [:lifted(away)]
}

test "readings that catch the pot halfway off the scale aren't drying" {
  var bench = after_a_day(10s)
  used = bench.pot().used
  for shown in [1250, 800, 450, 450, 450, 900, 1300] { bench.lift(10s, saucer: shown) }
  bench.wait(5m)
  expect bench.pot().used == used and changes(bench.pot()) == []
}

test "picking a tomato is a sudden change, and not drying" {
  var bench = after_a_day(each(10s, 5m), jitter: 2)
  bench.wait(10h)
  used = bench.pot().used
  bench.solid -= 60.0
  bench.wait(20m)
  [picked] = changes(bench.pot()) else panic("there should be one change")
  expect is_near(picked, -60, 5) and bench.pot().used - used <= 15
}

test "a pot that comes back lighter was pruned" {
  var bench = after_a_day()
  bench.lift(20m)
  bench.solid -= 200.0
  bench.wait(10m)
  expect changes(bench.pot()) == [-200]
}

test "one stray reading changes nothing" {
  var bench = after_a_day()
  bench.lift(5m, saucer: each(900, 9000))
  bench.wait(2h)
  expect bench.pot().events.is_empty() and bench.pot().phase is :drying(_)
}

test "nothing is learned from a long silence" {
  var bench = after_a_day()
  before = bench.pot()
  bench.interval = 12h
  bench.wait(12h)
  expect bench.pot().used == before.used and bench.pot().events.is_empty()
}

test "no readings make it panic" (first: Reading, steps: List<(u32, Grams, Celsius?)>) {
  var pot = Pot.new(first) else return
  for (seconds, grams, celsius) in steps {
    at = pot.heard_at + 1s * Int(seconds)
    if at > pot.heard_at { pot.record(Reading { at, grams, celsius }) }
  }
}
