import ./reading { Grams }
import ./testing/bench { Bench, after_a_day, after_a_soak, dawn_of_test }
import ./testing/checks { below_full, changes, is_near }

test "an empty scale isn't a pot" {
  expect Pot.new(Reading { at: dawn_of_test, grams: each(-300, 0, 20) }) is none
}

test "a soaking shows the full weight, and what drains isn't use" {
  var bench = after_a_day(each(10s, 5m, 15m), jitter: each(0, 3))
  used = bench.pot().used
  bench.water += each(700.0, 1400.0)
  bench.wait(5h)
  pot = bench.pot()
  expect pot.used - used <= 30  // It really used 30 g.
  expect pot.capacity.full() is some(full) and 1780 <= full <= 1805
  expect 425 <= pot.capacity.most_held <= 450 and pot.capacity.has_overflowed
  expect pot.events.size == 1 and pot.events[0].happening is :watered(_, drained) and drained > 50
}

test "drainage is told from drying in the midday sun, before any rate is known" {
  var bench = Bench { now: dawn_of_test + 8h, water: 300.0 }
  bench.wait(30m)
  bench.water += 900.0
  bench.wait(10h)
  expect bench.pot().phase is :drying(_) and is_near(bench.pot().drying.rate_at(27), 30_000, 1000)
}

test "readings that begin while it's draining don't count that as use" {
  var bench = Bench { water: 1300.0 }
  bench.wait(6h)
  expect bench.pot().used <= 36 and bench.pot().events.is_empty()
}

test "a top-up doesn't drain, and leaves the full weight alone" {
  var bench = after_a_soak()
  full = bench.pot().capacity.full()
  bench.water += 200.0
  bench.wait(2h)
  expect bench.pot().capacity.full() == full
  expect bench.pot().events.last()?.happening is some(:watered(kept, 0)) and is_near(kept, 195, 5)
}

test "water counts as soon as it's poured" {
  var bench = after_a_soak()
  expect is_near(below_full(bench), 425, 15)
  bench.water += 700.0
  bench.wait(5m)
  expect below_full(bench) == 0
}

test "a pot that's soaked at the sink was watered, and what drips afterward isn't use" {
  var bench = after_a_day()
  used = bench.pot().used
  bench.lift(10m)
  bench.water = 950.0
  bench.wait(15m)
  bench.lift(5m)  // The saucer is emptied.
  bench.wait(3h)
  expect bench.pot().used - used <= 18 and is_near(bench.pot().capacity.most_held, 440, 15)
}

test "a slow drip is a watering" {
  var bench = after_a_day(1m)
  for _ in 0..100 {
    bench.water += 3.0
    bench.wait(1m)
  }

  bench.wait(2h)
  expect bench.pot().events.size == 1 and is_near(bench.pot().capacity.most_held, 280, 20)
}

test "drainage isn't use, even if more is picked than was poured" {
  var bench = after_a_soak(1m)
  used = bench.pot().used
  bench.water += 700.0
  bench.wait(10m)
  bench.solid -= 600.0
  bench.wait(3h)
  expect bench.pot().used - used <= 19
}

test "a pot that was propped on the bench's edge isn't watered by being put straight" {
  var bench = after_a_soak()
  before = below_full(bench)
  bench.solid -= 300.0
  bench.wait(30m)
  bench.solid += 300.0
  for _ in 0..24 {
    bench.wait(5m)
    expect is_near(below_full(bench), before + 8, 10)
  }
}

test "a top-up some hours after a picking is water, even if they weigh the same" {
  var bench = after_a_soak(10m)
  bench.wait(9h)
  bench.solid -= 80.0
  bench.wait(3h)
  bench.water += each(80.0, 100.0)
  bench.wait(3h)
  expect changes(bench.pot()) == [-80]
}

test "no readings make it panic" (first: Reading, steps: List<(u32, Grams, Celsius?)>) {
  var pot = Pot.new(first) else return
  for (seconds, grams, celsius) in steps {
    at = pot.heard_at + 1s * Int(seconds)
    if at > pot.heard_at { pot.record(Reading { at, grams, celsius }) }
  }
}
