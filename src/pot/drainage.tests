import ../testing/bench { Bench, Excess, after_a_day, after_a_soak, dawn_of_test }
import ../testing/checks { about, expect_diary, is_near }
import ../testing/weights { fall, pot_of, tomato }

test "a soaking shows the full weight, and what drains isn't use" {
  var bench = after_a_day(each(10s, 5m, 15m), jitter: each(0, 3))
  used = bench.pot().used
  bench.water += each(700.0, 1400.0)
  bench.wait(5h)
  pot = bench.pot()
  expect pot.used - used <= 30  // It really used 30 g.
  expect pot.capacity.full() is some(full) and 1780 <= full <= 1805
  expect 425 <= pot.capacity.most_held <= 450 and pot.capacity.has_overflowed
  expect pot.events.size == 1 and pot.events[0].happening is :watered(_, drained) and drained > 50
}

test "drainage is told from drying in the midday sun, before any rate is known" {
  var bench = Bench { now: dawn_of_test + 8h, water: 300.0 }
  bench.wait(30m)
  bench.water += 900.0
  bench.wait(10h)
  expect bench.pot().phase is :drying(_) and is_near(bench.pot().drying.rate_at(27), 30_000, 1000)
}

test "readings that begin while it's draining don't count that as use" {
  var bench = Bench { water: 1300.0 }
  bench.wait(6h)
  expect bench.pot().used <= 36 and bench.pot().events.is_empty()
}

test "a pot that's soaked at the sink was watered, and what drips afterward isn't use" {
  var bench = after_a_day()
  used = bench.pot().used
  bench.lift(10m)
  bench.water = 950.0
  bench.wait(15m)
  bench.lift(5m)  // The saucer is emptied.
  bench.wait(3h)
  expect bench.pot().used - used <= 18 and is_near(bench.pot().capacity.most_held, 440, 15)
}

test "a slow drip is a watering" {
  var bench = after_a_day(1m)
  for _ in 0..100 {
    bench.water += 3.0
    bench.wait(1m)
  }

  bench.wait(2h)
  expect bench.pot().events.size == 1 and is_near(bench.pot().capacity.most_held, 280, 20)
}

test "drainage isn't use, even if more is picked than was poured" {
  var bench = after_a_soak(1m)
  used = bench.pot().used
  bench.water += 700.0
  bench.wait(10m)
  bench.solid -= 600.0
  bench.wait(3h)
  expect bench.pot().used - used <= 19
}

test "fruit that's picked while the pot drains is drainage, however hard it's tugged" {
  pot = pot_of(tomato() + [4750, 4600, 3300, 4210] + fall(4200, 4100))
  expect_diary(pot, [:watered(490, 550)], skipping: 3)
}

type HoursUnseen = Int where 0 <= it <= 48

test "however long a pot was unseen before a soaking, all that drains is drainage" (
  hours: HoursUnseen,
  was_lifted: Bool,
  excess: Excess,
) {
  var bench = after_a_day()
  bench.lift(1h * hours)
  if not was_lifted { bench.readings.retain(reading => reading.grams > 0) }
  bench.water = 800.0 + F64(excess)
  bench.wait(5m)
  seen_to_drain = (bench.water - 800.0).to_int() else panic("it's a small number")
  bench.wait(4h)

  // The drying that goes on meanwhile is an estimate, which can be 30 g out at dawn or dusk.
  expect bench.pot().events.last()?.happening is some(:watered(_, drained))
    and is_near(drained, seen_to_drain, about + 30)
}
