import ./testing/bench { Bench, after_a_day, after_a_soak }
import ./testing/checks { is_near }

fn verdict(bench: Bench, depth: Int?, away: Duration, warmer: Int = 0) -> Verdict {
  judge(bench.pot(), depth, Trip { now: bench.now, back: bench.now + away, warmer })
}

test "the longer the trip, the more a pot needs" {
  bench = after_a_soak()  // It's about 425 g below full, and uses 432 g a day.
  expect verdict(bench, 600, 6h) is :lasts
  expect verdict(bench, 600, 24h) is :water(amount) and is_near(amount, 425, 10)
  expect verdict(bench, 600, 24h, warmer: 10) is :cannot_last(_)
  expect verdict(bench, 600, 48h) is :cannot_last(_)
  expect verdict(bench, 600, 24h * 365 * 7000) is :cannot_last(_)
}

test "a pot that will reach its dry point just as the gardener returns is listed" {
  bench = after_a_soak()
  below_full = bench.pot().grams_below_full() else panic("it was watered")
  expect verdict(bench, below_full, 0s) is :water(_)
  expect verdict(bench, below_full + 1, 0s) is :lasts
}

test "with no dry point chosen, it's where the pot was watered before" {
  bench = after_a_soak()
  expect gauge(bench.pot(), none, bench.now) is some(level) and is_near(level.depth, 435, 10)
}

test "a pot that's drier than ever is offered only what it has been seen to hold" {
  var bench = after_a_soak()
  bench.wait(18h)
  expect bench.pot().grams_below_full() is some(room) and room > 750
  expect verdict(bench, 600, 0s) is :water(amount) and is_near(amount, 430, 10)
}

test "a full pot that won't last is listed, with nothing to give it" {
  var bench = after_a_soak()
  bench.water += 700.0
  bench.wait(5m)
  expect verdict(bench, 600, 72h) == :cannot_last(0)
}

test "a pot that can't be judged isn't called safe" {
  expect verdict(after_a_day(), 600, 1h) == :check(:never_watered)

  var young = Bench { water: 300.0 }
  young.wait(10m)
  young.water += 700.0
  young.wait(4h)
  expect verdict(young, none, 1h) == :check(:learning)

  var lifted = after_a_soak()
  lifted.lift(10m)
  expect verdict(lifted, 600, 1h) == :check(:off_scale)
}

test "the countdown goes on while a scale is silent" {
  var bench = after_a_soak()
  bench.now += 7h
  expect verdict(bench, 600, 0s) == :check(:silent)
  bench.now += 7h
  expect verdict(bench, 600, 0s) is :water(_)
}

type Chore = soak | top_up | pick | carry_off | leave_alone
type Hours = Int where 3 <= it <= 14
type RoughJitter = Int where 0 <= it <= 4

test "after any chores, the advice matches what really happens" (
  chores: [(Chore, Hours); 6],
  jitter: RoughJitter,
  away: Hours,
) {
  var bench = after_a_soak(10m, jitter)

  // A picking that's about the size of the watering just before it may be taken to undo that.
  var matched_until = Moment.epoch(), too_thirsty = 0.0
  for (chore, hours) in chores {
    (water, solid) = (bench.water, bench.solid)
    match chore {
      // A plant that runs out of water stops using it, which would muddle the truth.
      _ if bench.water < 420.0 => bench.water = 1100.0
      :soak => bench.water = 1100.0
      :top_up => bench.water += 100.0
      :pick => bench.solid -= 80.0
      :carry_off => bench.lift(40m, saucer: 200)
      :leave_alone => {}
    }

    // A watering that leaves less than this can be lost in the noise, and isn't the latest then.
    kept = min(bench.water, 800.0) - water
    if kept > 20.0 {
      matched_until = bench.now + if kept <= 140.0 { 24h } else { 0s }
    } else if bench.solid < solid and bench.now <= matched_until {
      too_thirsty += 80.0
      matched_until = Moment.epoch()
    }

    bench.wait(1h * hours)
  }

  pot = bench.pot()
  expect F64(pot.used) <= bench.used + 40.0 and pot.capacity.most_held <= 800

  // The dry point is 400 g below full, so it's reached when 400 g of water are left.
  given = verdict(bench, 400, 1h * away)
  room = 800.0 - bench.water
  bench.wait(1h * away)
  match given {
    :lasts => expect bench.water > 400.0 - 60.0
    :water(amount) | :cannot_last(amount) =>
      expect bench.water < 400.0 + 60.0 + too_thirsty and F64(amount) <= room + 30.0 + too_thirsty
    :check(_) => panic("it has seen enough to judge")
  }
}

test "expecting warmer weather doesn't take a pot off the list" {
  // Its first night was hot and muggy, so it used less at 32 °C than it does at 27 °C.
  var bench = after_a_soak()
  for edit reading in bench.readings[..90] { reading.celsius = 32 }
  expect verdict(bench, 800, 24h) is :water(_)
  expect verdict(bench, 800, 24h, warmer: 5) is :water(_)
}

test "a pot that may be off a heavy saucer goes on counting down, and isn't called safe for long" {
  var bench = after_a_soak()
  bench.lift(7h, saucer: 900)
  expect verdict(bench, 600, 0s) == :check(:unsettled)
  bench.lift(7h, saucer: 900)
  expect verdict(bench, 600, 0s) is :water(_)
}
