import ../testing/bench { after_a_day, after_a_soak }
import ../testing/checks { below_full, changes, expect_diary, is_about, is_near }
import ../testing/weights { fall, pot_of, tomato }

test "picking a tomato is a sudden change, and not drying" {
  var bench = after_a_day(each(10s, 5m), jitter: 2)
  bench.wait(10h)
  used = bench.pot().used
  bench.solid -= 60.0
  bench.wait(20m)
  [picked] = changes(bench.pot()) else panic("there should be one change")
  expect is_near(picked, -60, 5) and bench.pot().used - used <= 15
}

test "a harvest of a third of the weight is a picking, once the pot is seen to go on drying" {
  var bench = after_a_soak()
  bench.wait(10m)  // Within a day of the soaking, a harvest of its size would undo it.
  room = below_full(bench)
  bench.solid -= 450.0
  bench.wait(1h)
  expect changes(bench.pot()) == [] and below_full(bench) == room
  bench.wait(2h)
  [picked] = changes(bench.pot()) else panic("there should be one change")
  expect is_near(picked, -450, 1) and is_near(below_full(bench), room + 18, 1)
}

test "a pot that comes back lighter was pruned" {
  var bench = after_a_day()
  bench.lift(20m)
  bench.solid -= 200.0
  bench.wait(10m)
  expect changes(bench.pot()) == [-200]
}

test "picking doesn't make the pot look thirstier, even with a hand leaning on it" {
  var bench = after_a_soak(10s)
  before = below_full(bench)
  bench.show(10s, grams: bench.pot().last.grams + each(0, 500))
  bench.solid -= 150.0
  for _ in 0..20 {
    bench.wait(10s)
    expect is_near(below_full(bench), before, 2)
  }

  bench.wait(90m)
  expect is_near(below_full(bench), before + 9, 2)
  expect changes(bench.pot()).size == 1 and is_near(changes(bench.pot())[0], -150, 2)
}

test "cherry tomatoes that are picked one at a time aren't drying, on a quick scale" {
  var bench = after_a_soak(10s)
  (room, used) = (below_full(bench), bench.pot().used)
  for _ in 0..25 {
    bench.solid -= 8.0
    bench.wait(10s)
  }

  bench.wait(1h)
  expect is_near(below_full(bench), room + 6, 20) and bench.pot().used - used <= 26
}

type Seconds = Int where 1 <= it <= 60
type Harvest = Int where 100 <= it <= 500
type Minutes = Int where 1 <= it <= 4
type MinutesPast = Int where 0 <= it <= 30

test "however often a scale reports, a few minutes of picking aren't drying" (
  seconds: Seconds,
  harvest: Harvest,
  minutes: Minutes,
  past: MinutesPast,
) {
  var bench = after_a_soak()
  bench.wait(10m)  // Within a day of the soaking, a harvest of its size would undo it.
  bench.interval = 1s * seconds
  bench.wait(1m * past)
  (room, used) = (below_full(bench), bench.pot().used)
  steps = 1m * minutes / bench.interval
  for _ in 0..steps {
    bench.solid -= F64(harvest) / F64(steps)
    bench.wait(bench.interval)
  }

  // The noise is 10 g, so it can hide any step that the scale doesn't show as 11 g. One can then be
  // lost at each end, and another if the five minutes begin anew. So can the 7 g that could have
  // dried in those and the two after.
  tolerance = if harvest < 11 * steps { 37 } else { 22 }

  // It dries 6 g meanwhile.
  bench.wait(1h)
  expect is_near(below_full(bench), room + 6, tolerance) and bench.pot().used - used <= 22
}

test "tugging at the fruit isn't a watering" {
  pot = pot_of(tomato() + [each(2200, 2900, 3200), 3600, 3500] + fall(3400, 3398))
  expect_diary(pot, [:removed(300)], skipping: 3)
}

type Push = Int where -1800 <= it <= 1800

test "handling a pot that ends up as it was teaches nothing" (pushes: [Push; 4]) {
  // A hand doesn't stay pressed on the pot for five minutes, or hold it steady for that long.
  for index in 1..pushes.size {
    (first, second) = (pushes[index - 1], pushes[index])
    if (first > 0 and second > 0) or is_near(first, second, 40) { return }
  }

  pot = pot_of(tomato() + pushes.map(push => 3698 + push) + fall(3695, 3670))
  expect pot.grams_below_full() is some(room) and is_about(room, 820)
}
