import ../dry_point
import ../testing/bench { Bench, Jitter, after_a_soak, dawn_of_test }
import ../testing/checks { about, expect_diary, expect_learned, for_a_day, is_about, is_near }
import ../testing/panel { panel_of }
import ../testing/weights { fall, pot_of, ruled, soaked_to, tomato, tomato_at }

test "a sleeping cat isn't water, and its leaving isn't a lift" {
  var bench = after_a_soak()
  before = bench.pot()
  bench.solid += 4000.0
  bench.wait(10m)
  expect bench.pot().grams_below_full() == before.grams_below_full()
  bench.wait(each(10m, 3h))
  bench.solid -= 4000.0
  bench.wait(2h)
  pot = bench.pot()
  expect pot.lifted_at is none and pot.capacity.most_held == before.capacity.most_held
  expect is_near(pot.capacity.full() else 0, before.capacity.full() else 0, 3)
}

test "a can or a cat that passed for water wasn't, once it's taken off again" {
  (weights, load) = each(
    (tomato_at(3800) + fall(4599, 4576) + fall(3775, 3750), 800),
    (tomato_at(3800) + [7400] + fall(7298, 7264) + fall(3763, 3750), 3500),
    (tomato_at(4000) + fall(4799, 4560) + fall(3759, 3750), 800),
  )
  pot = pot_of(weights)
  expect_diary(pot, List.filled(4, Happening.watered(790, 250)) + [:added(load), :removed(load)])
  expect_learned(pot, 4490, 3700, 790)
  expect for_a_day(pot) is :water(amount) and is_about(amount, 740)
}

test "a drop undoes a watering from what stayed of it up to what was poured, give or take noise" {
  // It settles 387 g heavier, and dries 13 g meanwhile.
  (drop, is_undone) = each((376, false), (377, true), (410, true), (411, false))
  pot = pot_of(tomato() + fall(4099, 4080) + fall(4079 - drop, 4070 - drop))
  expect pot.capacity.full() == if is_undone { 4491 } else { 4491 - drop }
}

test "a load has to be taken off within 24 hours" {
  (readings, full) = each((288, 4491), (289, 3991))
  weights = fall(4499, 4500 - readings) + fall(3999 - readings, 3990 - readings)
  expect pot_of(tomato_at(4000) + weights).capacity.full() == full
}

test "only the latest rise is undone, and only by the first drop after it" {
  (rest, entries): (List<Int>, List<Happening>) = each(
    (fall(4275, 4250) + fall(3849, 3840), [:watered(90, 0), :removed(400)]),
    (fall(6175, 6150) + fall(5749, 5740), [:added(2000), :removed(400)]),
    (fall(4075, 4050) + fall(3649, 3640), [:removed(100), :removed(400)]),
    (
      fall(4575, 4550) + fall(4149, 4140) + fall(3739, 3730),
      [:added(400), :removed(400), :removed(400)],
    ),
  )
  pot = pot_of(tomato_at(3800) + fall(4199, 4176) + rest)
  expect_diary(pot, [Happening.watered(390, 0)] + entries, skipping: 4)
}

test "a can is undone after a heft or a lift, and however it's taken off" {
  leaving: List<Int> = each([3000, 4574], [0, 4574], [4200], [4800], [0])
  pot = pot_of(tomato_at(3800) + fall(4599, 4576) + leaving + fall(3773, 3750))
  expect pot.capacity.full() == 4491 and pot.grams_below_full() == 741
}

test "a picking just before a load is still a picking once that's taken off" {
  pot = pot_of(tomato() + [3400] + soaked_to(4200) + fall(4199, 4170) + fall(3364, 3360))
  expect_diary(pot, [:removed(300), :added(800), :removed(800)], skipping: 3)
  expect_learned(pot, 4190, 3400, 790)
}

test "a gain that the gardener says was water isn't undone by a drop of its size" {
  pot = ruled(tomato_at(3800), fall(4599, 4576) + fall(3775, 3750), true)
  expect_diary(pot, [:watered(790, 0), :removed(800)], skipping: 4)
  expect pot.capacity.full() is some(full) and is_about(full, 3790)
}

test "a drop that's smaller than the watering, or over a day after it, is a picking" {
  (weights, kept, picked) = each(
    (tomato_at(3700) + fall(4100, 4065) + fall(3764, 3700), 390, 300),
    (tomato_at(4100) + fall(4799, 4500) + fall(3799, 3750), 690, 700),
  )
  pot = pot_of(weights)
  expect_diary(pot, [:watered(kept, 0), :removed(picked)], skipping: 4)
  expect pot.capacity.full() is some(full)
    and is_about(full, if picked == 300 { 4190 } else { 4090 })
}

test "a load that's put on just before dusk is undone, though the drying slowed as it settled" {
  var bench = after_a_soak()
  bench.wait(17h)
  full = bench.pot().capacity.full()
  bench.solid += 100.0
  bench.wait(2h)
  bench.solid -= 100.0
  bench.wait(10m)
  expect bench.pot().capacity.full() == full
}

test "a load on a pot's first day is undone, though noise made its drying look slow" {
  var bench = Bench { now: dawn_of_test + 5h, jitter: 2, solid: 2000.0 }
  bench.wait(4h)
  bench.show(5m, grams: bench.pot().last.grams + 300)
  bench.solid += 100.0
  bench.wait(16h)
  bench.solid -= 100.0
  bench.wait(10m)
  expect bench.pot().capacity.full() is none
}

type Past = never_watered | sipped | soaked
type Load = Int where 100 <= it <= 4000
type HourOfDay = Int where 0 <= it <= 23
type HoursOn = Int where 2 <= it <= 23

test "whatever stands on a pot for under a day, all is as if it had never come" (
  past: Past,
  jitter: Jitter,
  load: Load,
  lands_hard: Bool,
  hour: HourOfDay,
  stays: HoursOn,
) {
  var bench = Bench { now: dawn_of_test + 1h * hour, jitter, solid: 2000.0 }
  if past is not :never_watered {
    bench.wait(26h)
    bench.water = if past is :soaked { 1100.0 } else { 750.0 }
  }

  bench.wait(4h)
  (before, came_at) = (bench.pot(), bench.now)
  if lands_hard { bench.show(5m, grams: before.last.grams + load + 200) }
  bench.solid += F64(load)
  bench.wait(1h * stays)
  passed_for_water = bench.pot().events.last()?.happening is some(:watered(_, _))
  bench.solid -= F64(load)

  // A drop of over a quarter may be a lift off a heavy saucer, until what's left is seen to dry.
  bench.wait(if 4 * load > 3 * before.last.grams { 4h } else { 10m })

  pot = bench.pot()
  expect pot.capacity.most_held == before.capacity.most_held
  expect pot.capacity.usual_depth() == before.capacity.usual_depth()
  expect pot.capacity.has_overflowed == before.capacity.has_overflowed

  // One that's too heavy for water is weighed as it comes and as it goes. The first of those takes
  // an hour, whose drying is an estimate.
  within_grams = if passed_for_water { 0 } else { about + 30 }
  expect is_near(pot.capacity.full() else 0, before.capacity.full() else 0, within_grams)
  if dry_point.gained_since(pot.drift_log, came_at) is some(gained) {
    expect is_near(gained, 0, within_grams)
  }

  [:added(put_on), :removed(taken_off)] =
    pot.events[before.events.size..].map(event => event.happening) else panic("it came and went")
  expect is_near(put_on, load, about + within_grams) and is_about(taken_off, load)
}

test "a can that stood on a pot doesn't keep it off the list, unless it's said to be water" {
  var panel = panel_of(tomato() + soaked_to(4500) + fall(4499, 3800))
  panel.follow(fall(4599, 4576) + fall(3775, 3750))
  screen = panel.press("")
  expect screen.contains("Full 4,491 g · Dry 3,700 g (usual) · Holds 791 ml")
  expect screen.contains("800 g put on") and screen.contains("800 g taken off")
  expect panel.press("r24h\r").lines()[3..5]
    == ["│ Water now │", "│ Pot 740 ml or it's dry Wed 6 Jan 10:16 │"]

  expect panel.press("wxy").contains("Full 3,787 g") and panel.press("").contains("kept 787 ml")
}
