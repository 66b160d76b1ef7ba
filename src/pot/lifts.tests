import ../testing/bench { after_a_day, after_a_soak }
import ../testing/checks { below_full, changes, expect_diary, expect_learned, is_about, is_near }
import ../testing/weights { fall, light_pot, pot_of, soaked_to, tomato }

test "lifting a pot isn't drying, with or without a saucer left behind" {
  var bench = after_a_day()
  used = bench.pot().used
  away = each(5m, 3h, 12h)
  bench.lift(away, saucer: each(-40, 0, 300))
  expect bench.pot().lifted_at is not none
  bench.wait(10m)
  pot = bench.pot()
  expect pot.used == used and pot.lifted_at is none and pot.phase is :drying(_)
  expect pot.events.map(event => event.happening) == [:lifted(away)]
}

test "lifting a pot off a saucer that's over half of its weight isn't drying, or a watering" {
  var bench = after_a_soak()
  bench.water = 1100.0
  bench.wait(6h)
  before = bench.pot()
  bench.lift(12h, saucer: 900)
  expect bench.pot().drying == before.drying
  bench.wait(2h)
  expect is_near(below_full(bench), 396, 10)
  expect bench.pot().capacity.most_held == before.capacity.most_held
}

// The pot and its saucer weigh 1,356 g when it's watered, so this is up to 73% of that.
type SaucerWeight = Int where 0 <= it <= 990
type HoursSince = Int where 0 <= it <= 8
type HoursAway = Int where 1 <= it <= 20

test "whatever saucer stays behind, a lift teaches nothing and hides no thirst" (
  saucer: SaucerWeight,
  since_soak: HoursSince,
  away: HoursAway,
  is_pressed: Bool,
  comes_back_soaked: Bool,
) {
  var bench = after_a_soak(5m, jitter: 2)
  bench.water = 1100.0
  bench.wait(30m + 1h * since_soak)
  if is_pressed { bench.show(5m, grams: bench.pot().last.grams + 100) }
  before = bench.pot()
  bench.lift(1h * away, saucer: saucer)
  expect bench.pot().drying == before.drying and bench.pot().used == before.used

  if comes_back_soaked { bench.water = 1100.0 }
  bench.wait(4h)
  expect (F64(below_full(bench)) - (800.0 - bench.water)).abs() <= 50.0
  expect changes(bench.pot()) == [] and bench.pot().capacity.most_held <= 620
}

test "readings that catch the pot halfway off the scale aren't drying" {
  var bench = after_a_day(10s)
  used = bench.pot().used
  for shown in [1250, 800, 450, 450, 450, 900, 1300] { bench.show(10s, grams: shown) }
  bench.wait(5m)
  expect bench.pot().used == used and changes(bench.pot()) == []
}

test "a pot that dries while it's off the scale comes back drier, though that isn't learned from" {
  var bench = after_a_soak()
  before = bench.pot()
  bench.lift(12h)
  bench.wait(10m)
  expect bench.pot().used == before.used and bench.pot().drying == before.drying
  expect is_near(below_full(bench) - (before.grams_below_full() else 0), 221, 3)
}

test "what dries during a day indoors that began just after a watering isn't taken for a picking" {
  var bench = after_a_soak()
  bench.water += 20.0
  bench.wait(5m)
  bench.lift(24h)
  bench.wait(2h)
  expect changes(bench.pot()) == [] and is_near(below_full(bench), 797, 5)
}

test "a day out in the sun isn't a picking, though a hand pressed on the pot as it was lifted" {
  pressed = tomato() + soaked_to(4500) + fall(4499, 4200) + [4300]
  pot = pot_of(pressed + List.filled(96, 0) + fall(3900, 3880))
  expect_diary(pot, [:lifted(8h)], skipping: 4)
  expect pot.grams_below_full() == 611
}

type Parting = cleanly | pressed | soaked | hefted_and_soaked
type HoursOut = Int where 4 <= it <= 16
type TimesUsual = Int where 1 <= it <= 3

test "however a pot leaves and comes back, what it dried meanwhile is missing water" (
  parting: Parting,
  hours: HoursOut,
  pace: TimesUsual,
  lands_hard: Bool,
) {
  (leaving, left_at): (List<Int>, Int) = match parting {
    :cleanly => ([], 4200)
    :pressed => ([4300], 4200)
    :soaked => (soaked_to(4500), 4500)
    :hefted_and_soaked => ([3900] + soaked_to(4500), 4500)
  }

  back = left_at - 12 * pace * hours
  var weights = tomato() + soaked_to(4500) + fall(4499, 4200) + leaving + List.filled(12 * hours, 0)
  if lands_hard { weights.push(back + 600) }
  pot = pot_of(weights + fall(back, back - 20))
  expect pot.grams_below_full() is some(room) and is_about(room, 4491 - (back - 20))
}

test "lifting a light pot isn't drying" {
  pot = pot_of(
    light_pot()
      + soaked_to(1400)
      + fall(1399, 1100)
      + List.filled(12, each(40, 350, 440))
      + fall(1087, 1000)
  )
  expect_diary(pot, [:watered(790, 250), :lifted(1h)], skipping: 3)
  expect_learned(pot, 1390, 600, 790)
  expect pot.used <= 3200 and pot.drying.rate_at(20) == 12_000
}

test "a light pot is seen to be lifted after a soaking whose run-off was emptied" {
  // With 500 g of run-off it's too heavy to pass for water, until the saucer is emptied.
  run_off = each(300, 500)
  soaked = light_pot() + fall(1400 + run_off, 1365 + run_off) + fall(1364, 1100)
  pot = pot_of(soaked + List.filled(12, each(40, 350, 440)) + fall(1087, 1000))
  expect_diary(pot, [:lifted(1h)], skipping: 4)
  expect pot.drying.rate_at(20) == 12_000
}

test "a cat that passed for a light pot's soaking doesn't leave it lifted" {
  expect pot_of(fall(1000, 600) + [2500] + fall(2200, 2140) + fall(539, 530)).lifted_at is none
}
