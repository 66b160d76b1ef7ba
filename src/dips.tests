import ./testing/bench { Excess, Handling, Jitter, after_a_soak }
import ./testing/checks { about, expect_diary, expect_learned, for_a_day, is_near }
import ./testing/weights { fall, pot_of, ruled, soaked_to, tomato }

test "a picking just before a soaking is still a picking" {
  picking: List<Int> = each([3600, 3500, 3400], [3400])
  pot = pot_of(tomato() + picking + soaked_to(4200) + fall(4199, 3800))
  expect_diary(pot, [:removed(300), :watered(790, 250)], skipping: 3)
  expect_learned(pot, 4190, 3400, 790)
  expect for_a_day(pot) is :lasts
}

test "a heft just before a soaking isn't a picking" {
  pot = pot_of(tomato() + [3400] + soaked_to(4500) + fall(4499, 4100))
  expect_diary(pot, [:watered(790, 250)], skipping: 3)
  expect_learned(pot, 4490, 3700, 790)
}

test "a drop just before a watering that doesn't drain is ignored" {
  pot = pot_of(tomato() + [3400] + fall(3900, 3800))
  expect_diary(pot, [:watered(190, 0)], skipping: 3)
  expect_learned(pot, 4490, 3700, 790)
  expect for_a_day(pot) is :water(_)
}

test "the picking is the lesser of the drop and the shortfall, which has to be half of the drop" {
  // It was full at 4,491 g, and the drop is 300 g. A soaking settles 9 g below where it's soaked
  // to.
  (shortfall, picked) = each((149, 0), (150, 150), (299, 299), (500, 300))
  pot = pot_of(tomato() + [3399] + soaked_to(4500 - shortfall) + fall(4499 - shortfall, 3950))
  expect pot.capacity.full() == 4491 - picked
  expect pot.latest_rise() is some((_, kept)) and kept == 791 - shortfall + picked
}

test "a picking can outweigh the water that's kept, or all that's poured" {
  picked = each(790, 900, 1200)
  full = 4500 - picked
  pot = pot_of(tomato() + [3700 - picked] + soaked_to(full) + fall(full - 1, full - 50))
  expect_diary(pot, [:removed(picked), :watered(790, 250)], skipping: 3)
  expect_learned(pot, 4490 - picked, 3700 - picked, 790)
}

test "a slow pour that passes close to the old weight doesn't hide the picking" {
  pot = pot_of(tomato() + [3600, 3500, 3400, 3550, 3675] + soaked_to(4200) + fall(4199, 4100))
  expect_diary(pot, [:removed(300), :watered(790, 250)], skipping: 3)
}

test "a heft that was over isn't blamed for a soaking that falls short" {
  pot = pot_of(tomato() + [3400, 3698] + soaked_to(4200) + fall(4199, 4100))
  expect_diary(pot, [:watered(490, 250)], skipping: 3)
}

test "a rise that the gardener says wasn't water doesn't settle a drop" {
  pot = ruled(tomato() + [3400], soaked_to(4200) + fall(4199, 4100), false)
  expect_diary(pot, [:added(500)], skipping: 3)
}

test "a heft and a bump, with no water, don't make a dry pot look full" {
  pot = pot_of(tomato() + [2500, 3900] + fall(3697, 3670))
  expect_diary(pot, [], skipping: 3)
  expect for_a_day(pot) is :water(_)
}

test "a day's drying off the scale doesn't turn a heft before a soaking into a picking" {
  pot = pot_of(tomato() + [3400] + soaked_to(4500) + List.filled(288, 0) + fall(4212, 4190))
  expect pot.capacity.full() == 4491 and pot.grams_below_full() == 301
}

// The largest of these outweigh the water that follows them.
type Fruit = Int where 80 <= it <= 650
type Splashes = Int where 1 <= it <= 3

test "however a pot is picked or hefted before a soaking, the panel learns its real full weight" (
  is_scale_quick: Bool,
  jitter: Jitter,
  is_hefted: Bool,
  picking: (Fruit, Handling)?,
  excess: Excess,
  splashes: Splashes,
) {
  var bench = after_a_soak(if is_scale_quick { 1m } else { 5m }, jitter)
  weight = bench.pot().last.grams
  if is_hefted { bench.show(bench.interval, grams: weight - 670) }
  if picking is some((fruit, handling)) { bench.take_off(fruit, handling) }

  splash = (800.0 + F64(excess) - bench.water) / F64(splashes)
  for _ in 0..splashes {
    bench.water += splash
    bench.wait(bench.interval)

    // A scale that shows the old weight again can't tell the picking from a heft that's over.
    if picking is not none and is_near(bench.pot().last.grams, weight, 30) { return }
  }

  bench.wait(4h)
  full = bench.pot().capacity.full() else panic("it was soaked")
  expect (F64(full) - (bench.solid + 800.0)).abs() <= F64(about)
}
