import ../testing/bench { after_a_day, after_a_soak }
import ../testing/checks {
  below_full, changes, expect_diary, expect_learned, for_a_day, is_about, is_near,
}
import ../testing/panel { Panel, panel_of }
import ../testing/weights { fall, light_pot, pot_of, ruled, soaked_to, thrice, tomato }

test "a top-up doesn't drain, and leaves the full weight alone" {
  var bench = after_a_soak()
  full = bench.pot().capacity.full()
  bench.water += 200.0
  bench.wait(2h)
  expect bench.pot().capacity.full() == full
  expect bench.pot().events.last()?.happening is some(:watered(kept, 0)) and is_near(kept, 195, 5)
}

test "a pot that was propped on the bench's edge isn't watered by being put straight" {
  var bench = after_a_soak()
  before = below_full(bench)
  bench.solid -= 300.0
  bench.wait(30m)
  bench.solid += 300.0
  for _ in 0..24 {
    bench.wait(5m)
    expect is_near(below_full(bench), before + 8, 10)
  }
}

test "a top-up some hours after a picking is water, even if they weigh the same" {
  var bench = after_a_soak(10m)
  bench.wait(9h)
  bench.solid -= 80.0
  bench.wait(3h)
  bench.water += each(80.0, 100.0)
  bench.wait(3h)
  expect changes(bench.pot()) == [-80]
}

test "top-ups that look as if they drained don't lower the usual dry point" {
  // The can rests on the rim for a reading, or the water runs straight past dry compost.
  pot = pot_of(tomato() + thrice([4200] + fall(4100, 3700)))
  expect_learned(pot, 4090, 3700, 790)
  expect for_a_day(pot) is :water(_)
}

test "a light pot is seen to be watered" {
  pot = pot_of(light_pot())
  expect_diary(pot, [:watered(790, 250), :watered(790, 250), :watered(790, 250)])
  expect_learned(pot, 1390, 600, 790)
  expect for_a_day(pot) is :water(amount) and 770 <= amount <= 800
}

test "a light pot that comes back soaked from a day off its scale is seen to drain" {
  pot = pot_of(fall(1000, 600) + List.filled(288, 0) + soaked_to(1400) + fall(1399, 1380))
  expect_diary(pot, [:lifted(24h), :watered(790, 250)])
}

test "a brick on a light pot isn't water, and taking it off isn't run-off" {
  pot = pot_of(fall(1000, 600) + fall(2600, 2564) + fall(563, 500))
  expect_diary(pot, [:added(2000), :removed(2000)])
  expect for_a_day(pot) == :check(:never_watered)
}

test "the gardener's word outranks the limits for a light pot" {
  expect_diary(ruled(fall(1000, 600), soaked_to(1400) + fall(1399, 1300), false), [:added(800)])

  into_saucer = fall(1800, 1765) + fall(1364, 1300)
  expect_diary(pot_of(fall(1000, 600) + into_saucer), [:added(1200), :removed(400)])
  expect_diary(ruled(fall(1000, 600), into_saucer, true), [:watered(790, 400)])
}

type DryWeight = Int where 200 <= it <= 5000
type PercentOfDry = Int where 150 <= it <= 400
type PercentLeft = Int where 0 <= it <= 49

test "a pot of any build is learned from one soaking, and lifting it isn't drying" (
  dry: DryWeight,
  soaked: PercentOfDry,
  had_a_sip: Bool,
  saucer: PercentLeft,
) {
  full = dry * soaked / 100
  var weights = fall(dry + 300, dry)
  if had_a_sip { weights += fall(dry + 50, dry) }
  weights += soaked_to(full) + fall(full - 1, full - 50)
  pot = pot_of(weights)
  expect is_about(pot.capacity.most_held, full - dry)
  expect pot.capacity.full() is some(learned) and is_about(learned, full)

  lifted = pot_of(weights + List.filled(12, dry * saucer / 100) + fall(full - 63, full - 65))
  expect lifted.used == pot.used and lifted.drying == pot.drying
  expect lifted.capacity.full() == pot.capacity.full()
  expect_diary(lifted, [:lifted(1h)], skipping: pot.events.size)
}

test "a light pot gets a countdown from its first soaking" {
  var panel = panel_of(fall(1000, 600) + soaked_to(1400) + fall(1399, 1000))
  expect panel.press("").contains("Pot 1,000 g █████░░░░░ 50% 1d 9h fine for now")
}

test "a cane that was taken for water can be put right, and back again" {
  var tomato = after_a_day()
  tomato.water += 700.0
  tomato.wait(21h)
  tomato.solid += 200.0
  tomato.wait(3h)
  var panel = Panel(tomato.lines("Tomato"))
  expect panel.press("").contains("1,575 g █████░░░░░ 45%")
  expect panel.press("x").contains("Tomato gained 193 g on Tue 5 Jan 23:05.")
  expect panel.press("n").contains("1,575 g █░░░░░░░░░ 4%") and panel.press("").contains("put on")
  expect panel.press("xy").contains("1,575 g █████░░░░░ 45%")
  expect panel.app.choices.pots["Tomato"].rulings.size == 1
}
