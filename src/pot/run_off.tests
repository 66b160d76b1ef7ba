import ../testing/bench { Handling, Jitter, RunOff, after_a_day, after_a_soak }
import ../testing/checks { about, expect_diary, expect_learned, for_a_day, is_about }
import ../testing/panel { panel_of }
import ../testing/weights { fall, pot_of, ruled, soaked_to, thrice, tomato }

test "run-off that's tipped out of the saucer isn't held" {
  pot = pot_of(fall(4200, 3700) + thrice(fall(4900, 4865) + fall(4464, 3700)))
  expect_diary(pot, [:watered(790, 400), :watered(790, 400), :watered(790, 400)])
  expect_learned(pot, 4490, 3700, 790)
  expect pot.capacity.has_overflowed and pot.used <= 2900
  expect for_a_day(pot) is :water(amount) and 770 <= amount <= 800
}

test "a drop after a top-up, or after a soaking that drained, is a picking" {
  (weights, watering) = each(
    (fall(4100, 4065) + fall(3764, 3700), Happening.watered(390, 0)),
    (soaked_to(4500) + fall(4499, 4465) + fall(4164, 3800), Happening.watered(790, 250)),
  )
  pot = pot_of(tomato() + weights)
  expect_diary(pot, [watering, :removed(300)], skipping: 3)
  expect_learned(pot, 4190, 3400, 790)
}

test "run-off has to be emptied within 18 hours" {
  expect_diary(pot_of(fall(4200, 3700) + fall(4900, 4685) + fall(4284, 4280)), [:watered(790, 400)])
  late = pot_of(fall(4200, 3700) + fall(4900, 4684) + fall(4283, 4280))
  expect_diary(late, [:watered(1190, 0), :removed(400)])
}

test "only the first drop can be run-off, and a heft or a lift isn't one" {
  watered = fall(4200, 3700) + fall(4900, 4866) + [each(4865, 4000, 0)] + fall(4864, 4860)
  twice = pot_of(watered + fall(4459, 4450) + fall(4349, 4340))
  expect_diary(twice, [:removed(100)], skipping: twice.events.size - 1)
  expect_learned(twice, 4390, 3600, 790)
  expect_learned(pot_of(watered + fall(3559, 3550) + fall(3449, 3440)), 3490, 2300, 1190)
}

test "a drop that takes all that was added, to within the noise, isn't run-off" {
  watered = fall(4200, 3700) + fall(4112, 4090)  // It settles 400 g heavier.
  expect_diary(pot_of(watered + fall(3699, 3690)), [:added(390), :removed(390)])
  expect_diary(pot_of(watered + fall(3700, 3690)), [:watered(11, 389)])
}

test "run-off belongs to the latest watering" {
  pot = pot_of(fall(4200, 3700) + fall(4900, 4750) + fall(4850, 4820) + fall(4419, 4400))
  expect_diary(pot, [:watered(1190, 0), :watered(90, 0), :removed(400)])
}

test "a picking doesn't turn a brick into water" {
  pot = pot_of(tomato() + fall(5700, 5665) + fall(5364, 5300))
  expect_diary(pot, [:added(2000), :removed(300)], skipping: 3)
  expect_learned(pot, 6190, 5400, 790)
}

test "a brick that's put on before the saucer is emptied stays in the full weight" {
  pot = pot_of(tomato() + fall(4800, 4770) + fall(6769, 6740) + fall(6439, 6400))
  expect_diary(pot, [:watered(790, 300), :added(2000)], skipping: 3)
  expect_learned(pot, 6490, 5700, 790)
  expect pot.latest_rise() is some((_, 2000))
}

test "a top-up that weighs the same as the run-off is still water" {
  pot = pot_of(tomato() + fall(4900, 4865) + fall(4464, 4460) + fall(4859, 4830))
  expect_diary(pot, [:watered(790, 400), :watered(390, 0)], skipping: 3)
}

test "the gardener's word decides whether a rise can have run-off" {
  cane = ruled(tomato(), fall(4900, 4865) + fall(4464, 4400), false)
  expect_diary(cane, [:added(1200), :removed(400)], skipping: 3)
  flood = ruled(tomato(), fall(5700, 5665) + fall(5364, 5300), true)
  expect_diary(flood, [:watered(1690, 300)], skipping: 3)
}

type HoursInSaucer = Int where 2 <= it <= 17

test "however a saucer is emptied, the panel learns what the pot really holds" (
  has_drained_before: Bool,
  jitter: Jitter,
  days: [(RunOff, HoursInSaucer, Handling); 3],
) {
  var bench = if has_drained_before { after_a_soak(5m, jitter) } else { after_a_day(5m, jitter) }
  var within_grams = about
  for (run_off, hours, handling) in days {
    // A hand takes an hour to settle, and that hour's drying, of up to 30 g, is only estimated.
    if handling is :leaning_on_it { within_grams = about + 30 }
    next_day = bench.now + 24h
    bench.water = 800.0
    bench.solid += F64(run_off)
    bench.wait(1h * hours)
    bench.take_off(run_off, handling)
    bench.wait(next_day - bench.now)

    pot = bench.pot()
    expect_learned(pot, 1795, 1360, 435, within_grams)
    expect pot.capacity.has_overflowed and F64(pot.used) <= bench.used + 20.0
    expect pot.events.all(event => event.happening is :watered(_, _) | :lifted(_))
  }
}

test "a picking before a watering is noticed once its saucer is emptied" {
  pot = pot_of(tomato() + [3400] + fall(4600, 4565) + fall(4164, 3800))
  expect_diary(pot, [:removed(300), :watered(790, 400)], skipping: 3)
  expect_learned(pot, 4190, 3400, 790)
}

test "a saucer that's emptied just before the next soaking held run-off" {
  pot = pot_of(fall(4200, 3700) + fall(4900, 4700) + [4300] + soaked_to(4500) + fall(4499, 4400))
  expect_diary(pot, [:watered(790, 400), :watered(190, 250)])
  expect is_about(pot.capacity.most_held, 790)
}

test "an emptied saucer shows as drainage" {
  var panel = panel_of(fall(4200, 3700) + thrice(fall(4900, 4865) + fall(4464, 3700)))
  screen = panel.press("")
  expect screen.contains("Full 4,488 g · Dry 3,700 g (usual) · Holds 788 ml")
  expect screen.count("kept 788 ml, 400 drained") == 3 and not screen.contains("taken off")
  expect panel.press("r24h\r").lines()[3..5] == ["│ Water now │", "│ Pot 785 ml dry now │"]
}
