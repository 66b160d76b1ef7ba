import ../advice { Doubt, doubt, gauge }
import ../reading { Grams }
import ../testing/bench { Jitter, after_a_soak, dawn_of_test }
import ../testing/panel { Panel, panel_of }
import ../testing/readings { pot_from }
import ../testing/weights { fall, moist_tomato, now, pot_of, soaked_to, tomato }

// The moist tomato's scale repeats its last weight this many times.
fn frozen(repeats: Size) -> List<Int> { moist_tomato() + List.filled(repeats, 4200) }

test "a scale is stuck after over six hours, until its weight changes or it goes silent" {
  expect doubt(pot_of(frozen(72)), now) is none
  expect doubt(pot_of(frozen(73)), now + each(0s, 6h)) == :stuck
  expect doubt(pot_of(frozen(73)), now + 6h + 1s) == :silent
  expect doubt(pot_of(frozen(73) + [each(4199, 4201)]), now) is none
}

test "a slow plant's scale is only stuck once it should have lost three times the noise" {
  // It loses 3 g an hour, and the noise is 10 g.
  slowly = (fall(4200, 4100) + soaked_to(4500) + fall(4499, 4300)).flat_map(
    grams => List.filled(if grams <= 4500 { 4 } else { 1 }, grams)
  )
  expect doubt(pot_of(slowly + List.filled(9 * 12, 4299)), now) is none
  expect doubt(pot_of(slowly + List.filled(11 * 12, 4299)), now) == :stuck
}

test "a scale isn't stuck on a night that's too cold for its plant to drink" {
  var readings = List<Reading>(), grams = 4000
  for step in 0..5 * 288 {
    is_day = step % 288 < 144
    if is_day { grams -= 2 }
    if step % 288 == 40 { grams += 288 }
    celsius = Celsius(if is_day { 27 } else { 5 })
    readings.push(Reading { at: dawn_of_test + 5m * step, grams: Grams(grams), celsius })
  }

  pot = pot_from(readings)
  expect doubt(pot, pot.heard_at) is none
}

test "a scale that reports every second is seen to be stuck" {
  var bench = after_a_soak()
  last = bench.readings[bench.readings.size - 1]
  for second in 1..=7 * 3600 {
    bench.readings.push(Reading { ..last, at: last.at + 1s * second })
  }

  expect doubt(bench.pot(), last.at + 7h) == :stuck
}

test "a scale that sticks as a soaking settles is stuck six hours from its first such reading" {
  pot = pot_of(tomato() + soaked_to(4500) + List.filled(73, 4500))
  expect doubt(pot, now) == :stuck and pot.capacity.full() == 4500
  expect gauge(pot, none, now)?.below_full == 73 and pot.drying.rate_at(20) == 12_000
}

test "a stuck scale's temperature doesn't stand in once it's freed" {
  var pot = pot_of(frozen(73))
  pot.record(Reading { at: now + 5m, grams: 4126 })
  expect pot.last.celsius is none
}

test "stuck hours don't make up a pot's first day" {
  pot = pot_of(fall(4200, 4100) + soaked_to(4500) + fall(4499, 4400) + List.filled(288, 4400))
  expect doubt(pot, now) == :stuck and not pot.drying.is_learned()
}

test "a pot isn't stuck if it's lifted, unsettled or never watered, or its scale wobbles" {
  (weights, expected): (List<Int>, Doubt?) = each(
    (frozen(0) + List.filled(144, 300), some(Doubt.off_scale)),
    (frozen(0) + List.filled(144, 2500), some(Doubt.unsettled)),
    (fall(4200, 3700) + List.filled(144, 3700), some(Doubt.never_watered)),
    (frozen(0) + List.filled_by(144, index => 4200 + index / 60 % 2), none),
    (frozen(60) + [0] + List.filled(60, 4200), none),
  )
  expect doubt(pot_of(weights), now) == expected
}

fn expect_usual_figures(screen: Str) {
  expect screen.contains("Full 4,491 g · Dry 3,700 g (usual) · Holds 791 ml")
  expect screen.contains("Dries g/h: 12 at 20-24°")
}

test "a scale that has shown one weight for five hours is still believed" {
  var panel = panel_of(frozen(60))
  expect panel.press("r24h\r").lines()[3] == "│ No need to water │"
}

test "a pot whose scale is stuck isn't called safe, and its countdown goes on" {
  (repeats, heading, line) = each(
    (84, "│ Check by hand │", "│ Pot scale seems stuck │"),
    (864, "│ Water now │", "│ Pot 790 ml scale seems stuck │"),
  )
  var panel = panel_of(frozen(repeats))
  expect panel.press("r24h\r").lines()[3..5] == [heading, line]
  expect panel.press("w").contains("│Pot stuck ")
  expect_usual_figures(panel.press(""))
}

test "what a pot lost while its scale was stuck is missing water" {
  var panel = panel_of(frozen(360) + fall(3839, 3800))
  screen = panel.press("")
  expect not screen.contains("taken off") and screen.contains("Used 3,1")
  expect_usual_figures(screen)
  expect panel.press("r24h\r").lines()[3..5]
    == ["│ Water now │", "│ Pot 690 ml or it's dry Wed 6 Jan 10:16 │"]
}

// A scale that counts in steps of 10 g shows each of them for ten hours.
fn creep(from: Int, to: Int) -> List<Int> {
  List.filled_by(((from - to) / 10 + 1) * 120, index => from - index / 120 * 10)
}

test "a slow plant on a coarse scale isn't stuck" {
  var panel = panel_of(creep(4200, 4150) + [4750, 4600, 4530] + creep(4500, 4400))
  screen = panel.press("")
  expect screen.contains("Dries g/h: 0.9 at") and not screen.contains("stuck")
  expect panel.press("r24h\r").lines()[3] == "│ No need to water │"
}

type MinutesSince = Int where 180 <= it <= 1620
type HoursStuck = Int where 7 <= it <= 72
type Sequel = still_stuck | freed | lifted | soaked

test "whenever a scale sticks, and whatever follows, the panel shows what it would for a silence" (
  jitter: Jitter,
  since_soak: MinutesSince,
  hours: HoursStuck,
  is_thermometer_stuck: Bool,
  sequel: Sequel,
) {
  var bench = after_a_soak(5m, jitter)
  bench.water = 1100.0
  bench.wait(1m * since_soak)
  (start, first) = (bench.readings.size, bench.readings[bench.readings.size - 1])
  bench.wait(1h * hours)
  end = bench.readings.size
  if sequel is :lifted { bench.lift(10m) }
  if sequel is :soaked { bench.water = 1100.0 }
  if sequel is not :still_stuck { bench.wait(3h) }

  // A true reading that happens to match would be one of the stuck ones.
  if [start - 2, end].any(index => bench.readings.get(index)?.grams == some(first.grams)) { return }

  for edit reading in bench.readings[start..end] {
    celsius = if is_thermometer_stuck { first.celsius } else { reading.celsius }
    reading = Reading { at: reading.at, grams: first.grams, celsius }
  }

  var stuck = Panel(bench.lines("Pot"), bench.now)
  bench.readings.remove_range(start, end)
  var silent = Panel(bench.lines("Pot"), bench.now)
  for keys in ["", "r6h\r"] {
    expect stuck.press(keys)
      == silent.press(keys).replace("is silent", "seems stuck").replace("silent", "stuck")
  }
}
