import ../testing/bench { after_a_soak }
import ../testing/checks { about, below_full, for_a_day, is_about, is_near }
import ../testing/panel { Panel }
import ../testing/weights { fall, now, pot_of, tomato }

test "water counts as soon as it's poured" {
  var bench = after_a_soak()
  expect is_near(below_full(bench), 425, 15)
  bench.water += 700.0
  bench.wait(5m)
  expect below_full(bench) == 0
}

test "a brick doesn't hide a dry pot while it settles" {
  expect for_a_day(pot_of(tomato() + fall(5700, 5700 - each(0, 5, 11)))) is :water(_)
}

test "a flood that goes as far past full as a brick counts as soon as it's draining" {
  expect pot_of(tomato() + [5700, 5200]).grams_below_full() == 0
}

test "a light pot's soaking counts as soon as it's draining, and a brick never does" {
  sipped = fall(1000, 600) + fall(700, 600)
  expect pot_of(sipped + [1900, 1750]).grams_below_full() == 0
  expect pot_of(sipped + [1900, 1899]).grams_below_full() == pot_of(sipped).grams_below_full()
}

type Gain = Int where 50 <= it <= 2500
type ReadingsSince = Int where 0 <= it <= 30

test "the gardener's word on the latest gain counts at once, however lately it came" (
  gain: Gain,
  since: ReadingsSince,
  is_water: Bool,
) {
  weights = tomato() + fall(3700 + gain, 3700 + gain - since)
  (at, grams) = pot_of(weights).latest_rise() else panic("it has gained weight")
  expect at == now - 5m * since and is_near(grams, gain, about + 15)

  ruled_on = pot_of(weights, [Ruling { at, is_water }])
  room = ruled_on.grams_below_full() else panic("it was watered")
  if is_water {
    expect is_about(room, max(791 - gain + since, 0))
  } else {
    expect 791 <= room <= 792 + since and ruled_on.capacity.most_held == 791
  }
}

test "a cane can be put right as soon as it's in" {
  var tomato = after_a_soak()
  tomato.solid += 200.0
  tomato.wait(10m)
  var panel = Panel(tomato.lines("Tomato"))
  expect panel.press("x").contains("Tomato gained 199 g on Wed 6 Jan 02:05.")
  expect panel.press("n").contains("1,574 g █░░░░░░░░░ 4%")
  expect panel.press("").contains("kept 441 ml")
}
