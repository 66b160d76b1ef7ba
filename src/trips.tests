// What a pot learns, and doesn't, while the gardener is away.
import ./pot { Pot }
import ./testing/checks { expect_learned }
import ./testing/panel { Panel, panel_of, three_pots }
import ./testing/weights {
  fall, in_heat_to, moist_tomato, now, pot_of, readings_of, soaked_to, thrice, tomato_at,
}

fn hour(count: Int) -> Moment { Moment.epoch() + 1h * count }

test "a trip lasts until it passes, is called off or is replaced, in whatever order it was saved" {
  entries = [
    EnteredReturn { at: hour(1), back: hour(3) },
    EnteredReturn { at: hour(4), back: hour(99) },
    EnteredReturn { at: hour(6), back: none },
    EnteredReturn { at: hour(7), back: hour(99) },
    EnteredReturn { at: hour(8), back: hour(10) },
  ]
  saved = each(copy entries[..], entries.reversed())
  expect List.filled_by(12, at => at).filter(at => is_during(saved, hour(at)))
    == [1, 2, 4, 5, 7, 8, 9]
}

test "a trip ends when it's called off, or its time has passed" {
  var panel = three_pots()
  expect panel.press("r2d\rr\r").contains("No return time")
  panel.app.choices.back = now - 1h
  expect panel.press("").contains("No return time")
}

// The return time is entered at the last of the `at_home` readings, and is still to come.
fn after_leaving(at_home: [Int], away: [Int]) -> Pot {
  pot_of(at_home + away, trips: [EnteredReturn { at: now - 5m * away.size, back: now + 1h }])
}

test "early waterings during a trip teach all but the usual dry point" {
  (third, full, dry) = each((4500, 4490, 3700), (4560, 4550, 3760))
  early = soaked_to(4500) + fall(4499, 3900)
  away = fall(4199, 3900) + early + early + soaked_to(third) + fall(third - 1, 3900)
  pot = after_leaving(moist_tomato(), away)
  expect_learned(pot, full, dry, 790)

  at_home = pot_of(moist_tomato() + away)
  expect_learned(at_home, full, 3900, 790)
  expect pot.events == at_home.events and pot.drying == at_home.drying and pot.used == at_home.used
}

test "a pot's first watering sets its dry point, even during a trip" {
  soaking = soaked_to(1500) + fall(1499, 1400)
  expect_learned(after_leaving(fall(1500, 1200), each(soaking, thrice(soaking))), 1490, 1200, 290)
}

test "a watering is part of a trip by its time in the diary, however late it's judged" {
  // It may only be seen to have drained when its saucer is emptied, three hours on.
  watering = each(soaked_to(4500) + fall(4499, 4400), fall(4900, 4865) + fall(4464, 4400))
  weights = fall(4200, 3700) + soaked_to(4500) + fall(4499, 3900) + watering
  poured_at = now - 5m * (watering.size - 1)
  (from, until, dry) = each((0s, 1s, 3700), (1s, 99h, 3900), (-1h, 0s, 3900))
  pot = pot_of(weights, trips: [EnteredReturn { at: poured_at + from, back: poured_at + until }])
  expect_learned(pot, 4490, dry, 790)
}

type EarlyWeight = Int where 3750 <= it <= 4200
type HelpersWay = soaking | top_up | into_saucer

test "however early and in whatever way a helper waters, the usual dry point stays" (
  waterings: [(EarlyWeight, HelpersWay); 5],
) {
  var away = List<Int>(), grams = 4199
  for (before, way) in waterings {
    away += fall(grams, min(before, grams)) + match way {
      :soaking => soaked_to(4500) + fall(4499, 4300)
      :top_up => fall(4400, 4300)
      :into_saucer => fall(4900, 4865) + fall(4464, 4300)
    }

    grams = 4299
  }

  expect_learned(after_leaving(moist_tomato(), away), 4490, 3700, 790, within_grams: 5)
}

type Depth = Int where 50 <= it <= 800
type Pace = Int where 2 <= it <= 3
type Percent = Int where 0 <= it <= 100

// After each soaking it dries that deep, by that many grams a reading.
fn watered_at(rounds: [(Depth, Pace)]) -> List<Int> {
  fall(4500, 4200) + rounds.flat_map(((depth, pace)) => {
    soaked_to(4500) + List.filled_by(depth / pace, step => 4500 - pace * (step + 1))
  })
}

test "whatever drying teaches the rates with no trip saved teaches them with one" (
  rounds: [(Depth, Pace); 8],
  leaves: Percent,
  returns: Percent,
) {
  readings = readings_of(watered_at(rounds))
  (first, length) = (readings[0], now - readings[0].at)
  trip = EnteredReturn { at: first.at + length * leaves / 200, back: now - length * returns / 200 }
  var at_home = Pot.new(first) else panic("it starts on the scale")
  var away = Pot.new(first, trips: [trip]) else panic("it starts on the scale")
  for reading in readings[1..] {
    (known_at_home, known_away) = (at_home.drying, away.drying)
    at_home.record(reading)
    away.record(reading)

    // A trip may teach more, and better rates can end a drainage sooner. From then on, the two pots
    // don't agree on what was drying.
    if known_at_home != known_away and at_home.phase != away.phase { return }
    expect at_home.drying == known_at_home or away.drying != known_away
  }
}

test "a trip's early waterings don't stop a pot from learning down to its usual dry point" {
  early = thrice(soaked_to(4500) + fall(4499, 4440))
  pot = after_leaving(tomato_at(3700), early + early + in_heat_to(3702))
  expect pot.drying.rate_at(20) >= 18_000
  expect pot_of(tomato_at(3700) + early + early + in_heat_to(3702)).drying.rate_at(20) < 14_000
}

test "a pot whose trip taught it more, so that it saw one more watering, is no slower for that" {
  weights = watered_at([(50, 2), (312, 2), (50, 2), (312, 2), (50, 2), (312, 2), (50, 2), (387, 3)])
  (at_home, away) = (pot_of(weights), after_leaving(weights[..1], weights[1..]))
  expect away.events.size == at_home.events.size + 1
  expect away.drying.rate_at(20) > at_home.drying.rate_at(20)
}

fn watered_early() -> List<Int> { thrice(soaked_to(4500) + fall(4499, 3900)) }

test "the usual dry point survives a trip, a restart and the next trip" {
  var panel = panel_of(moist_tomato())
  _ = panel.press("r8d\rw")
  panel.follow(fall(4199, 3900) + watered_early())
  expect panel.press("").contains("Dry 3,700 g (usual)")
  panel.restart()
  expect panel.press("").contains("Dry 3,700 g (usual)")

  panel.now += 24h
  expect panel.press("").contains("No return time")
  _ = panel.press("r3d\r")
  panel.restart()
  expect panel.press("").contains("Dry 3,700 g (usual)")
}

test "nine days of a trip teach how fast a pot dries, though not its usual dry point" {
  away = List.filled(10, in_heat_to(3702)).join([]) + in_heat_to(4302)
  var panel = panel_of(fall(4500, 4440) + soaked_to(4500) + fall(4499, 3700) + away)
  panel.app.choices.apply(:back(EnteredReturn {
    at: now - 5m * (away.size - 1 + 100),
    back: now - 1m,
  }))

  panel.restart()
  expect panel.press("").contains("Dry 4,440 g (usual)")
  expect panel.press("d3700\r").contains("Dries g/h: 35 at")
  expect panel.press("").contains(" 17h ")
  expect panel.press("r1d\r").lines()[3] == "│ Water now, and find a helper or some shade │"
}

test "waterings before a trip is entered, or after it's called off, still set the dry point" {
  (at_first, before, after) = each(("", "", ""), ("r8d\rw", "r\r", ""), ("", "", "r8d\rw"))
  var panel = panel_of(moist_tomato())
  _ = panel.press(at_first)
  panel.follow(fall(4199, 3900))
  _ = panel.press(before)
  panel.follow(watered_early())
  _ = panel.press(after)
  if each(false, true) { panel.restart() }
  expect panel.press("").contains("Dry 3,900 g (usual)")
}

test "a trip that's called off stays off, even if the clock was put back meanwhile" {
  var panel = panel_of(moist_tomato())
  panel.now += 1h
  _ = panel.press("r8d\rw")
  panel.now -= 1h
  _ = panel.press("r\r")
  panel.follow(fall(4199, 3900) + watered_early())
  expect panel.press("").contains("Dry 3,900 g (usual)")
}

test "starting with a clock that hasn't been set doesn't change when the trips were" {
  var panel = panel_of(moist_tomato())
  _ = panel.press("r8d\r")
  panel.app.resume_trip(Moment.epoch())
  expect panel.app.choices.trips == [EnteredReturn { at: now, back: now + 8 * 24h }]
}

test "a pot that's new during a trip gets its dry point from its first watering alone" {
  var panel = Panel("")
  _ = panel.press("r8d\r")
  panel.follow(fall(1500, 1200) + thrice(soaked_to(1500) + fall(1499, 1400)))
  expect panel.press("w").contains("Dry 1,200 g (usual)")
}

test "a watering on a scale whose clock is fast is judged as it will be after a restart" {
  var panel = panel_of(
    fall(4200, 3700) + soaked_to(4500) + fall(4499, 3900) + soaked_to(4500) + fall(4499, 4480)
  )
  panel.now -= 2h
  expect panel.press("").contains("Dry 3,900 g (usual)")
  _ = panel.press("r8d\r")
  expect panel.press("w").contains("Dry 3,700 g (usual)")
}
