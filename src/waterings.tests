// Everyday waterings that a scale can't always settle: into a saucer, just after a picking, and of
// a light pot.
import ./advice { Trip, Verdict, judge }
import ./pot { Happening, Pot, Ruling }
import ./testing/bench { Bench, Excess, Handling, Jitter, RunOff, after_a_day, after_a_soak }
import ./testing/checks { about, expect_diary, expect_learned, for_a_day, is_about, is_near }
import ./testing/weights { fall, light_pot, now, pot_of, ruled, soaked_to, thrice, tomato }

test "top-ups that look as if they drained don't lower the usual dry point" {
  // The can rests on the rim for a reading, or the water runs straight past dry compost.
  pot = pot_of(tomato() + thrice([4200] + fall(4100, 3700)))
  expect_learned(pot, 4090, 3700, 790)
  expect for_a_day(pot) is :water(_)
}

test "a brick doesn't hide a dry pot while it settles" {
  expect for_a_day(pot_of(tomato() + fall(5700, 5700 - each(0, 5, 11)))) is :water(_)
}

test "a flood that goes as far past full as a brick counts as soon as it's draining" {
  expect pot_of(tomato() + [5700, 5200]).grams_below_full() == 0
}

type Gain = Int where 50 <= it <= 2500
type ReadingsSince = Int where 0 <= it <= 30

test "the gardener's word on the latest gain counts at once, however lately it came" (
  gain: Gain,
  since: ReadingsSince,
  is_water: Bool,
) {
  weights = tomato() + fall(3700 + gain, 3700 + gain - since)
  (at, grams) = pot_of(weights).latest_rise() else panic("it has gained weight")
  expect at == now - 5m * since and is_near(grams, gain, about + 15)

  ruled_on = pot_of(weights, [Ruling { at, is_water }])
  room = ruled_on.grams_below_full() else panic("it was watered")
  if is_water {
    expect is_about(room, max(791 - gain + since, 0))
  } else {
    expect 791 <= room <= 792 + since and ruled_on.capacity.most_held == 791
  }
}

test "fruit that's picked while the pot drains is drainage, however hard it's tugged" {
  pot = pot_of(tomato() + [4750, 4600, 3300, 4210] + fall(4200, 4100))
  expect_diary(pot, [:watered(490, 550)], skipping: 3)
}

test "a light pot is seen to be watered" {
  pot = pot_of(light_pot())
  expect_diary(pot, [:watered(790, 250), :watered(790, 250), :watered(790, 250)])
  expect_learned(pot, 1390, 600, 790)
  expect for_a_day(pot) is :water(amount) and 770 <= amount <= 800
}

test "a light pot that comes back soaked from a day off its scale is seen to drain" {
  pot = pot_of(fall(1000, 600) + List.filled(288, 0) + soaked_to(1400) + fall(1399, 1380))
  expect_diary(pot, [:lifted(24h), :watered(790, 250)])
}

test "a brick on a light pot isn't water, and taking it off isn't run-off" {
  pot = pot_of(fall(1000, 600) + fall(2600, 2564) + fall(563, 500))
  expect_diary(pot, [:added(2000), :removed(2000)])
  expect for_a_day(pot) == :check(:never_watered)
}

test "a light pot's soaking counts as soon as it's draining, and a brick never does" {
  sipped = fall(1000, 600) + fall(700, 600)
  expect pot_of(sipped + [1900, 1750]).grams_below_full() == 0
  expect pot_of(sipped + [1900, 1899]).grams_below_full() == pot_of(sipped).grams_below_full()
}

test "the gardener's word outranks the limits for a light pot" {
  expect_diary(ruled(fall(1000, 600), soaked_to(1400) + fall(1399, 1300), false), [:added(800)])

  into_saucer = fall(1800, 1765) + fall(1364, 1300)
  expect_diary(pot_of(fall(1000, 600) + into_saucer), [:added(1200), :removed(400)])
  expect_diary(ruled(fall(1000, 600), into_saucer, true), [:watered(790, 400)])
}

type DryWeight = Int where 200 <= it <= 5000
type PercentOfDry = Int where 150 <= it <= 400
type PercentLeft = Int where 0 <= it <= 49

test "a pot of any build is learned from one soaking, and lifting it isn't drying" (
  dry: DryWeight,
  soaked: PercentOfDry,
  had_a_sip: Bool,
  saucer: PercentLeft,
) {
  full = dry * soaked / 100
  var weights = fall(dry + 300, dry)
  if had_a_sip { weights += fall(dry + 50, dry) }
  weights += soaked_to(full) + fall(full - 1, full - 50)
  pot = pot_of(weights)
  expect is_about(pot.capacity.most_held, full - dry)
  expect pot.capacity.full() is some(learned) and is_about(learned, full)

  lifted = pot_of(weights + List.filled(12, dry * saucer / 100) + fall(full - 63, full - 65))
  expect lifted.used == pot.used and lifted.drying == pot.drying
  expect lifted.capacity.full() == pot.capacity.full()
  expect_diary(lifted, [:lifted(1h)], skipping: pot.events.size)
}

type HoursUnseen = Int where 0 <= it <= 48

test "however long a pot was unseen before a soaking, all that drains is drainage" (
  hours: HoursUnseen,
  was_lifted: Bool,
  excess: Excess,
) {
  var bench = after_a_day()
  bench.lift(1h * hours)
  if not was_lifted { bench.readings.retain(reading => reading.grams > 0) }
  bench.water = 800.0 + F64(excess)
  bench.wait(5m)
  seen_to_drain = (bench.water - 800.0).to_int() else panic("it's a small number")
  bench.wait(4h)

  // The drying that goes on meanwhile is an estimate, which can be 30 g out at dawn or dusk.
  expect bench.pot().events.last()?.happening is some(:watered(_, drained))
    and is_near(drained, seen_to_drain, about + 30)
}

type Way = soaked | hefted_first | picked_first | at_the_sink | into_saucer(RunOff, Handling)
type Chore = nothing | pick(Handling) | carry_off | visit_from_cat
type HoursLeft = Int where 0 <= it <= 12
type HoursAway = Int where 1 <= it <= 24

// Fills the pot, and lets time pass. It takes four hours to be sure that it has settled again.
fn Bench.fill(edit self, way: Way, taking: Duration = 4h) {
  done = @now + taking
  match way {
    :soaked | :into_saucer(_, _) => {}
    :hefted_first => @show(@interval, grams: @readings[@readings.size - 1].grams - 300)
    :picked_first => @take_off(80, :neatly)
    :at_the_sink => @lift(10m)
  }

  if way is :into_saucer(run_off, handling) {
    @water = 800.0
    @solid += F64(run_off)
    @wait(2h)
    @take_off(run_off, handling)
  } else {
    @water = 1100.0
  }

  @wait(done - @now)
}

// Does the chore, and lets eight hours pass.
fn Bench.do_chore(edit self, chore: Chore) {
  done = @now + 8h
  match chore {
    :nothing => {}
    :pick(handling) => @take_off(80, handling)
    :carry_off => @lift(40m, saucer: 200)
    :visit_from_cat => {
      @solid += 4000.0
      @wait(2h)
      @solid -= 4000.0
    }
  }

  @wait(done - @now)
}

test "however it's watered and handled, the list follows the pot's real usual dry point" (
  jitter: Jitter,
  days: [(Way, Chore); 4],
  hours_left: HoursLeft,
  away: HoursAway,
) {
  // It's filled at 02:00 each day, by when it's down to this many grams of water.
  dry = 368.0
  var bench = Bench { jitter, solid: 2000.0 }
  bench.wait(26h)
  for day, (way, chore) in days {
    bench.fill(way)
    bench.do_chore(chore)
    bench.wait(if day < days.size - 1 { 12h } else { 1h * (12 - hours_left) })
  }

  pot = bench.pot()
  solid = bench.solid.to_int() else panic("it's a small number")
  expect_learned(pot, solid + 800, solid + 368, 432, within_grams: about + 30)
  expect F64(pot.used) <= bench.used

  given = judge(pot, none, Trip { now: bench.now, back: bench.now + 1h * away })
  room = 800.0 - bench.water
  bench.wait(1h * away)
  match given {
    :lasts => expect bench.water > dry - 60.0
    :water(amount) | :cannot_last(amount) =>
      expect bench.water < dry + 60.0 and (F64(amount) - room).abs() <= 50.0
    :check(_) => panic("it has seen enough to judge")
  }
}

test "fruit that's picked before a hand on the saucer has settled is run-off, on the thirsty side" {
  var bench = after_a_soak()
  bench.fill(:into_saucer(100, :leaning_on_it), taking: 3h)
  bench.do_chore(:pick(:neatly))
  expect_diary(bench.pot(), [:watered(340, 180)], skipping: 1)
  room = (800.0 - bench.water).round().to_int() else panic("it's a small number")
  expect bench.pot().grams_below_full() is some(reckoned) and is_about(reckoned, room + 80)
}
