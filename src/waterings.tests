// Everyday waterings that a scale can't always settle: into a saucer, just after a picking, and of
// a light pot.
import ./advice { Trip, Verdict, judge }
import ./pot { Happening, Pot, Ruling }
import ./testing/bench { Bench, Handling, Jitter, RunOff, after_a_soak }
import ./testing/checks { about, expect_diary, expect_learned, for_a_day, is_about, is_near }
import ./testing/weights { fall, now, pot_of, tomato }

test "a brick doesn't hide a dry pot while it settles" {
  expect for_a_day(pot_of(tomato() + fall(5700, 5700 - each(0, 5, 11)))) is :water(_)
}

test "a flood that goes as far past full as a brick counts as soon as it's draining" {
  expect pot_of(tomato() + [5700, 5200]).grams_below_full() == 0
}

type Gain = Int where 50 <= it <= 2500
type ReadingsSince = Int where 0 <= it <= 30

test "the gardener's word on the latest gain counts at once, however lately it came" (
  gain: Gain,
  since: ReadingsSince,
  is_water: Bool,
) {
  weights = tomato() + fall(3700 + gain, 3700 + gain - since)
  (at, grams) = pot_of(weights).latest_rise() else panic("it has gained weight")
  expect at == now - 5m * since and is_near(grams, gain, about + 15)

  ruled_on = pot_of(weights, [Ruling { at, is_water }])
  room = ruled_on.grams_below_full() else panic("it was watered")
  if is_water {
    expect is_about(room, max(791 - gain + since, 0))
  } else {
    expect 791 <= room <= 792 + since and ruled_on.capacity.most_held == 791
  }
}

test "a light pot's soaking counts as soon as it's draining, and a brick never does" {
  sipped = fall(1000, 600) + fall(700, 600)
  expect pot_of(sipped + [1900, 1750]).grams_below_full() == 0
  expect pot_of(sipped + [1900, 1899]).grams_below_full() == pot_of(sipped).grams_below_full()
}

type Way = soaked | hefted_first | picked_first | at_the_sink | into_saucer(RunOff, Handling)
type Chore = nothing | pick(Handling) | carry_off | visit_from_cat
type HoursLeft = Int where 0 <= it <= 12
type HoursAway = Int where 1 <= it <= 24

// Fills the pot, and lets time pass. It takes four hours to be sure that it has settled again.
fn Bench.fill(edit self, way: Way, taking: Duration = 4h) {
  done = @now + taking
  match way {
    :soaked | :into_saucer(_, _) => {}
    :hefted_first => @show(@interval, grams: @readings[@readings.size - 1].grams - 300)
    :picked_first => @take_off(80, :neatly)
    :at_the_sink => @lift(10m)
  }

  if way is :into_saucer(run_off, handling) {
    @water = 800.0
    @solid += F64(run_off)
    @wait(2h)
    @take_off(run_off, handling)
  } else {
    @water = 1100.0
  }

  @wait(done - @now)
}

// Does the chore, and lets eight hours pass.
fn Bench.do_chore(edit self, chore: Chore) {
  done = @now + 8h
  match chore {
    :nothing => {}
    :pick(handling) => @take_off(80, handling)
    :carry_off => @lift(40m, saucer: 200)
    :visit_from_cat => {
      @solid += 4000.0
      @wait(2h)
      @solid -= 4000.0
    }
  }

  @wait(done - @now)
}

test "however it's watered and handled, the list follows the pot's real usual dry point" (
  jitter: Jitter,
  days: [(Way, Chore); 4],
  hours_left: HoursLeft,
  away: HoursAway,
) {
  // It's filled at 02:00 each day, by when it's down to this many grams of water.
  dry = 368.0
  var bench = Bench { jitter, solid: 2000.0 }
  bench.wait(26h)
  for day, (way, chore) in days {
    bench.fill(way)
    bench.do_chore(chore)
    bench.wait(if day < days.size - 1 { 12h } else { 1h * (12 - hours_left) })
  }

  pot = bench.pot()
  solid = bench.solid.to_int() else panic("it's a small number")
  expect_learned(pot, solid + 800, solid + 368, 432, within_grams: about + 30)
  expect F64(pot.used) <= bench.used

  given = judge(pot, none, Trip { now: bench.now, back: bench.now + 1h * away })
  room = 800.0 - bench.water
  bench.wait(1h * away)
  match given {
    :lasts => expect bench.water > dry - 60.0
    :water(amount) | :cannot_last(amount) =>
      expect bench.water < dry + 60.0 and (F64(amount) - room).abs() <= 50.0
    :check(_) => panic("it has seen enough to judge")
  }
}

test "fruit that's picked before a hand on the saucer has settled is run-off, on the thirsty side" {
  var bench = after_a_soak()
  bench.fill(:into_saucer(100, :leaning_on_it), taking: 3h)
  bench.do_chore(:pick(:neatly))
  expect_diary(bench.pot(), [:watered(340, 180)], skipping: 1)
  room = (800.0 - bench.water).round().to_int() else panic("it's a small number")
  expect bench.pot().grams_below_full() is some(reckoned) and is_about(reckoned, room + 80)
}
