// A pot's whole life. The tests of each rule are beside its part, in pot/.
import ./advice { Trip, judge }
import ./reading { Grams }
import ./testing/bench { Bench, Handling, Jitter, RunOff, after_a_soak, dawn_of_test }
import ./testing/checks { about, expect_diary, expect_learned, is_about }

test "an empty scale isn't a pot" {
  expect Pot.new(Reading { at: dawn_of_test, grams: each(-300, 0, 20) }) is none
}

test "no readings make it panic" (first: Reading, steps: List<(u32, Grams, Celsius?)>) {
  var pot = Pot.new(first) else return
  for (seconds, grams, celsius) in steps {
    at = pot.heard_at + 1s * Int(seconds)
    if at > pot.heard_at { pot.record(Reading { at, grams, celsius }) }
  }
}

type Way = soaked | hefted_first | picked_first | at_the_sink | into_saucer(RunOff, Handling)
type Chore = nothing | pick(Handling) | carry_off | visit_from_cat
type HoursLeft = Int where 0 <= it <= 12
type HoursAway = Int where 1 <= it <= 24

// Fills the pot, and lets time pass. It takes four hours to be sure that it has settled again.
fn Bench.fill(edit self, way: Way, taking: Duration = 4h) {
  done = @now + taking
  match way {
    :soaked | :into_saucer(_, _) => {}
    :hefted_first => @show(@interval, grams: @readings[@readings.size - 1].grams - 300)
    :picked_first => @take_off(80, :neatly)
    :at_the_sink => @lift(10m)
  }

  if way is :into_saucer(run_off, handling) {
    @water = 800.0
    @solid += F64(run_off)
    @wait(2h)
    @take_off(run_off, handling)
  } else {
    @water = 1100.0
  }

  @wait(done - @now)
}

// Does the chore, and lets eight hours pass.
fn Bench.do_chore(edit self, chore: Chore) {
  done = @now + 8h
  match chore {
    :nothing => {}
    :pick(handling) => @take_off(80, handling)
    :carry_off => @lift(40m, saucer: 200)
    :visit_from_cat => {
      @solid += 4000.0
      @wait(2h)
      @solid -= 4000.0
    }
  }

  @wait(done - @now)
}

test "however it's watered and handled, the list follows the pot's real usual dry point" (
  jitter: Jitter,
  days: [(Way, Chore); 4],
  hours_left: HoursLeft,
  away: HoursAway,
) {
  // It's filled at 02:00 each day, by when it's down to this many grams of water.
  dry = 368.0
  var bench = Bench { jitter, solid: 2000.0 }
  bench.wait(26h)
  for day, (way, chore) in days {
    bench.fill(way)
    bench.do_chore(chore)
    bench.wait(if day < days.size - 1 { 12h } else { 1h * (12 - hours_left) })
  }

  pot = bench.pot()
  solid = bench.solid.to_int() else panic("it's a small number")
  expect_learned(pot, solid + 800, solid + 368, 432, within_grams: about + 30)
  expect F64(pot.used) <= bench.used

  given = judge(pot, none, Trip { now: bench.now, back: bench.now + 1h * away })
  room = 800.0 - bench.water
  bench.wait(1h * away)
  match given {
    :lasts => expect bench.water > dry - 60.0
    :water(amount) | :cannot_last(amount) =>
      expect bench.water < dry + 60.0 and (F64(amount) - room).abs() <= 50.0
    :check(_) => panic("it has seen enough to judge")
  }
}

test "fruit that's picked before a hand on the saucer has settled is run-off, on the thirsty side" {
  var bench = after_a_soak()
  bench.fill(:into_saucer(100, :leaning_on_it), taking: 3h)
  bench.do_chore(:pick(:neatly))
  expect_diary(bench.pot(), [:watered(340, 180)], skipping: 1)
  room = (800.0 - bench.water).round().to_int() else panic("it's a small number")
  expect bench.pot().grams_below_full() is some(reckoned) and is_about(reckoned, room + 80)
}
