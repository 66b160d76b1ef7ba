// Everyday waterings that a scale can't always settle: into a saucer, just after a picking, and of
// a light pot.
import ./advice { Trip, Verdict, judge }
import ./bench { Bench, after_a_day, after_a_soak, is_near }
import ./pot { Happening, Pot }
import ./weights { fall, now, pot_of, soaked_to, thrice, tomato }

fn is_about(found: Int?, truth: Int) -> Bool { found is some(grams) and is_near(grams, truth, 20) }

fn expect_learned(pot: Pot, full: Int, dry: Int, holds: Int) {
  expect is_about(pot.capacity.full(), full)
  expect is_about((pot.capacity.full() else 0) - (pot.capacity.usual_depth() else 0), dry)
  expect is_about(pot.capacity.most_held, holds)
}

// Checks the whole diary, apart from its first `skipping` entries.
fn expect_diary(pot: Pot, entries: [Happening], skipping: Size = 0) {
  diary = pot.events.sorted_by(event => event.at)[skipping..].map(event => event.happening)
  rounded = List.filled_by(diary.size, index => {
    if entries.get(index) is some(entry) and is_like(diary[index], entry) {
      entry
    } else {
      diary[index]
    }
  })

  expect rounded == entries
}

fn is_like(found: Happening, truth: Happening) -> Bool {
  match (found, truth) {
    (:watered(kept, drained), :watered(true_kept, true_drained)) =>
      is_about(kept, true_kept) and is_about(drained, true_drained)
    (:added(grams), :added(true_grams)) | (:removed(grams), :removed(true_grams)) =>
      is_about(grams, true_grams)
    else => found == truth
  }
}

fn for_a_day(pot: Pot) -> Verdict { judge(pot, none, Trip { now, back: now + 24h }) }

test "run-off that's tipped out of the saucer isn't held" {
  pot = pot_of(fall(4200, 3700) + thrice(fall(4900, 4865) + fall(4464, 3700)))
  expect_diary(pot, [:watered(790, 400), :watered(790, 400), :watered(790, 400)])
  expect_learned(pot, 4490, 3700, 790)
  expect pot.capacity.has_overflowed and pot.used <= 2900
  expect for_a_day(pot) is :water(amount) and 770 <= amount <= 800
}

test "a drop after a top-up, or after a soaking that drained, is a picking" {
  (weights, watering) = each(
    (fall(4100, 4065) + fall(3764, 3700), Happening.watered(390, 0)),
    (soaked_to(4500) + fall(4499, 4465) + fall(4164, 3800), Happening.watered(790, 250)),
  )
  pot = pot_of(tomato() + weights)
  expect_diary(pot, [watering, :removed(300)], skipping: 3)
  expect_learned(pot, 4190, 3400, 790)
}

type Handling = neatly | in_stages | leaning_on_it | lifting_it
type Jitter = Int where 0 <= it <= 3

// Takes something other than the pot's own water off the scale. It hasn't steadied afterward.
fn Bench.take_off(edit self, grams: Int, handling: Handling) {
  weight = @readings[@readings.size - 1].grams
  match handling {
    :neatly => {}
    :in_stages => @lift(@interval, saucer: weight - grams / 2)
    :leaning_on_it => @lift(@interval, saucer: weight + 100)
    :lifting_it => @lift(@interval)
  }

  @solid -= F64(grams)
  @wait(@interval)
}

type RunOff = Int where 100 <= it <= 1200
type HoursInSaucer = Int where 2 <= it <= 17

test "however a saucer is emptied, the panel learns what the pot really holds" (
  has_drained_before: Bool,
  jitter: Jitter,
  days: [(RunOff, HoursInSaucer, Handling); 3],
) {
  var bench = if has_drained_before { after_a_soak(5m, jitter) } else { after_a_day(5m, jitter) }
  for (run_off, hours, handling) in days {
    next_day = bench.now + 24h
    bench.water = 800.0
    bench.solid += F64(run_off)
    bench.wait(1h * hours)
    bench.take_off(run_off, handling)
    bench.wait(next_day - bench.now)

    pot = bench.pot()
    expect_learned(pot, 1795, 1360, 435)
    expect pot.capacity.has_overflowed and F64(pot.used) <= bench.used + 20.0
    expect pot.events.all(event => event.happening is :watered(_, _) | :lifted(_))
  }
}
