// Everyday waterings that a scale can't always settle: into a saucer, just after a picking, and of
// a light pot.
import ./advice { Trip, Verdict, judge }
import ./dry_point
import ./pot { Happening, Pot, Ruling }
import ./testing/bench { Bench, Excess, Handling, Jitter, after_a_day, after_a_soak, dawn_of_test }
import ./testing/checks { about, expect_diary, expect_learned, for_a_day, is_about, is_near }
import ./testing/weights {
  fall, light_pot, now, pot_of, ruled, soaked_to, thrice, tomato, tomato_at,
}

test "run-off that's tipped out of the saucer isn't held" {
  pot = pot_of(fall(4200, 3700) + thrice(fall(4900, 4865) + fall(4464, 3700)))
  expect_diary(pot, [:watered(790, 400), :watered(790, 400), :watered(790, 400)])
  expect_learned(pot, 4490, 3700, 790)
  expect pot.capacity.has_overflowed and pot.used <= 2900
  expect for_a_day(pot) is :water(amount) and 770 <= amount <= 800
}

test "a drop after a top-up, or after a soaking that drained, is a picking" {
  (weights, watering) = each(
    (fall(4100, 4065) + fall(3764, 3700), Happening.watered(390, 0)),
    (soaked_to(4500) + fall(4499, 4465) + fall(4164, 3800), Happening.watered(790, 250)),
  )
  pot = pot_of(tomato() + weights)
  expect_diary(pot, [watering, :removed(300)], skipping: 3)
  expect_learned(pot, 4190, 3400, 790)
}

test "top-ups that look as if they drained don't lower the usual dry point" {
  // The can rests on the rim for a reading, or the water runs straight past dry compost.
  pot = pot_of(tomato() + thrice([4200] + fall(4100, 3700)))
  expect_learned(pot, 4090, 3700, 790)
  expect for_a_day(pot) is :water(_)
}

test "run-off has to be emptied within 18 hours" {
  expect_diary(pot_of(fall(4200, 3700) + fall(4900, 4685) + fall(4284, 4280)), [:watered(790, 400)])
  late = pot_of(fall(4200, 3700) + fall(4900, 4684) + fall(4283, 4280))
  expect_diary(late, [:watered(1190, 0), :removed(400)])
}

test "only the first drop can be run-off, and a heft or a lift isn't one" {
  watered = fall(4200, 3700) + fall(4900, 4866) + [each(4865, 4000, 0)] + fall(4864, 4860)
  twice = pot_of(watered + fall(4459, 4450) + fall(4349, 4340))
  expect_diary(twice, [:removed(100)], skipping: twice.events.size - 1)
  expect_learned(twice, 4390, 3600, 790)
  expect_learned(pot_of(watered + fall(3559, 3550) + fall(3449, 3440)), 3490, 2300, 1190)
}

test "a drop that takes all that was added, to within the noise, isn't run-off" {
  watered = fall(4200, 3700) + fall(4112, 4090)  // It settles 400 g heavier.
  expect_diary(pot_of(watered + fall(3699, 3690)), [:added(390), :removed(390)])
  expect_diary(pot_of(watered + fall(3700, 3690)), [:watered(11, 389)])
}

test "run-off belongs to the latest watering" {
  pot = pot_of(fall(4200, 3700) + fall(4900, 4750) + fall(4850, 4820) + fall(4419, 4400))
  expect_diary(pot, [:watered(1190, 0), :watered(90, 0), :removed(400)])
}

test "a picking doesn't turn a brick into water" {
  pot = pot_of(tomato() + fall(5700, 5665) + fall(5364, 5300))
  expect_diary(pot, [:added(2000), :removed(300)], skipping: 3)
  expect_learned(pot, 6190, 5400, 790)
}

test "a brick doesn't hide a dry pot while it settles" {
  expect for_a_day(pot_of(tomato() + fall(5700, 5700 - each(0, 5, 11)))) is :water(_)
}

test "a flood that goes as far past full as a brick counts as soon as it's draining" {
  expect pot_of(tomato() + [5700, 5200]).grams_below_full() == 0
}

test "a brick that's put on before the saucer is emptied stays in the full weight" {
  pot = pot_of(tomato() + fall(4800, 4770) + fall(6769, 6740) + fall(6439, 6400))
  expect_diary(pot, [:watered(790, 300), :added(2000)], skipping: 3)
  expect_learned(pot, 6490, 5700, 790)
  expect pot.latest_rise() is some((_, 2000))
}

test "a top-up that weighs the same as the run-off is still water" {
  pot = pot_of(tomato() + fall(4900, 4865) + fall(4464, 4460) + fall(4859, 4830))
  expect_diary(pot, [:watered(790, 400), :watered(390, 0)], skipping: 3)
}

test "the gardener's word decides whether a rise can have run-off" {
  cane = ruled(tomato(), fall(4900, 4865) + fall(4464, 4400), false)
  expect_diary(cane, [:added(1200), :removed(400)], skipping: 3)
  flood = ruled(tomato(), fall(5700, 5665) + fall(5364, 5300), true)
  expect_diary(flood, [:watered(1690, 300)], skipping: 3)
}

type Gain = Int where 50 <= it <= 2500
type ReadingsSince = Int where 0 <= it <= 30

test "the gardener's word on the latest gain counts at once, however lately it came" (
  gain: Gain,
  since: ReadingsSince,
  is_water: Bool,
) {
  weights = tomato() + fall(3700 + gain, 3700 + gain - since)
  (at, grams) = pot_of(weights).latest_rise() else panic("it has gained weight")
  expect at == now - 5m * since and is_near(grams, gain, about + 15)

  ruled_on = pot_of(weights, [Ruling { at, is_water }])
  room = ruled_on.grams_below_full() else panic("it was watered")
  if is_water {
    expect is_about(room, max(791 - gain + since, 0))
  } else {
    expect 791 <= room <= 792 + since and ruled_on.capacity.most_held == 791
  }
}

type RunOff = Int where 100 <= it <= 1200
type HoursInSaucer = Int where 2 <= it <= 17

test "however a saucer is emptied, the panel learns what the pot really holds" (
  has_drained_before: Bool,
  jitter: Jitter,
  days: [(RunOff, HoursInSaucer, Handling); 3],
) {
  var bench = if has_drained_before { after_a_soak(5m, jitter) } else { after_a_day(5m, jitter) }
  var within_grams = about
  for (run_off, hours, handling) in days {
    // A hand takes an hour to settle, and that hour's drying, of up to 30 g, is only estimated.
    if handling is :leaning_on_it { within_grams = about + 30 }
    next_day = bench.now + 24h
    bench.water = 800.0
    bench.solid += F64(run_off)
    bench.wait(1h * hours)
    bench.take_off(run_off, handling)
    bench.wait(next_day - bench.now)

    pot = bench.pot()
    expect_learned(pot, 1795, 1360, 435, within_grams)
    expect pot.capacity.has_overflowed and F64(pot.used) <= bench.used + 20.0
    expect pot.events.all(event => event.happening is :watered(_, _) | :lifted(_))
  }
}

test "a picking before a watering is noticed once its saucer is emptied" {
  pot = pot_of(tomato() + [3400] + fall(4600, 4565) + fall(4164, 3800))
  expect_diary(pot, [:removed(300), :watered(790, 400)], skipping: 3)
  expect_learned(pot, 4190, 3400, 790)
}

test "a saucer that's emptied just before the next soaking held run-off" {
  pot = pot_of(fall(4200, 3700) + fall(4900, 4700) + [4300] + soaked_to(4500) + fall(4499, 4400))
  expect_diary(pot, [:watered(790, 400), :watered(190, 250)])
  expect is_about(pot.capacity.most_held, 790)
}

test "fruit that's picked while the pot drains is drainage, however hard it's tugged" {
  pot = pot_of(tomato() + [4750, 4600, 3300, 4210] + fall(4200, 4100))
  expect_diary(pot, [:watered(490, 550)], skipping: 3)
}

test "a light pot is seen to be watered" {
  pot = pot_of(light_pot())
  expect_diary(pot, [:watered(790, 250), :watered(790, 250), :watered(790, 250)])
  expect_learned(pot, 1390, 600, 790)
  expect for_a_day(pot) is :water(amount) and 770 <= amount <= 800
}

test "a light pot that comes back soaked from a day off its scale is seen to drain" {
  pot = pot_of(fall(1000, 600) + List.filled(288, 0) + soaked_to(1400) + fall(1399, 1380))
  expect_diary(pot, [:lifted(24h), :watered(790, 250)])
}

test "a brick on a light pot isn't water, and taking it off isn't run-off" {
  pot = pot_of(fall(1000, 600) + fall(2600, 2564) + fall(563, 500))
  expect_diary(pot, [:added(2000), :removed(2000)])
  expect for_a_day(pot) == :check(:never_watered)
}

test "a light pot's soaking counts as soon as it's draining, and a brick never does" {
  sipped = fall(1000, 600) + fall(700, 600)
  expect pot_of(sipped + [1900, 1750]).grams_below_full() == 0
  expect pot_of(sipped + [1900, 1899]).grams_below_full() == pot_of(sipped).grams_below_full()
}

test "the gardener's word outranks the limits for a light pot" {
  expect_diary(ruled(fall(1000, 600), soaked_to(1400) + fall(1399, 1300), false), [:added(800)])

  into_saucer = fall(1800, 1765) + fall(1364, 1300)
  expect_diary(pot_of(fall(1000, 600) + into_saucer), [:added(1200), :removed(400)])
  expect_diary(ruled(fall(1000, 600), into_saucer, true), [:watered(790, 400)])
}

type DryWeight = Int where 200 <= it <= 5000
type PercentOfDry = Int where 150 <= it <= 400
type PercentLeft = Int where 0 <= it <= 49

test "a pot of any build is learned from one soaking, and lifting it isn't drying" (
  dry: DryWeight,
  soaked: PercentOfDry,
  had_a_sip: Bool,
  saucer: PercentLeft,
) {
  full = dry * soaked / 100
  var weights = fall(dry + 300, dry)
  if had_a_sip { weights += fall(dry + 50, dry) }
  weights += soaked_to(full) + fall(full - 1, full - 50)
  pot = pot_of(weights)
  expect is_about(pot.capacity.most_held, full - dry)
  expect pot.capacity.full() is some(learned) and is_about(learned, full)

  lifted = pot_of(weights + List.filled(12, dry * saucer / 100) + fall(full - 63, full - 65))
  expect lifted.used == pot.used and lifted.drying == pot.drying
  expect lifted.capacity.full() == pot.capacity.full()
  expect_diary(lifted, [:lifted(1h)], skipping: pot.events.size)
}

type HoursUnseen = Int where 0 <= it <= 48

test "however long a pot was unseen before a soaking, all that drains is drainage" (
  hours: HoursUnseen,
  was_lifted: Bool,
  excess: Excess,
) {
  var bench = after_a_day()
  bench.lift(1h * hours)
  if not was_lifted { bench.readings.retain(reading => reading.grams > 0) }
  bench.water = 800.0 + F64(excess)
  bench.wait(5m)
  seen_to_drain = (bench.water - 800.0).to_int() else panic("it's a small number")
  bench.wait(4h)

  // The drying that goes on meanwhile is an estimate, which can be 30 g out at dawn or dusk.
  expect bench.pot().events.last()?.happening is some(:watered(_, drained))
    and is_near(drained, seen_to_drain, about + 30)
}

type Way = soaked | hefted_first | picked_first | at_the_sink | into_saucer(RunOff, Handling)
type Chore = nothing | pick(Handling) | carry_off | visit_from_cat
type HoursLeft = Int where 0 <= it <= 12
type HoursAway = Int where 1 <= it <= 24

// Fills the pot, and lets time pass. It takes four hours to be sure that it has settled again.
fn Bench.fill(edit self, way: Way, taking: Duration = 4h) {
  done = @now + taking
  match way {
    :soaked | :into_saucer(_, _) => {}
    :hefted_first => @show(@interval, grams: @readings[@readings.size - 1].grams - 300)
    :picked_first => @take_off(80, :neatly)
    :at_the_sink => @lift(10m)
  }

  if way is :into_saucer(run_off, handling) {
    @water = 800.0
    @solid += F64(run_off)
    @wait(2h)
    @take_off(run_off, handling)
  } else {
    @water = 1100.0
  }

  @wait(done - @now)
}

// Does the chore, and lets eight hours pass.
fn Bench.do_chore(edit self, chore: Chore) {
  done = @now + 8h
  match chore {
    :nothing => {}
    :pick(handling) => @take_off(80, handling)
    :carry_off => @lift(40m, saucer: 200)
    :visit_from_cat => {
      @solid += 4000.0
      @wait(2h)
      @solid -= 4000.0
    }
  }

  @wait(done - @now)
}

test "however it's watered and handled, the list follows the pot's real usual dry point" (
  jitter: Jitter,
  days: [(Way, Chore); 4],
  hours_left: HoursLeft,
  away: HoursAway,
) {
  // It's filled at 02:00 each day, by when it's down to this many grams of water.
  dry = 368.0
  var bench = Bench { jitter, solid: 2000.0 }
  bench.wait(26h)
  for day, (way, chore) in days {
    bench.fill(way)
    bench.do_chore(chore)
    bench.wait(if day < days.size - 1 { 12h } else { 1h * (12 - hours_left) })
  }

  pot = bench.pot()
  solid = bench.solid.to_int() else panic("it's a small number")
  expect_learned(pot, solid + 800, solid + 368, 432, within_grams: about + 30)
  expect F64(pot.used) <= bench.used

  given = judge(pot, none, Trip { now: bench.now, back: bench.now + 1h * away })
  room = 800.0 - bench.water
  bench.wait(1h * away)
  match given {
    :lasts => expect bench.water > dry - 60.0
    :water(amount) | :cannot_last(amount) =>
      expect bench.water < dry + 60.0 and (F64(amount) - room).abs() <= 50.0
    :check(_) => panic("it has seen enough to judge")
  }
}

test "fruit that's picked before a hand on the saucer has settled is run-off, on the thirsty side" {
  var bench = after_a_soak()
  bench.fill(:into_saucer(100, :leaning_on_it), taking: 3h)
  bench.do_chore(:pick(:neatly))
  expect_diary(bench.pot(), [:watered(340, 180)], skipping: 1)
  room = (800.0 - bench.water).round().to_int() else panic("it's a small number")
  expect bench.pot().grams_below_full() is some(reckoned) and is_about(reckoned, room + 80)
}

test "a can or a cat that passed for water wasn't, once it's taken off again" {
  (weights, load) = each(
    (tomato_at(3800) + fall(4599, 4576) + fall(3775, 3750), 800),
    (tomato_at(3800) + [7400] + fall(7298, 7264) + fall(3763, 3750), 3500),
    (tomato_at(4000) + fall(4799, 4560) + fall(3759, 3750), 800),
  )
  pot = pot_of(weights)
  expect_diary(pot, List.filled(4, Happening.watered(790, 250)) + [:added(load), :removed(load)])
  expect_learned(pot, 4490, 3700, 790)
  expect for_a_day(pot) is :water(amount) and is_about(amount, 740)
}

test "a drop undoes a watering from what stayed of it up to what was poured, give or take noise" {
  // It settles 387 g heavier, and dries 13 g meanwhile.
  (drop, is_undone) = each((376, false), (377, true), (410, true), (411, false))
  pot = pot_of(tomato() + fall(4099, 4080) + fall(4079 - drop, 4070 - drop))
  expect pot.capacity.full() == if is_undone { 4491 } else { 4491 - drop }
}

test "a load has to be taken off within 24 hours" {
  (readings, full) = each((288, 4491), (289, 3991))
  weights = fall(4499, 4500 - readings) + fall(3999 - readings, 3990 - readings)
  expect pot_of(tomato_at(4000) + weights).capacity.full() == full
}

test "only the latest rise is undone, and only by the first drop after it" {
  (rest, entries): (List<Int>, List<Happening>) = each(
    (fall(4275, 4250) + fall(3849, 3840), [:watered(90, 0), :removed(400)]),
    (fall(6175, 6150) + fall(5749, 5740), [:added(2000), :removed(400)]),
    (fall(4075, 4050) + fall(3649, 3640), [:removed(100), :removed(400)]),
    (
      fall(4575, 4550) + fall(4149, 4140) + fall(3739, 3730),
      [:added(400), :removed(400), :removed(400)],
    ),
  )
  pot = pot_of(tomato_at(3800) + fall(4199, 4176) + rest)
  expect_diary(pot, [Happening.watered(390, 0)] + entries, skipping: 4)
}

test "a can is undone after a heft or a lift, and however it's taken off" {
  leaving: List<Int> = each([3000, 4574], [0, 4574], [4200], [4800], [0])
  pot = pot_of(tomato_at(3800) + fall(4599, 4576) + leaving + fall(3773, 3750))
  expect pot.capacity.full() == 4491 and pot.grams_below_full() == 741
}

test "a picking just before a load is still a picking once that's taken off" {
  pot = pot_of(tomato() + [3400] + soaked_to(4200) + fall(4199, 4170) + fall(3364, 3360))
  expect_diary(pot, [:removed(300), :added(800), :removed(800)], skipping: 3)
  expect_learned(pot, 4190, 3400, 790)
}

test "a gain that the gardener says was water isn't undone by a drop of its size" {
  pot = ruled(tomato_at(3800), fall(4599, 4576) + fall(3775, 3750), true)
  expect_diary(pot, [:watered(790, 0), :removed(800)], skipping: 4)
  expect pot.capacity.full() is some(full) and is_about(full, 3790)
}

test "a drop that's smaller than the watering, or over a day after it, is a picking" {
  (weights, kept, picked) = each(
    (tomato_at(3700) + fall(4100, 4065) + fall(3764, 3700), 390, 300),
    (tomato_at(4100) + fall(4799, 4500) + fall(3799, 3750), 690, 700),
  )
  pot = pot_of(weights)
  expect_diary(pot, [:watered(kept, 0), :removed(picked)], skipping: 4)
  expect pot.capacity.full() is some(full)
    and is_about(full, if picked == 300 { 4190 } else { 4090 })
}

test "a load that's put on just before dusk is undone, though the drying slowed as it settled" {
  var bench = after_a_soak()
  bench.wait(17h)
  full = bench.pot().capacity.full()
  bench.solid += 100.0
  bench.wait(2h)
  bench.solid -= 100.0
  bench.wait(10m)
  expect bench.pot().capacity.full() == full
}

test "a load on a pot's first day is undone, though noise made its drying look slow" {
  var bench = Bench { now: dawn_of_test + 5h, jitter: 2, solid: 2000.0 }
  bench.wait(4h)
  bench.show(5m, grams: bench.pot().last.grams + 300)
  bench.solid += 100.0
  bench.wait(16h)
  bench.solid -= 100.0
  bench.wait(10m)
  expect bench.pot().capacity.full() is none
}

type Past = never_watered | sipped | soaked
type Load = Int where 100 <= it <= 4000
type HourOfDay = Int where 0 <= it <= 23
type HoursOn = Int where 2 <= it <= 23

test "whatever stands on a pot for under a day, all is as if it had never come" (
  past: Past,
  jitter: Jitter,
  load: Load,
  lands_hard: Bool,
  hour: HourOfDay,
  stays: HoursOn,
) {
  var bench = Bench { now: dawn_of_test + 1h * hour, jitter, solid: 2000.0 }
  if past is not :never_watered {
    bench.wait(26h)
    bench.water = if past is :soaked { 1100.0 } else { 750.0 }
  }

  bench.wait(4h)
  (before, came_at) = (bench.pot(), bench.now)
  if lands_hard { bench.show(5m, grams: before.last.grams + load + 200) }
  bench.solid += F64(load)
  bench.wait(1h * stays)
  passed_for_water = bench.pot().events.last()?.happening is some(:watered(_, _))
  bench.solid -= F64(load)

  // A drop of over a quarter may be a lift off a heavy saucer, until what's left is seen to dry.
  bench.wait(if 4 * load > 3 * before.last.grams { 4h } else { 10m })

  pot = bench.pot()
  expect pot.capacity.most_held == before.capacity.most_held
  expect pot.capacity.usual_depth() == before.capacity.usual_depth()
  expect pot.capacity.has_overflowed == before.capacity.has_overflowed

  // One that's too heavy for water is weighed as it comes and as it goes. The first of those takes
  // an hour, whose drying is an estimate.
  within_grams = if passed_for_water { 0 } else { about + 30 }
  expect is_near(pot.capacity.full() else 0, before.capacity.full() else 0, within_grams)
  if dry_point.gained_since(pot.drift_log, came_at) is some(gained) {
    expect is_near(gained, 0, within_grams)
  }

  [:added(put_on), :removed(taken_off)] =
    pot.events[before.events.size..].map(event => event.happening) else panic("it came and went")
  expect is_near(put_on, load, about + within_grams) and is_about(taken_off, load)
}
