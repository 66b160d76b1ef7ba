// The terms in which Pot's claims are stated. They're written from README.md and NOTES.md,
// with their own numbers, so that a slip in the code can't change them too. None of this is built.
part of pot

// ## The pot's state

// The readings that it remembers were made in order, and by that time.
spec fn Phase.is_in_order(self, latest: Moment) -> Bool {
  match self {
    :drying(start) => start.at <= latest
    :unsteady(Disturbance { before, still, rebound, .. }) =>
      before.at <= still.at <= latest and (rebound?.at else latest) <= latest
    :draining(pour) => pour.before.at <= latest and pour.began_at <= pour.poured_at <= latest
  }
}

spec fn Phase.dips(self) -> [Dip] {
  match self {
    :drying(_) => []
    :unsteady(disturbance) => disturbance.dips.steps
    :draining(pour) => pour.dips.steps
  }
}

// No weight that a rise could be measured from is below `grams`, even at the bottom of a dip.
spec fn Phase.is_no_lighter_than(self, grams: Int) -> Bool {
  before = match self {
    :drying(start) => start
    :unsteady(disturbance) => disturbance.before
    :draining(pour) => pour.before
  }

  before.grams >= grams and every dip in @dips() { before.grams - dip.grams >= grams }
}

// Pot.follow is partway through this reading, and has found the pot on its scale.
spec fn Pot.is_following(self, reading: Reading) -> Bool {
  @lifted_at is none and reading.at == @heard_at and reading.grams >= @lightest
}

spec fn counts_nothing(before: Pot, after: Pot) -> Bool {
  after.used == before.used and identical(after.drying, before.drying)
}

// A claim can't make a call that edits.
fn Pot.having_followed(take self, reading: Reading) -> Pot {
  require reading.at > @heard_at

  @follow(reading)
  self
}

fn Pot.having_followed_unless_stuck(take self, reading: Reading) -> Pot {
  require reading.at > @heard_at

  @follow_unless_stuck(reading)
  self
}

fn Pot.having_watched_for_steps(take self, reading: Reading) -> Pot {
  @watch_for_steps(reading)
  self
}

// ## Temperatures

spec fn Pot.celsius_for(self, reading: Reading) -> Celsius? {
  if reading.celsius is not none { return reading.celsius }
  latest = try @measured
  if latest.at + 2h < reading.at { none } else { latest.celsius }
}

spec fn celsius_between(from: Reading, to: Reading) -> Celsius? {
  match (from.celsius, to.celsius) {
    (some(first), some(second)) => Celsius((first + second) / 2)
    else => to.celsius
  }
}

// ## A coarse scale

spec fn Pot.is_repeated_by(self, reading: Reading) -> Bool {
  @lifted_at is none and reading.grams == @last.grams
}

// A run of equal readings ends with a drop of up to 100 g that's past the noise. It began with one
// of that size, give or take a gram, and lasted long enough for the pot to dry that much.
spec fn Pot.shows_second_step(self, reading: Reading) -> Bool {
  first = @unchanged_since else return false
  grams = @last.grams - reading.grams
  @noise.margin() < grams <= 100
    and grams - 1 <= -@noise.step.latest_move() <= grams + 1
    and not @is_too_fast(first, reading)
}

// The grams that the diary says were taken off as the run of equal readings began.
spec fn Pot.picked_at_first_step(self) -> Int {
  some(Event { at, happening: :removed(grams) }) = @events.last() else return 0
  if @unchanged_since?.at == some(at) { grams } else { 0 }
}

// ## A stuck scale

spec fn Plateau.is_as_known_by(self, pot: Pot) -> Bool {
  @first == pot.last
    and @used == pot.used
    and identical(@drying, pot.drying)
    and identical(@noise, pot.noise)
    and @temperatures == pot.temperatures
}

// Each reading of a plateau is expected to lose what it would by the rates at its first reading.
spec fn keeps_plateau(was: Pot, now: Pot, reading: Reading) -> Bool {
  if not was.is_repeated_by(reading) { return now.plateau is none }
  if was.is_stuck { return identical(now.plateau, was.plateau) }
  plateau = now.plateau else return false
  time = reading.at - was.last.at
  celsius = if time > 6h { none } else { celsius_between(was.last, reading) }
  loss = plateau.drying.rate_at(celsius) * time.seconds()
  earlier = was.plateau else return plateau.is_as_known_by(was) and plateau.expected == loss
  identical(plateau, Plateau { ..earlier, expected: plateau.expected })
    and plateau.expected == earlier.expected + loss
}

// It's drying and has its countdown. Its weight has been the same for over six hours, in which it
// should have lost over three times the noise.
spec fn Pot.meets_rule_for_stuck(self) -> Bool {
  @phase is :drying(_)
    and @drying.is_learned()
    and @capacity.learned().full() is not none
    and @plateau is some(plateau)
    and @heard_at - plateau.first.at > 6h
    and plateau.expected > 3 * @noise.margin() * 1000 * 3600
}

// ## Jumps, and spans of drying

spec fn Pot.has_risen(self, from: Reading, to: Reading) -> Bool {
  to.grams - from.grams > @noise.margin()
}

// Beyond the scale's noise, it fell faster than three times its usual rate plus 1% of its weight an
// hour, or 5% on its first day.
spec fn Pot.is_too_fast(self, from: Reading, to: Reading) -> Bool {
  beyond_noise = from.grams - to.grams - @noise.margin()
  if beyond_noise <= 0 { return false }
  hourly_milligrams = if @drying.is_learned() {
    here = max(@drying.rate_at(from.celsius), @drying.rate_at(to.celsius))
    3 * max(here, @drying.average_rate()) + 10 * from.grams
  } else {
    50 * from.grams
  }

  3_600_000 * beyond_noise > hourly_milligrams * (to.at - from.at).seconds()
}

// The grams that it dries between two readings, at the rate that has been learned.
spec fn Pot.dries(self, from: Reading, to: Reading) -> Int {
  celsius = if to.at - from.at > 6h { none } else { celsius_between(from, to) }
  @drying.rate_at(celsius) * (to.at - from.at).seconds() / 3_600_000
}

// The grams that went between two readings, and that drying doesn't account for.
spec fn Pot.missing(self, from: Reading, to: Reading) -> Int {
  from.grams - to.grams - @dries(from, to)
}

// A span of drying is learned from, unless the pot is over a quarter deeper than its usual dry
// point, and than the one that it would have with no trips.
spec fn Pot.learns_rate(self, next: Drying, start: Reading, end: Reading) -> Bool {
  if @drying.is_learned()
      and @capacity.full() is some(full)
      and @capacity.usual_depth() is some(usual)
      and 4 * (full - @last.grams - usual) > usual
      and @capacity.depth_counting_trips() is some(with_no_trips)
      and 4 * (full - @last.grams - with_no_trips) > with_no_trips {
    identical(next, @drying)
  } else {
    next.has_counted(
      @drying,
      start.grams - end.grams,
      end.at - start.at,
      celsius_between(start, end),
    )
  }
}

// ## Lifts

spec fn Pot.has_dried_since_drop(self, reading: Reading) -> Bool {
  @phase is :unsteady(Disturbance { still, .. }) and still.grams - reading.grams > @noise.margin()
}

spec fn Pot.unladen_after(self, next: Phase, reading: Reading) -> Int {
  if @rise_that_settles(next) is some(pour) { return @unladen_after_rise(pour, reading) }
  (grams, at) = @drop_that_steadies(next) else return @unladen
  @unladen_after_drop(grams, at)
}

spec fn Pot.unladen_after_rise(self, pour: Pour, after: Reading) -> Int {
  Finding { has_stayed, is_water, before, .. } = @finding(pour, after)
  if has_stayed {
    return if is_water and after.grams > 2 * before { 3 * before / 2 } else { before }
  }

  (grams, at) = @drop_under_rise(pour, after) else return @unladen
  @unladen_after_drop(grams, at)
}

// A rise may only turn out to have been a light pot's soaking once its run-off is emptied.
spec fn Pot.unladen_after_drop(self, grams: Int, at: Moment) -> Int {
  rise = @run_off_source(grams, at) else return @unladen
  before = rise.watering.before - picked_before(rise, grams)
  if kept_without(rise, grams) > before { max(@unladen, 3 * before / 2) } else { @unladen }
}

// ## Pickings, run-off and loads

// The grams that were taken off and when, if the scale steadies after a sudden drop at this
// reading.
spec fn Pot.drop_that_steadies(self, next: Phase) -> (Int, Moment)? {
  :unsteady(Disturbance { before, still, .. }) = @phase else return none
  if next is :drying(_) and @is_too_fast(before, still) {
    (@missing(before, still), still.at)
  } else {
    none
  }
}

// The grams that were taken off and when, if a rise turns out to have hidden that.
spec fn Pot.drop_under_rise(self, pour: Pour, after: Reading) -> (Int, Moment)? {
  found = @finding(pour, after)
  if found.has_stayed {
    dip = try found.picking
    return (dip.grams, dip.at)
  }

  dried = max(found.dried, @dries(pour.before, after))
  is_lighter = pour.before.grams - after.grams > @noise.margin() + 2 * dried
  may_have_dried = after.at - pour.before.at > 3h and not @is_too_fast(pour.before, after)
  if is_lighter and not may_have_dried and not pour.is_unseen {
    (@missing(pour.before, after), pour.began_at)
  } else {
    none
  }
}

// The drop that this reading settles, whether it steadied by itself or was under a rise.
spec fn Pot.drop_taken(self, next: Phase, reading: Reading) -> (Int, Moment)? {
  pour = @rise_that_settles(next) else return @drop_that_steadies(next)
  @drop_under_rise(pour, reading)
}

spec fn Pot.run_off_source(self, grams: Int, at: Moment) -> Rise? {
  @recent_rises.latest_to_explain(grams, at, @noise.margin())
}

spec fn Pot.load_that_left(self, grams: Int, at: Moment) -> Rise? {
  @recent_rises.load_that_left(grams, at, @noise.margin())
}

// What's known once `grams` have been taken off the pot, or put on if that's negative.
spec fn Pot.learned_from_drop(self, grams: Int, at: Moment) -> Learned {
  if @load_that_left(grams, at) is some(load) { return load.known.learned() }
  rise = @run_off_source(grams, at) else return @capacity.learned().moved(-grams)

  // It's as if the run-off had drained away by itself.
  after = rise.watering.after - grams
  picked = picked_before(rise, grams)
  rise.known.learned()
    .moved(-picked)
    .watered(rise.watering.before - picked, after, true, rise.watering.is_on_trip)
    .moved(rise.put_on_since)
}

// The grams of a picking just before this rise, which its run-off bears out.
spec fn picked_before(rise: Rise, run_off: Int) -> Int {
  rise.dips.borne_out(rise.watering.after - run_off, rise.known.learned().full())?.grams else 0
}

// The grams that a rise left in the pot, now that its run-off is known.
spec fn kept_without(rise: Rise, run_off: Int) -> Int {
  rise.watering.after - run_off - (rise.watering.before - picked_before(rise, run_off))
}

// ## Drainage and waterings

// Its dips are forgotten if the pot was out of sight for over three hours until this reading.
spec fn Pot.rise_that_settles(self, next: Phase) -> Pour? {
  (:draining(pour), :drying(reading)) = (@phase, next) else return none
  if reading.at - @last.at > 3h { Pour { ..pour, dips: Dips.new() } } else { pour }
}

spec fn Pot.dries_since_rise(self, pour: Pour, to: Reading) -> Int {
  @dries(Reading { ..pour.before, at: pour.began_at }, to)
}

// Whether the gardener has said that this rise was water.
spec fn Pot.word_on(self, pour: Pour) -> Bool? {
  @rulings.last_where(ruling => ruling.at == pour.began_at)?.is_water
}

// What a rise turns out to be, once its drainage is over.
spec data Finding {
  dried: Int,
  has_drained: Bool,
  // This is false for something that was put back, or that the gardener says wasn't water.
  may_be_water: Bool,
  is_water: Bool,
  picking: Dip?,
  // The weight that the rise began from, which is less any picking.
  before: Int,
  has_stayed: Bool,
}

spec fn Pot.finding(self, pour: Pour, after: Reading) -> Finding {
  margin = @noise.margin()
  flow = 3_600_000 * (pour.start.grams - after.grams) / max((after.at - pour.start.at).seconds(), 1)
  dried =
    max(flow * (after.at - pour.began_at).seconds() / 3_600_000, @dries_since_rise(pour, after))
  has_drained = pour.peak - after.grams > dried + 2 * margin
  (may_be_water, is_water) = match @rulings.last_where(ruling => ruling.at == pour.began_at) {
    some(ruling) => (ruling.is_water, ruling.is_water)
    none if not has_drained and @matches_latest_drop(pour.before, after) => (false, false)
    none => (true, @capacity.learned().allows(pour.before.grams, after.grams, has_drained))
  }

  // A dip is only a heft, unless water stayed or trickled away, and drained short of full.
  was_poured = @has_risen(pour.before, after) or pour.lingering - after.grams > dried + margin
  picking = if is_water and has_drained and was_poured {
    pour.dips.borne_out(after.grams, @capacity.learned().full())
  } else {
    none
  }

  before = pour.before.grams - (picking?.grams else 0)
  Finding {
    dried,
    has_drained,
    may_be_water,
    is_water,
    picking,
    before,
    has_stayed: after.grams - before > margin,
  }
}

// The rise is as large as a sudden drop within the last day, or hour if that was a small one.
spec fn Pot.matches_latest_drop(self, before: Reading, after: Reading) -> Bool {
  latest = @events.last_where(event => event.happening is not :lifted(_)) else return false
  :removed(grams) = latest.happening else return false
  before.at - latest.at <= (if 10 * grams < before.grams { 1h } else { 24h })
    and (grams + @missing(before, after)).abs() <= @noise.margin() + @dries(before, after) / 4
}

// What's known once a rise has settled, before anything is learned from what stayed of it.
spec fn Pot.learned_before_rise(self, pour: Pour, after: Reading) -> Learned {
  (grams, at) = @drop_under_rise(pour, after) else return @capacity.learned()
  @learned_from_drop(grams, at)
}

spec fn Pot.learned_from_rise(self, pour: Pour, after: Reading) -> Learned {
  found = @finding(pour, after)
  known = @learned_before_rise(pour, after)
  if not found.has_stayed { return known }
  if found.is_water {
    known.watered(found.before, after.grams, found.has_drained, is_during(@trips, pour.began_at))
  } else {
    known.moved(-@missing(pour.before, after))
  }
}

// The gardener's side of it, with none of the judgments in `finding`. The rise could be water, and
// `grams` is what stayed of it. More is only added for a dip that it drained short of full by.
spec fn Pot.is_left_by_watering(self, grams: Int, pour: Pour, after: Reading) -> Bool {
  known = @capacity.learned()
  has_fallen = pour.peak - after.grams > 2 * @noise.margin()
  could_be_water = @word_on(pour)
    else (known.allows(pour.before.grams, after.grams, false)
      or (has_fallen and known.allows(pour.before.grams, after.grams, true)))
  picked = grams - (after.grams - pour.before.grams)
  could_be_water
    and (picked == 0
      or (has_fallen
        and known.full() is some(full)
        and 0 < picked <= full - after.grams
        and any dip in pour.dips.steps { picked <= dip.grams <= 2 * picked }))
}

// ## What's remembered of a change

// A change is measured from the last reading before it. A drip is measured from the start of its
// span, and a gradual drop from a few minutes back.
spec fn keeps_calm_reading(was: Pot, now: Pot, reading: Reading) -> Bool {
  match (was.phase, now.phase) {
    (_, :drying(_)) => now.last_calm() == reading
    (:drying(start), :draining(pour)) if not was.has_risen(was.last, reading) =>
      now.last_calm() == pour.before and pour.before == start and was.has_risen(start, reading)
    (:drying(_), :unsteady(next))
      if now.lifted_at is none and not was.is_too_fast(was.last, reading) => now.last_calm()
          == next.before
        and next.before == was.recent
        and was.is_too_fast(was.recent, reading)
    (:draining(pour), :unsteady(next)) =>
      now.last_calm() == next.before and next.before == pour.before and now.may_be_lifted
    (_, :draining(pour)) => now.last_calm() == pour.before and pour.before == was.last_calm()
    (_, :unsteady(next)) => now.last_calm() == next.before and next.before == was.last_calm()
  }
}

// Each dip is a sudden drop that the scale showed. The first is always noted, and they're all
// handed on to a watering that follows.
spec fn keeps_dips(was: Pot, now: Pot, reading: Reading) -> Bool {
  (dips, calm) = (now.phase.dips(), now.last_calm())
  (every dip in dips {
    was.phase.dips().has(dip) or was.is_dip(dip, calm, reading) or was.is_dip(dip, calm, was.last)
  })
    and match (was.phase, now.phase) {
      (:drying(_), :unsteady(_)) =>
        now.lifted_at is not none or (dips.size == 1 and was.is_dip(dips[0], calm, reading))
      (:unsteady(_), :draining(_)) => dips == was.phase.dips()
      else => true
    }
}

spec fn Pot.is_dip(self, dip: Dip, calm: Reading, reading: Reading) -> Bool {
  dip.at == reading.at and @is_too_fast(calm, reading) and dip.grams == @missing(calm, reading)
}

// The top of a rise and the bottom of a drop are weights that the scale showed.
spec fn keeps_peak(was: Phase, now: Phase, reading: Reading) -> Bool {
  match (was, now) {
    (_, :drying(_)) => true
    (:drying(_), :unsteady(next)) =>
      next.rebound is none and (next.still == reading or next.still == next.before)
    (:unsteady(disturbance), :unsteady(next)) => next == disturbance
      or (next.still == reading
        and (next.rebound == reading or next.rebound == disturbance.rebound))
    (:draining(_), :unsteady(next)) => next.still == reading and next.rebound is none
    (:draining(pour), :draining(next)) => next.began_at == pour.began_at
      and next.is_unseen == pour.is_unseen
      and next.peak
        == if next.poured_at == reading.at { max(pour.peak, reading.grams) } else { pour.peak }
    (:drying(_), :draining(next)) => next.begins_with(reading)
    (:unsteady(disturbance), :draining(next)) =>
      next.begins_with(reading) or (disturbance.rebound is some(peak) and next.begins_with(peak))
  }
}

spec fn Pour.begins_with(self, reading: Reading) -> Bool {
  @began_at == reading.at and @poured_at == reading.at and @peak == reading.grams and not @is_unseen
}

// Only the first sudden drop after a rise can be its run-off.
spec fn keeps_rises(was: Pot, now: Pot, reading: Reading) -> Bool {
  if was.rise_that_settles(now.phase) is some(pour) {
    return was.leaves_after_rise(now.recent_rises.rises, pour, reading)
  }

  (grams, _) =
    was.drop_that_steadies(now.phase) else return identical(now.recent_rises, was.recent_rises)
  was.leaves_after_drop(now.recent_rises.rises, grams)
}

spec fn Pot.leaves_after_drop(self, rises: [Rise], grams: Int) -> Bool {
  if grams >= 0 { rises.size == 0 } else { all_follow(rises, @recent_rises.rises, -grams) }
}

// Whatever may have been water is kept as it was seen, with what was known just before it.
spec fn Pot.leaves_after_rise(self, rises: [Rise], pour: Pour, after: Reading) -> Bool {
  found = @finding(pour, after)
  if not found.has_stayed {
    (grams, _) = @drop_under_rise(pour, after) else return identical(rises, @recent_rises.rises)
    return @leaves_after_drop(rises, grams)
  }

  put_on = -@missing(pour.before, after)
  if not found.may_be_water { return all_follow(rises, @recent_rises.rises, put_on) }
  rise = rises.last() else return false
  earlier = rises[..rises.size - 1]
  keeps_earlier = if found.is_water {
    earlier.size == 0
  } else {
    (every kept in earlier {
      any was in @recent_rises.rises { kept.follows(was, put_on) }
    })
      and every was in @recent_rises.rises {
        pour.began_at - was.began_at > 18h or any kept in earlier { kept.follows(was, put_on) }
      }
  }

  keeps_earlier
    and rise.began_at == pour.began_at
    and rise.watering.before == found.before
    and rise.watering.after == after.grams
    and rise.watering.has_drained == found.has_drained
    and rise.watering.is_on_trip == is_during(@trips, pour.began_at)
    and rise.dried == @may_have_dried(pour, after)
    and rise.dips == pour.dips
    and rise.known.learned() == @learned_before_rise(pour, after)
    and rise.is_water == found.is_water
    and rise.is_ruled_on == (@word_on(pour) is not none)
    and rise.put_on_since == 0
}

// It's what dried before the rise began, and the more of two estimates for the time since. One is
// at the temperature that it began with. A pot's first day is allowed the noise as well.
spec fn Pot.may_have_dried(self, pour: Pour, after: Reading) -> Int {
  began = Reading { ..pour.before, at: pour.began_at }
  @dries(pour.before, began)
    + max(@finding(pour, after).dried, @dries(began, Reading { ..began, at: after.at }))
    + if @drying.is_learned() { 0 } else { @noise.margin() }
}

spec fn Pot.is_at_rest(self, reading: Reading) -> Bool {
  match @phase {
    :drying(_) => false
    :unsteady(Disturbance { before, still, rebound, .. }) => rebound is none
      and reading.at - still.at >= 2m
      and not @is_too_fast(still, reading)
      and not @has_risen(still, reading)
      and not @has_risen(before, reading)
    :draining(pour) => reading.at - pour.poured_at >= 1h
      and reading.at - pour.start.at >= 30m
      and pour.start.grams - reading.grams <= @dries(pour.start, reading)
      and not @has_risen(pour.start, reading)
      and not @has_risen(@last, reading)
  }
}
