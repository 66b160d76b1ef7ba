// Follows one pot's readings, and tells slow drying apart from everything else that moves a scale.
part pot_rules
part pot/temperatures
part pot/stuck_scale
part pot/noise
part pot/coarse_scale
part pot/lifts
part pot/spans
part pot/jumps
part pot/pickings
part pot/run_off
part pot/loads

import ./capacity { Capacity, Learned, Watering }
import ./dips { Dip, Dips }
import ./drift { DriftLog, Level }
import ./drying { Drying }
import ./history { History }
import ./reading { Celsius, Reading }
import ./recent_rises { Rise, RecentRises, all_follow }
import ./trips { EnteredReturn, is_during }

// What's lost this soon after a watering is drainage, and so is the rest until the flow dies down.
const least_drain_time = 1h

// A pot can dry enough in this time to pass for a picking, if it's out in the sun.
const long_spell = 3h

const events_kept = 20

pub type Phase =
  | drying(start: Reading)  // The span that's being measured began at `start`.
  | unsteady(Disturbance)
  | draining(Pour)

// A rise in weight that hasn't settled yet.
pub data Pour {
  before: Reading,
  dips: Dips,
  began_at: Moment,
  // The last time that the weight rose, or that the pot was put back on its scale.
  poured_at: Moment,
  peak: Int,
  // The most that it weighed once a hand would have let go. Water takes longer than that to leave.
  lingering: Int = 0,
  // The flow is measured over spans too. This one began at `start`, and `last_flow` is the
  // milligrams an hour that were lost in the one before.
  start: Reading,
  last_flow: Int? = none,
  // The readings may begin just after a watering that wasn't seen.
  is_unseen: Bool = false,
}

pub type Happening =
  | watered(kept: Int, drained: Int)
  | added(grams: Int)
  | removed(grams: Int)
  | lifted(Duration)

pub data Event { at: Moment, happening: Happening }

// The gardener's word on whether the rise that began at that time was water.
pub data Ruling { at: Moment, is_water: Bool }

pub type Pot {
  // The latest reading with the pot on its scale, or the first that a stuck scale has repeated.
  pub readonly last: Reading,
  pub readonly heard_at: Moment,
  pub readonly lifted_at: Moment? = none,
  pub readonly is_stuck: Bool = false,
  pub readonly phase: Phase,
  // The grams that the plant has been seen to use.
  pub readonly used: Int = 0,
  pub readonly drying: Drying = Drying.new(),
  pub readonly capacity: Capacity = Capacity.new(),
  pub readonly drift_log: DriftLog,
  // The latest temperature in each hour of the day, in UTC.
  pub readonly temperatures: [Celsius?; 24] = [none; 24],
  pub readonly events: List<Event> = [],
  pub readonly history: History = History.new(),
  // A reading of the last few minutes, from which small drops are added up while it's drying.
  recent: Reading,
  // The latest reading that had a temperature of its own, unless the scale has been stuck since.
  measured: Reading?,
  rulings: List<Ruling>,
  trips: List<EnteredReturn>,
  noise: Noise = Noise.new(),
  // Its weight before it last got heavier, or more for a light pot. A lift has to read under half
  // of this, so that a cat jumping off isn't one.
  unladen: Int,
  // It has dropped so far that the pot may be off a heavy saucer. A saucer doesn't dry, so that's
  // only taken for a picking once what's left has been seen to.
  may_be_lifted: Bool = false,
  recent_rises: RecentRises = RecentRises.new(),
  // The first of the latest readings, if two or more in a row have been of the same weight.
  unchanged_since: Reading? = none,
  plateau: Plateau? = none,
  // The least that it has ever weighed on its scale.
  lightest: ProofOnly<Int>,
}
  // No drying is being measured while the pot is off its scale.
  claim if @lifted_at is not none { @phase is not :drying(_) }
  claim @recent.at <= @last.at <= @heard_at and @phase.is_in_order(@heard_at)
  // Every weight that a lift is judged by is one that the pot has really had, or more.
  claim 20 < @lightest <= min(@last.grams, @unladen) and @phase.is_no_lighter_than(@lightest)
  claim @lightest <= @recent.grams
  claim if @plateau is some(plateau) {
    plateau.first.at <= @heard_at and @lightest <= plateau.first.grams
  }

// Returns none if the scale is empty.
pub fn Pot.new(
  first: Reading,
  take rulings: List<Ruling> = [],
  take trips: List<EnteredReturn> = [],
) -> Pot? {
  claim if result is some(pot) {
    pot.used == 0 and pot.capacity.most_held == 0 and pot.phase is :draining(_)
  }

  claim (result is none) == (first.grams <= 20)
  claim if result is some(pot) {
    pot.last == first
      and pot.last_calm() == first
      and pot.unladen == first.grams
      and pot.lightest == first.grams
      and pot.drying == Drying.new()
      and pot.recent_rises.rises.is_empty()
      and pot.phase.dips().is_empty()
      and pot.heard_at == first.at
      and pot.measured == (if first.celsius is none { none } else { some(first) })
      and pot.unchanged_since is none
      and pot.plateau is none
      and not pot.is_stuck
      and pot.rulings == rulings
      and pot.trips == trips
  }

  if first.grams <= empty_scale { return none }
  pour = Pour { ..Pour.new(first, first), is_unseen: true }
  Pot {
    last: first,
    heard_at: first.at,
    phase: :draining(pour),
    drift_log: DriftLog.new(first.at),
    recent: first,
    measured: if first.celsius is none { none } else { first },
    rulings,
    trips,
    unladen: first.grams,
    lightest: proof_only(first.grams),
  }
}

// This is for the waterings that have yet to settle.
pub fn Pot.set_trips(edit self, take trips: List<EnteredReturn>) { @trips = trips }

pub fn Pot.record(edit self, reading: Reading) {
  require reading.at > @heard_at

  claim @heard_at == reading.at

  // All that's learned or forecast goes by the same temperature.
  spec meant = Reading { ..reading, celsius: (old self).celsius_for(reading) }
  claim identical(
    Pot { ..self, measured: old @measured },
    (old self).having_watched_for_steps(meant).having_followed_unless_stuck(meant),
  )

  claim keeps_latest_temperature(old self, self, reading)

  filled = @with_temperature(reading)
  @watch_for_steps(filled)
  @follow_unless_stuck(filled)
  @remember_temperature(reading)
}

// Takes a reading at its word.
fn Pot.follow(edit self, reading: Reading) {
  proved require reading.at > @heard_at

  claim only_a_span_counts(old self, self, reading)
  claim span_is_never_resumed(old self, self, reading)

  claim span_of_drying_counts(old self, self, reading)

  claim is_lifted_by_the_rule(old self, self, reading)
  claim lift_counts_nothing(old self, self)
  claim lift_changes_no_weight(old self, self)

  claim half_of_lightest_is_a_lift(old self, self, reading)
  claim keeps_lightest(old self, self, reading)

  claim may_be_lifted_by_the_rule(old self, self, reading)

  claim possible_lift_counts_nothing(old self, self, reading)

  claim keeps_unladen(old self, self, reading)

  // **Drainage.** A rise starts it, it lasts at least an hour, and none of it counts.
  claim if reading.grams > (old self).last_calm().grams + (old @noise).margin()
      and reading.grams > (old @last).grams + (old @noise).margin()
      and @lifted_at is none {
    @phase is :draining(pour) and pour.poured_at == reading.at
  }

  // So does a drip, once it adds up over a span.
  claim if old @phase is :drying(start)
      and (old self).has_risen(start, reading)
      and @lifted_at is none {
    @phase is :draining(pour) and pour.poured_at == reading.at
  }

  claim if old @phase is :draining(pour) and reading.at - pour.poured_at < 1h {
    @phase is :draining(next) and (next.poured_at == pour.poured_at or next.poured_at == reading.at)
  }

  claim if old @phase is :draining(_) or @phase is :draining(_) { counts_nothing(old self, self) }

  claim learns_from_drop(old self, self)

  claim if (old self).rise_that_settles(@phase) is some(pour) {
    @capacity.learned() == (old self).learned_from_rise(pour, reading)
  }

  claim if (old self).drop_that_steadies(@phase) is none
      and (old self).rise_that_settles(@phase) is none {
    identical(@capacity, old @capacity)
  }

  // **Holding.** What it can hold only ever changes to what a watering left in it once its drainage
  // was over, or once its run-off was emptied, or back to what it was before a load.
  claim @capacity.most_held == (old @capacity).most_held
    or ((old self).rise_that_settles(@phase) is some(pour)
      and reading.at - pour.poured_at >= 1h
      and (old self).is_left_by_watering(@capacity.most_held, pour, reading))
    or ((old self).drop_taken(@phase, reading) is some((grams, at))
      and (old self).run_off_source(grams, at) is some(rise)
      and @capacity.most_held == max(rise.known.most_held, kept_without(rise, grams)))
    or ((old self).drop_taken(@phase, reading) is some((grams, at))
      and (old self).load_that_left(grams, at) is some(load)
      and @capacity.most_held == load.known.most_held)

  claim load_leaves_no_trace(old self, self)

  claim run_off_is_not_held(old self, self)

  claim sudden_drop_counts_nothing(old self, self, reading)

  claim small_drops_count_nothing(old self, self, reading)

  claim keeps_recent(old self, self, reading)

  claim drop_is_timed_from_its_reading(old self, self, reading)

  claim drop_has_to_hold(old self, self, reading)

  claim handling_adds_no_thirst(old self, self)

  claim picking_lowers_full_weight(old self, self)

  // **Keeping track.** The claims above rest on what it remembers, so none of that is made up or
  // lost.
  claim @heard_at == reading.at and @rulings == old @rulings and @trips == old @trips
  claim if @lifted_at is none { @last == reading }
  claim noise_widens_slowly(old self, self)
  claim keeps_hourly_temperatures(old self, self, reading)

  claim keeps_calm_reading(old self, self, reading)
  claim keeps_dips(old self, self, reading)
  claim keeps_peak(old @phase, @phase, reading)
  claim keeps_rises(old self, self, reading)

  // A pot that holds its weight is calm again in two minutes, or an hour after a watering, unless
  // that may only be its saucer.
  claim if @lifted_at is none
      and old @lifted_at is none
      and (old self).is_at_rest(reading)
      and (not @may_be_lifted or (old self).has_dried_since_drop(reading)) {
    @phase == :drying(reading)
  }

  @heard_at = reading.at
  @temperatures[hour_of_day(reading.at)] = reading.celsius
  if @is_off_scale(reading) { return @lift(reading.at) }

  @lightest = proof_only(min(@lightest, reading.grams))
  @may_be_lifted = @looks_lifted_off_saucer(reading)
  was_lifted = @lifted_at is not none
  if @lifted_at.take() is some(since) { @log(since, :lifted(reading.at - since)) }
  match copy @phase {
    :drying(start) => @watch_drying(start, reading)
    :unsteady(disturbance) => @wait_until_steady(disturbance, reading, was_lifted)
    :draining(pour) => @wait_until_drained(pour, reading, was_lifted)
  }

  @noise.observe(reading.grams - @last.grams)
  @last = reading
  if @phase == :drying(reading) or reading.at - @recent.at >= time_to_add_up { @recent = reading }
  if @phase is :drying(_) {
    @drift_log.settle(reading.at, @capacity.drift)
  } else {
    @drift_log.see(@latest_level(), @noise.margin())
  }

  @history.add(reading.at, @last_believed().grams)
}

fn Pot.latest_level(self) -> Level {
  latest = @drift_log.unsettled.levels.last()
  first = if latest is some(level) and @is_still_at(level) { level.first } else { @last }
  grams = -@sudden_loss(@last_calm(), @last)
  is_no_water = grams < 0 or (@phase is :draining(pour) and @ruling_on(pour) == some(false))
  is_held = @last.at - first.at >= time_to_steady and not @may_be_lifted
  Level { first, last: @last, grams, is_solid: is_held and is_no_water }
}

fn Pot.is_still_at(self, level: Level) -> Bool {
  not [level.first, level.last].any(from => @is_rise(from, @last) or @is_sudden_drop(from, @last))
}

// How much heavier the scale shows it to be than is believed yet, apart from drying.
pub fn Pot.gain_not_believed(self) -> Int { -@sudden_loss(@last_believed(), @last) }

// How far below its full weight the pot is, as of the latest reading that can be believed. Returns
// none until a watering has been seen.
pub fn Pot.grams_below_full(self) -> Int? {
  claim result == @capacity.full().map(full => max(full - @last_believed().grams, 0))

  max((try @capacity.full()) - @last_believed().grams, 0)
}

// Water counts as soon as it's poured, so that the gardener doesn't water the same pot twice.
pub fn Pot.last_believed(self) -> Reading {
  claim if @phase is :drying(_) { result == @last }
  claim if @phase is :unsteady(disturbance) { result == disturbance.before }

  // A gain is only believed before it has settled if the gardener says that it's water, or else if
  // it could be, by what it has shown so far.
  claim if @phase is :draining(pour) {
    could_be_water = @capacity.learned().allows(
      pour.before.grams,
      @last.grams,
      pour.peak - @last.grams > @dries_since_rise(pour, @last) + 2 * @noise.margin(),
    )
    is_water = @word_on(pour) else (could_be_water and not @matches_latest_drop(pour.before, @last))
    result == if @last.grams > pour.before.grams and is_water { @last } else { pour.before }
  }

  // A weight that just sits there is never believed far past a full weight at which it has drained.
  claim if @phase is :draining(pour)
      and pour.began_at <= @last.at
      and @word_on(pour) is none
      and @capacity.has_overflowed
      and @capacity.full() is some(full)
      and pour.peak - @last.grams <= @noise.margin() {
    result.grams <= max(full, pour.before.grams) + @capacity.most_held / 2
  }

  if @phase is :draining(pour)
      and @last.grams > pour.before.grams
      and (@ruling_on(pour) else @looks_like_water(pour)) {
    return @last
  }

  @last_calm()
}

fn Pot.ruling_on(self, pour: Pour) -> Bool? {
  @rulings.last_where(each => each.at == pour.began_at)?.is_water
}

// It may yet drain, but the wider limits for a soaking wait until that shows.
fn Pot.looks_like_water(self, pour: Pour) -> Bool {
  has_drained = pour.peak - @last.grams > 2 * @noise.margin() + @expected_loss(pour.first(), @last)
  watering = Watering { before: pour.before.grams, after: @last.grams, has_drained }
  not @is_put_back(pour.before, @last) and @capacity.could_be_water(watering)
}

// Returns when the latest rise began, and how many grams of it have stayed.
pub fn Pot.latest_rise(self) -> (Moment, Int)? {
  if @phase is :draining(pour) and @is_rise(pour.before, @last) {
    return (pour.began_at, @last.grams - pour.before.grams)
  }

  for event in @events.sorted_by(each => each.at).reversed() {
    if event.happening is :watered(grams, _) | :added(grams) { return (event.at, grams) }
  }

  none
}

// The latest reading from before whatever is disturbing the pot now.
fn Pot.last_calm(self) -> Reading {
  match @phase {
    :drying(_) => @last
    :unsteady(disturbance) => disturbance.before
    :draining(pour) => pour.before
  }
}

fn Pour.new(before: Reading, reading: Reading, take dips: Dips = Dips.new()) -> Pour {
  Pour {
    before,
    dips,
    began_at: reading.at,
    poured_at: reading.at,
    peak: reading.grams,
    start: reading,
  }
}

// Drainage is measured from here, since whatever dried before the rise was already gone.
fn Pour.first(self) -> Reading { Reading { ..@before, at: @began_at } }

fn Pot.wait_until_drained(edit self, take pour: Pour, reading: Reading, was_lifted: Bool) {
  proved require @phase == :draining(pour) and @is_following(reading)

  // What it dried while it was out of sight would be taken for a shortfall.
  if reading.at - @last.at > long_spell {
    pour.dips = Dips.new()
    @phase = :draining(pour)
  }

  if was_lifted or @is_rise(@last, reading) or @is_rise(pour.start, reading) {
    // If nothing has lingered, the rise so far may only have been the hand that picked.
    if pour.lingering <= pour.before.grams + @noise.margin() {
      pour.dips = @with_dip(pour.dips, pour.before, @last)
    }

    peak = max(pour.peak, reading.grams)
    @phase =
      :draining(Pour { ..pour, poured_at: reading.at, peak, start: reading, last_flow: none })
    return
  }

  if reading.at - pour.poured_at >= time_to_steady and reading.grams > pour.lingering {
    pour.lingering = reading.grams
    @phase = :draining(pour)
  }

  if reading.at - pour.start.at >= span {
    flow = (pour.start.grams - reading.grams) * 3_600_000 / (reading.at - pour.start.at).seconds()
    if reading.at - pour.poured_at < least_drain_time or not @has_stopped(pour, reading, flow) {
      @phase = :draining(Pour { ..pour, start: reading, last_flow: flow })
    } else if @may_be_lifted {
      @phase = :unsteady(Disturbance { before: pour.before, still: reading })
    } else {
      @settle(pour, reading, flow)
      @phase = :drying(reading)
    }
  }
}

// Drainage keeps slowing down. So it's over once the loss is about what drying accounts for, or has
// leveled off at a pace that drying could keep up.
fn Pot.has_stopped(self, pour: Pour, reading: Reading, flow: Int) -> Bool {
  lost = pour.start.grams - reading.grams
  if 2 * lost <= 3 * @expected_loss(pour.start, reading) + @noise.margin() { return true }
  pour.last_flow is some(last_flow)
    and 10 * flow >= 9 * last_flow
    and not @is_sudden_drop(pour.start, reading)
}

// Decides what a rise was, now that its drainage is over. What still flows out is drying.
fn Pot.settle(edit self, pour: Pour, after: Reading, flow: Int) {
  proved require @phase == :draining(pour)
    and after.at == @heard_at
    and after.at - pour.start.at >= 30m
  proved require flow
    == (pour.start.grams - after.grams) * 3_600_000 / (after.at - pour.start.at).seconds()

  claim @capacity.learned() == (old self).learned_from_rise(pour, after)
  claim @unladen == (old self).unladen_after_rise(pour, after)
  claim (old self).leaves_after_rise(@recent_rises.rises, pour, after)

  dried = max(grams_lost(flow, after.at - pour.began_at), @expected_loss(pour.first(), after))
  drained = pour.peak - after.grams - dried
  has_drained = drained > 2 * @noise.margin()
  is_on_trip = is_during(@trips, pour.began_at)
  seen = Watering { before: pour.before.grams, after: after.grams, has_drained, is_on_trip }
  ruling = @ruling_on(pour)
  may_be_water = ruling else (has_drained or not @is_put_back(pour.before, after))
  is_water = ruling else (may_be_water and @capacity.could_be_water(seen))

  // A heft and a bump can look like a picking and a soaking, but nothing stays or trickles away.
  was_poured =
    @is_rise(pour.before, after) or pour.lingering - after.grams - dried > @noise.margin()
  picking = if is_water and was_poured { pour.dips.picking(seen, @capacity.full()) } else { none }
  watering = Watering { ..seen, before: seen.before - (picking?.grams else 0) }
  spec found = @finding(pour, after)
  prove found.dried == dried
  prove found.has_drained == has_drained
  prove found.may_be_water == may_be_water and found.is_water == is_water
  prove found.picking == picking
  prove found.before == watering.before
  if watering.after <= watering.before + @noise.margin() {
    // Nothing stayed. If the pot ended up lighter, the rise was a hand that picked something.
    if @hid_a_drop(pour, after, dried) { @change_suddenly(pour.before, after, pour.began_at) }
    return
  }

  if picking is some(dip) { @take_off(dip.grams, dip.at) }
  prove @capacity.learned() == (old self).learned_before_rise(pour, after)
  prove @missing(pour.before, after) == (old self).missing(pour.before, after)
  rise = Rise {
    began_at: pour.began_at,
    watering,
    dried: @most_dried(pour, after, dried),
    dips: pour.dips,
    known: @capacity,
    is_water,
    is_ruled_on: ruling is not none,
  }

  @unladen = watering.before
  if is_water {
    @water(watering, if has_drained { drained } else { 0 }, pour.began_at)
  } else {
    @change_suddenly(pour.before, after, pour.began_at)
  }

  if may_be_water { @recent_rises.add(rise) }
}

// The most that drying may have hidden of a rise. `dried` is the estimate since it began, which
// falls short if the sun went down meanwhile. On a pot's first day it rests on two noisy readings.
fn Pot.most_dried(self, pour: Pour, after: Reading, dried: Int) -> Int {
  at_first = @expected_loss(pour.first(), Reading { ..pour.before, at: after.at })
  error = if @drying.is_learned() { 0 } else { @noise.margin() }
  @expected_loss(pour.before, pour.first()) + max(dried, at_first) + error
}

// `dried` is what it has lost to drying since the rise began.
fn Pot.hid_a_drop(self, pour: Pour, after: Reading, dried: Int) -> Bool {
  if pour.is_unseen { return false }
  if after.at - pour.before.at > long_spell and not @is_sudden_drop(pour.before, after) {
    return false
  }

  pour.before.grams - after.grams
    > @noise.margin() + 2 * max(dried, @expected_loss(pour.before, after))
}

fn Pot.water(edit self, watering: Watering, drained: Int, at: Moment) {
  // A light pot's saucer can be much of its dry weight, so only a quarter of that has to go.
  if watering.after > 2 * watering.before { @unladen = max(@unladen, watering.before * 3 / 2) }

  @capacity.water(watering)
  @log(at, :watered(watering.after - watering.before, drained))
}

// A rise soon after a sudden drop of the same size is the same thing being put back. Small ones
// often match by chance, as a picking and a top-up may, so they're given less time.
fn Pot.is_put_back(self, before: Reading, after: Reading) -> Bool {
  claim result == @matches_latest_drop(before, after)

  latest = @events.last_where(event => event.happening is not :lifted(_)) else return false
  :removed(grams) = latest.happening else return false
  dried = @expected_loss(before, after)
  time_to_put_back = if 10 * grams >= before.grams { 24h } else { 1h }
  before.at - latest.at <= time_to_put_back
    and (after.grams - before.grams + dried - grams).abs() <= @noise.margin() + dried / 4
}

fn Pot.log(edit self, at: Moment, happening: Happening) {
  if @events.size >= events_kept { _ = @events.remove(0) }
  @events.push(Event { at, happening })
}
