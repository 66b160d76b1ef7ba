// Follows one pot's readings, and tells slow drying apart from everything else that moves a scale.
//
// This file has the pot's state, and the path that a reading takes through it. Each rule is a part
// in pot/, which has its claims and then its code. pot_rules.stet has the terms that claims use.
part pot_rules

// The scale
part pot/temperatures, pot/noise, pot/coarse_scale, pot/stuck_scale

// What moves it
part pot/jumps, pot/spans, pot/lifts, pot/pickings, pot/drainage, pot/waterings
part pot/run_off, pot/loads

// What the rest of the panel asks
part pot/unsettled, pot/diary

import ./capacity { Capacity, Learned, Watering }
import ./dips { Dip, Dips }
import ./drift { DriftLog, Level }
import ./drying { Drying }
import ./history { History }
import ./reading { Celsius, Reading }
import ./recent_rises { Rise, RecentRises, all_follow }
import ./trips { EnteredReturn, is_during }

pub type Phase =
  | drying(start: Reading)  // The span that's being measured began at `start`.
  | unsteady(Disturbance)
  | draining(Pour)

// The gardener's word on whether the rise that began at that time was water.
pub data Ruling { at: Moment, is_water: Bool }

pub type Pot {
  // The latest reading with the pot on its scale, or the first that a stuck scale has repeated.
  pub readonly last: Reading,
  pub readonly heard_at: Moment,
  pub readonly lifted_at: Moment? = none,
  pub readonly is_stuck: Bool = false,
  pub readonly phase: Phase,
  // The grams that the plant has been seen to use.
  pub readonly used: Int = 0,
  pub readonly drying: Drying = Drying.new(),
  pub readonly capacity: Capacity = Capacity.new(),
  pub readonly drift_log: DriftLog,
  // The latest temperature in each hour of the day, in UTC.
  pub readonly temperatures: [Celsius?; 24] = [none; 24],
  pub readonly events: List<Event> = [],
  pub readonly history: History = History.new(),
  // A reading of the last few minutes, from which small drops are added up while it's drying.
  recent: Reading,
  // The latest reading that had a temperature of its own, unless the scale has been stuck since.
  measured: Reading?,
  rulings: List<Ruling>,
  trips: List<EnteredReturn>,
  noise: Noise = Noise.new(),
  // Its weight before it last got heavier, or more for a light pot. A lift has to read under half
  // of this, so that a cat jumping off isn't one.
  unladen: Int,
  // It has dropped so far that the pot may be off a heavy saucer. A saucer doesn't dry, so that's
  // only taken for a picking once what's left has been seen to.
  may_be_lifted: Bool = false,
  recent_rises: RecentRises = RecentRises.new(),
  // The first of the latest readings, if two or more in a row have been of the same weight.
  unchanged_since: Reading? = none,
  plateau: Plateau? = none,
  // The least that it has ever weighed on its scale.
  lightest: ProofOnly<Int>,
}
  // No drying is being measured while the pot is off its scale.
  claim if @lifted_at is not none { @phase is not :drying(_) }
  claim @recent.at <= @last.at <= @heard_at and @phase.is_in_order(@heard_at)
  // Every weight that a lift is judged by is one that the pot has really had, or more.
  claim 20 < @lightest <= min(@last.grams, @unladen) and @phase.is_no_lighter_than(@lightest)
  claim @lightest <= @recent.grams
  claim if @plateau is some(plateau) {
    plateau.first.at <= @heard_at and @lightest <= plateau.first.grams
  }

// Returns none if the scale is empty.
pub fn Pot.new(
  first: Reading,
  take rulings: List<Ruling> = [],
  take trips: List<EnteredReturn> = [],
) -> Pot? {
  claim if result is some(pot) {
    pot.used == 0 and pot.capacity.most_held == 0 and pot.phase is :draining(_)
  }

  claim (result is none) == (first.grams <= 20)
  claim if result is some(pot) {
    pot.last == first
      and pot.last_calm() == first
      and pot.unladen == first.grams
      and pot.lightest == first.grams
      and pot.drying == Drying.new()
      and pot.recent_rises.rises.is_empty()
      and pot.phase.dips().is_empty()
      and pot.heard_at == first.at
      and pot.measured == (if first.celsius is none { none } else { some(first) })
      and pot.unchanged_since is none
      and pot.plateau is none
      and not pot.is_stuck
      and pot.rulings == rulings
      and pot.trips == trips
  }

  if first.grams <= empty_scale { return none }
  pour = Pour { ..Pour.new(first, first), is_unseen: true }
  Pot {
    last: first,
    heard_at: first.at,
    phase: :draining(pour),
    drift_log: DriftLog.new(first.at),
    recent: first,
    measured: if first.celsius is none { none } else { first },
    rulings,
    trips,
    unladen: first.grams,
    lightest: proof_only(first.grams),
  }
}

// This is for the waterings that have yet to settle.
pub fn Pot.set_trips(edit self, take trips: List<EnteredReturn>) { @trips = trips }

pub fn Pot.record(edit self, reading: Reading) {
  require reading.at > @heard_at

  claim @heard_at == reading.at

  // All that's learned or forecast goes by the same temperature.
  spec meant = Reading { ..reading, celsius: (old self).celsius_for(reading) }
  claim identical(
    Pot { ..self, measured: old @measured },
    (old self).having_watched_for_steps(meant).having_followed_unless_stuck(meant),
  )

  claim keeps_latest_temperature(old self, self, reading)

  filled = @with_temperature(reading)
  @watch_for_steps(filled)
  @follow_unless_stuck(filled)
  @remember_temperature(reading)
}

// Takes a reading at its word. Each claim is spelled out in the part that has its rule.
fn Pot.follow(edit self, reading: Reading) {
  proved require reading.at > @heard_at

  // Spans of drying
  claim only_a_span_counts(old self, self, reading)
  claim span_is_never_resumed(old self, self, reading)
  claim span_of_drying_counts(old self, self, reading)
  claim keeps_recent(old self, self, reading)

  // Lifts
  claim is_lifted_by_the_rule(old self, self, reading)
  claim lift_counts_nothing(old self, self)
  claim lift_changes_no_weight(old self, self)
  claim half_of_lightest_is_a_lift(old self, self, reading)
  claim keeps_lightest(old self, self, reading)
  claim may_be_lifted_by_the_rule(old self, self, reading)
  claim possible_lift_counts_nothing(old self, self, reading)
  claim keeps_unladen(old self, self, reading)

  // Drainage
  claim rise_starts_drainage(old self, self, reading)
  claim drip_starts_drainage(old self, self, reading)
  claim drainage_lasts_an_hour(old self, self, reading)
  claim drainage_counts_nothing(old self, self)

  // Waterings, loads and run-off
  claim learns_from_rise(old self, self, reading)
  claim learns_from_nothing_else(old self, self)
  claim holds_what_a_watering_left(old self, self, reading)
  claim load_leaves_no_trace(old self, self)
  claim run_off_is_not_held(old self, self)

  // Pickings
  claim learns_from_drop(old self, self)
  claim sudden_drop_counts_nothing(old self, self, reading)
  claim small_drops_count_nothing(old self, self, reading)
  claim drop_is_timed_from_its_reading(old self, self, reading)
  claim drop_has_to_hold(old self, self, reading)
  claim handling_adds_no_thirst(old self, self)
  claim picking_lowers_full_weight(old self, self)

  // Those rest on what it remembers, so none of that is made up or lost.
  claim @heard_at == reading.at and @rulings == old @rulings and @trips == old @trips
  claim if @lifted_at is none { @last == reading }
  claim noise_widens_slowly(old self, self)
  claim keeps_hourly_temperatures(old self, self, reading)
  claim keeps_calm_reading(old self, self, reading)
  claim keeps_dips(old self, self, reading)
  claim keeps_peak(old @phase, @phase, reading)
  claim keeps_rises(old self, self, reading)

  // No change stays unsettled once it's over.
  claim calms_down(old self, self, reading)

  @heard_at = reading.at
  @temperatures[hour_of_day(reading.at)] = reading.celsius
  if @is_off_scale(reading) { return @lift(reading.at) }

  @lightest = proof_only(min(@lightest, reading.grams))
  @may_be_lifted = @looks_lifted_off_saucer(reading)
  was_lifted = @lifted_at is not none
  if @lifted_at.take() is some(since) { @log(since, :lifted(reading.at - since)) }
  match copy @phase {
    :drying(start) => @watch_drying(start, reading)
    :unsteady(disturbance) => @wait_until_steady(disturbance, reading, was_lifted)
    :draining(pour) => @wait_until_drained(pour, reading, was_lifted)
  }

  @noise.observe(reading.grams - @last.grams)
  @last = reading
  if @phase == :drying(reading) or reading.at - @recent.at >= time_to_add_up { @recent = reading }
  if @phase is :drying(_) {
    @drift_log.settle(reading.at, @capacity.drift)
  } else {
    @drift_log.see(@latest_level(), @noise.margin())
  }

  @history.add(reading.at, @last_believed().grams)
}
