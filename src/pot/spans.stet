// Measures what the plant uses, over spans in which nothing else moves the scale.
part of pot

// Drying is measured over spans at least this long, since a single change is mostly noise.
const span = 30m

// Small drops are added up for this long, so that a quick scale sees any drop that a slow one
// would.
const time_to_add_up = 5m

// After a longer silence, anything may have happened, so nothing is learned from it.
pub const longest_gap = 6h

// Use is only counted over a span in which the pot did nothing but dry.
spec fn only_a_span_counts(was: Pot, now: Pot, reading: Reading) -> Bool {
  counts_nothing(was, now)
    or (was.phase is :drying(start)
      and now.phase == :drying(reading)
      and now.used == was.used + start.grams - reading.grams)
}

// A span begins at a reading, and can't be taken up again after any other phase.
spec fn span_is_never_resumed(was: Pot, now: Pot, reading: Reading) -> Bool {
  if now.phase is :drying(start) { start == reading or now.phase == was.phase }
}

// A span of nothing but drying does count, once it has lasted for half an hour.
spec fn span_of_drying_counts(was: Pot, now: Pot, reading: Reading) -> Bool {
  if was.phase is :drying(start)
      and now.lifted_at is none
      and not was.has_risen(start, reading)
      and not was.has_risen(was.last, reading)
      and not was.is_too_fast(was.last, reading)
      and not was.is_too_fast(was.recent, reading) {
    if reading.at - was.last.at > 6h {
      now.phase == :drying(reading) and counts_nothing(was, now)
    } else if reading.at - start.at >= 30m {
      now.phase == :drying(reading)
        and now.used == was.used + start.grams - reading.grams
        and was.learns_rate(now.drying, start, reading)
    } else {
      now.phase == was.phase and counts_nothing(was, now)
    }
  }
}

// Small drops are added up for five minutes, or to the end of the span.
spec fn keeps_recent(was: Pot, now: Pot, reading: Reading) -> Bool {
  if now.lifted_at is none and now.phase is :drying(start) {
    now.recent
      == if start == reading or reading.at - was.recent.at >= 5m { reading } else { was.recent }
  }
}

fn Pot.watch_drying(edit self, start: Reading, reading: Reading) {
  proved require @phase == :drying(start) and @is_following(reading)

  if @is_rise(@last, reading) {
    @phase = :draining(Pour.new(@last, reading))
  } else if @is_rise(start, reading) {
    // A drip is too slow to show from one reading to the next, but it shows over a span.
    @phase = :draining(Pour.new(start, reading))
  } else if @is_sudden_drop(@last, reading) {
    @phase = :unsteady(@disturbance_from(@last, reading))
  } else if @is_sudden_drop(@recent, reading) {
    @phase = :unsteady(@disturbance_from(@recent, reading))
  } else if reading.at - @last.at > longest_gap {
    @phase = :drying(reading)
  } else if reading.at - start.at >= span {
    @used += start.grams - reading.grams
    if not @may_be_wilting() {
      @drying.observe(
        start.grams - reading.grams,
        reading.at - start.at,
        mean_celsius(start, reading),
      )
    }

    @phase = :drying(reading)
  }
}

// A plant that's short of water uses less, and that says nothing about its thirst after a watering.
// A depth that it's often watered at is no such shortage, even if that's only been during trips.
fn Pot.may_be_wilting(self) -> Bool {
  @drying.is_learned()
    and @grams_below_full() is some(depth)
    and @capacity.usual_depth() is some(usual)
    and @capacity.depth_counting_trips() is some(lately)
    and 4 * depth > 5 * max(usual, lately)
}
