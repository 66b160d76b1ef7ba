// Learns what a scale counts in, so that one of its steps is taken for drying and not a picking.
part of pot

// The coarsest scales count in steps of this many grams.
const coarsest_step = 100

type Step {
  grams: Int = coarsest_step,
  // The latest three changes that weren't 0, with the last first.
  moves: [Change; 3] = [0; 3],
}
  claim 0 < @grams <= coarsest_step

// This is 0 if the weight has never changed.
fn Step.latest_move(self) -> Int { @moves[0] }

// One reading between a scale's steps makes two small changes, so it takes three to show that the
// scale is finer.
fn Step.refine(edit self, change: Change) {
  require change != 0

  @moves = [change, @moves[0], @moves[1]]
  @grams = min(@grams, max(change.abs(), max(@moves[1].abs(), @moves[2].abs())))
}

// The scale has turned out to count in steps of this many grams.
fn Noise.coarsen(edit self, grams: Int) {
  require 0 < grams <= coarsest_step

  claim @margin() >= grams and @margin() <= max((old self).margin(), 150)

  @step.grams = grams
}

// A scale that only ever drops by the same amount, with time to dry that much in between, is
// counting in steps. The first of them may have been taken for a picking.
fn Pot.watch_for_steps(edit self, reading: Reading) {
  // From the second on, a step is within the noise. No other reading changes what's been learned.
  claim if (old self).shows_second_step(reading) {
    @last.grams - reading.grams <= @noise.margin()
  } else {
    identical(self, Pot { ..old self, unchanged_since: @unchanged_since })
  }

  // Only the picking that began the run is given back.
  claim counts_nothing(old self, self)
  claim @capacity.learned() == (old @capacity).learned().moved(
    if (old self).shows_second_step(reading) { (old self).picked_at_first_step() } else { 0 }
  )

  // A run is remembered by its first reading, until the weight changes or the pot is lifted.
  claim @unchanged_since
    == if (old self).is_repeated_by(reading) {
      some(old @unchanged_since else old @last)
    } else {
      none
    }

  if @lifted_at is none and reading.grams == @last.grams {
    if @unchanged_since is none { @unchanged_since = @last }
  } else if @unchanged_since.take() is some(first) and @is_second_step(first, reading) {
    @noise.coarsen(@last.grams - reading.grams)
    @give_back_picking(first.at)
  }
}

// This reading ends a run of equal ones that began with `first`.
fn Pot.is_second_step(self, first: Reading, reading: Reading) -> Bool {
  grams = @last.grams - reading.grams
  if grams <= @noise.margin() or grams > coarsest_step { return false }

  // A step such as an ounce is rounded either way.
  (grams + @noise.step.latest_move()).abs() <= 1 and not @is_sudden_drop(first, reading)
}

fn Pot.give_back_picking(edit self, first_step_at: Moment) {
  if @events.last() is some(Event { at, happening: :removed(picked) }) and at == first_step_at {
    as_picked = @capacity.drift
    @capacity.shift(picked)
    @drift_log.correct(at, as_picked, @capacity.drift)
    _ = @events.pop()
  }
}
