// Learns how much one scale's readings wander, so that a wobble isn't taken for a change.

// No scale is trusted more than this many grams.
const least_margin = 10

// The coarsest scales count in steps of this many grams.
const coarsest_step = 50

// The grams between two readings, each of which is within a tonne of zero.
pub type Step = Int where -2_000_000 <= it <= 2_000_000

pub type Noise {
  // The usual difference between one step and the next, in milligrams. Steady drying adds nothing.
  jitter: Int = 5000,
  last_step: Step = 0,
  finest_step: Int = coarsest_step,
}
  claim 0 <= @jitter <= 4_000_000_000 and 0 < @finest_step <= coarsest_step

pub fn Noise.new() -> Noise {
  claim result.margin() == 75

  Noise {}
}

// Two readings that differ by no more than this many grams may be of the same weight.
pub fn Noise.margin(self) -> Int {
  claim result >= least_margin

  max(least_margin, max(4 * @jitter / 1000, @finest_step * 3 / 2))
}

// Takes the grams by which a reading differs from the one before.
pub fn Noise.observe(edit self, step: Step) {
  // The margin never grows past four times a wobble that was seen. Nor can one picking or watering
  // widen it enough to hide the next.
  claim @margin() <= max((old self).margin(), 4 * (step - old @last_step).abs())
  claim 10 * @margin() <= 11 * (old self).margin() + 10
  claim @last_step == step

  // A real change is far outside the margin, and is cut down so that it has little effect.
  surprise = min((step - @last_step).abs(), @margin())
  @jitter += (surprise * 1000 - @jitter) / 32
  @last_step = step
  if step != 0 { @finest_step = min(@finest_step, step.abs()) }
}
