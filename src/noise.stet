// Learns how much one scale's readings wander, so that a wobble isn't taken for a change.

// No scale is trusted more than this many grams.
const least_margin = 10

// The coarsest scales count in steps of this many grams.
pub const coarsest_step = 100

// The grams between two readings, each of which is within a tonne of zero.
pub type Step = Int where -2_000_000 <= it <= 2_000_000

pub type Noise {
  // The usual difference between one step and the next, in milligrams. Steady drying adds nothing.
  jitter: Int = 5000,
  last_step: Step = 0,
  // The latest three steps that changed the weight, with the last first.
  changes: [Step; 3] = [0; 3],
  finest_step: Int = coarsest_step,
}
  claim 0 <= @jitter <= 4_000_000_000 and 0 < @finest_step <= coarsest_step

pub fn Noise.new() -> Noise {
  claim result.margin() == 150

  Noise {}
}

// Two readings that differ by no more than this many grams may be of the same weight.
pub fn Noise.margin(self) -> Int {
  claim result >= least_margin

  max(least_margin, max(4 * @jitter / 1000, @finest_step * 3 / 2))
}

// Takes the grams by which a reading differs from the one before.
pub fn Noise.observe(edit self, step: Step) {
  // The margin never grows past four times a wobble that was seen. Nor can one picking or watering
  // widen it enough to hide the next.
  claim @margin() <= max((old self).margin(), 4 * (step - old @last_step).abs())
  claim 10 * @margin() <= 11 * (old self).margin() + 10
  claim @last_step == step
  claim @last_change() == if step == 0 { (old self).last_change() } else { step }

  // A real change is far outside the margin, and is cut down so that it has little effect.
  surprise = min((step - @last_step).abs(), @margin())
  @jitter += (surprise * 1000 - @jitter) / 32
  @last_step = step
  if step == 0 { return }

  // One reading between a scale's steps makes two small changes, so it takes three to show that the
  // scale is finer.
  @changes = [step, @changes[0], @changes[1]]
  @finest_step = min(@finest_step, max(step.abs(), max(@changes[1].abs(), @changes[2].abs())))
}

// The latest step that changed the weight, or 0 if none has.
pub fn Noise.last_change(self) -> Int { @changes[0] }

// The scale has turned out to count in steps of this many grams.
pub fn Noise.coarsen(edit self, grams: Int) {
  require 0 < grams <= coarsest_step

  claim @margin() >= grams and @margin() <= max((old self).margin(), 150)

  @finest_step = grams
}
