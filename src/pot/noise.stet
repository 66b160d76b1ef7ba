// Learns how much one scale's readings wander, so that a wobble isn't taken for a change.
part of pot

// No scale is trusted more than this many grams.
const least_margin = 10

// The grams between two readings, each of which is within a tonne of zero.
type Change = Int where -2_000_000 <= it <= 2_000_000

type Noise {
  // The usual difference between one change and the next, in milligrams. Steady drying adds
  // nothing.
  jitter: Int = 5000,
  last_change: Change = 0,
  step: Step = Step {},
}
  claim 0 <= @jitter <= 4_000_000_000

// One reading widens the margin by no more than about a tenth.
spec fn noise_widens_slowly(was: Pot, now: Pot) -> Bool {
  10 * now.noise.margin() <= 11 * was.noise.margin() + 10
}

fn Noise.new() -> Noise {
  claim result.margin() == 150

  Noise {}
}

// Two readings that differ by no more than this many grams may be of the same weight.
fn Noise.margin(self) -> Int {
  claim result >= least_margin

  max(least_margin, max(4 * @jitter / 1000, @step.grams * 3 / 2))
}

// Takes the grams by which a reading differs from the one before.
fn Noise.observe(edit self, change: Change) {
  // The margin never grows past four times a wobble that was seen. Nor can one picking or watering
  // widen it enough to hide the next.
  claim @margin() <= max((old self).margin(), 4 * (change - old @last_change).abs())
  claim 10 * @margin() <= 11 * (old self).margin() + 10
  claim @last_change == change
  claim @step.latest_move() == if change == 0 { (old @step).latest_move() } else { change }

  // A real change is far outside the margin, and is cut down so that it has little effect.
  surprise = min((change - @last_change).abs(), @margin())
  @jitter += (surprise * 1000 - @jitter) / 32
  @last_change = change
  if change != 0 { @step.refine(change) }
}
