// A change is only learned once it has settled, which can take hours, and a dry point may be typed
// meanwhile. This keeps the weights that the scale jumped to on the way, to say which part of the
// change came afterward.
import ./full_weights { Drift }
import ./reading { Reading }

pub data Level {
  first: Reading,
  last: Reading,
  // How much heavier it is than before the change, apart from drying.
  grams: Int,
  // It's known not to be a hand, a lift, water or a cat.
  is_solid: Bool,
}

// `margin` is the scale's noise.
pub type Levels { steps: List<Level> = [], margin: Int = 0 }

pub fn Levels.new() -> Levels { Levels {} }

pub fn Levels.latest(self) -> Level? { @steps.last() }

// A level that begins with the same reading as the latest takes its place.
pub fn Levels.see(edit self, level: Level, margin: Int) {
  if @latest()?.first == some(level.first) { _ = @steps.pop() }
  @steps.push(level)
  @margin = margin
}

// These levels came to `change` in the end. Returns the part that the scale showed after `at`.
pub fn Levels.part_after(self, at: Moment, change: Drift) -> Drift {
  claim if every level in @steps { level.first.at > at } { result == change }
  claim if @steps.last() is some(last) and last.first.at <= at { result == Drift {} }

  index = @steps.find_last_where(level => level.first.at <= at) else return change
  (then, end) = (@steps[index], @steps[@steps.size - 1].grams)
  rest = @past_noise(end - then.grams)
  if rest == 0 { return Drift {} }

  // If all that stayed was put on or taken off, the rest may have gone either way. Otherwise it's
  // no more than the change. Water can hide a picking, so that's shown by the deepest level.
  is_all_solid = @past_noise(change.moved) != 0 and @past_noise(end - change.moved) == 0
  moved = if then.is_solid and is_all_solid {
    rest
  } else if change.moved >= 0 {
    rest.clamp(0, change.moved)
  } else {
    var deepest = then.grams
    for level in @steps[..index] { deepest = min(deepest, level.grams) }
    @past_noise(change.moved - deepest).clamp(change.moved, 0)
  }

  Drift { moved, grown: min(change.grown, max(rest - moved, 0)) }
}

fn Levels.past_noise(self, grams: Int) -> Int {
  if grams.abs() > @margin { grams } else { 0 }
}
