// Where a dry point that the gardener chose stands. It starts at the weight that was typed, and is
// moved only by what the scale shows afterward.
import ./choices { Choices, Depth, TypedWeight }
import ./drift { Drift, DriftLog, LeadUp }
import ./pot { Pot }

// What the pot weighs at its dry point, and how far below full that is.
pub data DryPoint { grams: Int, depth: Int }

pub table BadDryPoint | message: Str {
  unreadable          | "Type a weight in grams, such as 1350."
  never_watered       | "Water it well first, so that its full weight is known."
  too_heavy           | "That isn't below its full weight."
}

pub BadDryPoint is Shown {
  fn text(self) -> Text { @message }
}

// The typed weight, and the depth that it would give this pot.
pub fn parse(typed: Str, found: read Pot?) -> (Depth, TypedWeight) {
  pot = found else fail BadDryPoint.never_watered
  (some(settled), some(standing)) =
    (pot.capacity.full(), full_as_it_stood(pot, pot.heard_at)) else fail BadDryPoint.never_watered
  grams =
    typed.trim().trim_suffix("g").trim().replace(",", "").to_int() else fail BadDryPoint.unreadable
  if grams <= 0 { fail BadDryPoint.unreadable }

  // A drop that hasn't settled may only be a hand, so it's no reason to refuse.
  full = if grams < standing { standing } else { settled }
  if grams >= full { fail BadDryPoint.too_heavy }
  (Depth(full - grams), TypedWeight { grams, at: pot.heard_at })
}

// Returns none if no dry point was chosen for this pot, or no watering has been seen.
pub fn chosen(choices: Choices, name: Str, pot: Pot) -> DryPoint? {
  choice = try choices.pots.get(name)
  if choice.typed is some(typed) and gained_since(pot.drift_log, typed.at) is some(gained) {
    full = try full_as_it_stood(pot, typed.at)

    // One that isn't below full any more is only just.
    grams = min(typed.grams + gained, full - 1)
    return DryPoint { grams, depth: full - grams }
  }

  // The readings don't go back to when it was typed.
  depth = try choice.depth
  DryPoint { grams: (try pot.capacity.full()) - depth, depth }
}

pub fn chosen_depth(choices: Choices, name: Str, pot: Pot) -> Int? {
  chosen(choices, name, pot)?.depth
}

// The full weight, with any change that the scale had shown by that time and that isn't believed
// yet. A dry point that was typed then already allows for it.
pub fn full_as_it_stood(pot: Pot, at: Moment) -> Int? {
  claim (result is none) == (pot.capacity.full() is none)

  moved = pot.gain_not_believed()
  (try pot.capacity.full()) + moved - part_after(pot.drift_log.unsettled, at, Drift { moved }).moved
}

// The grams that a dry point has gained, if it was typed at that time. Returns none if that was
// before the first reading.
pub fn gained_since(log: DriftLog, at: Moment) -> Int? {
  settled = log.settled
  first = try settled.find_last_where(change => change.since <= at)
  next = settled.get(first + 1) else return 0

  // The next change to settle may have begun by then, and only the rest of it counts.
  then = next.drift.minus(part_after(next.lead_up, at, next.drift.minus(settled[first].drift)))

  // It rises with a plant that grows. It doesn't fall with a full weight that poor waterings lower.
  var grown = 0
  for change in settled[first + 1..] { grown = max(grown, change.drift.grown - then.grown) }

  grown + settled[settled.size - 1].drift.moved - then.moved
}

// These levels came to `change` in the end. Returns the part that the scale showed after `at`.
fn part_after(lead_up: LeadUp, at: Moment, change: Drift) -> Drift {
  claim if every level in lead_up.levels { level.first.at > at } { result == change }
  claim if lead_up.levels.last() is some(last) and last.first.at <= at { result == Drift {} }

  LeadUp { levels, margin } = lead_up
  index = levels.find_last_where(level => level.first.at <= at) else return change
  (then, end) = (levels[index], levels[levels.size - 1].grams)
  rest = past_noise(end - then.grams, margin)
  if rest == 0 { return Drift {} }

  // If all that stayed was put on or taken off, the rest may have gone either way. Otherwise it's
  // no more than the change. Water can hide a picking, so that's shown by the deepest level.
  is_all_solid =
    past_noise(change.moved, margin) != 0 and past_noise(end - change.moved, margin) == 0
  moved = if then.is_solid and is_all_solid {
    rest
  } else if change.moved >= 0 {
    rest.clamp(0, change.moved)
  } else {
    var deepest = then.grams
    for level in levels[..index] { deepest = min(deepest, level.grams) }
    past_noise(change.moved - deepest, margin).clamp(change.moved, 0)
  }

  Drift { moved, grown: min(change.grown, max(rest - moved, 0)) }
}

fn past_noise(grams: Int, margin: Int) -> Int {
  if grams.abs() > margin { grams } else { 0 }
}
