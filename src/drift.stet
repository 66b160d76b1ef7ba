// A record of how a pot's full weight has changed, and of what the scale showed on the way to each
// change. dry_point.stet reads it, to keep a chosen dry point in step.
import ./reading { Reading }

// The grams that the full weight has gained since the first reading: `grown` as waterings have
// shown, and `moved` from things that were put on or taken off. Room that the pot had all along,
// and that only hadn't been seen, is in neither.
pub data Drift { grown: Int = 0, moved: Int = 0 }

pub fn Drift.minus(self, other: Drift) -> Drift {
  Drift { grown: @grown - other.grown, moved: @moved - other.moved }
}

// A weight that the scale jumped to, and stayed at from `first` to `last`.
pub data Level {
  first: Reading,
  last: Reading,
  // How much heavier it is than before the change, apart from drying.
  grams: Int,
  // It's known not to be a hand, a lift, water or a cat.
  is_solid: Bool,
}

// A change can take hours to settle, and these are its levels meanwhile. `margin` is the scale's
// noise.
pub data LeadUp { levels: List<Level> = [], margin: Int = 0 }

pub data Settled { since: Moment, drift: Drift, lead_up: LeadUp = LeadUp {} }

pub type DriftLog {
  // These are as they're known now, so a dry point that was typed while the full weight was wrong
  // comes right with it.
  pub readonly settled: List<Settled>,
  // What the scale has shown since the pot was last drying, or came back from a drop.
  pub readonly unsettled: LeadUp = LeadUp {},
}

pub fn DriftLog.new(first_at: Moment) -> DriftLog {
  DriftLog { settled: [Settled { since: first_at, drift: Drift {} }] }
}

// A level that begins with the same reading as the latest takes its place.
pub fn DriftLog.see(edit self, level: Level, margin: Int) {
  if @unsettled.levels.last()?.first == some(level.first) { _ = @unsettled.levels.pop() }
  @unsettled.levels.push(level)
  @unsettled.margin = margin
}

pub fn DriftLog.forget_unsettled(edit self) { @unsettled = LeadUp {} }

// Times have to come in order.
pub fn DriftLog.settle(edit self, at: Moment, drift: Drift) {
  lead_up = replace(edit @unsettled, LeadUp {})
  if @settled.last()?.drift != some(drift) { @settled.push(Settled { since: at, drift, lead_up }) }
}

// The drift that seemed to be `was` is really `is_now`, and has been as far out since `after`.
pub fn DriftLog.correct(edit self, after: Moment, was: Drift, is_now: Drift) {
  for edit change in @settled {
    if change.since > after { change.drift = change.drift.minus(was.minus(is_now)) }
  }
}
