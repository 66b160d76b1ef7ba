// How a pot's full weight has changed, as that's known now. A chosen dry point follows those
// changes, so one that was typed while the full weight was wrong comes right with it.
import ./levels { Levels }

// The grams that the full weight has gained since the first reading: `grown` as waterings have
// shown, and `moved` from things that were put on or taken off. Room that the pot had all along,
// and that only hadn't been seen, is in neither.
pub data Drift { grown: Int = 0, moved: Int = 0 }

// `lead_up` is what the scale showed of this change before it settled.
data Settled { since: Moment, drift: Drift, lead_up: Levels }

pub type FullWeights { entries: List<Settled> }

pub fn FullWeights.new(first_at: Moment) -> FullWeights {
  FullWeights { entries: [Settled { since: first_at, drift: Drift {}, lead_up: Levels.new() }] }
}

// Times have to come in order.
pub fn FullWeights.note(edit self, at: Moment, drift: Drift, take lead_up: Levels) {
  if @entries.last()?.drift != some(drift) { @entries.push(Settled { since: at, drift, lead_up }) }
}

// The drift that seemed to be `was` is really `is_now`, and has been as far out since `after`.
pub fn FullWeights.correct(edit self, after: Moment, was: Drift, is_now: Drift) {
  for edit entry in @entries {
    if entry.since > after {
      entry.drift.grown += is_now.grown - was.grown
      entry.drift.moved += is_now.moved - was.moved
    }
  }
}

// What a dry point weighs now, if it was chosen as `grams` at that time. Returns none if that was
// before the first reading.
pub fn FullWeights.dry_point(self, grams: Int, at: Moment) -> Int? {
  first = try @entries.find_last_where(entry => entry.since <= at)
  next = @entries.get(first + 1) else return grams

  // The next change to settle may have begun by then, and only the rest of it counts.
  was = @entries[first].drift
  change = Drift { grown: next.drift.grown - was.grown, moved: next.drift.moved - was.moved }
  rest = next.lead_up.part_after(at, change)
  then = Drift { grown: next.drift.grown - rest.grown, moved: next.drift.moved - rest.moved }

  // It rises with a plant that grows. It doesn't fall with a full weight that poor waterings lower.
  var grown = 0
  for entry in @entries[first + 1..] { grown = max(grown, entry.drift.grown - then.grown) }

  grams + grown + @entries[@entries.size - 1].drift.moved - then.moved
}
