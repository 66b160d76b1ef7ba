// How a pot's full weight has changed, as that's known now. A chosen dry point follows those
// changes, so one that was typed while the full weight was wrong comes right with it.

// The grams that the full weight has gained since the first reading: `grown` as waterings have
// shown, and `moved` from things that were put on or taken off. Room that the pot had all along,
// and that only hadn't been seen, is in neither.
pub data Drift { grown: Int = 0, moved: Int = 0 }

data Entry { since: Moment, drift: Drift }

pub type FullWeights { entries: List<Entry> = [] }

pub fn FullWeights.new() -> FullWeights { FullWeights {} }

// Times have to come in order.
pub fn FullWeights.note(edit self, at: Moment, drift: Drift) {
  if @entries.last()?.drift != some(drift) { @entries.push(Entry { since: at, drift }) }
}

// The drift that seemed to be `was` is really `is_now`, and has been as far out since `after`.
pub fn FullWeights.correct(edit self, after: Moment, was: Drift, is_now: Drift) {
  for edit entry in @entries {
    if entry.since > after {
      entry.drift.grown += is_now.grown - was.grown
      entry.drift.moved += is_now.moved - was.moved
    }
  }
}

// What a dry point weighs now, if it was chosen as `grams` at that time. Returns none if no full
// weight had been noted by then.
pub fn FullWeights.dry_point(self, grams: Int, at: Moment) -> Int? {
  first = try @entries.find_last_where(entry => entry.since <= at)
  (then, latest) = (@entries[first].drift, @entries[@entries.size - 1].drift)

  // It rises with a plant that grows. It doesn't fall with a full weight that poor waterings lower.
  var grown = 0
  for entry in @entries[first..] { grown = max(grown, entry.drift.grown - then.grown) }

  grams + grown + latest.moved - then.moved
}
