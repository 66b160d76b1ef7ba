// What a pot's full weight has been, as that's known now. A chosen dry point is measured against
// it, so one that was typed while the full weight was wrong comes right with it.

// `moved` is the part of it that's from things that were put on or taken off.
pub data FullWeight { grams: Int, moved: Int }

data Entry { since: Moment, full: FullWeight }

pub type FullWeights { entries: List<Entry> = [] }

pub fn FullWeights.new() -> FullWeights { FullWeights {} }

// Times have to come in order.
pub fn FullWeights.note(edit self, at: Moment, full: FullWeight) {
  if @entries.last()?.full != some(full) { @entries.push(Entry { since: at, full }) }
}

// The full weight that seemed to be `was` is really `is_now`, and has been as far out since
// `after`.
pub fn FullWeights.correct(edit self, after: Moment, was: FullWeight, is_now: FullWeight) {
  for edit entry in @entries {
    if entry.since > after {
      entry.full.grams += is_now.grams - was.grams
      entry.full.moved += is_now.moved - was.moved
    }
  }
}

// How far below full a dry point is now, if it was chosen as `grams` at that time. Returns none if
// no full weight is known for then. One that isn't below full any more is only just.
pub fn FullWeights.depth_of(self, grams: Int, at: Moment) -> Int? {
  first = try @entries.find_last_where(entry => entry.since <= at)
  (then, latest) = (@entries[first].full, @entries[@entries.size - 1].full)

  // It rises with a plant that grows. It doesn't fall with a full weight that poor waterings lower.
  var grown = 0
  for entry in @entries[first..] {
    grown = max(grown, entry.full.grams - then.grams - (entry.full.moved - then.moved))
  }

  max(latest.grams - (grams + grown + latest.moved - then.moved), 1)
}
