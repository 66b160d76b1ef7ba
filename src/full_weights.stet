// What a pot's full weight has been, as that's known now. A dry point is measured against it, so
// one that was typed while the full weight was wrong comes right with it.

data Entry { since: Moment, full: Int }

pub type FullWeights { entries: List<Entry> = [] }

pub fn FullWeights.new() -> FullWeights { FullWeights {} }

// Times have to come in order.
pub fn FullWeights.note(edit self, at: Moment, full: Int) {
  if @entries.last()?.full != some(full) { @entries.push(Entry { since: at, full }) }
}

// Each full weight that was noted after that time should have been this many grams more.
pub fn FullWeights.correct(edit self, after: Moment, grams: Int) {
  for edit entry in @entries {
    if entry.since > after { entry.full += grams }
  }
}

// How far below full a dry point is, if it was chosen as `grams` at that time. Returns none if no
// full weight is known for then. One that turns out not to have been below full is only just.
pub fn FullWeights.depth_of(self, grams: Int, at: Moment) -> Int? {
  then = try @entries.last_where(entry => entry.since <= at)
  max(then.full - grams, 1)
}
