// When the gardener has been away, or about to leave. Pots are watered early then, which says
// nothing about how dry they're usually allowed to get.

// A return time that was entered at `at`. It's none if the trip was called off.
pub data EnteredReturn { at: Moment, back: Moment? }

// Each entry stands until the next, so a trip ends when it's called off or replaced, or has passed.
pub fn is_during(entries: [EnteredReturn], at: Moment) -> Bool {
  // It's part of a trip only if a return time had been entered and hadn't passed.
  claim if result {
    any entry in entries { entry.is_latest_by(at, entries) and entry.is_pending(at) }
  }

  // And it's at home only if none had been, or the latest had passed or been called off.
  claim if not result {
    (every entry in entries { entry.at > at })
      or any entry in entries { entry.is_latest_by(at, entries) and not entry.is_pending(at) }
  }

  latest = entries.filter(entry => entry.at <= at).max_by(entry => entry.at) else return false
  latest.back is some(back) and at < back
}

spec fn EnteredReturn.is_latest_by(self, at: Moment, entries: [EnteredReturn]) -> Bool {
  @at <= at and every other in entries { other.at <= @at or other.at > at }
}

spec fn EnteredReturn.is_pending(self, at: Moment) -> Bool { @back is some(back) and back > at }
