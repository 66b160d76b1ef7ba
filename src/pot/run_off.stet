// Run-off that's emptied from the saucer drained, though it had looked as if it stayed.
// recent_rises.stet says whether a drop was that.
part of pot

// It's neither held nor used, and isn't in the full weight. That's no more than the pot weighed
// without it, unless it had been heavier before.
spec fn run_off_is_not_held(was: Pot, now: Pot) -> Bool {
  if was.drop_that_steadies(now.phase) is some((grams, at))
      and was.run_off_source(grams, at) is some(rise) {
    counts_nothing(was, now)
      and now.capacity.most_held == max(rise.known.most_held, kept_without(rise, grams))
      and now.capacity.has_overflowed
      and now.capacity.full() is some(full)
      and full - rise.put_on_since >= rise.watering.after - grams
      and full - rise.put_on_since <= max(rise.known.full() else 0, rise.watering.after - grams)
  }
}

// Goes back to what was known before the rise, and learns from it again without its run-off.
fn Pot.count_as_drained(edit self, rise: Rise, run_off: Int) {
  // The run-off isn't held, whatever was believed while it stood in the saucer.
  claim @capacity.most_held == max(rise.known.most_held, kept_without(rise, run_off))

  with_run_off = @capacity.drift
  @capacity = rise.known
  @events.retain(event => event.at != rise.began_at)
  var watering = Watering {
    ..rise.watering,
    after: rise.watering.after - run_off,
    has_drained: true,
  }

  if rise.dips.picking(watering, @capacity.full()) is some(dip) {
    @shift(-dip.grams, dip.at)
    watering.before -= dip.grams
  }

  @water(watering, run_off, rise.began_at)
  @capacity.shift(rise.put_on_since)
  @drift_log.correct(rise.began_at, with_run_off, @capacity.drift)
}
