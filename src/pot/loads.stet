// A can or a cat that passed for water wasn't, once it's taken off again. recent_rises.stet says
// whether a drop was that.
part of pot

// Once one is taken off, all that's known of the pot's water is as before it came.
spec fn load_leaves_no_trace(was: Pot, now: Pot) -> Bool {
  if was.drop_that_steadies(now.phase) is some((grams, at))
      and was.load_that_left(grams, at) is some(load) {
    counts_nothing(was, now) and identical(now.capacity, load.known)
  }
}

// Goes back to what was known before the rise, which was only something that stood on the pot.
fn Pot.count_as_load(edit self, rise: Rise, grams: Int, taken_off_at: Moment) {
  @drift_log.correct(rise.began_at, @capacity.drift, rise.known.drift)
  @capacity = rise.known
  @events.retain(event => event.at != rise.began_at or event.happening is not :watered(_, _))
  @log(rise.began_at, :added(grams))
  @log(taken_off_at, :removed(grams))
}
