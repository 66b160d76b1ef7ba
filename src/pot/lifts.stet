// A pot that's off its scale isn't drying, even if its saucer stays behind.
part of pot

// A scale that reads this many grams or fewer has nothing on it.
const empty_scale = 20

// It's lifted exactly while its scale is empty, or reads under half of its weight.
spec fn is_lifted_by_the_rule(was: Pot, now: Pot, reading: Reading) -> Bool {
  (now.lifted_at is not none)
    == (reading.grams <= 20 or 2 * reading.grams < min(was.unladen, was.last_calm().grams))
}

// Neither going off the scale nor coming back counts.
spec fn lift_counts_nothing(was: Pot, now: Pot) -> Bool {
  if now.lifted_at is not none or was.lifted_at is not none { counts_nothing(was, now) }
}

spec fn lift_changes_no_weight(was: Pot, now: Pot) -> Bool {
  if now.lifted_at is not none {
    now.last == was.last and identical(now.capacity, was.capacity)
  }
}

// Whatever it has learned, a scale that reads under half of the least that the pot ever weighed
// has had it lifted off.
spec fn half_of_lightest_is_a_lift(was: Pot, now: Pot, reading: Reading) -> Bool {
  if 2 * reading.grams < was.lightest { now.lifted_at is not none }
}

spec fn keeps_lightest(was: Pot, now: Pot, reading: Reading) -> Bool {
  now.lightest
    == if now.lifted_at is none { min(was.lightest, reading.grams) } else { was.lightest }
}

// A sudden drop to under three quarters of its weight may be a lift off a heavy saucer.
spec fn may_be_lifted_by_the_rule(was: Pot, now: Pot, reading: Reading) -> Bool {
  now.may_be_lifted
    == if now.lifted_at is none {
      4 * reading.grams < 3 * min(was.unladen, was.last_calm().grams)
        and (was.may_be_lifted or was.is_too_fast(was.last_calm(), reading))
    } else {
      was.may_be_lifted
    }
}

// While it stays that low, it's not believed and nothing is learned, until what's left has lost
// weight too.
spec fn possible_lift_counts_nothing(was: Pot, now: Pot, reading: Reading) -> Bool {
  if now.may_be_lifted and was.phase is not :drying(_) {
    counts_nothing(was, now) and (was.has_dried_since_drop(reading) or now.phase is not :drying(_))
  }
}

// `unladen` is its weight before its latest gain, or half as much again if that was a watering
// that more than doubled it.
spec fn keeps_unladen(was: Pot, now: Pot, reading: Reading) -> Bool {
  now.unladen == was.unladen_after(now.phase, reading)
}

// A saucer may stay behind on the scale, so anything under half of the pot's weight counts.
fn Pot.is_off_scale(self, reading: Reading) -> Bool {
  reading.grams <= empty_scale or 2 * reading.grams < min(@unladen, @last_calm().grams)
}

fn Pot.looks_lifted_off_saucer(self, reading: Reading) -> Bool {
  calm = @last_calm()
  4 * reading.grams < 3 * min(@unladen, calm.grams)
    and (@may_be_lifted or @is_sudden_drop(calm, reading))
}

fn Pot.lift(edit self, at: Moment) {
  if @lifted_at is none { @lifted_at = at }
  if @phase is :drying(_) {
    @phase = :unsteady(Disturbance { before: @last, still: @last })
  }
}
