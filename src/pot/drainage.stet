// What a pot loses after a rise isn't use, until the flow has died down.
part of pot

// What's lost this soon after a watering is drainage, and so is the rest until the flow dies down.
const least_drain_time = 1h

// A pot can dry enough in this time to pass for a picking, if it's out in the sun.
const long_spell = 3h

// A rise in weight that hasn't settled yet.
pub data Pour {
  before: Reading,
  dips: Dips,
  began_at: Moment,
  // The last time that the weight rose, or that the pot was put back on its scale.
  poured_at: Moment,
  peak: Int,
  // The most that it weighed once a hand would have let go. Water takes longer than that to leave.
  lingering: Int = 0,
  // The flow is measured over spans too. This one began at `start`, and `last_flow` is the
  // milligrams an hour that were lost in the one before.
  start: Reading,
  last_flow: Int? = none,
  // The readings may begin just after a watering that wasn't seen.
  is_unseen: Bool = false,
}

// Drainage starts when the weight jumps past the noise.
spec fn rise_starts_drainage(was: Pot, now: Pot, reading: Reading) -> Bool {
  if reading.grams > was.last_calm().grams + was.noise.margin()
      and reading.grams > was.last.grams + was.noise.margin()
      and now.lifted_at is none {
    now.phase is :draining(pour) and pour.poured_at == reading.at
  }
}

// It starts with a drip too, once that adds up over a span.
spec fn drip_starts_drainage(was: Pot, now: Pot, reading: Reading) -> Bool {
  if was.phase is :drying(start) and was.has_risen(start, reading) and now.lifted_at is none {
    now.phase is :draining(pour) and pour.poured_at == reading.at
  }
}

spec fn drainage_lasts_an_hour(was: Pot, now: Pot, reading: Reading) -> Bool {
  if was.phase is :draining(pour) and reading.at - pour.poured_at < 1h {
    now.phase is :draining(next)
      and (next.poured_at == pour.poured_at or next.poured_at == reading.at)
  }
}

spec fn drainage_counts_nothing(was: Pot, now: Pot) -> Bool {
  if was.phase is :draining(_) or now.phase is :draining(_) { counts_nothing(was, now) }
}

fn Pour.new(before: Reading, reading: Reading, take dips: Dips = Dips.new()) -> Pour {
  Pour {
    before,
    dips,
    began_at: reading.at,
    poured_at: reading.at,
    peak: reading.grams,
    start: reading,
  }
}

// Drainage is measured from here, since whatever dried before the rise was already gone.
fn Pour.first(self) -> Reading { Reading { ..@before, at: @began_at } }

fn Pot.wait_until_drained(edit self, take pour: Pour, reading: Reading, was_lifted: Bool) {
  proved require @phase == :draining(pour) and @is_following(reading)

  // What it dried while it was out of sight would be taken for a shortfall.
  if reading.at - @last.at > long_spell {
    pour.dips = Dips.new()
    @phase = :draining(pour)
  }

  if was_lifted or @is_rise(@last, reading) or @is_rise(pour.start, reading) {
    // If nothing has lingered, the rise so far may only have been the hand that picked.
    if pour.lingering <= pour.before.grams + @noise.margin() {
      pour.dips = @with_dip(pour.dips, pour.before, @last)
    }

    peak = max(pour.peak, reading.grams)
    @phase =
      :draining(Pour { ..pour, poured_at: reading.at, peak, start: reading, last_flow: none })
    return
  }

  if reading.at - pour.poured_at >= time_to_steady and reading.grams > pour.lingering {
    pour.lingering = reading.grams
    @phase = :draining(pour)
  }

  if reading.at - pour.start.at >= span {
    flow = (pour.start.grams - reading.grams) * 3_600_000 / (reading.at - pour.start.at).seconds()
    if reading.at - pour.poured_at < least_drain_time or not @has_stopped(pour, reading, flow) {
      @phase = :draining(Pour { ..pour, start: reading, last_flow: flow })
    } else if @may_be_lifted {
      @phase = :unsteady(Disturbance { before: pour.before, still: reading })
    } else {
      @settle(pour, reading, flow)
      @phase = :drying(reading)
    }
  }
}

// Drainage keeps slowing down. So it's over once the loss is about what drying accounts for, or has
// leveled off at a pace that drying could keep up.
fn Pot.has_stopped(self, pour: Pour, reading: Reading, flow: Int) -> Bool {
  lost = pour.start.grams - reading.grams
  if 2 * lost <= 3 * @expected_loss(pour.start, reading) + @noise.margin() { return true }
  pour.last_flow is some(last_flow)
    and 10 * flow >= 9 * last_flow
    and not @is_sudden_drop(pour.start, reading)
}
