// A sudden drop isn't drying. Once the scale has steadied, it's something that was taken off.
part of pot

// A pot that was disturbed has to hold its weight for this long before that's believed.
const time_to_steady = 2m

pub data Disturbance {
  // The last calm reading, the first since the weight last jumped, and its latest jump upward.
  before: Reading,
  still: Reading,
  rebound: Reading? = none,
  dips: Dips = Dips.new(),
}

// A drop that's too fast for drying doesn't count, and ends the span that it's in.
spec fn sudden_drop_counts_nothing(was: Pot, now: Pot, reading: Reading) -> Bool {
  if was.is_too_fast(was.last, reading) {
    counts_nothing(was, now) and (was.phase is not :drying(_) or now.phase is not :drying(_))
  }
}

// Nor does one that's made of small drops.
spec fn small_drops_count_nothing(was: Pot, now: Pot, reading: Reading) -> Bool {
  if was.is_too_fast(was.recent, reading) and was.phase is :drying(_) {
    counts_nothing(was, now) and now.phase is not :drying(_)
  }
}

// It's only measured once it has held for two minutes, so one that comes in stages counts whole.
spec fn drop_is_timed_from_its_reading(was: Pot, now: Pot, reading: Reading) -> Bool {
  if was.phase is :drying(_) and now.phase is :unsteady(next) and now.lifted_at is none {
    next.still == reading
  }
}

spec fn drop_has_to_hold(was: Pot, now: Pot, reading: Reading) -> Bool {
  if was.phase is :unsteady(Disturbance { still, .. }) and now.lifted_at is none {
    if was.lifted_at is not none
        or was.is_too_fast(still, reading)
        or was.has_risen(still, reading) {
      now.phase is :draining(_) or (now.phase is :unsteady(next) and next.still == reading)
    } else {
      now.phase is not :drying(_) or reading.at - still.at >= 2m
    }
  }
}

// The pot looks no thirstier while it's handled, or for what turns out to have been taken off.
spec fn handling_adds_no_thirst(was: Pot, now: Pot) -> Bool {
  if now.phase is :unsteady(_) and was.phase is not :draining(_) {
    now.grams_below_full() == was.grams_below_full() or now.last_believed() == was.recent
  }
}

spec fn picking_lowers_full_weight(was: Pot, now: Pot) -> Bool {
  if was.drop_that_steadies(now.phase) is some((grams, at))
      and was.run_off_source(grams, at) is none
      and was.load_that_left(grams, at) is none {
    counts_nothing(was, now)
      and now.capacity.usual_depth() == was.capacity.usual_depth()
      and if was.capacity.full() is some(had) {
        now.capacity.full() is some(full) and full == had - grams
      }
  }
}

// What a drop teaches once it steadies is exactly what the rules say.
spec fn learns_from_drop(was: Pot, now: Pot) -> Bool {
  if was.drop_that_steadies(now.phase) is some((grams, at)) {
    now.capacity.learned() == was.learned_from_drop(grams, at)
  }
}

fn Pot.disturbance_from(self, before: Reading, reading: Reading) -> Disturbance {
  Disturbance { before, still: reading, dips: @with_dip(Dips.new(), before, reading) }
}

fn Pot.wait_until_steady(edit self, disturbance: Disturbance, reading: Reading, was_lifted: Bool) {
  proved require @phase == :unsteady(disturbance) and @is_following(reading)

  Disturbance { before, still, rebound, dips } = disturbance
  if @is_rise(before, reading) {
    @phase = :draining(Pour.new(before, reading, dips))
  } else if was_lifted or @is_rise(still, reading) or @is_sudden_drop(still, reading) {
    is_back = @sudden_loss(before, reading) <= @noise.margin()
    if is_back { @drift_log.forget_unsettled() }
    @phase = :unsteady(Disturbance {
      before,
      still: reading,
      rebound: if @is_rise(still, reading) { reading } else { rebound },
      dips: if is_back { Dips.new() } else { @with_dip(dips, before, reading) },
    })
  } else if reading.at - still.at >= time_to_steady {
    if rebound is some(peak) and @is_refilled(disturbance) {
      @phase = :draining(Pour { ..Pour.new(before, peak, dips), lingering: peak.grams })
    } else if not @may_be_lifted or still.grams - reading.grams > @noise.margin() {
      if @is_sudden_drop(before, still) { @change_suddenly(before, still, still.at) }
      @phase = :drying(reading)
    }
  }
}

fn Pot.with_dip(self, dips: Dips, before: Reading, reading: Reading) -> Dips {
  require before.at <= reading.at

  if not @is_sudden_drop(before, reading) { return dips }
  dips.followed_by(Dip { at: reading.at, grams: @sudden_loss(before, reading) })
}

// If more is picked than poured, the scale never gets back to where it was. That's told from a tug
// at the fruit by the weight that came back, which is about what the pot had room for.
fn Pot.is_refilled(self, disturbance: Disturbance) -> Bool {
  Disturbance { before, still, dips, .. } = disturbance
  full = @capacity.full() else return false
  margin = @noise.margin()
  dips.steps.any(dip => {
    // A quick scale looks steady while some water has yet to drain.
    surplus = still.grams - (full - dip.grams)
    dip.grams > before.grams - still.grams + margin and -2 * margin <= surplus <= 12 * margin
  })
}

fn Pot.change_suddenly(edit self, before: Reading, after: Reading, at: Moment) {
  spec lost = (old self).missing(before, after)
  claim @capacity.learned() == (old self).learned_from_drop(lost, at)
  claim (old self).leaves_after_drop(@recent_rises.rises, lost)

  spec is_run_off = (old self).run_off_source(lost, at) is not none
  spec load = (old self).load_that_left(lost, at)
  claim if load is some(rise) { identical(@capacity, rise.known) }
  claim if not is_run_off and load is none and (old @capacity).full() is some(was) {
    @capacity.full() is some(full) and full == was - lost
  }

  grams = -@sudden_loss(before, after)
  if grams > 0 {
    @shift(grams, at)
    @recent_rises.note_put_on(grams)
  } else {
    @take_off(-grams, at)
  }
}

fn Pot.take_off(edit self, grams: Int, at: Moment) {
  claim @capacity.learned() == (old self).learned_from_drop(grams, at)
  claim if (old self).load_that_left(grams, at) is some(load) { identical(@capacity, load.known) }
  claim @unladen == (old self).unladen_after_drop(grams, at)
  claim @recent_rises.rises.is_empty()

  if @recent_rises.undone_by(grams, at, @noise.margin()) is some(rise) {
    @count_as_load(rise, grams, at)
  } else if @recent_rises.source_of(grams, at, @noise.margin()) is some(rise) {
    @count_as_drained(rise, grams)
  } else {
    @shift(-grams, at)
  }

  // Only the first drop after a watering can undo it, or be its run-off.
  @recent_rises = RecentRises.new()
}

// Something other than water was put on or taken off.
fn Pot.shift(edit self, grams: Int, at: Moment) {
  @capacity.shift(grams)
  @log(at, if grams > 0 { :added(grams) } else { :removed(-grams) })
}
