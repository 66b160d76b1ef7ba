// Decides whether a rise was water or something that was put on, and learns from it.
part of pot

// What a rise teaches once it settles is exactly what the rules say.
spec fn learns_from_rise(was: Pot, now: Pot, reading: Reading) -> Bool {
  if was.rise_that_settles(now.phase) is some(pour) {
    now.capacity.learned() == was.learned_from_rise(pour, reading)
  }
}

// The full weight, the usual dry point and what it holds change only when a drop steadies or a
// rise settles.
spec fn learns_from_nothing_else(was: Pot, now: Pot) -> Bool {
  if was.drop_that_steadies(now.phase) is none and was.rise_that_settles(now.phase) is none {
    identical(now.capacity, was.capacity)
  }
}

// What it can hold only ever changes to what a watering left in it once its drainage was over, or
// once its run-off was emptied, or back to what it was before a load.
spec fn holds_what_a_watering_left(was: Pot, now: Pot, reading: Reading) -> Bool {
  now.capacity.most_held == was.capacity.most_held
    or (was.rise_that_settles(now.phase) is some(pour)
      and reading.at - pour.poured_at >= 1h
      and was.is_left_by_watering(now.capacity.most_held, pour, reading))
    or (was.drop_taken(now.phase, reading) is some((grams, at))
      and was.run_off_source(grams, at) is some(rise)
      and now.capacity.most_held == max(rise.known.most_held, kept_without(rise, grams)))
    or (was.drop_taken(now.phase, reading) is some((grams, at))
      and was.load_that_left(grams, at) is some(load)
      and now.capacity.most_held == load.known.most_held)
}

// Decides what a rise was, now that its drainage is over. What still flows out is drying.
fn Pot.settle(edit self, pour: Pour, after: Reading, flow: Int) {
  proved require @phase == :draining(pour)
    and after.at == @heard_at
    and after.at - pour.start.at >= 30m
  proved require flow
    == (pour.start.grams - after.grams) * 3_600_000 / (after.at - pour.start.at).seconds()

  claim @capacity.learned() == (old self).learned_from_rise(pour, after)
  claim @unladen == (old self).unladen_after_rise(pour, after)
  claim (old self).leaves_after_rise(@recent_rises.rises, pour, after)

  dried = max(grams_lost(flow, after.at - pour.began_at), @expected_loss(pour.first(), after))
  drained = pour.peak - after.grams - dried
  has_drained = drained > 2 * @noise.margin()
  is_on_trip = is_during(@trips, pour.began_at)
  seen = Watering { before: pour.before.grams, after: after.grams, has_drained, is_on_trip }
  ruling = @ruling_on(pour)
  may_be_water = ruling else (has_drained or not @is_put_back(pour.before, after))
  is_water = ruling else (may_be_water and @capacity.could_be_water(seen))

  // A heft and a bump can look like a picking and a soaking, but nothing stays or trickles away.
  was_poured =
    @is_rise(pour.before, after) or pour.lingering - after.grams - dried > @noise.margin()
  picking = if is_water and was_poured { pour.dips.picking(seen, @capacity.full()) } else { none }
  watering = Watering { ..seen, before: seen.before - (picking?.grams else 0) }
  spec found = @finding(pour, after)
  prove found.dried == dried
  prove found.has_drained == has_drained
  prove found.may_be_water == may_be_water and found.is_water == is_water
  prove found.picking == picking
  prove found.before == watering.before
  if watering.after <= watering.before + @noise.margin() {
    // Nothing stayed. If the pot ended up lighter, the rise was a hand that picked something.
    if @hid_a_drop(pour, after, dried) { @change_suddenly(pour.before, after, pour.began_at) }
    return
  }

  if picking is some(dip) { @take_off(dip.grams, dip.at) }
  prove @capacity.learned() == (old self).learned_before_rise(pour, after)
  prove @missing(pour.before, after) == (old self).missing(pour.before, after)
  rise = Rise {
    began_at: pour.began_at,
    watering,
    dried: @most_dried(pour, after, dried),
    dips: pour.dips,
    known: @capacity,
    is_water,
    is_ruled_on: ruling is not none,
  }

  @unladen = watering.before
  if is_water {
    @water(watering, if has_drained { drained } else { 0 }, pour.began_at)
  } else {
    @change_suddenly(pour.before, after, pour.began_at)
  }

  if may_be_water { @recent_rises.add(rise) }
}

// The most that drying may have hidden of a rise. `dried` is the estimate since it began, which
// falls short if the sun went down meanwhile. On a pot's first day it rests on two noisy readings.
fn Pot.most_dried(self, pour: Pour, after: Reading, dried: Int) -> Int {
  at_first = @expected_loss(pour.first(), Reading { ..pour.before, at: after.at })
  error = if @drying.is_learned() { 0 } else { @noise.margin() }
  @expected_loss(pour.before, pour.first()) + max(dried, at_first) + error
}

// `dried` is what it has lost to drying since the rise began.
fn Pot.hid_a_drop(self, pour: Pour, after: Reading, dried: Int) -> Bool {
  if pour.is_unseen { return false }
  if after.at - pour.before.at > long_spell and not @is_sudden_drop(pour.before, after) {
    return false
  }

  pour.before.grams - after.grams
    > @noise.margin() + 2 * max(dried, @expected_loss(pour.before, after))
}

fn Pot.water(edit self, watering: Watering, drained: Int, at: Moment) {
  // A light pot's saucer can be much of its dry weight, so only a quarter of that has to go.
  if watering.after > 2 * watering.before { @unladen = max(@unladen, watering.before * 3 / 2) }

  @capacity.water(watering)
  @log(at, :watered(watering.after - watering.before, drained))
}

// A rise soon after a sudden drop of the same size is the same thing being put back. Small ones
// often match by chance, as a picking and a top-up may, so they're given less time.
fn Pot.is_put_back(self, before: Reading, after: Reading) -> Bool {
  claim result == @matches_latest_drop(before, after)

  latest = @events.last_where(event => event.happening is not :lifted(_)) else return false
  :removed(grams) = latest.happening else return false
  dried = @expected_loss(before, after)
  time_to_put_back = if 10 * grams >= before.grams { 24h } else { 1h }
  before.at - latest.at <= time_to_put_back
    and (after.grams - before.grams + dried - grams).abs() <= @noise.margin() + dried / 4
}

fn Pot.ruling_on(self, pour: Pour) -> Bool? {
  @rulings.last_where(each => each.at == pour.began_at)?.is_water
}
