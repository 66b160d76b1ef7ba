// What's believed of a pot while a change has yet to settle.
part of pot

// A pot that holds its weight is calm again in two minutes, or an hour after a watering, unless
// that may only be its saucer.
spec fn calms_down(was: Pot, now: Pot, reading: Reading) -> Bool {
  if now.lifted_at is none
      and was.lifted_at is none
      and was.is_at_rest(reading)
      and (not now.may_be_lifted or was.has_dried_since_drop(reading)) {
    now.phase == :drying(reading)
  }
}

// How far below its full weight the pot is, as of the latest reading that can be believed. Returns
// none until a watering has been seen.
pub fn Pot.grams_below_full(self) -> Int? {
  claim result == @capacity.full().map(full => max(full - @last_believed().grams, 0))

  max((try @capacity.full()) - @last_believed().grams, 0)
}

// Water counts as soon as it's poured, so that the gardener doesn't water the same pot twice.
pub fn Pot.last_believed(self) -> Reading {
  claim if @phase is :drying(_) { result == @last }
  claim if @phase is :unsteady(disturbance) { result == disturbance.before }

  // A gain is only believed before it has settled if the gardener says that it's water, or else if
  // it could be, by what it has shown so far.
  claim if @phase is :draining(pour) {
    could_be_water = @capacity.learned().allows(
      pour.before.grams,
      @last.grams,
      pour.peak - @last.grams > @dries_since_rise(pour, @last) + 2 * @noise.margin(),
    )
    is_water = @word_on(pour) else (could_be_water and not @matches_latest_drop(pour.before, @last))
    result == if @last.grams > pour.before.grams and is_water { @last } else { pour.before }
  }

  // A weight that just sits there is never believed far past a full weight at which it has drained.
  claim if @phase is :draining(pour)
      and pour.began_at <= @last.at
      and @word_on(pour) is none
      and @capacity.has_overflowed
      and @capacity.full() is some(full)
      and pour.peak - @last.grams <= @noise.margin() {
    result.grams <= max(full, pour.before.grams) + @capacity.most_held / 2
  }

  if @phase is :draining(pour)
      and @last.grams > pour.before.grams
      and (@ruling_on(pour) else @looks_like_water(pour)) {
    return @last
  }

  @last_calm()
}

// It may yet drain, but the wider limits for a soaking wait until that shows.
fn Pot.looks_like_water(self, pour: Pour) -> Bool {
  has_drained = pour.peak - @last.grams > 2 * @noise.margin() + @expected_loss(pour.first(), @last)
  watering = Watering { before: pour.before.grams, after: @last.grams, has_drained }
  not @is_put_back(pour.before, @last) and @capacity.could_be_water(watering)
}

// The latest reading from before whatever is disturbing the pot now.
fn Pot.last_calm(self) -> Reading {
  match @phase {
    :drying(_) => @last
    :unsteady(disturbance) => disturbance.before
    :draining(pour) => pour.before
  }
}

// How much heavier the scale shows it to be than is believed yet, apart from drying.
pub fn Pot.gain_not_believed(self) -> Int { -@sudden_loss(@last_believed(), @last) }

fn Pot.latest_level(self) -> Level {
  latest = @drift_log.unsettled.levels.last()
  first = if latest is some(level) and @is_still_at(level) { level.first } else { @last }
  grams = -@sudden_loss(@last_calm(), @last)
  is_no_water = grams < 0 or (@phase is :draining(pour) and @ruling_on(pour) == some(false))
  is_held = @last.at - first.at >= time_to_steady and not @may_be_lifted
  Level { first, last: @last, grams, is_solid: is_held and is_no_water }
}

fn Pot.is_still_at(self, level: Level) -> Bool {
  not [level.first, level.last].any(from => @is_rise(from, @last) or @is_sudden_drop(from, @last))
}
