// Follows one pot's readings, and tells slow drying apart from everything else that moves a scale.
import ./drying { Drying }
import ./noise { Noise }
import ./reading { Celsius, Reading }

// A scale that reads this many grams or fewer has nothing on it.
const empty_scale = 20

// Drying is measured over spans at least this long, since a single step is mostly noise.
const span = 30m

// After a longer silence, anything may have happened, so nothing is learned from it.
pub const longest_gap = 6h

// A pot that was disturbed has to hold its weight for this long before that's believed.
const time_to_steady = 2m

const events_kept = 20

pub type Phase =
  | drying(start: Reading)  // The span that's being measured began at `start`.
  | unsteady(Disturbance)

// `before` is the last calm reading, and `still` is the first since the weight last jumped.
pub data Disturbance { before: Reading, still: Reading }

pub type Happening = changed(grams: Int) | lifted(Duration)

pub data Event { at: Moment, happening: Happening }

pub type Pot {
  // The latest reading with the pot on its scale.
  pub readonly last: Reading,
  pub readonly heard_at: Moment,
  pub readonly lifted_at: Moment? = none,
  pub readonly phase: Phase,
  // The grams that the plant has been seen to use.
  pub readonly used: Int = 0,
  pub readonly drying: Drying = Drying.new(),
  // The latest temperature in each hour of the day, in UTC.
  pub readonly temperatures: [Celsius?; 24] = [none; 24],
  pub readonly events: List<Event> = [],
  noise: Noise = Noise.new(),
  // Its weight before it last got heavier. If a cat jumps off, that isn't the pot being lifted.
  unladen: Int,
}

// Returns none if the scale is empty.
pub fn Pot.new(first: Reading) -> Pot? {
  if first.grams <= empty_scale { return none }
  Pot { last: first, heard_at: first.at, phase: :drying(first), unladen: first.grams }
}

pub fn Pot.record(edit self, reading: Reading) {
  require reading.at > @heard_at

  @heard_at = reading.at
  @temperatures[hour_of_day(reading.at)] = reading.celsius
  if @is_off_scale(reading) { return @lift(reading.at) }

  was_lifted = @lifted_at is not none
  if @lifted_at.take() is some(since) { @log(since, :lifted(reading.at - since)) }
  match copy @phase {
    :drying(start) => @watch_drying(start, reading)
    :unsteady(disturbance) => @wait_until_steady(disturbance, reading, was_lifted)
  }

  @noise.observe(reading.grams - @last.grams)
  @last = reading
}

pub fn hour_of_day(at: Moment) -> Int { at.seconds().floor_div(3600).floor_mod(24) }

// The latest reading from before whatever is disturbing the pot now.
fn Pot.last_calm(self) -> Reading {
  match @phase {
    :drying(_) => @last
    :unsteady(disturbance) => disturbance.before
  }
}

// A saucer may stay behind on the scale, so anything under half of the pot's weight counts.
fn Pot.is_off_scale(self, reading: Reading) -> Bool {
  reading.grams <= empty_scale or 2 * reading.grams < min(@unladen, @last_calm().grams)
}

fn Pot.lift(edit self, at: Moment) {
  if @lifted_at is none { @lifted_at = at }
  if @phase is :drying(_) {
    @phase = :unsteady(Disturbance { before: @last, still: @last })
  }
}

fn Pot.watch_drying(edit self, start: Reading, reading: Reading) {
  if @is_jump(@last, reading) {
    @phase = :unsteady(Disturbance { before: @last, still: reading })
  } else if reading.at - @last.at > longest_gap {
    @phase = :drying(reading)
  } else if reading.at - start.at >= span {
    @used += start.grams - reading.grams
    @drying.observe(
      start.grams - reading.grams,
      reading.at - start.at,
      mean_celsius(start, reading),
    )
    @phase = :drying(reading)
  }
}

fn Pot.wait_until_steady(edit self, disturbance: Disturbance, reading: Reading, was_lifted: Bool) {
  Disturbance { before, still } = disturbance
  if was_lifted or @is_jump(still, reading) {
    @phase = :unsteady(Disturbance { before, still: reading })
  } else if reading.at - still.at >= time_to_steady {
    if @is_jump(before, still) { @change_suddenly(before, still, still.at) }
    @phase = :drying(reading)
  }
}

// The pot went on drying meanwhile, and that part of the difference is still missing water.
fn Pot.change_suddenly(edit self, before: Reading, after: Reading, at: Moment) {
  grams = after.grams - before.grams + @expected_loss(before, after)
  if grams > 0 { @unladen = before.grams }
  @log(at, :changed(grams))
}

fn Pot.is_jump(self, from: Reading, to: Reading) -> Bool {
  @is_rise(from, to) or @is_sudden_drop(from, to)
}

fn Pot.is_rise(self, from: Reading, to: Reading) -> Bool { to.grams > from.grams + @noise.margin() }

// Returns true if more went than could have dried, even in a burst of sun. Until that's known, a
// pot may lose 5% of its weight in an hour.
fn Pot.is_sudden_drop(self, from: Reading, to: Reading) -> Bool {
  one_percent = from.grams * 10
  fastest = if @drying.is_learned() {
    one_percent + 3 * @drying.fastest_rate()
  } else {
    5 * one_percent
  }

  from.grams - to.grams > @noise.margin() + grams_lost(fastest, to.at - from.at)
}

fn Pot.expected_loss(self, from: Reading, to: Reading) -> Int {
  duration = to.at - from.at
  celsius = if duration <= longest_gap { mean_celsius(from, to) } else { none }
  grams_lost(@drying.rate_at(celsius), duration)
}

fn Pot.log(edit self, at: Moment, happening: Happening) {
  if @events.size >= events_kept { _ = @events.remove(0) }
  @events.push(Event { at, happening })
}

// `rate` is in milligrams an hour. Two readings may be centuries apart, so the product is wide.
fn grams_lost(rate: Int, duration: Duration) -> Int {
  Int(i128(rate) * i128(duration.seconds()) / 3_600_000)
}

fn mean_celsius(from: Reading, to: Reading) -> Celsius? {
  (some(first), some(second)) = (from.celsius, to.celsius) else return to.celsius
  Celsius((first + second) / 2)
}
