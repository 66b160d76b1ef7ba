// Learns what one pot weighs when it's fully watered, and how much water it can hold.
import ./drift { Drift }

// Water can run straight past dry compost and leave it far from full, so one fill isn't trusted to
// lower the full weight. It takes this many in a row.
const fills_kept = 3
const depths_kept = 5

// The pot's weight in grams before a watering, and after its drainage had stopped.
pub data Watering { before: Int, after: Int, has_drained: Bool, is_on_trip: Bool = false }

pub type Capacity {
  // Its weight after each of the latest waterings that drained, or left it heavier than ever.
  fills: List<Int> = [],
  // These are of its first watering and those at home.
  depths: Depths = Depths {},
  // These are of all waterings, so they're what `depths` would be with no trips.
  all_depths: Depths = Depths {},
  // Until water has run out of the pot, its full weight may be more than has been seen.
  pub readonly has_overflowed: Bool = false,
  // The most grams that it has kept from one watering.
  pub readonly most_held: Int = 0,
  pub readonly drift: Drift = Drift {},
}
  claim @most_held >= 0 and @fills.size <= 3
  // The first watering gives it a full weight, a dry point below that, and an amount that it holds.
  claim (@fills.size > 0) == (@most_held > 0) and (@depths.grams.size > 0) == (@most_held > 0)
  claim (@all_depths.grams.size > 0) == (@most_held > 0)

// How far below full a pot was before each of its latest waterings.
type Depths { grams: List<Int> = [] }
  claim @grams.size <= 5
  claim every depth in @grams { depth > 0 }

// The rules for what's learned, apart from the code that follows them. Claims use this to say what
// several steps in a row come to, as when a watering is learned from again without its run-off.
pub spec data Learned {
  fills: List<Int>,
  depths: List<Int>,
  all_depths: List<Int>,
  has_overflowed: Bool,
  most_held: Int,
}

pub spec fn Capacity.learned(self) -> Learned {
  Learned {
    fills: @fills,
    depths: @depths.grams,
    all_depths: @all_depths.grams,
    has_overflowed: @has_overflowed,
    most_held: @most_held,
  }
}

// The full weight is the highest of the last three waterings that drained or set a record.
pub spec fn Learned.full(self) -> Int? {
  if @fills.size == 0 { none } else { highest(@fills) }
}

pub spec fn Learned.watered(
  self,
  before: Int,
  after: Int,
  has_drained: Bool,
  is_on_trip: Bool,
) -> Learned {
  full = max(@full() else after, after)
  fills = if has_drained or after == full { latest(@fills + [after], 3) } else { @fills }
  fall = full - highest(fills)
  depths = if is_on_trip and @full() is not none {
    @depths
  } else {
    latest(@depths + [full - before], 5)
  }

  Learned {
    fills,
    depths: depths.map(depth => max(depth - fall, 1)),
    all_depths: latest(@all_depths + [full - before], 5).map(depth => max(depth - fall, 1)),
    has_overflowed: @has_overflowed or has_drained,
    most_held: max(@most_held, after - before),
  }
}

// After each watering, `all_depths` are the depths of the same pot with no trips.
pub proof fn all_depths_are_as_at_home(away: Learned, home: Learned, watering: Watering) {
  require away.fills == home.fills and away.all_depths == home.depths

  spec (before, after, has_drained) = (watering.before, watering.after, watering.has_drained)
  spec next_away = away.watered(before, after, has_drained, watering.is_on_trip)
  spec next_home = home.watered(before, after, has_drained, false)
  claim next_away.fills == next_home.fills and next_away.all_depths == next_home.depths
}

pub spec fn Learned.moved(self, grams: Int) -> Learned {
  Learned { ..self, fills: @fills.map(fill => fill + grams) }
}

// The limits on a rise that the gardener hasn't ruled on.
pub spec fn Learned.allows(self, before: Int, after: Int, has_drained: Bool) -> Bool {
  full = max(@full() else before, before)
  if @has_overflowed and not has_drained {
    2 * (after - full) <= @most_held
  } else {
    after <= 2 * full or (has_drained and not @has_overflowed and after <= 4 * before)
  }
}

spec fn highest(values: [Int]) -> Int {
  claim values.size == 0 or any value in values { value == result }
  claim every value in values { value <= result }

  last = values.last() else return 0
  if values.size == 1 { last } else { max(highest(values[..values.size - 1]), last) }
}

spec fn latest(values: [Int], count: Int) -> [Int] { values[max(values.size - count, 0)..] }

// Of an even number of values, it's the lesser of the middle two.
spec fn is_median(middle: Int, values: [Int]) -> Bool {
  2 * values.count(value => value < middle) < values.size
    and 2 * values.count(value => value > middle) <= values.size
}

// It's the median of the depths, or what the pot holds if that's less.
spec fn is_typical(depth: Int, depths: [Int], most_held: Int) -> Bool {
  any middle in depths {
    is_median(middle, depths) and depth == min(middle, most_held)
  }
}

pub fn Capacity.new() -> Capacity {
  claim result.most_held == 0 and not result.has_overflowed

  Capacity {}
}

// Returns none until a watering has been seen.
pub fn Capacity.full(self) -> Int? {
  claim result == @learned().full()

  @fills.max()
}

// How far below full the gardener usually lets it get.
pub fn Capacity.usual_depth(self) -> Int? {
  claim (result is none) == (@full() is none)
  claim if result is some(depth) { is_typical(depth, @depths.grams, @most_held) }

  // A full pot isn't dry, and a dry one is never missing more than it has been seen to hold.
  claim if result is some(depth) { 0 < depth <= @most_held }

  @depths.typical(@most_held)
}

// What the usual depth would be if waterings during trips counted toward it.
pub fn Capacity.depth_counting_trips(self) -> Int? {
  claim (result is none) == (@full() is none)
  claim if result is some(depth) { is_typical(depth, @all_depths.grams, @most_held) }

  @all_depths.typical(@most_held)
}

fn Depths.typical(self, most_held: Int) -> Int? { min(try median(@grams), most_held) }

// Adds a watering's depth, if it has one that counts. They all shrink if that watering lowered the
// full weight, since the pot was no lighter then for that.
fn Depths.add(edit self, depth: Int?, fall: Int) {
  if depth is some(counted) { push_latest(edit @grams, counted, depths_kept) }
  @grams = @grams.map(each => max(each - fall, 1))
}

fn median(values: [Int]) -> Int? {
  claim (result is none) == values.is_empty()
  claim if result is some(middle) { values.has(middle) and is_median(middle, values) }

  if values.is_empty() { return none }
  sorted = values.sorted()
  sorted[(values.size - 1) / 2]
}

// Returns false if the pot couldn't have kept that much, so something was put on it.
pub fn Capacity.could_be_water(self, watering: Watering) -> Bool {
  claim result == @learned().allows(watering.before, watering.after, watering.has_drained)

  // A light pot's water can outweigh it, and its full weight isn't known until it has drained.
  is_first_soaking = watering.has_drained and not @has_overflowed
  if is_first_soaking and watering.after <= 4 * watering.before { return true }

  full = max(@full() else watering.before, watering.before)
  if @has_overflowed and not watering.has_drained {
    watering.after <= full + @most_held / 2
  } else {
    watering.after <= 2 * full
  }
}

pub fn Capacity.water(edit self, watering: Watering) {
  require watering.after > watering.before

  claim @learned() == (old self).learned()
    .watered(watering.before, watering.after, watering.has_drained, watering.is_on_trip)
  claim @most_held == max(old @most_held, watering.after - watering.before)

  // The full weight is one that the pot has had. A top-up can't lower it, which would make a dry
  // pot look wet.
  claim @full() is some(now)
    and watering.after <= now <= max((old self).full() else watering.after, watering.after)
  claim if not watering.has_drained and (old self).full() is some(was) {
    @full() == max(was, watering.after)
  }

  // The first watering that drains shows room that hadn't been seen, and not growth.
  claim @drift.moved == (old @drift).moved
  claim if (old self).full() is some(was) and (old @has_overflowed or not watering.has_drained) {
    @full() is some(now) and @drift.grown == (old @drift).grown + now - was
  } else {
    @drift.grown == (old @drift).grown
  }

  // How early a pot is watered on a trip leaves no trace in its usual depths.
  claim if watering.is_on_trip and (old self).full() is some(was) and @full() is some(now) {
    @depths.grams == (old @depths).grams.map(grams => max(grams - max(was - now, 0), 1))
  }

  known = @full() else watering.after
  full = max(known, watering.after)
  if watering.has_drained or watering.after == full {
    push_latest(edit @fills, watering.after, fills_kept)
  }

  fall = full - (@fills.max() else panic("a first watering sets a record"))
  depth = full - watering.before
  is_habit = not watering.is_on_trip or @depths.grams.is_empty()
  @depths.add(if is_habit { depth } else { none }, fall)
  @all_depths.add(depth, fall)
  if @has_overflowed or not watering.has_drained { @drift.grown += full - fall - known }
  @has_overflowed = @has_overflowed or watering.has_drained
  @most_held = max(@most_held, watering.after - watering.before)
}

// Something other than water was added or taken away, so the full weight moves by as much.
pub fn Capacity.shift(edit self, grams: Int) {
  claim @learned() == (old self).learned().moved(grams)
  claim @most_held == old @most_held and @depths == old @depths
  claim @drift.grown == (old @drift).grown and @drift.moved == (old @drift).moved + grams
  claim (@full() is none) == ((old self).full() is none)
  claim if (old self).full() is some(full) { @full() == some(full + grams) }

  @fills = @fills.map(fill => fill + grams)
  @drift.moved += grams
}

fn push_latest(edit latest: List<Int>, value: Int, limit: Size) {
  latest.push(value)
  if latest.size > limit { _ = latest.remove(0) }
}
