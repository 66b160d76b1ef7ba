// Learns what one pot weighs when it's fully watered, and how much water it can hold.

// Water can run straight past dry compost and leave it far from full, so one fill isn't trusted to
// lower the full weight. It takes this many in a row.
const fills_kept = 3
const depths_kept = 5

// The pot's weight in grams before a watering, and after its drainage had stopped.
pub data Watering { before: Int, after: Int, has_drained: Bool }

pub type Capacity {
  // Its weight after each of the latest waterings that drained, or left it heavier than ever.
  fills: List<Int> = [],
  // How far below full it was before each of the latest waterings.
  depths: List<Int> = [],
  // Until water has run out of the pot, its full weight may be more than has been seen.
  pub readonly has_overflowed: Bool = false,
  // The most grams that it has kept from one watering.
  pub readonly most_held: Int = 0,
}
  claim @most_held >= 0

pub fn Capacity.new() -> Capacity {
  claim result.most_held == 0

  Capacity {}
}

// Returns none until a watering has been seen.
pub fn Capacity.full(self) -> Int? { @fills.max() }

// How far below full the gardener usually lets it get.
pub fn Capacity.usual_depth(self) -> Int? {
  if @depths.is_empty() { return none }
  min(@depths.sorted()[(@depths.size - 1) / 2], @most_held)
}

// Returns false if the pot couldn't have kept that much, so something was put on it.
pub fn Capacity.could_be_water(self, watering: Watering) -> Bool {
  // A light pot's water can outweigh it, and its full weight isn't known until it has drained.
  is_first_soaking = watering.has_drained and not @has_overflowed
  if is_first_soaking and watering.after <= 4 * watering.before { return true }

  full = max(@full() else watering.before, watering.before)
  if @has_overflowed and not watering.has_drained {
    watering.after <= full + @most_held / 2
  } else {
    watering.after <= 2 * full
  }
}

pub fn Capacity.water(edit self, watering: Watering) {
  require watering.after > watering.before

  claim @most_held == max(old @most_held, watering.after - watering.before)

  full = max(@full() else watering.after, watering.after)
  if watering.has_drained or watering.after == full {
    push_latest(edit @fills, watering.after, fills_kept)
  }

  push_latest(edit @depths, full - watering.before, depths_kept)
  @has_overflowed = @has_overflowed or watering.has_drained
  @most_held = max(@most_held, watering.after - watering.before)
}

// Something other than water was added or taken away, so the full weight moves by as much.
pub fn Capacity.shift(edit self, grams: Int) {
  claim @most_held == old @most_held and @depths == old @depths
  claim (@full() is none) == ((old self).full() is none)
  claim if (old self).full() is some(full) { @full() == some(full + grams) }

  @fills = @fills.map(fill => fill + grams)
}

fn push_latest(edit latest: List<Int>, value: Int, limit: Size) {
  latest.push(value)
  if latest.size > limit { _ = latest.remove(0) }
}
