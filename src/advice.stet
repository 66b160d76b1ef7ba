// Says whether a pot will last until the gardener is back, and how much water it can take.
import ./forecast { Forecast, loss_grows }
import ./helper { Measure }
import ./pot { Pot, longest_gap }

// The gardener's amounts are rounded down to this many milliliters. One of those weighs a gram.
const jug_mark = 5

// With no trip planned, `back` is `now`. `warmer` is added to the forecast's temperatures.
pub data Trip { now: Moment, back: Moment, warmer: Int = 0 }

pub fn Trip.is_planned(self) -> Bool { @back > @now }

pub table Doubt | message: Str {
  off_scale     | "off its scale"
  silent        | "scale is silent"
  stuck         | "scale seems stuck"
  unsettled     | "weight hasn't settled"
  never_watered | "no watering seen yet"
  learning      | "still learning"
}

pub type Verdict =
  | lasts
  | check(Doubt)
  | water(milliliters: Int)
  | cannot_last(milliliters: Int)  // It will be dry even if it's given all that it can take.

pub fn Verdict.milliliters(self) -> Int {
  match self {
    :water(amount) | :cannot_last(amount) => amount
    :check(_) | :lasts => 0
  }
}

// Where a pot stands now. Its dry point is `depth` grams below its full weight.
pub data Gauge { below_full: Int, depth: Int }

// Returns none until a watering has been seen. If the gardener hasn't chosen a depth, it's the one
// at which they usually water.
pub fn gauge(pot: Pot, chosen_depth: Int?, now: Moment) -> Gauge? {
  claim (result is none) == (pot.capacity.full() is none)

  // It goes on drying after its latest reading, and a weight over full is no store of water.
  claim if result is some(level) and pot.capacity.full() is some(full) {
    seen = pot.last_believed()
    level.below_full == max(full - seen.grams, 0) + Forecast.new(pot, 0).loss(seen.at, now)
      and level.depth == (chosen_depth else pot.capacity.usual_depth())
  }

  since_reading = Forecast.new(pot, 0).loss(pot.last_believed().at, now)
  Gauge {
    below_full: (try pot.grams_below_full()) + since_reading,
    depth: try (chosen_depth else pot.capacity.usual_depth()),
  }
}

pub fn Gauge.grams_left(self) -> Int { @depth - @below_full }

pub fn doubt(pot: Pot, now: Moment) -> Doubt? {
  if now - pot.heard_at > longest_gap { return :silent }
  if pot.is_stuck { return :stuck }
  if pot.lifted_at is not none { return :off_scale }
  if now - pot.last_believed().at > longest_gap { return :unsettled }
  if pot.capacity.full() is none { return :never_watered }
  if not pot.drying.is_learned() { return :learning }
  none
}

pub fn judge(pot: Pot, chosen_depth: Int?, trip: Trip) -> Verdict {
  // Never more than it has been seen to hold, or than it has room for.
  claim if result is :water(amount) | :cannot_last(amount) {
    0 <= amount <= pot.capacity.most_held
      and gauge(pot, chosen_depth, trip.now) is some(level)
      and amount <= level.below_full
  }

  // It's listed exactly if the forecast takes it to its dry point.
  claim (result is :water(_) | :cannot_last(_))
    == (gauge(pot, chosen_depth, trip.now) is some(level)
      and level.below_full + Forecast.new(pot, trip.warmer).loss(trip.now, trip.back)
        >= level.depth)

  // An amount that's offered as enough is enough, by that forecast.
  claim if result is :water(amount) and gauge(pot, chosen_depth, trip.now) is some(level) {
    level.below_full - amount + Forecast.new(pot, trip.warmer).loss(trip.now, trip.back)
      < level.depth
  }

  // It's offered all that it can take, to within 5 ml, and only given up on if that's too little.
  claim if result is :water(amount) | :cannot_last(amount)
      and gauge(pot, chosen_depth, trip.now) is some(level) {
    amount + 5 > min(level.below_full, pot.capacity.most_held)
  }

  claim if result is :cannot_last(amount) and gauge(pot, chosen_depth, trip.now) is some(level) {
    level.below_full - amount + Forecast.new(pot, trip.warmer).loss(trip.now, trip.back)
      >= level.depth
  }

  // A pot is only left to be checked by hand for a reason that's true.
  claim if result is :check(reason) {
    match reason {
      :off_scale => pot.lifted_at is not none
      :silent => trip.now - pot.heard_at > 6h
      :stuck => pot.is_stuck and trip.now - pot.heard_at <= 6h
      :unsettled => trip.now - pot.last_believed().at > 6h
      :never_watered => pot.capacity.full() is none
      :learning => not pot.drying.is_learned()
    }
  }

  // The gardener isn't reassured about a pot that's out of sight, unknown or on a stuck scale, or
  // that already weighs no more than its dry point.
  claim if result is :lasts {
    pot.lifted_at is none
      and not pot.is_stuck
      and trip.now - pot.heard_at <= 6h
      and trip.now - pot.last_believed().at <= 6h
      and pot.drying.is_learned()
      and pot.capacity.full() is some(full)
      and (chosen_depth else pot.capacity.usual_depth()) is some(depth)
      and pot.last_believed().grams > full - depth
  }

  level =
    gauge(pot, chosen_depth, trip.now) else return :check(doubt(pot, trip.now) else :never_watered)
  needed = Forecast.new(pot, trip.warmer).loss(trip.now, trip.back)
  if needed < level.grams_left() {
    return if doubt(pot, trip.now) is some(reason) { :check(reason) } else { :lasts }
  }

  amount = amount_to_give(level.below_full, pot.capacity.most_held)
  if needed < level.grams_left() + amount { :water(amount) } else { :cannot_last(amount) }
}

// All that a pot can take, in milliliters. It's in whole measures, if there's one.
pub fn amount_to_give(below_full: Int, most_held: Int, measure: Measure? = none) -> Int {
  step = measure else jug_mark
  min(below_full, most_held) / step * step
}

// Coming back later never takes a pot off the list.
pub proof fn stays_listed(pot: Pot, chosen_depth: Int?, trip: Trip, later: Moment) {
  require trip.back <= later

  claim if judge(pot, chosen_depth, trip) is :water(_) | :cannot_last(_) {
    judge(pot, chosen_depth, Trip { ..trip, back: later }) is :water(_) | :cannot_last(_)
  }

  loss_grows(Forecast.new(pot, trip.warmer), trip.now, trip.back, later)
}
