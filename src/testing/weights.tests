// Builds a pot from a list of weights, which are read every five minutes at 20 °C.
import ../pot { Pot, Ruling }
import ../reading { Grams, Reading }
import ../trips { EnteredReturn }
import ./bench { dawn_of_test }
import ./readings { lines_from, pot_from }

// The last reading is made now.
pub const now = dawn_of_test + 50h  // Wednesday 6 January, 02:00

// It loses 1 g at each reading, which is 12 g an hour.
pub fn fall(from: Int, to: Int) -> List<Int> { List.filled_by(from - to + 1, step => from - step) }

pub fn soaked_to(grams: Int) -> List<Int> { [grams + 250, grams + 100, grams + 30, grams] }

pub fn thrice(weights: List<Int>) -> List<Int> { weights + weights + weights }

// It's full at about 4,490 g, and is now at its dry point of 3,700 g.
pub fn tomato() -> List<Int> {
  fall(4200, 3700) + thrice(soaked_to(4500) + fall(4499, 3700))
}

// The tomato is soaked once more, and dries down to this weight.
pub fn tomato_at(grams: Int) -> List<Int> { tomato() + soaked_to(4500) + fall(4499, grams) }

pub fn moist_tomato() -> List<Int> { tomato_at(4200) }

// It's soaked, and loses 3 g at each reading, which is 36 g an hour.
pub fn in_heat_to(grams: Int) -> List<Int> {
  soaked_to(4500) + List.filled_by((4500 - grams) / 3, step => 4497 - 3 * step)
}

// What a scale that counts in steps of this many grams would show.
pub fn in_steps(step: Int, weights: [Int]) -> List<Int> {
  weights.map(grams => (grams + step / 2) / step * step)
}

pub fn readings_of(weights: [Int], until: Moment = now, interval: Duration = 5m) -> List<Reading> {
  List.filled_by(weights.size, index => Reading {
    at: until - interval * (weights.size - 1 - index),
    grams: Grams(weights[index]),
    celsius: 20,
  })
}

pub fn pot_of(weights: [Int], rulings: List<Ruling> = [], trips: List<EnteredReturn> = []) -> Pot {
  pot_from(readings_of(weights), rulings, trips)
}

// The helper's plan is made at noon on Monday 11 January.
pub const monday = dawn_of_test + 7 * 24h + 12h

pub fn lines_of(
  name: Str,
  weights: [Int],
  until: Moment = monday,
  interval: Duration = 5m,
) -> Text {
  lines_from(name, readings_of(weights, until, interval))
}

pub fn tomato_lines() -> Text { lines_of("Tomato", moist_tomato()) }

pub fn lemon_lines() -> Text { lines_of("Lemon", moist_tomato(), interval: 10m) }

pub fn aloe_lines() -> Text { lines_of("Aloe", fall(1500, 1200)) }

// It's full at about 1,390 g, and is now at its dry point of 600 g.
pub fn light_pot() -> List<Int> { fall(1000, 600) + thrice(soaked_to(1400) + fall(1399, 600)) }

// The gardener has said whether the rise that begins `rest` was water.
pub fn ruled(first: List<Int>, rest: List<Int>, is_water: Bool) -> Pot {
  pot_of(first + rest, [Ruling { at: now - 5m * (rest.size - 1), is_water }])
}
