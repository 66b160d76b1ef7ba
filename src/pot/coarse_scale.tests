// Scales that count in steps, under a pot whose true weights are known.
import ../advice { gauge }
import ../reading { Grams }
import ../testing/bench { Jitter, after_a_day, after_a_soak }
import ../testing/checks { is_near, pickings }
import ../testing/panel { panel_of }
import ../testing/weights { fall, in_steps, now, pot_of, soaked_to, tomato, tomato_at }

type StepGrams = Int where 1 <= it <= 100
type Tare = Int where 0 <= it <= 99
type Pace = Int where 1 <= it <= 4
type Percent = Int where 0 <= it <= 99

// The tomato is soaked twice more, and each time dries by `pace` grams a reading to its dry point.
fn drying_by(pace: Pace) -> List<Int> {
  round = soaked_to(4500) + List.filled_by(800 / pace, index => 4500 - pace * (index + 1))
  tomato() + round + round
}

// The steps needn't fall on round numbers.
fn shown_by(step: StepGrams, tare: Tare, weights: [Int]) -> List<Int> {
  in_steps(step, weights.map(grams => grams + tare)).map(grams => grams - tare)
}

fn grams_left(pot: Pot) -> Int {
  (gauge(pot, none, now) else panic("it was watered")).grams_left()
}

// A slower rate than this would be no mere rounding.
fn expect_as_thirsty(pot: Pot, exact: Pot, within_grams: Int) {
  expect grams_left(pot) <= grams_left(exact) + within_grams
  expect 4 * pot.drying.rate_at(20) >= 3 * exact.drying.rate_at(20)
}

test "whatever its steps, and despite a reading between them, a scale shows that its pot is dry" (
  step: StepGrams,
  tare: Tare,
  pace: Pace,
  odd_at: Percent,
  odd_by: Percent,
) {
  truth = drying_by(pace)
  var weights = shown_by(step, tare, truth)
  odd = weights.size - 1 - odd_at * (700 / pace) / 100
  weights[odd] += odd_by * step / if truth[odd] < weights[odd] { -100 } else { 100 }
  (pot, exact) = (pot_of(weights), pot_of(truth))
  expect pickings(pot) == []
  expect_as_thirsty(pot, exact, within_grams: 3 * step / 2 + pace)
}

test "whenever a coarser scale is swapped in, its pot goes on drying to its dry point" (
  step: StepGrams,
  tare: Tare,
  pace: Pace,
  swapped_at: Percent,
) {
  truth = drying_by(pace)

  // The new scale has at least 300 g of drying to show its steps in.
  swap = tomato().size + swapped_at * (1300 / pace) / 100
  (pot, exact) = (pot_of(truth[..swap] + shown_by(step, tare, truth[swap..])), pot_of(truth))

  // The swap itself can pass for a picking, and so can a first step that a soaking follows.
  expect pickings(pot).size <= 2
  expect_as_thirsty(pot, exact, within_grams: 3 * step / 2 + pace)
}

type Minutes = Int where 1 <= it <= 60

test "a scale that flickers between its steps shows a pot's days and nights of drying" (
  step: StepGrams,
  tare: Tare,
  jitter: Jitter,
  minutes: Minutes,
  is_swapped_in: Bool,
) {
  var bench = after_a_soak(5m, jitter)
  swap = if is_swapped_in { bench.readings.size } else { 0 }
  bench.water = 1100.0
  bench.interval = 1m * minutes
  bench.wait(42h)  // It has used all but about 15 g of its 800.
  for edit reading in bench.readings[swap..] {
    reading.grams = Grams(shown_by(step, tare, [reading.grams])[0])
  }

  expect gauge(bench.pot(), 800, bench.now) is some(level) and level.grams_left() <= 50 + 2 * step
}

type FineStep = Int where 1 <= it <= 20
type Fruit = Int where 60 <= it <= 150

test "pickings of a few steps stay pickings, even if they all weigh the same" (
  step: FineStep,
  tare: Tare,
  fruit: Fruit,
) {
  var weights = tomato_at(4400)
  for _ in 0..4 {
    picked = weights[weights.size - 1] - 1 - fruit
    weights += fall(picked, picked - 23)
  }

  found = pickings(pot_of(shown_by(step, tare, weights)))
  expect found.size == 4 and found.all(grams => is_near(grams, fruit, step))
}

// An ounce is 28.35 g, and the scale rounds that to a gram.
fn in_ounces(weights: [Int]) -> List<Int> {
  in_steps(2835, weights.map(grams => 100 * grams)).map(hundredths => (hundredths + 50) / 100)
}

test "a scale in ounces that's swapped in has steps, though they differ by a gram" {
  var panel = panel_of(tomato() + in_ounces(soaked_to(4500) + fall(4499, 3700)))
  screen = panel.press("")
  expect screen.contains("│Pot 3,714 g ") and not screen.contains("taken off")
  expect screen.contains("Full 4,491 g · Dry 3,700 g (usual)")
  listed = panel.press("r1d\r").lines()
  expect listed[3] == "│ Water now │" and listed[4].starts_with("│ Pot 775 ml ")
}

test "a scale that counts in steps of 20 g still shows drying" {
  var bench = after_a_day()
  for edit reading in bench.readings { reading.grams = Grams(reading.grams / 20 * 20) }
  expect bench.pot().events.is_empty() and is_near(bench.pot().used, 444, 20)
}

fn expect_dry_tomato(weights: [Int], picked: Size) {
  var panel = panel_of(weights)
  expect panel.press("").count("taken off") == picked
  expect panel.press("r1d\r").lines()[3..5] == ["│ Water now │", "│ Pot 800 ml dry now │"]
}

test "a dry pot is listed on a scale that counts in steps of 100 g" {
  expect_dry_tomato(in_steps(100, tomato_at(3700)), picked: 0)
}

test "a dry pot is listed after a coarser scale is swapped in" {
  expect_dry_tomato(tomato() + in_steps(20, soaked_to(4500) + fall(4499, 3700)), picked: 0)
}

test "a new scale's first step is only a picking until its second, for a chosen dry point too" {
  var panel = panel_of(tomato_at(4400))
  _ = panel.press("d3650\r")
  panel.follow(in_steps(50, fall(4399, 4330)))
  expect panel.press("").contains("50 g taken off") and panel.press("").contains("Dry 3,600 g")
  panel.follow(in_steps(50, fall(4329, 4320)))
  expect not panel.press("").contains("taken off")
  expect panel.press("").contains("Full 4,491 g · Dry 3,650 g (chosen)")
}

test "one reading between a scale's steps doesn't turn the rest into pickings" {
  var weights = in_steps(20, tomato_at(3700))
  weights[tomato_at(4400).size - 1] = 4401
  expect_dry_tomato(weights, picked: 0)
}

test "a picking on a coarse scale is still a picking" {
  weights = in_steps(20, tomato_at(4100) + fall(3699, 3300))
  expect_dry_tomato(weights, picked: 1)
  expect pot_of(weights).events.last()?.happening == some(:removed(399))
}

test "small pickings of one size on an exact scale aren't its steps" {
  var weights = tomato_at(4400)
  for picking in 0..6 { weights += fall(4379 - 44 * picking, 4356 - 44 * picking) }
  var panel = panel_of(weights)
  expect panel.press("").count(" 20 g taken off") == 6
  expect panel.press("").contains("Dry 3,580 g (usual)")
}
