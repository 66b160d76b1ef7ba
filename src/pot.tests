import ./reading { Grams }
import ./testing/bench { after_a_soak, dawn_of_test }
import ./testing/checks { below_full, is_near }

test "an empty scale isn't a pot" {
  expect Pot.new(Reading { at: dawn_of_test, grams: each(-300, 0, 20) }) is none
}

test "water counts as soon as it's poured" {
  var bench = after_a_soak()
  expect is_near(below_full(bench), 425, 15)
  bench.water += 700.0
  bench.wait(5m)
  expect below_full(bench) == 0
}

test "no readings make it panic" (first: Reading, steps: List<(u32, Grams, Celsius?)>) {
  var pot = Pot.new(first) else return
  for (seconds, grams, celsius) in steps {
    at = pot.heard_at + 1s * Int(seconds)
    if at > pot.heard_at { pot.record(Reading { at, grams, celsius }) }
  }
}
