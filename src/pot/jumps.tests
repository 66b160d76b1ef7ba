import ../testing/bench { after_a_day, after_a_soak }
import ../testing/checks { changes }

test "one stray reading changes nothing" {
  var bench = after_a_day()
  bench.show(5m, grams: each(900, 9000))
  bench.wait(2h)
  expect bench.pot().events.is_empty() and bench.pot().phase is :drying(_)
}

test "a picking in the cool of the night is noticed by a scale that reports hourly" {
  var bench = after_a_day(1h)
  bench.wait(1h)
  bench.solid -= 100.0
  bench.wait(2h)
  expect changes(bench.pot()) == [-100]
}

test "a burst of sun at three times the usual rate is still drying" {
  var bench = after_a_soak(each(5m, 1h))
  bench.wait(7h)
  for _ in 0..3h / bench.interval {
    bench.water -= bench.interval.float_seconds() / 60.0
    bench.wait(bench.interval)
  }

  expect changes(bench.pot()) == []
}
