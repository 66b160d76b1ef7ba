import ./advice
import ./testing/bench { after_a_soak }

test "the chart shows the soaking, the drying since, and the forecast down to the dry point" {
  bench = after_a_soak()
  var frame = Frame.new((38, 6))
  gauge = advice.gauge(bench.pot(), 700, bench.now)
  draw(edit frame, bench.pot(), gauge, Trip { now: bench.now, back: bench.now })
  expect frame.text().lines() == [
    "full ┈┈┈▇▆▄┈┈┈┈┈█▇▅▁┈┈┈┈┈┈┈┈┈┈┈┈┈┈┈┈┈┈",
    "        ████▄   ████▅▁",
    "        ██████▅▄██████▆▅▄▃▃",
    "        ███████████████████▇▃",
    "dry  ┈┈┈█████████████████████▆┈┈┈┈┈┈┈┈",
    "     -57h              now        +39h",
  ]
}
