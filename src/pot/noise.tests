// Returns the margin after these changes have been repeated many times.
fn margin_after(changes: [Change]) -> Int {
  var noise = Noise.new()
  for _ in 0..200 {
    for change in changes { noise.observe(change) }
  }

  noise.margin()
}

test "a steady scale gets the least margin, however fast its pot dries" {
  expect margin_after([-1, 0]) == 10
  expect margin_after([-2] + List.filled(200, -40)) == 10
}

test "a jittery scale's margin covers its jitter" { expect margin_after([30, -30]) > 60 }

test "one step of a coarse scale is within the margin" {
  expect margin_after([-20] + List.filled(60, 0)) == 30
}

test "waterings and pickings hardly widen it" {
  expect margin_after([600, -150] + List.filled(30, -1)) == 10
}

test "it takes three small changes in a row to show that a scale is finer" {
  expect margin_after([-20, 0, -7, -13] + List.filled(60, 0)) == 30
  expect margin_after([-20, 0, 1, -1] + List.filled(60, 0)) == 30
  expect margin_after([-20, 0, 1, -1, -1] + List.filled(60, 0)) == 10
}
