fn after_reading(lines: Str) -> Greenhouse {
  var greenhouse = Greenhouse.new()
  greenhouse.read_lines(lines, Zone.new_utc(), Moment.from_seconds(10_000))
  greenhouse
}

test "each pot gets its own readings, and an empty scale isn't listed" {
  greenhouse = after_reading("time,pot,grams\n60,Fig,900\n60,Mint,400\n60,Spare,0\n120,Fig,899\n")
  expect greenhouse.pots.map((name, pot) => "{name} {pot.last.grams}") == ["Fig 899", "Mint 400"]
  expect greenhouse.skipped is none
}

test "damaged, repeated, late and future lines are counted, and the rest are still read" {
  bad = each("garbage", "120,Fig,5", "90,Fig,5", "4000000000,Fig,5")
  greenhouse = after_reading("120,Fig,900\n\n{bad}\n180,Fig,899\n")
  expect greenhouse.pots["Fig"].last.grams == 899 and greenhouse.pots["Fig"].events.is_empty()
  expect greenhouse.skipped is some(Skipped { count: 1, last_line: 3, .. })
}

test "each skipped line adds to the count" {
  expect after_reading("a\n120,Fig,900\nb\nc\n").skipped
    is some(Skipped { count: 3, last_line: 4, .. })
}
