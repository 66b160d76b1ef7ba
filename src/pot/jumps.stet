// Tells a jump in weight from the scale's noise, and from what the pot could have dried.
part of pot

fn Pot.is_rise(self, from: Reading, to: Reading) -> Bool { to.grams > from.grams + @noise.margin() }

// Returns true if more went than could have dried.
fn Pot.is_sudden_drop(self, from: Reading, to: Reading) -> Bool {
  claim result == @is_too_fast(from, to)

  lost = from.grams - to.grams
  lost > @noise.margin()
    and lost > @noise.margin() + grams_lost(@fastest_rate(from, to), to.at - from.at)
}

// The most that it might dry in a burst of sun. Until that's known, it's 5% of its weight an hour.
fn Pot.fastest_rate(self, from: Reading, to: Reading) -> Int {
  one_percent = from.grams * 10
  if not @drying.is_learned() { return 5 * one_percent }
  usual = max(@drying.rate_at(from.celsius), @drying.rate_at(to.celsius))
  one_percent + 3 * max(usual, @drying.average_rate())
}

// The pot went on drying meanwhile, and that part of the difference is still missing water.
fn Pot.sudden_loss(self, from: Reading, to: Reading) -> Int {
  from.grams - to.grams - @expected_loss(from, to)
}

fn Pot.expected_loss(self, from: Reading, to: Reading) -> Int {
  claim result == @dries(from, to)
  claim if from.at <= to.at { result >= 0 }

  grams_lost(rate_between(@drying, from, to), to.at - from.at)
}

fn rate_between(drying: Drying, from: Reading, to: Reading) -> Int {
  drying.rate_at(if to.at - from.at <= longest_gap { mean_celsius(from, to) } else { none })
}

// `rate` is in milligrams an hour. Two readings may be centuries apart, so the product is wide.
fn grams_lost(rate: Int, duration: Duration) -> Int {
  Int(i128(rate) * i128(duration.seconds()) / 3_600_000)
}
