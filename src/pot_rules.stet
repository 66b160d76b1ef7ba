// The terms in which Pot.record's claims are stated. They're written from README.md and NOTES.md,
// with their own numbers, so that a slip in pot.stet can't change them too. None of this is built.
part of pot

spec fn counts_nothing(before: Pot, after: Pot) -> Bool {
  after.used == before.used and identical(after.drying, before.drying)
}

// A watering can't have added more than the pot gained from its lowest reading just before it.
spec fn could_have_kept(grams: Int, gain: Int, dips: Dips) -> Bool {
  grams <= gain or any dip in dips.steps { grams <= gain + dip.grams }
}

spec fn Pot.has_risen(self, from: Reading, to: Reading) -> Bool {
  to.grams - from.grams > @noise.margin()
}

// Beyond the scale's noise, it fell faster than three times its usual rate plus 1% of its weight an
// hour, or 5% on its first day.
spec fn Pot.is_too_fast(self, from: Reading, to: Reading) -> Bool {
  beyond_noise = from.grams - to.grams - @noise.margin()
  if beyond_noise <= 0 { return false }
  hourly_milligrams = if @drying.is_learned() {
    here = max(@drying.rate_at(from.celsius), @drying.rate_at(to.celsius))
    3 * max(here, @drying.average_rate()) + 10 * from.grams
  } else {
    50 * from.grams
  }

  3_600_000 * beyond_noise > hourly_milligrams * (to.at - from.at).seconds()
}

// The temperature between two readings, which isn't known across a long silence.
spec fn celsius_between(from: Reading, to: Reading) -> Celsius? {
  if to.at - from.at > 6h { return none }
  match (from.celsius, to.celsius) {
    (some(first), some(second)) => Celsius((first + second) / 2)
    else => to.celsius
  }
}

// The grams that it dries between two readings, at the rate that has been learned.
spec fn Pot.dries(self, from: Reading, to: Reading) -> Int {
  @drying.rate_at(celsius_between(from, to)) * (to.at - from.at).seconds() / 3_600_000
}

// The grams that went between two readings, and that drying doesn't account for.
spec fn Pot.missing(self, from: Reading, to: Reading) -> Int {
  from.grams - to.grams - @dries(from, to)
}
