// Learns how fast one pot dries at each temperature. Rates are in milligrams an hour.
import ./reading { Celsius }

// Temperatures are grouped in bands. The first is all below 10 °C, and the last is 35 °C and up.
pub const band_count = 7
pub const band_degrees = 5
pub type Band = Int where 0 <= it < band_count

// A night by itself would make any plant look frugal, so a forecast waits for a whole day.
const time_to_learn = 24h
const time_to_learn_band = 2h

// Plants grow, so all that was seen, at any temperature, counts for half each time that it adds up
// to this much.
const memory = 96h

data Tally { milligrams: Int = 0, watched: Duration = 0s }

pub type Drying {
  overall: Tally = Tally {},
  bands: [Tally; band_count] = [Tally {}; band_count],
  // Each band's rate when it was last faded, which outlasts its tally.
  remembered: [Int?; band_count] = [none; band_count],
}

pub Drying is Equal

pub fn Drying.new() -> Drying {
  claim result.overall == Tally {} and result.bands.all(tally => tally == Tally {})

  Drying {}
}

pub fn band_of(celsius: Int) -> Band {
  claim (result == 0 or celsius >= 5 + 5 * result) and (result == 6 or celsius < 10 + 5 * result)

  (celsius.floor_div(band_degrees) - 1).clamp(0, band_count - 1)
}

// `grams` is negative if noise made the pot look heavier, which cancels out the opposite noise.
pub fn Drying.observe(edit self, grams: Int, duration: Duration, celsius: Celsius?) {
  claim @has_counted(old self, grams, duration, celsius)

  if @overall.watched >= memory { @fade() }
  @overall.add(grams, duration)
  if celsius is some(degrees) { @bands[band_of(degrees)].add(grams, duration) }
}

fn Drying.fade(edit self) {
  @overall = @overall.halved()
  for band in 0..band_count {
    @remembered[band] = @bands[band].rate() else @remembered[band]
    @bands[band] = @bands[band].halved()
  }
}

// A span is counted overall and at its own temperature, and at no other. All of them fade together.
pub spec fn Drying.has_counted(
  self,
  was: Drying,
  grams: Int,
  duration: Duration,
  celsius: Celsius?,
) -> Bool {
  share = if was.overall.watched < 96h { 1 } else { 2 }
  is_counted(was.overall, @overall, share, grams, duration) and every band in 0..band_count {
    if celsius is some(degrees) and band == band_of(degrees) {
      is_counted(was.bands[band], @bands[band], share, grams, duration)
    } else {
      is_counted(was.bands[band], @bands[band], share, 0, 0s)
    }
  }
}

spec fn is_counted(was: Tally, now: Tally, share: Int, grams: Int, duration: Duration) -> Bool {
  now.milligrams == was.milligrams / share + 1000 * grams
    and now.watched == was.watched / share + duration
}

pub fn Drying.is_learned(self) -> Bool {
  claim result == (@overall.watched >= 24h)

  @overall.watched >= time_to_learn
}

// The rate over all temperatures, which is 0 until there's something to go on.
pub fn Drying.average_rate(self) -> Int {
  claim result == (rate_of(@overall) else 0)

  @overall.rate() else 0
}

// Returns none if the pot hasn't lately spent long enough in this band.
pub fn Drying.seen_rate(self, band: Band) -> Int? {
  claim result == rate_of(@bands[band])

  @bands[band].rate()
}

spec fn rate_of(tally: Tally) -> Int? {
  if tally.watched < 2h { return none }
  if tally.milligrams <= 0 { 0 } else { 3600 * tally.milligrams / tally.watched.seconds() }
}

// The rate to expect if it's `warmer` degrees above `celsius`.
pub fn Drying.rate_at(self, celsius: Celsius?, warmer: Int = 0) -> Int {
  claim result >= 0
  claim if celsius is some(degrees) and @has_seen_a_band() {
    // It's the fastest on the way up, so that each step of warmth can only add thirst.
    top = band_of(degrees + warmer)
    bottom = min(band_of(degrees), top)
    (every band in bottom..=top { result >= @rate_in(band) })
      and any band in bottom..=top { result == @rate_in(band) }
  } else {
    result >= @average_rate() and (warmer > 0 or result == @average_rate())
  }

  if celsius is some(degrees) and @has_seen_a_band() {
    top = band_of(degrees + warmer)
    var fastest = @rate_in(top)
    for band in band_of(degrees)..top { fastest = max(fastest, @rate_in(band)) }
    return fastest
  }

  heated(@average_rate(), warmer.ceil_div(band_degrees))
}

fn Drying.has_seen_a_band(self) -> Bool {
  claim result == any band in 0..band_count { @bands[band].watched >= 2h }

  @bands.any(tally => tally.rate() is not none)
}

// Returns none if the pot has never spent long enough in this band.
pub fn Drying.learned_rate(self, band: Band) -> Int? {
  if @seen_rate(band) is none and @remembered[band] is none { return none }
  @rate_in(band)
}

// The plant may have grown since it was last in this band, so an old rate can only raise the guess.
fn Drying.rate_in(self, band: Band) -> Int {
  claim result >= 0
  claim if @seen_rate(band) is some(rate) {
    result == rate
  } else {
    // It's no slower than at some temperature that has been seen, or else than the average.
    any other in 0..band_count { @seen_rate(other) is some(rate) and result >= rate }
      or (result >= @average_rate() and every other in 0..band_count { @seen_rate(other) is none })
  }

  @seen_rate(band) else max(@guess_in(band), @remembered[band] else 0)
}

// This errs on the thirsty side: it goes up with the heat, and doesn't go down with the cold.
fn Drying.guess_in(self, band: Band) -> Int {
  for cooler in reverse 0..band {
    if @seen_rate(cooler) is some(rate) { return heated(rate, band - cooler) }
  }

  for hotter in band..band_count {
    if @seen_rate(hotter) is some(rate) { return rate }
  }

  @average_rate()
}

// Air takes up about a third more water for each 5 °C.
fn heated(rate: Int, bands: Int) -> Int {
  claim if rate >= 0 { result >= rate }
  claim if bands <= 0 { result == rate }

  var result_rate = rate
  for _ in 0..bands { result_rate += result_rate / 3 }
  result_rate
}

fn Tally.halved(self) -> Tally { Tally { milligrams: @milligrams / 2, watched: @watched / 2 } }

fn Tally.add(edit self, grams: Int, duration: Duration) {
  @milligrams += grams * 1000
  @watched += duration
}

// A pot that only took up dew has a rate of 0.
fn Tally.rate(self) -> Int? {
  if @watched < time_to_learn_band { return none }
  max(@milligrams, 0) * 3600 / @watched.seconds()
}
