// A make-believe pot on a scale, which knows the truth that the panel has to work out.
import random
import ../pot { Pot }
import ../reading { Celsius, Grams, Reading }
import ./readings { lines_from, pot_from }

pub const dawn_of_test = Moment.from_seconds(1_799_020_800)  // Monday 2027-01-04 00:00 UTC

// The pot weighs 1,000 g when it's bone dry and holds 800 g of water. It uses 30 g an hour from
// 08:00 to 20:00, when it's 27 °C, and 6 g an hour at night, when it's 12 °C.
pub data Bench {
  now: Moment = dawn_of_test,
  interval: Duration = 5m,
  // Each reading is off by up to this many grams.
  jitter: Int = 0,
  solid: F64 = 1000.0,
  water: F64 = 800.0,
  used: F64 = 0.0,
  // What the scale shows while that isn't the pot's weight.
  shown: Int? = none,
  rng: random.Rng = random.new(7),
  readings: List<Reading> = [],
}

pub type Jitter = Int where 0 <= it <= 3

const capacity = 800.0
const minutes_to_drain = 12.0

// Lets time pass, with a reading at the end of each interval.
pub fn Bench.wait(edit self, duration: Duration) {
  for _ in 0..duration / @interval {
    is_day = 8 <= @now.seconds() / 3600 % 24 < 20
    minutes = @interval.float_seconds() / 60.0
    drunk = min(@water, minutes / 60.0 * if is_day { 30.0 } else { 6.0 })
    @used += drunk
    @water -= drunk
    if @water > capacity {
      @water = capacity + (@water - capacity) * (-minutes / minutes_to_drain).exp()
    }

    @now += @interval
    weight = @shown else ((@solid + @water).round().to_int() else panic("it's a small number"))
    grams = Grams(weight + @rng.below(2 * @jitter + 1) - @jitter)
    @readings.push(Reading { at: @now, grams, celsius: Celsius(if is_day { 27 } else { 12 }) })
  }
}

// The scale shows this many grams, as it does if a hand presses on the pot or hefts it.
pub fn Bench.show(edit self, duration: Duration, grams: Int) {
  @shown = grams
  @wait(duration)
  @shown = none
}

// The pot is off its scale, and a saucer of this many grams stays behind.
pub fn Bench.lift(edit self, duration: Duration, saucer: Int = 0) { @show(duration, grams: saucer) }

// What the panel makes of the readings so far.
pub fn Bench.pot(self) -> Pot { pot_from(@readings) }

pub fn Bench.lines(self, name: Str) -> Text { lines_from(name, @readings) }

// It's 02:00, and the panel has watched for a day.
pub fn after_a_day(interval: Duration = 5m, jitter: Int = 0) -> Bench {
  var bench = Bench { interval, jitter }
  bench.wait(26h)
  bench
}

// It was soaked at 02:00, and it's 02:00 again.
pub fn after_a_soak(interval: Duration = 5m, jitter: Int = 0) -> Bench {
  var bench = after_a_day(interval, jitter)
  bench.water += 700.0
  bench.wait(24h)
  bench
}

pub type Handling = neatly | in_stages | leaning_on_it | lifting_it

// Takes something other than the pot's own water off the scale. It hasn't steadied afterward.
pub fn Bench.take_off(edit self, grams: Int, handling: Handling) {
  weight = (@solid + @water).round().to_int() else panic("it's a small number")
  match handling {
    :neatly => {}
    :in_stages => @show(@interval, grams: weight - grams / 2)
    :leaning_on_it => @show(@interval, grams: weight + 100)
    :lifting_it => @lift(@interval)
  }

  @solid -= F64(grams)
  @wait(@interval)
}

// The grams of water that are poured past what the pot has room for.
pub type Excess = Int where 200 <= it <= 400

pub type RunOff = Int where 100 <= it <= 1200
