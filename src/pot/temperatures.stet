// Which temperature a reading counts at, if its thermometer gave none.
part of pot

// A temperature stands in for missing ones for this long.
const time_to_reuse_celsius = 2h

// One that stood in is no fresher for that, and a stuck scale's are ignored.
spec fn keeps_latest_temperature(was: Pot, now: Pot, reading: Reading) -> Bool {
  now.measured
    == if now.is_stuck { none } else if reading.celsius is none { was.measured } else { reading }
}

// Each hour of the day has the temperature of its latest reading.
spec fn keeps_hourly_temperatures(was: Pot, now: Pot, reading: Reading) -> Bool {
  every hour in 0..24 {
    now.temperatures[hour]
      == if hour == reading.at.seconds().floor_mod(86_400) / 3600 {
        reading.celsius
      } else {
        was.temperatures[hour]
      }
  }
}

fn Pot.with_temperature(self, reading: Reading) -> Reading {
  // It's the reading's own, or else the latest that's no more than two hours old.
  claim result == Reading { ..reading, celsius: @celsius_for(reading) }

  fresh = if @measured is some(latest) and reading.at - latest.at <= time_to_reuse_celsius {
    latest.celsius
  } else {
    none
  }

  Reading { ..reading, celsius: reading.celsius else fresh }
}

// Takes the reading as the scale gave it.
fn Pot.remember_temperature(edit self, reading: Reading) {
  if reading.celsius is not none { @measured = reading }
  if @is_stuck { @measured = none }
}

pub fn hour_of_day(at: Moment) -> Int { at.seconds().floor_div(3600).floor_mod(24) }

fn mean_celsius(from: Reading, to: Reading) -> Celsius? {
  (some(first), some(second)) = (from.celsius, to.celsius) else return to.celsius
  Celsius((first + second) / 2)
}
