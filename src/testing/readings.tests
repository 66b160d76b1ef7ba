// Turns readings into what the panel takes in, and into what it makes of them.
import ../pot { Pot, Ruling }
import ../reading { Reading }
import ../trips { EnteredReturn }

pub fn pot_from(
  readings: [Reading],
  rulings: List<Ruling> = [],
  trips: List<EnteredReturn> = [],
) -> Pot {
  var pot = Pot.new(readings[0], rulings, trips) else panic("it starts on the scale")
  for reading in readings[1..] { pot.record(reading) }
  pot
}

// The readings as the scale would write them.
pub fn lines_from(name: Str, readings: [Reading]) -> Text {
  readings
    .map(reading => {
      celsius = if reading.celsius is some(degrees) { ",{degrees}" } else { "" }
      "{reading.at},{name},{reading.grams}{celsius}\n"
    })
    .join("")
}
