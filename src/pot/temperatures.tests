import ../testing/bench { after_a_day }
import ../testing/panel { Panel }
import ../testing/readings { pot_from }
import ../testing/weights { fall, in_heat_to, readings_of, soaked_to, tomato_at }

// How many readings in a row have no temperature. Two hours are 24 of them.
type Skip = Int where 0 <= it <= 30

test "a reading with no temperature has its pot's latest, if that's no more than two hours old" (
  skips: [Skip; 5],
  is_lifted: Bool,
) {
  var bench = after_a_day()
  if is_lifted { bench.lift(3h) }
  bench.wait(8h)

  // The thermometer is read on the first line, and then after each skip in turn.
  var given = List<Reading>(), meant = List<Reading>(), turn = 0, read_at = 0
  for index, reading in bench.readings {
    if index > read_at + skips[turn % 5] {
      read_at = index
      turn += 1
    }

    latest = bench.readings[read_at].celsius
    given.push(Reading { ..reading, celsius: if index == read_at { latest } else { none } })
    meant.push(Reading { ..reading, celsius: if index - read_at <= 24 { latest } else { none } })
  }

  pot = pot_from(given)
  for hour, celsius in pot.temperatures {
    expect celsius == meant.last_where(reading => hour_of_day(reading.at) == hour)?.celsius
  }

  if meant.all(reading => reading.celsius is not none) {
    expect pot.drying == pot_from(meant).drying
  }
}

test "a pot with no thermometer is listed by its average rate" {
  weights = fall(1000, 600) + soaked_to(1400) + fall(1399, 1000)
  var panel = Panel(readings_of(weights).map(each => "{each.at},Pot,{each.grams}\n").join(""))
  expect panel.press("").contains("Dries 12 g/h, with no thermometer")
  expect panel.press("r33h\r").contains("No need to water")
  expect panel.press("r34h\r").lines()[3..5]
    == ["│ Water now │", "│ Pot 390 ml or it's dry Thu 7 Jan 11:16 │"]
}

// The tomato dries 12 g an hour at 15 °C, and then 36 g an hour at 32 °C. It has 17 hours left.
fn heat_wave(minutes_with_temperature: [Int]) -> Panel {
  cool = tomato_at(3700)
  var lines = ""
  for index, reading in readings_of(cool + in_heat_to(3702) + in_heat_to(4302)) {
    is_given = minutes_with_temperature.has(reading.at.seconds() / 60 % 60)
    celsius = if not is_given { "" } else if index < cool.size { "15" } else { "32" }
    lines.add("{reading.at},Pot,{reading.grams},{celsius}\n")
  }

  Panel(lines)
}

test "a heat wave is noticed though only some lines have a temperature" {
  marks = List.filled_by(12, mark => 5 * mark)
  var panel = heat_wave(each(marks, [0, 15, 30, 45], [0], copy marks[..11]))
  expect panel.press("").contains("36 at 30-34°") and panel.press("").contains(" 16h 42m ")
  expect panel.press("r1d\r").lines()[3..5] == [
    "│ Water now, and find a helper or some shade │",
    "│ Pot 185 ml even then, dry Wed 6 Jan 23:51 │",
  ]
}

test "with no temperature at all, a heat wave only raises the average rate" {
  var panel = heat_wave([])
  expect panel.press("").contains("Dries 19 g/h, with no thermometer")
}
