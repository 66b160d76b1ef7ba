import ./reading { Celsius, Reading }
import ./testing/bench { after_a_day }
import ./testing/panel { Panel, down, panel_of, three_pots }
import ./testing/readings { lines_from }
import ./testing/weights { moist_tomato, readings_of }

test "the selected pot shows what has been learned about it" {
  var panel = three_pots()
  screen = panel.press("")
  expect screen.contains("Full 1,797 g · Dry 1,356 g (usual) · Holds 441 ml · Used 855 ml")
  expect screen.contains("Dries g/h: 6.0 at 10-14° · 18 at 15-19° · 30 at 25-29°")
  expect screen.contains("Tue 02:05 kept 441 ml, 162 drained")
  expect panel.press(down + down).contains("Water it until it drains")
}

test "lifts and pickings are in the pot's diary" {
  var fig = after_a_day()
  fig.lift(20m)
  fig.wait(1h)
  fig.solid -= 90.0
  fig.wait(1h)
  var panel = Panel(fig.lines("Fig"))
  expect panel.press("").contains("02:05 lifted for 20m")
  expect panel.press("").contains("03:25 90 g taken off")
}

test "the coldest and hottest bands are open-ended" {
  (celsius, band): (Celsius, Text) = each((9, "<10°"), (10, "10-14°"), (34, "30-34°"), (35, "35°+"))
  readings = readings_of(moist_tomato()).map(reading => Reading { ..reading, celsius })
  var panel = Panel(lines_from("Pot", readings))
  expect panel.press("").contains("│ Dries g/h: 12 at {band} │")
}

test "the diary begins with what's happening now, and gives no time for what's over six days old" {
  (latest, happening) = each(([4750, 4600], "heavier, still settling"), ([0, 0], "off its scale"))
  var panel = panel_of(moist_tomato() + latest)
  lines = panel.press("").lines()
  entries: List<Text> = [
    "Wed 01:55 {happening}",
    "Tue 00:35 kept 791 ml, 247 drained",
    "Sat 05:35 kept 791 ml, 247 drained",
    "30 Dec kept 791 ml, 247 drained",
    "27 Dec kept 791 ml, 247 drained",
  ]
  for index, expected in entries { expect lines[9 + index].ends_with(" {expected} │") }
}
