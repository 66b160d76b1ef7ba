import ./helper { Schedule }
import ./testing/panel { Panel, down, three_pots }
import ./testing/weights {
  aloe_lines, fall, lemon_lines, lines_of, moist_tomato, monday, tomato_lines,
}

test "h opens the helper's plan, and goes back to the screen that it covered" {
  var panel = Panel(tomato_lines() + lemon_lines() + aloe_lines(), monday)
  expect panel.press("").lines()[23].ends_with("h helper q quit")
  listed = panel.press("r8d\r")
  expect panel.press("h").lines()[3..21].filter(line => line != "│ │") == [
    "│ Helper can come: 18:00 │",
    "│ Check by hand │",
    "│ Aloe no watering seen yet │",
    "│ Now │",
    "│ Lemon 295 ml │",
    "│ Tomato 290 ml │",
    "│ Wed 13 Jan 18:00 │",
    "│ Tomato 645 ml │",
    "│ Fri 15 Jan 18:00 │",
    "│ Lemon 610 ml │",
    "│ Tomato 580 ml │",
    "│ Sun 17 Jan 18:00 │",
    "│ Tomato 575 ml │",
  ]
  expect panel.press(each("h", "\x1b", "w")) == listed
  pots = panel.press("w")
  expect panel.press("hh") == pots
}

test "the helper's times are shown and kept, and an answer that's refused changes nothing" {
  var panel = Panel(tomato_lines(), monday)
  screen = panel.press("r8d\rht08:00 20:00\r")
  expect screen.contains("Helper can come: 08:00 20:00") and screen.contains("Sat 16 Jan 08:00")
  panel.restart()
  _ = panel.press("")
  expect panel.press("h") == screen

  expect panel.press("t{each("tue", "25:00", "soon")}\r").contains("Try 18:00")
  expect panel.press("\x1b") == screen and panel.app.unsaved.is_empty()
  expect panel.press("t\r").contains("Helper can come: 18:00")
  expect panel.app.unsaved == [:helper(Schedule {})]
}

test "m asks for the helper's measure, which their amounts are counted in and mine aren't" {
  var panel = Panel(tomato_lines(), monday)
  listed = panel.press("r4d\r")
  expect panel.press("h").lines()[23].ends_with("m measure w list h close q quit")
  screen = panel.press("m200\r")
  expect screen.lines()[3..21].filter(line => line != "│ │") == [
    "│ Helper can come: 18:00 │",
    "│ Measure: 200 ml │",
    "│ Now │",
    "│ Tomato 290 ml │",
    "│ Wed 13 Jan 18:00 │",
    "│ Tomato 600 ml (3 measures) │",
  ]
  expect panel.press("w") == listed
  panel.restart()
  _ = panel.press("")
  expect panel.press("h") == screen
}

test "the measure stays when the helper's times change" {
  var panel = Panel(tomato_lines(), monday)
  expect panel.press("r4d\rhm200\rt08:00 20:00\r").lines()[3..21].filter(line => line != "│ │") == [
    "│ Helper can come: 08:00 20:00 │",
    "│ Measure: 200 ml │",
    "│ Now │",
    "│ Tomato 290 ml │",
    "│ Wed 13 Jan 20:00 │",
    "│ Tomato 600 ml (3 measures) │",
  ]
}

test "a measure that's refused changes nothing, and an empty answer removes it" {
  var panel = Panel(tomato_lines(), monday)
  plain = panel.press("r4d\rh")
  measured = panel.press("m200\r")
  panel.app.unsaved.clear()
  expect panel.press("m{each("0", "9", "5001", "12.5", "cup")}\r").contains("from 10 to 5000")
  expect panel.press("\x1b") == measured and panel.app.unsaved.is_empty()
  expect panel.press("m\r") == plain and panel.app.unsaved == [:measure(none)]
  expect plain.contains("│ Tomato 645 ml │") and not plain.contains("Measure")
}

test "an open plan follows the weather, the return time and the readings" {
  var panel = Panel(lines_of("Pot", moist_tomato()), monday)
  expect panel.press("hr4d\r").contains("│ Wed 13 Jan 18:00 │")
  expect panel.press("+").contains("│ Tue 12 Jan 18:00 │")
  expect panel.press("r1d\r-").contains("│ No visits needed │")
  expect not panel.press("").contains("│ Now │")
  panel.follow(fall(4199, 3900))
  expect panel.press("r1d\r").contains("│ Now │\n│ Pot 590 ml │")
}

test "a long plan scrolls to its last visit, and a longer trip or none has no plan" {
  var panel = Panel(tomato_lines() + aloe_lines(), monday)
  last_visit = "│ Fri 9 Apr 18:00 ┃ │\n│ Tomato 575 ml ┃ │\n╰"
  expect not panel.press("r90d\rh").contains("Fri 9 Apr")
  expect panel.press(each("\x1b[F", down.repeat(200))).contains(last_visit)
  expect panel.press("r91d\r").contains("│ Too long to plan │")
  expect panel.press("r\r").contains("│ No return time │")
}

test "no keys or clicks in the helper's plan make it panic, on a screen of any size" (
  columns: u8,
  rows: u8,
  steps: [u8; 12],
) {
  var panel = three_pots()
  _ = panel.press("r8d\rh")
  panel.press_any((columns, rows / 4), steps)
}
