import ./feed { Batch }
import ./testing/bench { after_a_soak }
import ./testing/panel { Panel, down, panel_of, three_pots }
import ./testing/weights { fall, moist_tomato, now }

test "each pot has a countdown, and the first to go dry is at the top" {
  var panel = three_pots()
  expect panel.press("").lines()[4..7] == [
    "│Tomato 1,375 g █░░░░░░░░░ 4% 3h 1m fine for now │",
    "│Basil 1,795 g ██████████ 99% 1d 20h fine for now │",
    "│Fig 1,000 g ? no watering seen yet │",
  ]
}

test "the selection stays on its pot when the order changes" {
  var panel = three_pots()
  _ = panel.press(down)
  expect ui.highlighted_text(panel.render()).contains("Basil")
  panel.app.take_in(Batch { is_fresh: false, lines: copy "{now + 1m},Tomato,1800,12\n".bytes }, now)
  expect panel.press("").contains("Tomato 1,800 g")
  expect ui.highlighted_text(panel.render()).contains("Basil")
}

test "a lifted pot says so, and doesn't look dry" {
  var basil = after_a_soak()
  basil.water = 1100.0
  basil.wait(10m)
  basil.lift(10m)
  var panel = Panel(basil.lines("Basil"))
  expect panel.press("").contains("Basil lifted ██████████ 100%")
}

test "no advice is shown from part of the file" {
  var panel = three_pots()
  panel.app.percent_loaded = 40
  expect panel.press("").contains("40%") and not panel.press("").contains("Tomato")
}

test "a file with no readings says what's expected, and what was skipped" {
  var panel = Panel("Basil 1480\n")
  expect panel.press("").contains("2027-01-06 02:00:00,Basil,1480,21.5")
  expect panel.press("").contains("Skipped 1 line. Line 1: expected time,pot,grams,celsius")
}

test "no keys or clicks make it panic, on a screen of any size" (
  columns: u8,
  rows: u8,
  steps: [u8; 12],
) {
  var panel = three_pots()
  panel.press_any((columns, rows / 4), steps)
}

test "a pot on its first day gets no countdown, and its full weight is only a lower limit" {
  var panel = panel_of(fall(1000, 970) + fall(1300, 1270))
  screen = panel.press("")
  expect screen.contains("? still learning") and screen.contains("Full ≥ 1,288 g")
  expect panel.press("r2h\r").lines()[3..5] == ["│ Check by hand │", "│ Pot still learning │"]
}

test "= makes the weather warmer, as + does" {
  var panel = panel_of(moist_tomato())
  at_first = panel.press("")
  expect at_first.contains(" 1d 17h ")
  warmer = panel.press(each("=", "+"))
  expect warmer.contains("Weather: 5 °C warmer") and warmer.contains(" 1d 7h ")
  expect panel.press("-") == at_first
}

test "the table says when a pot won't last, whether or not it has room" {
  (poured, advice): (List<Int>, Text) =
    each(([], "give 290 ml, won't last"), ([4750, 4600, 4530], "full, but won't last"))
  var panel = panel_of(moist_tomato() + poured)
  expect panel.press("r4d\rw").lines()[4].contains(advice)
}

fn a_gram_a_day(from: Int, to: Int) -> List<Int> {
  fall(from, to).flat_map(grams => List.filled(288, grams))
}

test "a cactus lasts over a year" {
  var panel = panel_of(a_gram_a_day(4200, 4190) + [4750, 4600, 4530] + a_gram_a_day(4500, 4490))
  expect panel.press("d3700\r").lines()[4].contains(" > 1 year ")
  expect panel.press("r8d\r").lines()[3..5] == ["│ No need to water │", "│ Pot lasts over a year │"]
}

test "a short screen has no details, but its keys still act on the pot" {
  var panel = panel_of(moist_tomato())
  panel.session.resize((80, 13))
  screen = panel.press("")
  expect screen.contains("│Pot 4,200 g ") and not screen.contains("Full")
  expect panel.press("d").contains("It weighs 4,200 g now, and 4,491 g when it's full.")
  panel.session.resize((80, 17))
  expect panel.press("\x1b").contains("Full 4,491 g · Dry 3,700 g (usual) · Holds 791 ml")
}
