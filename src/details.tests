import ./testing/bench { after_a_day }
import ./testing/panel { Panel, down, three_pots }

test "the selected pot shows what has been learned about it" {
  var panel = three_pots()
  screen = panel.press("")
  expect screen.contains("Full 1,797 g · Dry 1,356 g (usual) · Holds 441 ml · Used 855 ml")
  expect screen.contains("Dries g/h: 6.0 at 10-14° · 18 at 15-19° · 30 at 25-29°")
  expect screen.contains("Tue 02:05 kept 441 ml, 162 drained")
  expect panel.press(down + down).contains("Water it until it drains")
}

test "lifts and pickings are in the pot's diary" {
  var fig = after_a_day()
  fig.lift(20m)
  fig.wait(1h)
  fig.solid -= 90.0
  fig.wait(1h)
  var panel = Panel(fig.lines("Fig"))
  expect panel.press("").contains("02:05 lifted for 20m")
  expect panel.press("").contains("03:25 90 g taken off")
}
