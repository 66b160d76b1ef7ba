import ./testing/panel { three_pots }

test "entering a return time lists the pots to water, and how much" {
  var panel = three_pots()
  expect panel.press("r20h").contains("Wed 6 Jan 22:00, in 20h 0m")
  expect panel.press("\r").lines()[3..11] == [
    "│ Water now │",
    "│ Tomato 420 ml or it's dry Wed 6 Jan 05:01 │",
    "│ │",
    "│ Check by hand │",
    "│ Fig no watering seen yet │",
    "│ │",
    "│ No need to water │",
    "│ Basil lasts until Thu 7 Jan 22:21 │",
  ]
  expect panel.press("").contains("Watering list: 420 ml for 1 pot")
}

test "a trip that's too long for a full pot says when it will be dry anyway" {
  var panel = three_pots()
  expect panel.press("r3d\r").lines()[3..6] == [
    "│ Water now, and find a helper or some shade │",
    "│ Tomato 420 ml even then, dry Thu 7 Jan 03:01 │",
    "│ Basil full even then, dry Thu 7 Jan 22:21 │",
  ]
}

test "a pot that only just lasts says so" {
  var panel = three_pots()
  expect panel.press("r43h\r").contains("Basil only just: dry Thu 7 Jan 22:21")
}

test "warmer weather can put a pot on the list" {
  var panel = three_pots()
  expect panel.press("r36h\rw").contains("1d 20h will last")
  expect not panel.press("+").contains("will last")
  expect panel.press("++++").contains("15 °C warmer")
  expect panel.press("----").contains("5 °C cooler")
}
