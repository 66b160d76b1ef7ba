import ./feed { Batch }
import ./trips { EnteredReturn }
import ./testing/panel { down, three_pots }
import ./testing/weights { now }

test "a return time that's refused stays to be corrected, and Esc keeps the old one" {
  var panel = three_pots()
  _ = panel.press("r2d\r")
  expect panel.press("rq\r").contains("Try 3d") and not panel.session.has_quit()
  expect panel.press("\x1b").contains("Back Fri 8 Jan 02:00")
  expect panel.app.unsaved == [:back(EnteredReturn { at: now, back: now + 48h })]
}

test "a dry point that makes no sense is refused" {
  var panel = three_pots()
  (keys, reason) = each(
    ("d1797", "isn't below its full weight"),
    ("d0", "Type a weight"),
    ("dwet", "Type a weight"),
    (down + down + "d900", "Water it well first"),
  )
  expect panel.press(keys + "\r").contains(reason) and panel.app.unsaved.is_empty()
}

test "a forgotten pot leaves the list, and starts afresh at its next reading" {
  var panel = three_pots()
  expect panel.press("d1197\rfn").contains("Tomato")
  expect not panel.press("fy").contains("Tomato") and panel.press("").contains("Basil")
  panel.app.take_in(Batch { is_fresh: false, lines: copy "{now + 1m},Tomato,400,12\n".bytes }, now)
  expect panel.press("").contains("Tomato 400 g ? no watering seen yet")
  expect dry_point.chosen_depth(panel.app.choices, "Tomato", panel.app.greenhouse.pots["Tomato"])
    is none
}
