import ./feed { Batch }
import ./helper
import ./testing/weights {
  aloe_lines, fall, lemon_lines, lines_of, moist_tomato, monday, soaked_to, tomato_lines,
}

fn leaving(lines: Str, away: Str = "8d", times: Str = "", measure: Measure? = none) -> App {
  var state = App { local: Zone.new_utc(), typed: away }
  state.take_in(Batch { is_fresh: true, lines: copy lines.bytes }, monday)
  state.enter_return_time(monday)
  state.choices.apply(:helper(helper.parse(times)))
  state.choices.apply(:measure(measure))
  state
}

// Each section is on one line.
fn summary(state: App) -> List<Text> {
  sections_of(state.plan(monday), state.local).map(each => {
    each.title + each.items.map(item => " | {item.pot} {item.remark}").join("")
  })
}

test "three pots get three visits, and the one that can't be judged is named" {
  expect text_of(leaving(tomato_lines() + lemon_lines() + aloe_lines()), monday) == """
    Helper's plan, made Mon 11 Jan 12:00
    Back Tue 19 Jan 12:00, in 8d 0h
    Weather: like the last day
    Helper can come: 18:00

    Check by hand
      Aloe  no watering seen yet

    Now
      Lemon   295 ml
      Tomato  290 ml

    Wed 13 Jan 18:00
      Tomato  645 ml

    Fri 15 Jan 18:00
      Lemon   610 ml
      Tomato  580 ml

    Sun 17 Jan 18:00
      Tomato  575 ml

    """
}

test "a helper who can also come in the morning comes later" {
  expect summary(leaving(tomato_lines(), times: "08:00 20:00")) == [
    "Now | Tomato 290 ml",
    "Wed 13 Jan 20:00 | Tomato 670 ml",
    "Sat 16 Jan 08:00 | Tomato 720 ml",
    "Mon 18 Jan 20:00 | Tomato 720 ml",
  ]
}

test "a pot is dry anyway if the helper can't come often enough, and gets only what it holds" {
  expect summary(leaving(tomato_lines(), times: "tue sat 18:00")) == [
    "Dry anyway | Tomato Fri 15 Jan 11:46",
    "Now | Tomato 290 ml",
    "Tue 12 Jan 18:00 | Tomato 360 ml",
    "Sat 16 Jan 18:00 | Tomato 790 ml",
  ]
}

test "a deeper dry point takes fewer visits" {
  var state = leaving(tomato_lines())
  state.typed = "3400"
  state.enter_dry_point("Tomato")
  expect summary(state) == [
    "Now | Tomato 290 ml",
    "Thu 14 Jan 18:00 | Tomato 790 ml",
    "Sun 17 Jan 18:00 | Tomato 790 ml",
  ]
}

test "warmer weather takes more" {
  var state = leaving(tomato_lines(), "4d")
  state.warm_forecast(1)
  expect summary(state) == [
    "Now | Tomato 290 ml",
    "Tue 12 Jan 18:00 | Tomato 480 ml",
    "Thu 14 Jan 18:00 | Tomato 765 ml",
  ]
  expect text_of(state, monday).contains("Weather: 5 °C warmer")
}

test "a pot on a silent scale is to be checked, and still gets its amounts" {
  expect summary(leaving(lines_of("Tomato", moist_tomato(), until: monday - 12h))) == [
    "Check by hand | Tomato scale is silent",
    "Now | Tomato 435 ml",
    "Wed 13 Jan 18:00 | Tomato 645 ml",
    "Fri 15 Jan 18:00 | Tomato 575 ml",
    "Sun 17 Jan 18:00 | Tomato 580 ml",
  ]
}

test "a pot that's still learning is to be checked, and isn't left without water" {
  expect summary(
    leaving(lines_of("Fig", fall(4000, 3900) + soaked_to(4500) + fall(4499, 4400)), "3d")
  ) == ["Check by hand | Fig still learning", "Now | Fig 90 ml", "Tue 12 Jan 18:00 | Fig 360 ml"]
}

test "a short trip needs no visits, and empty headings are left out" {
  expect summary(leaving(tomato_lines() + aloe_lines(), "2d"))
    == ["Check by hand | Aloe no watering seen yet", "Now | Tomato 290 ml", "No visits needed"]
  expect summary(leaving(tomato_lines(), "1d")) == ["No visits needed"]
}

test "visits aren't called needless if the helper just can't come" {
  expect summary(leaving(tomato_lines(), "4d", "sat 18:00")) == [
    "Dry anyway | Tomato Thu 14 Jan 05:46",
    "Now | Tomato 290 ml",
    "None of the helper's times is before the return",
  ]
}

test "a pot that's dry now is only named if watering it doesn't revive it" {
  expect summary(leaving(lines_of("Tomato", moist_tomato(), until: monday - 48h), "1d"))[0]
    == "Check by hand | Tomato scale is silent"
  expect summary(leaving(lines_of("Tomato", moist_tomato(), until: monday - 120h), "1d")) == [
    "Dry anyway | Tomato Mon 11 Jan 12:00",
    "Check by hand | Tomato scale is silent",
    "Now | Tomato 790 ml",
    "Mon 11 Jan 18:00 | Tomato 790 ml",
  ]
}

test "a pot that won't last, but has no room, is shown as full" {
  expect summary(leaving(lines_of("Tomato", moist_tomato() + soaked_to(4500))))[0]
    == "Now | Tomato full"
}

test "names are whole, in order whatever their case, and never commands" {
  long = "big " + "beefsteak ".repeat(20) + "tomato"
  lines = ["Chili", long, "Aloe\x1b[2J"].map(name => lines_of(name, moist_tomato())).join("")
  printed = text_of(leaving(lines, "2d"), monday).lines()[6..9]
  expect printed.map(line => line.trim_suffix("290 ml").trim())
    == ["Aloe\u{fffd}[2J", long, "Chili"]
}

test "the helper's amounts are counted in their measure, and the gardener's aren't" {
  expect text_of(leaving(tomato_lines(), "4d", measure: 200), monday) == """
    Helper's plan, made Mon 11 Jan 12:00
    Back Fri 15 Jan 12:00, in 4d 0h
    Weather: like the last day
    Helper can come: 18:00
    Measure: 200 ml

    Now
      Tomato  290 ml

    Wed 13 Jan 18:00
      Tomato  600 ml (3 measures)

    """
}

test "a pot gets as many measures as fit in its 648 ml of room, even if one more is closer" {
  (measure, amount) = each(
    (150, "600 ml (4 measures)"),
    (600, "600 ml (1 measure)"),
    (350, "350 ml (1 measure)"),
    (324, "648 ml (2 measures)"),
    (10, "640 ml (64 measures)"),
  )
  expect summary(leaving(tomato_lines(), "3d", measure: Measure(measure)))
    == ["Now | Tomato 290 ml", "Wed 13 Jan 18:00 | Tomato {amount}"]
}

test "two pots share one measure" {
  expect summary(leaving(tomato_lines() + lemon_lines(), "6d", measure: 500)) == [
    "Now | Lemon 295 ml | Tomato 290 ml",
    "Wed 13 Jan 18:00 | Tomato 500 ml (1 measure)",
    "Fri 15 Jan 18:00 | Lemon 500 ml (1 measure) | Tomato 500 ml (1 measure)",
  ]
}

test "what a measure leaves out can take another visit" {
  expect summary(leaving(tomato_lines(), "4d 12h")).size == 2
  expect summary(leaving(tomato_lines(), "4d 12h", measure: 350)) == [
    "Now | Tomato 290 ml",
    "Wed 13 Jan 18:00 | Tomato 350 ml (1 measure)",
    "Thu 14 Jan 18:00 | Tomato 350 ml (1 measure)",
  ]
}

test "a short trip needs no visits, whatever the measure" {
  expect summary(leaving(tomato_lines(), "2d", measure: Measure(each(200, 5000))))
    == ["Now | Tomato 290 ml", "No visits needed"]
}

test "the helper isn't sent until there's room for a measure, even if the pot is dry by then" {
  expect summary(leaving(tomato_lines(), "4d", measure: 700)) == [
    "Dry anyway | Tomato Thu 14 Jan 05:46",
    "Now | Tomato 290 ml",
    "Thu 14 Jan 18:00 | Tomato 700 ml (1 measure)",
  ]
}

test "a measure that's more than the pot holds is never given, and the plan says why" {
  expect summary(leaving(tomato_lines(), measure: Measure(each(792, 5000)))) == [
    "Dry anyway | Tomato Thu 14 Jan 05:46",
    "Now | Tomato 290 ml",
    "The measure is too large for any visit to help",
  ]
  expect summary(leaving(tomato_lines(), "4d", "sat 18:00", 5000))[2]
    == "None of the helper's times is before the return"
}

test "a pot that's too small for the measure isn't called full, and adds no visits" {
  basil = lines_of("Basil", fall(1000, 600) + soaked_to(900) + fall(899, 800))
  expect summary(leaving(tomato_lines() + basil, "4d", measure: 600)) == [
    "Dry anyway | Basil Tue 12 Jan 12:06",
    "Now | Basil 90 ml | Tomato 290 ml",
    "Wed 13 Jan 18:00 | Basil no room for a measure | Tomato 600 ml (1 measure)",
  ]
}
