// A Session runs the view with no terminal.
import zone { Zone }
import ./bench { after_a_day, after_a_soak, dawn_of_test }
import ./feed { Batch }

const down = "\x1b[B"
const now = dawn_of_test + 50h  // Wednesday 6 January, 02:00

type Panel { app: App, session: ui.Session }

fn Panel.new(lines: Str) -> Panel {
  var app = App { local: Zone.new_utc(), percent_loaded: none }
  app.take_in(Batch { is_fresh: true, lines: copy lines.bytes }, now)
  Panel { app, session: ui.Session.new((80, 24)) }
}

fn Panel.render(edit self) -> tui.Frame {
  @session.render((edit provider) => with ui.View = edit provider { show(edit @app, now) })
}

// Returns the screen after these keys, with each run of spaces as one.
fn Panel.press(edit self, keys: Str) -> Text {
  _ = @render()
  @session.send_keys(keys)
  @render().text().lines().map(line => line.words().list().join(" ")).join("\n")
}

// The tomato is nearly dry, the basil was soaked at midnight, and the fig was never watered.
fn three_pots() -> Panel {
  var basil = after_a_day(), fig = after_a_day()
  basil.wait(22h)
  basil.water = 1100.0
  basil.wait(2h)
  fig.wait(24h)
  Panel(fig.lines("Fig") + basil.lines("Basil") + after_a_soak().lines("Tomato"))
}

test "each pot has a countdown, and the first to go dry is at the top" {
  var panel = three_pots()
  expect panel.press("").lines()[3..6] == [
    "│Tomato 1,375 g █░░░░░░░░░ 4% 3h 1m fine for now │",
    "│Basil 1,795 g ██████████ 99% 1d 20h fine for now │",
    "│Fig 1,000 g ? no watering seen yet │",
  ]
}

test "the selection stays on its pot when the order changes" {
  var panel = three_pots()
  _ = panel.press(down)
  expect ui.highlighted_text(panel.render()).contains("Basil")
  panel.app.take_in(Batch { is_fresh: false, lines: copy "{now + 1m},Tomato,1800,12\n".bytes }, now)
  expect panel.press("").contains("Tomato 1,800 g")
  expect ui.highlighted_text(panel.render()).contains("Basil")
}

test "a lifted pot says so, and doesn't look dry" {
  var basil = after_a_soak()
  basil.water = 1100.0
  basil.wait(10m)
  basil.lift(10m)
  var panel = Panel(basil.lines("Basil"))
  expect panel.press("").contains("Basil lifted ██████████ 100%")
}

test "no advice is shown from part of the file" {
  var panel = three_pots()
  panel.app.percent_loaded = 40
  expect panel.press("").contains("40%") and not panel.press("").contains("Tomato")
}

test "a file with no readings says what's expected, and what was skipped" {
  var panel = Panel("Basil 1480\n")
  expect panel.press("").contains("2027-01-06 02:00:00,Basil,1480,21.5")
  expect panel.press("").contains("Skipped 1 line. Line 1: expected time,pot,grams,celsius")
}
