// The whole panel, on a Session in place of a terminal.
import zone { Zone }
import extra/term_ui as ui
import extra/tui
import ../app { App }
import ../feed { Batch }
import ../view
import ./bench { after_a_day, after_a_soak }
import ./weights { lines_of, now }

pub const down = "\x1b[B"

pub data Panel { lines: Text, app: App, session: ui.Session, now: Moment = now }

pub fn Panel.new(lines: Str, at: Moment = now) -> Panel {
  var app = App { local: Zone.new_utc(), percent_loaded: none }
  app.take_in(Batch { is_fresh: true, lines: copy lines.bytes }, at)
  Panel { lines, app, session: ui.Session.new((80, 24)), now: at }
}

pub fn Panel.render(edit self) -> tui.Frame {
  @session.render((edit provider) => with ui.View = edit provider { view.show(edit @app, @now) })
}

// Returns the screen after these keys, with each run of spaces as one.
pub fn Panel.press(edit self, keys: Str) -> Text {
  _ = @render()
  @session.send_keys(keys)
  _ = @render()
  if @app.must_reread {
    @app.take_in(Batch { is_fresh: true, lines: copy @lines.bytes }, @now)
    @app.percent_loaded = none
  }

  @render().text().lines().map(line => line.words().list().join(" ")).join("\n")
}

// Adds one of these weights to the file every five minutes, and has the panel read it.
pub fn Panel.follow(edit self, weights: [Int]) {
  for grams in weights {
    @now += 5m
    line = "{@now},Pot,{grams},20\n"
    @lines.add(line)
    @app.take_in(Batch { is_fresh: false, lines: copy line.bytes }, @now)
  }
}

pub fn Panel.restart(edit self) {
  @app = App { local: @app.local, choices: @app.choices, must_reread: true }
  @session = ui.Session.new((80, 24))
}

pub fn Panel.press_any(edit self, size: (u8, u8), steps: [u8]) {
  @session.resize((size.0, size.1))
  for step in steps {
    _ = @press("")
    events = @session.active_events()
    if events.is_empty() { break }
    @session.send_event(events[step % events.size])
  }
}

pub fn panel_of(weights: [Int]) -> Panel { Panel(lines_of("Pot", weights, until: now)) }

// The tomato is nearly dry, the basil was soaked at midnight, and the fig was never watered.
pub fn three_pots() -> Panel {
  var basil = after_a_day(), fig = after_a_day()
  basil.wait(22h)
  basil.water = 1100.0
  basil.wait(2h)
  fig.wait(24h)
  Panel(fig.lines("Fig") + basil.lines("Basil") + after_a_soak().lines("Tomato"))
}
