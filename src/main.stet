// thirsty READINGS
//
// Follows the file that the greenhouse's scales add to, and shows which pots need water.
import cli
import io
import screen_io { ScreenIo }
import system
import terminal
import zone
import extra/term_ui as ui
import ./app { App }
import ./feed { Feed }
import ./view

// Says which pots won't last until you're back. READINGS has lines of time,pot,grams,celsius.
data Options { readings: cli.File }

Options is cli.Cli { readings as "READINGS" }

// How long the program has to finish after a signal such as SIGTERM.
const time_to_stop = 5s

type Failure { message: LogLine }

type State { app: App, feed: Feed }

fn read_more(path: Path, edit state: State) {
  batch = state.feed.next(path)
  state.app.take_in(batch, Clock.now())
  state.app.percent_loaded = state.feed.percent_loaded
  state.app.read_problem = none
}

// The timer also keeps the clock and the countdowns moving.
fn follow(path: Path, edit state: State) {
  is_behind = state.app.percent_loaded is not none and state.app.read_problem is none
  if ui.every("read", if is_behind { 1ms } else { 1s }) {
    read_more(path, edit state) catch e { state.app.read_problem = "Can't read {e}" }
  }
}

fn run(readings: Path) -> ui.Ending {
  local = zone.local(system.time_zone()) catch e { fail Failure { message: "{e}" } }
  var state = State { app: App { local }, feed: Feed.new() }
  read_more(readings, edit state) catch e { fail Failure { message: "can't read {e}" } }

  (ending, received) = terminal.full_screen(time_to_stop, screen => with ScreenIo = screen.io() {
    ui.run(edit state, (edit draft, edit provider) => with ui.View = edit provider {
      follow(readings, edit draft)
      view.show(edit draft.app, Clock.now())
    })
  }) catch e {
    fail Failure { message: "can't use the terminal: {e}" }
  }

  // If a signal stopped the program, it exits by that signal once main has returned.
  if received is some(signal) { Signals.exit_with_signal(signal) }
  ending
}

fn main() -> u8 {
  options = cli.read<Options>("thirsty") catch e { return cli.report(e) }
  ending = run(options.readings.path()) catch failure {
    return io.report(1, "thirsty: {failure.message}")
  }

  match ending {
    :quit => 0
    :interrupted => 130  // as a shell reports Ctrl-C
  }
}
