// thirsty READINGS [--choices FILE] [--plan]
//
// Follows the file that the greenhouse's scales add to, and shows which pots need water.
import cli
import io
import screen_io { ScreenIo }
import settings
import system
import terminal
import zone
import extra/term_ui as ui
import ./app { App }
import ./choices_file
import ./feed { Feed }
import ./sheet
import ./view

// Says which pots won't last until you're back. READINGS has lines of time,pot,grams,celsius.
data Options {
  readings: cli.File,
  // where to keep dry points and the return time (default: in ~/.local/state/thirsty)
  choices: cli.File?,
  // print the helper's plan and exit
  plan: Bool,
}

Options is cli.Cli { readings as "READINGS", choices as "--choices FILE" }

// How long the program has to finish after a signal such as SIGTERM.
const time_to_stop = 5s

// All that it ever changes is its choices and their folder, and never the readings.
claim never uses files except [files.read, choices_file.save, io.make_private_folders]

type Failure { message: LogLine }

type State { app: App, feed: Feed }

fn read_more(path: Path, edit state: State) {
  if state.app.must_reread { state.feed = Feed.new() }
  batch = state.feed.next(path)
  state.app.take_in(batch, Clock.now())
  state.app.percent_loaded = state.feed.percent_loaded
  state.app.read_problem = none
}

// The timer also keeps the clock and the countdowns moving.
fn follow(path: Path, edit state: State) {
  is_behind = state.app.percent_loaded is not none and state.app.read_problem is none
  if ui.every("read", if is_behind { 1ms } else { 1s }) {
    read_more(path, edit state) catch e { state.app.read_problem = "Can't read {e}" }
  }
}

fn path_of_choices(options: Options) -> Path {
  if options.choices is some(file) { return file.path() }
  folder = settings.path("XDG_STATE_HOME/thirsty")
    else settings.path("HOME/.local/state/thirsty")
    else fail settings.invalid("HOME", "it isn't set")
  if not options.plan { io.make_private_folders(folder) }
  "{folder}/choices.json"
}

// Returns where the choices are kept, and a panel that has them but has read no readings yet.
fn start(options: Options) -> (Path, State) {
  path = path_of_choices(options) catch e {
    fail Failure { message: "can't keep your choices: {e}" }
  }

  choices = choices_file.load(path) catch e {
    fail Failure { message: "can't read your choices from {path.display()}: {e}" }
  }

  local = zone.local(system.time_zone()) catch e { fail Failure { message: "{e}" } }
  (path, State { app: App { local, choices }, feed: Feed.new() })
}

fn print_plan(options: Options) {
  claim choices_file.save never called
  claim if options.plan { io.make_private_folders never called }

  var state = start(options).1
  while state.app.percent_loaded is not none {
    read_more(options.readings.path(), edit state) catch e {
      fail Failure { message: "can't read {e}" }
    }
  }

  if state.app.greenhouse.skipped is some(skipped) {
    Log.line("thirsty: {system.unquoted_line(skipped.text())}")
  }

  text = sheet.text_of(state.app, Clock.now()) catch reason {
    fail Failure { message: "{system.unquoted_line(reason.message)}" }
  }

  io.write_stdout(text) catch e { fail Failure { message: "can't print the plan: {e}" } }
}

fn save_choices(path: Path, edit panel: App) {
  // A choice only stops being unsaved once a save of it has succeeded.
  claim before choices_file.save(_, changes) { changes == old panel.unsaved }
  claim if fails { panel.unsaved == old panel.unsaved }
  claim if succeeds {
    panel.unsaved.is_empty() and ((old panel.unsaved).is_empty() or choices_file.save returned _)
  }

  if panel.unsaved.is_empty() { return }
  choices_file.save(path, panel.unsaved)
  panel.unsaved.clear()
  panel.save_problem = none
}

// The panel is still of use with a full disk, so it carries on, and the save is tried again.
fn autosave(path: Path, edit panel: App) {
  if panel.unsaved.is_empty() { return }
  if ui.every("save", if panel.save_problem is none { 1ms } else { 5s }) {
    save_choices(path, edit panel) catch e { panel.save_problem = "Your choices aren't saved: {e}" }
  }
}

fn save_at_end(path: Path, edit panel: App) {
  claim if succeeds { panel.unsaved.is_empty() and save_choices returned _ }

  save_choices(path, edit panel) catch e {
    fail Failure { message: "your latest choices weren't saved: {e}" }
  }
}

fn run(options: Options) -> ui.Ending {
  // However the screen ends, the choices that are still unsaved get one more try, and it's an error
  // if that fails.
  claim after terminal.full_screen returned _ { save_at_end called }
  claim after terminal.full_screen failed _ { save_at_end called }
  claim if succeeds { save_at_end never failed }

  readings = options.readings.path()
  var (choices_path, state) = start(options)
  state.app.resume_trip(Clock.now())
  read_more(readings, edit state) catch e { fail Failure { message: "can't read {e}" } }

  (ending, received) = terminal.full_screen(time_to_stop, screen => with ScreenIo = screen.io() {
    ui.run(edit state, (edit draft, edit provider) => with ui.View = edit provider {
      follow(readings, edit draft)
      view.show(edit draft.app, Clock.now())
      autosave(choices_path, edit draft.app)
    })
  }) catch e {
    save_at_end(choices_path, edit state.app)
    fail Failure { message: "can't use the terminal: {e}" }
  }

  // If a signal stopped the program, it exits by that signal once main has returned.
  if received is some(signal) { Signals.exit_with_signal(signal) }

  save_at_end(choices_path, edit state.app)
  ending
}

fn main() -> u8 {
  options = cli.read<Options>("thirsty") catch e { return cli.report(e) }
  if options.plan {
    print_plan(options) catch failure { return io.report(1, "thirsty: {failure.message}") }
    return 0
  }

  ending = run(options) catch failure { return io.report(1, "thirsty: {failure.message}") }

  match ending {
    :quit => 0
    :interrupted => 130  // as a shell reports Ctrl-C
  }
}
