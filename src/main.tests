// These tests run the real main on a fake terminal. Time is simulated, so waiting takes no time.
import json
import sim
import sockets { FakeSignals }
import system { FakeDisk, FakeEnv, FakeLog, FakeStdin, FakeStdout }
import tasks
import unix { FakeTerminal }
import ./trips { EnteredReturn }
import ./testing/weights { fall, lines_of, moist_tomato }

fn disk_with_readings() -> FakeDisk {
  var disk = FakeDisk.new()
  disk.write_file("scales.csv", "")
  disk
}

with Env = FakeEnv { vars: Map.of_pairs([("HOME", "/home/sam")]), arguments: ["scales.csv"] },
  Fs, Disk, FileInfo, FileControl = disk_with_readings(),
  Log = FakeLog.new(),
  Signals = FakeSignals.new(),
  Stdin = FakeStdin { input: [], stays_open: true },
  Stdout, Console = FakeStdout.new(),
  Terminal = FakeTerminal.new()

// Runs the panel for five seconds, and does something else after two.
fn run_panel_while(meanwhile: concurrent fn()) {
  run_as_written()  // If the q were lost, the program would rightly keep running.
  Stdin.after(5s, "q")
  _ = tasks.all(
    () => expect main() == 0,
    () => {
      _ = tasks.sleep(2s)
      meanwhile()
    },
  )
}

test "a reading that's added shows up, and q puts the terminal back" {
  run_panel_while(() => Fs.write_file("scales.csv", "{Clock.now()},Fig,1480,21\n"))
  expect Stdout.out.contains("No pots yet") and Stdout.out.contains("1,480")
  expect Terminal.mode is :normal
}

test "it carries on, with a warning, if the file goes away" {
  run_panel_while(() => _ = Fs.files.swap_remove("scales.csv"))
  expect Stdout.out.contains("Can't read")
}

test "a file that's missing at the start is an error" {
  run_as_written()
  Fs.files.clear()
  expect main() == 1 and Log.lines == [`thirsty: can't read "scales.csv": no such file or folder`]
}

test "Ctrl-C isn't a success" {
  run_as_written()
  Stdin.after(1s, "\x03")
  expect main() == 130
}

test "the terminal is put back after SIGTERM" {
  run_as_written()  // If the signal were lost, the program would rightly keep running.
  Signals.after(1s, :term)
  _ = main()
  expect Terminal.mode is :normal and Signals.exit_signal == :term
}

test "it says so if there's no terminal" {
  Terminal.attached = false
  expect main() == 1 and Log.lines.any(line => line.contains("can't use the terminal"))
}

const default_choices = "/home/sam/.local/state/thirsty/choices.json"

test "the return time is remembered, however the panel was closed" {
  run_as_written()
  Stdin.after(1s, "r3d\r" + each("q", "\x03", ""))
  Signals.after(2s, :term)
  _ = main()
  expect choices_file.load(default_choices).back is some(back) and 71h < back - Clock.now() <= 72h
}

test "a trip that an older version saved counts from the first start" {
  run_as_written()
  sim.set_max_delay(0ms)
  Env.arguments = ["scales.csv", "--choices", "shed.json"]
  (start, back) = (Clock.now(), Clock.now() + 72h)
  Fs.write_file("shed.json", "\{\"back\":{json.encode(back)}}")
  for _ in 0..2 {
    Stdin.after(1s, "q")
    expect main() == 0
  }

  expect choices_file.load("shed.json").trips == [EnteredReturn { at: start, back }]
}

test "saved choices are shown at the start" {
  run_as_written()
  Env.arguments = ["scales.csv", "--choices", "shed.json"]
  Fs.write_file("shed.json", `{"warmer":10}`)
  Stdin.after(1s, "q")
  expect main() == 0 and Stdout.out.contains("10 °C warmer")
}

test "choices that can't be saved are reported, on the screen and at the end" {
  run_as_written()
  Fs.free_bytes = 0
  Stdin.after(1s, "+")
  Stdin.after(2s, "q")
  expect main() == 1 and Stdout.out.contains("aren't saved")
  expect Log.lines.any(line => line.contains("weren't saved"))
}

test "a choice is saved once there's room again" {
  Fs.free_bytes = 0
  Stdin.after(1s, "+")
  run_panel_while(() => Fs.free_bytes = 1_000_000)
  expect choices_file.load(default_choices).warmer == 5
}

test "the readings can't be given as the place for choices" {
  run_as_written()
  Env.arguments = ["scales.csv", "--choices", "scales.csv"]
  Stdin.after(1s, "+q")
  expect main() == 1 and Fs.files["scales.csv"].is_empty()
}

test "a correction takes effect at once, and is still there the next time" {
  run_as_written()
  Fs.write_file("scales.csv", "{Clock.now()},Fig,1480,21\n")
  Stdin.after(1s, "fy")
  Stdin.after(3s, "q")
  expect main() == 0 and Stdout.out.contains("No pots yet")

  Stdout.out.clear()
  Stdin.after(1s, "q")
  expect main() == 0 and not Stdout.out.contains("Fig")
}

test "a choice isn't lost without a word if the terminal breaks" {
  Fs.free_bytes = 0
  Stdin.after(1s, "+")
  Stdin.after(4s, "q")
  run_as_written()
  (has_room, is_output_lost) = (each(true, false), each(true, false))
  _ = tasks.all(
    () => expect main() == if has_room { 0 } else { 1 },
    () => {
      _ = tasks.sleep(2s)
      if has_room { Fs.free_bytes = 1_000_000 }
      Stdout.lost = is_output_lost
      Terminal.set_input_mode.answer_next(:failed(:other))
    },
  )

  expect choices_file.load(default_choices).warmer == if has_room { 5 } else { 0 }
  expect Log.lines.any(line => line.contains("weren't saved")) == not has_room
}

// Leaves the choices that these keys make, and gets ready for a run with no terminal.
fn before_printing(keys: Str) {
  run_as_written()
  Fs.write_file("scales.csv", lines_of("Tomato", moist_tomato(), until: Clock.now()))
  Stdin.after(1s, keys + "q")
  expect main() == 0
  Stdout.out.clear()
  Terminal.attached = false
  Env.arguments = ["scales.csv", "--plan"]
}

test "--plan prints what was chosen in the panel, needs no terminal and changes no file" {
  before_printing("r4d\r+httue wed 8:00\r")  // It's Monday 1 March, 09:00.
  files = copy Fs.files
  expect main() == 0 and Log.lines.is_empty() and Fs.files == files
  expect Stdout.out == """
    Helper's plan, made Mon 1 Mar 09:00
    Back Fri 5 Mar 09:00, in 3d 23h
    Weather: 5 °C warmer
    Helper can come: tue wed 08:00

    Now
      Tomato  290 ml

    Wed 3 Mar 08:00
      Tomato  750 ml

    """
}

test "--plan counts in the measure that was saved" {
  before_printing("r4d\rhm200\r")
  expect main() == 0
  expect Stdout.out.lines()[3..] == [
    "Helper can come: 18:00",
    "Measure: 200 ml",
    "",
    "Now",
    "  Tomato  290 ml",
    "",
    "Wed 3 Mar 18:00",
    "  Tomato  600 ml (3 measures)",
  ]
}

test "--plan reads all of a long file, and says what it skipped" {
  before_printing("r2d\r")
  filler = "# {"-".repeat(1000)}\n".repeat(2500)
  Fs.write_file(
    "scales.csv",
    filler + lines_of("Fig", moist_tomato(), until: Clock.now()) + "oops\n",
  )
  expect main() == 0 and Stdout.out.contains("Fig  290 ml")
  expect Log.lines.size == 1 and Log.lines[0].starts_with("thirsty: Skipped 1 line.")
}

test "--plan gives only the reason if there's no plan" {
  (keys, reason) =
    each(("", "No return time"), ("r8d\rr\r", "No return time"), ("r91d\r", "Too long to plan"))
  before_printing(keys)
  expect main() == 1 and Stdout.out.is_empty() and Log.lines == ["thirsty: {reason}"]
}

test "--plan prints no sheet if it has read no pot" {
  before_printing("r4d\r")
  good = lines_of("Tomato", moist_tomato(), until: Clock.now())
  (text, skipped): (Text, List<Text>) = each(
    ("", []),
    (
      good.replace(",", ";"),
      ["thirsty: Skipped 3,217 lines. Line 3217: expected time,pot,grams,celsius"],
    ),
    (good.replace("\n", "\r"), []),
  )
  Fs.write_file("scales.csv", text)
  expect main() == 1 and Stdout.out.is_empty()
  expect Log.lines
    == skipped + [
      "thirsty: No pots to plan for. It takes a file, and not a pipe, with lines of time,pot,grams,celsius",
    ]
}

test "--plan has no pot to plan for if it was forgotten, or its scale has only been empty" {
  is_forgotten = each(true, false)
  before_printing(if is_forgotten { "fyr4d\r" } else { "r4d\r" })
  if not is_forgotten {
    Fs.write_file("scales.csv", lines_of("Tomato", List.filled(10, 0), until: Clock.now()))
  }

  expect main() == 1 and Stdout.out.is_empty()
  expect Log.lines.size == 1 and Log.lines[0].starts_with("thirsty: No pots to plan for")
}

test "--plan prints a sheet for a pot that has never been watered" {
  before_printing("r4d\r")
  Fs.write_file("scales.csv", lines_of("Aloe", fall(1500, 1200), until: Clock.now()))
  expect main() == 0
  expect Stdout.out.lines()[5..]
    == ["Check by hand", "  Aloe  no watering seen yet", "", "No visits needed"]
}

test "--plan fails if it can't read the file or print the sheet" {
  before_printing("r8d\r")
  if each(true, false) { _ = Fs.files.swap_remove("scales.csv") } else { Stdout.lost = true }
  expect main() == 1 and Log.lines.size == 1 and Log.lines[0].starts_with("thirsty: can't")
}
