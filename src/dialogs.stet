// The questions that the panel asks. Each shows what its answer would mean as it's typed.
import extra/term_ui as ui
import extra/tui { Style }
import ./app { App, Question }
import ./dry_point
import ./helper
import ./pot { Ruling }
import ./return_time
import ./words

const width = 60
const hint = Style { color: :yellow }
const preview = Style { color: :green }

pub fn show(edit state: App, question: Question, now: Moment) {
  match question {
    :return_time => ask_return_time(edit state, now)
    :helper_times => ask_helper_times(edit state)
    :measure => ask_measure(edit state)
    :dry_point(name) => ask_dry_point(edit state, name)
    :was_it_water(name, at, grams) => ask_if_water(edit state, name, at, grams)
    :forget(name, until) => ask_to_forget(edit state, name, until)
  }
}

fn ask_return_time(edit state: App, now: Moment) {
  dialog(edit state, "When will you be back?", (edit asking) => {
    if ui.text_input("answer", edit asking.typed, placeholder: "3d, fri 18:00 or 2027-01-12") {
      // The reason for a refusal is already on the screen.
      asking.enter_return_time(now) catch _ {}
    }

    if asking.typed.is_blank() { return ui.label("Leave it empty if you're staying home.") }
    back = return_time.parse(asking.typed, now, asking.local) catch problem {
      return ui.label(problem.message, style: hint)
    }

    ui.label(words.time_and_countdown(back, now, asking.local), style: preview)
  })
}

fn ask_helper_times(edit state: App) {
  dialog(edit state, "When can your helper come?", (edit asking) => {
    if ui.text_input("answer", edit asking.typed, placeholder: "08:00 20:00 or tue sat 18:00") {
      asking.enter_helper_times() catch _ {}
    }

    if asking.typed.is_blank() { return ui.label("Leave it empty for 18:00 every day.") }
    schedule = helper.parse(asking.typed) catch problem {
      return ui.label(problem.message, style: hint)
    }

    ui.label(schedule.text(), style: preview)
  })
}

fn ask_measure(edit state: App) {
  dialog(edit state, "How much does your helper's measure hold?", (edit asking) => {
    if ui.text_input("answer", edit asking.typed, placeholder: "ml") {
      asking.enter_measure() catch _ {}
    }

    answer = helper.parse_measure(asking.typed) catch problem {
      return ui.label(problem.message, style: hint)
    }

    measure = answer else return ui.label("Leave it empty for no measure.")
    ui.label(words.milliliters(measure), style: preview)
  })
}

fn ask_dry_point(edit state: App, name: Str) {
  dialog(edit state, "At what weight is {name} dry?", (edit asking) => {
    if asking.greenhouse.pots.get(name) is some(pot)
        and dry_point.full_as_it_stood(pot, pot.heard_at) is some(full) {
      ui.label(
        "It weighs {words.grams(pot.last.grams)} now, and {words.grams(full)} when it's full."
      )
    }

    if ui.text_input("answer", edit asking.typed, placeholder: "grams") {
      asking.enter_dry_point(name) catch _ {}
    }

    if asking.typed.is_blank() {
      return ui.label("Leave it empty for where you usually water it.")
    }

    (depth, _) = dry_point.parse(asking.typed, asking.greenhouse.pots.get(name)) catch problem {
      return ui.label(problem.message, style: hint)
    }

    ui.label("{words.grams(depth)} below full", style: preview)
  })
}

fn ask_if_water(edit state: App, name: Str, at: Moment, grams: Int) {
  dialog(edit state, "Was that water? (y/n)", (edit asking) => {
    ui.text("{name} gained {words.grams(grams)} on {words.day_and_time(at, asking.local)}.")
    if ui.is_pressed(:char('y'), help: "it was water") {
      asking.rule(name, Ruling { at, is_water: true })
    }

    if ui.is_pressed(:char('n'), help: "it was a cane, mulch or the like") {
      asking.rule(name, Ruling { at, is_water: false })
    }
  })
}

fn ask_to_forget(edit state: App, name: Str, until: Moment) {
  dialog(edit state, "Forget {name}? (y/n)", (edit asking) => {
    ui.text(
      "Do this if it was repotted or has gone. Its dry point and all that was learned are dropped, and its scale's next reading starts afresh."
    )
    if ui.is_pressed(:char('y'), help: "forget it") { asking.forget(name, until) }
    if ui.is_pressed(:char('n'), help: "keep it") { asking.question = none }
  })
}

fn dialog(edit state: App, title: Str, body: fn(edit App)) {
  ui.dialog("question", title, width: :fixed(width), gap: 1, () => {
    body(edit state)
    if ui.is_pressed(:escape, help: "cancel") { state.question = none }
  })
}
