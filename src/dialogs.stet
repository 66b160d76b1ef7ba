// The questions that the panel asks. Each shows what its answer would mean as it's typed.
import extra/term_ui as ui
import extra/tui { Style }
import ./app { App, Question }
import ./dry_point
import ./helper
import ./pot { Ruling }
import ./return_time
import ./words

const width = 60
const hint = Style { color: :yellow }
const preview = Style { color: :green }

// The words around an answer that's typed.
data Prompt { title: Text, note: Text? = none, placeholder: Text, if_blank: Text }

pub fn show(edit state: App, question: Question, now: Moment) {
  match question {
    :return_time => ask_return_time(edit state, now)
    :helper_times => ask_helper_times(edit state)
    :measure => ask_measure(edit state)
    :dry_point(name) => ask_dry_point(edit state, name)
    :was_it_water(name, at, grams) => ask_if_water(edit state, name, at, grams)
    :forget(name, until) => ask_to_forget(edit state, name, until)
  }
}

fn ask_return_time(edit state: App, now: Moment) {
  prompt = Prompt {
    title: "When will you be back?",
    placeholder: "3d, fri 18:00 or 2027-01-12",
    if_blank: "Leave it empty if you're staying home.",
  }

  ask_to_type(
    edit state,
    prompt,
    (edit asking) => asking.enter_return_time(now),
    asking => {
      words.time_and_countdown(
        return_time.parse(asking.typed, now, asking.local),
        now,
        asking.local,
      )
    },
  )
}

fn ask_helper_times(edit state: App) {
  prompt = Prompt {
    title: "When can your helper come?",
    placeholder: "08:00 20:00 or tue sat 18:00",
    if_blank: "Leave it empty for 18:00 every day.",
  }

  ask_to_type(
    edit state,
    prompt,
    (edit asking) => asking.enter_helper_times(),
    asking => { helper.parse(asking.typed).text() },
  )
}

fn ask_measure(edit state: App) {
  prompt = Prompt {
    title: "How much does your helper's measure hold?",
    placeholder: "ml",
    if_blank: "Leave it empty for no measure.",
  }

  ask_to_type(
    edit state,
    prompt,
    (edit asking) => asking.enter_measure(),
    asking => {
      words.milliliters(helper.parse_measure(asking.typed) else panic("the answer isn't blank"))
    },
  )
}

fn ask_dry_point(edit state: App, name: Str) {
  prompt = Prompt {
    title: "At what weight is {name} dry?",
    note: weights_of(state, name),
    placeholder: "grams",
    if_blank: "Leave it empty for where you usually water it.",
  }

  ask_to_type(
    edit state,
    prompt,
    (edit asking) => asking.enter_dry_point(name),
    asking => {
      (depth, _) = dry_point.parse(asking.typed, asking.greenhouse.pots.get(name))
      "{words.grams(depth)} below full"
    },
  )
}

fn weights_of(state: App, name: Str) -> Text? {
  pot = try state.greenhouse.pots.get(name)
  full = try dry_point.full_as_it_stood(pot, pot.heard_at)
  "It weighs {words.grams(pot.last.grams)} now, and {words.grams(full)} when it's full."
}

// `enter` takes the answer, and `describe` says what one that isn't blank would mean. Both fail
// with the reason if it's refused.
fn ask_to_type<E: Shown>(
  edit state: App,
  prompt: Prompt,
  enter: fn(edit App) fails E,
  describe: fn(App) -> Text fails E,
) {
  dialog(edit state, prompt.title, (edit asking) => {
    if prompt.note is some(note) { ui.label(note) }
    if ui.text_input("answer", edit asking.typed, placeholder: prompt.placeholder) {
      // The reason for a refusal is already on the screen.
      enter(edit asking) catch _ {}
    }

    if asking.typed.is_blank() { return ui.label(prompt.if_blank) }
    meaning = describe(asking) catch problem { return ui.label("{problem}", style: hint) }
    ui.label(meaning, style: preview)
  })
}

fn ask_if_water(edit state: App, name: Str, at: Moment, grams: Int) {
  dialog(edit state, "Was that water? (y/n)", (edit asking) => {
    ui.text("{name} gained {words.grams(grams)} on {words.day_and_time(at, asking.local)}.")
    if ui.is_pressed(:char('y'), help: "it was water") {
      asking.rule(name, Ruling { at, is_water: true })
    }

    if ui.is_pressed(:char('n'), help: "it was a cane, mulch or the like") {
      asking.rule(name, Ruling { at, is_water: false })
    }
  })
}

fn ask_to_forget(edit state: App, name: Str, until: Moment) {
  dialog(edit state, "Forget {name}? (y/n)", (edit asking) => {
    ui.text(
      "Do this if it was repotted or has gone. Its dry point and all that was learned are dropped, and its scale's next reading starts afresh."
    )
    if ui.is_pressed(:char('y'), help: "forget it") { asking.forget(name, until) }
    if ui.is_pressed(:char('n'), help: "keep it") { asking.question = none }
  })
}

fn dialog(edit state: App, title: Str, body: fn(edit App)) {
  ui.dialog("question", title, width: :fixed(width), gap: 1, () => {
    body(edit state)
    if ui.is_pressed(:escape, help: "cancel") { state.question = none }
  })
}
