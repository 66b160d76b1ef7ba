// What the screen shows, and what each key does.
import extra/term_ui as ui
import extra/tui { Style }
import ./advice { Gauge, Verdict }
import ./app { App, Question, Row }
import ./details
import ./dialogs
import ./dry_point
import ./plan_screen
import ./pot { Pot }
import ./styles { alarming, muted }
import ./watering_list
import ./words

const bar_width = 10
const rows_for_details = 14

const pot_columns = [
  ui.TableColumn { title: "Pot", width: :percent(21) },
  ui.TableColumn { title: "Weight", width: :fixed(9), align: :right },
  ui.TableColumn { title: "Water left", width: :fixed(bar_width + 5) },
  ui.TableColumn { title: "Dry in", width: :fixed(8), align: :right },
  ui.TableColumn { title: "Advice" },
]

// This runs again after every key or timer, so the state changes only inside a handler.
pub fn show(edit state: App, now: Moment) {
  heading(state, now)
  if ui.is_pressed(:char('r'), help: "return time") { state.ask(:return_time) }
  if state.percent_loaded is some(percent) {
    ui.panel("Reading the history", height: :fill, () => ui.label("{percent}%"))
  } else if state.greenhouse.pots.is_empty() {
    ui.panel("No pots yet", height: :fill, () => {
      ui.text("Waiting for the scales to add lines like this one to the file:")
      ui.text("{state.local.format("%Y-%m-%d %H:%M:%S", now)},Basil,1480,21.5", style: muted)
    })
  } else if state.is_plan_open {
    helper_screen(edit state, now)
  } else {
    match state.screen {
      :pots => ui.with_size((_, rows) => pots_screen(edit state, now, rows))
      :watering_list => watering_screen(edit state, now)
    }

    if ui.is_pressed(:char('h'), help: "helper") { state.is_plan_open = true }
  }

  if ui.is_pressed(:char('+')) or ui.is_pressed(:char('=')) { state.warm_forecast(1) }
  if ui.is_pressed(:char('-')) { state.warm_forecast(-1) }
  if ui.is_pressed(:char('q'), help: "quit") { ui.quit() }
  problems(state)
  ui.key_help()
  if state.question is some(question) { dialogs.show(edit state, question, now) }
}

fn heading(state: App, now: Moment) {
  trip = state.trip(now)
  ui.row(padding: (1, 0), () => {
    ui.label("Thirsty Pot Panel", style: Style { color: :green, bold: true })
    ui.spacer()
    ui.label(words.day_and_time(now, state.local))
  })

  ui.row(gap: 2, padding: (1, 0), () => {
    if trip.is_planned() {
      ui.label("Back {words.time_and_countdown(trip.back, now, state.local)}", style: Style {
        bold: true,
      })
    } else {
      ui.label("No return time", style: muted)
    }

    ui.spacer()
    ui.label("+/- Weather: {words.weather(trip.warmer)}", style: Style { dim: trip.warmer == 0 })
  })
}

fn problems(state: App) {
  if state.read_problem is some(problem) { ui.label(problem, style: alarming) }
  if state.save_problem is some(problem) { ui.label(problem, style: alarming) }
  if state.greenhouse.skipped is some(skipped) { ui.label(skipped.text(), style: muted) }
}

fn watering_screen(edit state: App, now: Moment) {
  watering_list.show(state.rows(now), state.trip(now), state.local)
  if ui.is_pressed(:char('w'), help: "all pots") or ui.is_pressed(:escape) { state.screen = :pots }
}

fn helper_screen(edit state: App, now: Moment) {
  plan_screen.show(state, now)
  if ui.is_pressed(:char('t'), help: "helper's times") { state.ask(:helper_times) }
  if ui.is_pressed(:char('m'), help: "measure") { state.ask(:measure) }
  if ui.is_pressed(:char('w'), help: "list") {
    state.screen = :watering_list
    state.is_plan_open = false
  }

  if ui.is_pressed(:char('h'), help: "close") or ui.is_pressed(:escape) {
    state.is_plan_open = false
  }
}

// The table has a border and a header. It takes up to half of the screen, or all of a short one.
fn table_height(pot_count: Size, screen_rows: Size) -> Size {
  if screen_rows < rows_for_details { screen_rows } else { min(pot_count + 3, screen_rows / 2) }
}

fn pots_screen(edit state: App, now: Moment, screen_rows: Size) {
  rows = state.rows(now)
  is_away = state.trip(now).is_planned()
  var current = rows.find_where(row => state.selected == some(row.name)) else 0
  ui.panel("Pots", height: :fixed(table_height(rows.size, screen_rows)), () => {
    chosen = ui.table_list("pots", pot_columns, rows.size, current, (index, column) => {
      pot_cell(rows[index], column, is_away)
    })

    if chosen != current { state.selected = rows[chosen].name }
    current = chosen
  })

  if ui.is_pressed(:char('w'), help: "list") { state.screen = :watering_list }
  name = rows[current].name
  pot = state.greenhouse.pots[name]
  if screen_rows >= rows_for_details {
    chosen_dry_point = dry_point.chosen(state.choices, name, pot)
    details.show(pot, rows[current], chosen_dry_point, state.trip(now), state.local)
  }

  if question_for(name, pot) is some(question) { state.ask(question) }
}

// Handles the keys that act on the selected pot.
fn question_for(name: Str, pot: Pot) -> Question? {
  if ui.is_pressed(:char('d'), help: "dry point") { return :dry_point(name) }
  if pot.latest_rise() is some((at, grams)) and ui.is_pressed(:char('x'), help: "not water?") {
    return :was_it_water(name, at, grams)
  }

  if ui.is_pressed(:char('f'), help: "forget") { return :forget(name, pot.heard_at) }
  none
}

fn pot_cell(row: Row, column: Size, is_away: Bool) {
  style = Style { color: watering_list.section_of(row.verdict).color }
  match column {
    0 => ui.label(row.name)
    1 => ui.label(weight_text(row), align: :right)
    2 => ui.label(if row.gauge is some(gauge) { water_bar(gauge) } else { "" }, style: style)
    3 => ui.label(dry_in_text(row), align: :right)
    else => ui.label(advice_text(row.verdict, is_away), style: style)
  }
}

fn weight_text(row: Row) -> Text {
  match row.doubt {
    some(:off_scale) => "lifted"
    some(:silent) => "silent"
    some(:stuck) => "stuck"
    else => words.grams(row.grams)
  }
}

// From empty at the dry point, to 100% when it's fully watered.
fn water_bar(gauge: Gauge) -> Text {
  percent = max(gauge.grams_left(), 0) * 100 / gauge.depth
  filled = (percent * bar_width).ceil_div(100)
  "█".repeat(filled) + "░".repeat(bar_width - filled) + "{percent}%".pad_start(5)
}

fn dry_in_text(row: Row) -> Text {
  match row.dry_in {
    some(left) => if left > 0s { words.countdown(left) } else { "dry now" }
    none => if row.doubt is none { "> 1 year" } else { "?" }
  }
}

fn advice_text(verdict: Verdict, is_away: Bool) -> Text {
  match verdict {
    :lasts => if is_away { "will last" } else { "fine for now" }
    :check(doubt) => doubt.message
    :water(amount) => "give {words.milliliters(amount)}"
    :cannot_last(0) => "full, but won't last"
    :cannot_last(amount) => "give {words.milliliters(amount)}, won't last"
  }
}
