// What the screen shows, and what each key does.
import extra/term_ui as ui
import extra/tui { Color, Style }
import ./advice { Gauge, Verdict }
import ./app { App, Row }
import ./words

const bar_width = 10
const muted = Style { dim: true }
const alarming = Style { color: :red, bold: true }

const pot_columns = [
  ui.TableColumn { title: "Pot" },
  ui.TableColumn { title: "Weight", width: :fixed(9), align: :right },
  ui.TableColumn { title: "Water left", width: :fixed(bar_width + 5) },
  ui.TableColumn { title: "Dry in", width: :fixed(8), align: :right },
  ui.TableColumn { title: "Advice", width: :fixed(26) },
]

// This runs again after every key or timer, so the state changes only inside a handler.
pub fn show(edit state: App, now: Moment) {
  heading(state, now)
  if state.percent_loaded is some(percent) {
    ui.panel("Reading the history", height: :fill, () => ui.label("{percent}%"))
  } else if state.greenhouse.pots.is_empty() {
    ui.panel("No pots yet", height: :fill, () => {
      ui.text("Waiting for the scales to add lines like this one to the file:")
      ui.text("{state.local.format("%Y-%m-%d %H:%M:%S", now)},Basil,1480,21.5", style: muted)
    })
  } else {
    pot_table(edit state, state.rows(now))
  }

  if ui.is_pressed(:char('q'), help: "quit") { ui.quit() }
  problems(state)
  ui.key_help()
}

fn heading(state: App, now: Moment) {
  ui.row(padding: (1, 0), () => {
    ui.label("Thirsty Pot Panel", style: Style { color: :green, bold: true })
    ui.spacer()
    ui.label(words.day_and_time(now, state.local))
  })
}

fn problems(state: App) {
  if state.read_problem is some(problem) { ui.label(problem, style: alarming) }
  if state.greenhouse.skipped is some(skipped) {
    count = skipped.count.with_noun("line", "lines")
    ui.label("Skipped {count}. Line {skipped.last_line}: {skipped.last_reason}", style: muted)
  }
}

fn pot_table(edit state: App, rows: [Row]) {
  current = rows.find_where(row => state.selected == some(row.name)) else 0
  ui.panel("Pots", height: :fill, () => {
    chosen = ui.table_list("pots", pot_columns, rows.size, current, (index, column) => {
      pot_cell(rows[index], column)
    })

    if chosen != current { state.selected = rows[chosen].name }
  })
}

fn pot_cell(row: Row, column: Size) {
  style = Style { color: color_of(row.verdict) }
  match column {
    0 => ui.label(row.name)
    1 => ui.label(weight_text(row), align: :right)
    2 => ui.label(if row.gauge is some(gauge) { water_bar(gauge) } else { "" }, style: style)
    3 => ui.label(dry_in_text(row), align: :right)
    else => ui.label(advice_text(row.verdict), style: style)
  }
}

table color_of(verdict: Verdict) -> Color {
  :lasts          => :green
  :check(_)       => :magenta
  :water(_)       => :yellow
  :cannot_last(_) => :red
}

fn weight_text(row: Row) -> Text {
  match row.doubt {
    some(:off_scale) => "lifted"
    some(:silent) => "silent"
    else => words.grams(row.grams)
  }
}

// From empty at the dry point, to 100% when it's fully watered.
fn water_bar(gauge: Gauge) -> Text {
  percent = max(gauge.grams_left(), 0) * 100 / gauge.depth
  filled = (percent * bar_width).ceil_div(100)
  "█".repeat(filled) + "░".repeat(bar_width - filled) + "{percent}%".pad_start(5)
}

fn dry_in_text(row: Row) -> Text {
  match row.dry_in {
    some(left) => if left > 0s { words.countdown(left) } else { "dry now" }
    none => if row.doubt is none { "> 1 year" } else { "?" }
  }
}

fn advice_text(verdict: Verdict) -> Text {
  match verdict {
    :lasts => "fine for now"
    :check(doubt) => doubt.message
    :water(amount) => "give {words.milliliters(amount)}"
    :cannot_last(0) => "full, but won't last"
    :cannot_last(amount) => "{words.milliliters(amount)} won't be enough"
  }
}
