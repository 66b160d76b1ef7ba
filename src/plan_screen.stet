// The helper's plan, on a screen that scrolls.
import extra/term_ui as ui
import extra/tui { Color, Style }
import ./app { App }
import ./sheet { Item, Kind, Section }

type Line = heading(Kind, Text) | pot(Item) | gap

table color_of(kind: Kind) -> Color {
  :dry       => :red
  :check     => :magenta
  :water     => :yellow
  :no_visits => :green
}

pub fn show(state: App, now: Moment) {
  ui.panel("Helper's plan", height: :fill, padding: (1, 0), () => {
    for line in sheet.helper_lines(state.choices) { ui.label(line) }
    ui.label("")
    plan = state.plan(now) catch reason { return ui.label(reason.message) }
    lines = lines_of(sheet.sections_of(plan, state.local))
    ui.scroll_list("plan", lines.size, index => match lines[index] {
      :heading(kind, title) => ui.label(title, style: Style { color: color_of(kind), bold: true })
      :pot(item) => ui.row(gap: 2, padding: (2, 0), () => {
        ui.label(item.pot, width: :percent(40))
        ui.label(item.remark, width: :fill)
      })
      :gap => ui.label("")
    })
  })
}

fn lines_of(sections: [Section]) -> List<Line> {
  var lines = List<Line>()
  for Section { kind, title, items } in sections {
    if not lines.is_empty() { lines.push(:gap) }
    lines.push(:heading(kind, title))
    lines += items.map(item => Line.pot(item))
  }

  lines
}
