// The helper's plan, on a screen that scrolls.
import extra/term_ui as ui
import extra/tui { Color }
import ./app { App }
import ./headed_list { Line }
import ./sheet { Item, Kind, Section }

table color_of(kind: Kind) -> Color {
  :dry       => :red
  :check     => :magenta
  :water     => :yellow
  :no_visits => :green
}

pub fn show(state: App, now: Moment) {
  ui.panel("Helper's plan", height: :fill, padding: (1, 0), () => {
    for line in sheet.helper_lines(state.choices) { ui.label(line) }
    ui.label("")
    plan = state.plan(now) catch reason { return ui.label(reason.message) }
    var lines = List<Line<Item>>()
    for Section { kind, title, items } in sheet.sections_of(plan, state.local) {
      headed_list.add_section(edit lines, title, color_of(kind), items)
    }

    headed_list.show("plan", lines, item => {
      ui.label(item.pot, width: :percent(40))
      ui.label(item.remark, width: :fill)
    })
  })
}
