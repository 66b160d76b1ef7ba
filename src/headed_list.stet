// A list that scrolls, with its items under headings and a gap between sections.
import extra/term_ui as ui
import extra/tui { Color, Style }

pub type Line<T> = heading(title: Text, Color) | item(T) | gap

pub fn add_section<T: Copy>(edit lines: List<Line<T>>, title: Str, color: Color, items: [T]) {
  from items

  if not lines.is_empty() { lines.push(:gap) }
  lines.push(:heading(title, color))
  lines += items.map(item => Line<T>.item(item))
}

// `columns` draws the parts of one item's row.
pub fn show<T>(name: Str, lines: [Line<T>], columns: fn(T)) {
  ui.scroll_list(name, lines.size, index => match lines[index] {
    :heading(title, color) => ui.label(title, style: Style { color, bold: true })
    :item(item) => ui.row(gap: 2, padding: (2, 0), () => columns(item))
    :gap => ui.label("")
  })
}
