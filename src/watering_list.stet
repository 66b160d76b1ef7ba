// The list to carry round with the watering can. Every pot is in exactly one of its sections.
import zone { Zone }
import extra/term_ui as ui
import extra/tui { Color, Style }
import ./advice { Trip, Verdict }
import ./app { Row }
import ./headed_list { Line }
import ./words

pub table Section | title: Str                                   | color: Color {
  water           | "Water now"                                  | :yellow
  cannot_last     | "Water now, and find a helper or some shade" | :red
  check           | "Check by hand"                              | :magenta
  lasts           | "No need to water"                           | :green
}

pub table section_of(verdict: Verdict) -> Section {
  :water(_)       => :water
  :cannot_last(_) => :cannot_last
  :check(_)       => :check
  :lasts          => :lasts
}

// Only a pot that's judged to last is under "No need to water".
claim every verdict: Verdict { (section_of(verdict) == :lasts) == (verdict is :lasts) }

fn lines_of(rows: [Row]) -> List<Line<Row>> {
  // Every pot is there, and follows its own heading or another pot of that section.
  claim every row in rows { result.has(:item(row)) }
  claim is_under_headings(result)

  var lines = List<Line<Row>>()
  for done, section in Section.all {
    invariant every row in rows {
      Int(section_of(row.verdict)) >= done or lines.has(:item(row))
    }

    members = rows.filter(row => section_of(row.verdict) == section)
    if members.is_empty() { continue }
    headed_list.add_section(edit lines, section.title, section.color, members)
  }

  lines
}

spec fn is_under_headings(lines: [Line<Row>]) -> Bool {
  every at, line in lines {
    if line is :item(row) { at > 0 and is_in(lines[at - 1], section_of(row.verdict)) }
  }
}

spec fn is_in(line: Line<Row>, section: Section) -> Bool {
  match line {
    :heading(text, color) => text == section.title and color == section.color
    :item(row) => section_of(row.verdict) == section
    :gap => false
  }
}

pub fn show(rows: [Row], trip: Trip, local: Zone) {
  lines = lines_of(rows)
  ui.panel(title(rows), height: :fill, padding: (1, 0), () => {
    headed_list.show("list", lines, row => pot_columns(row, trip, local))
  })
}

fn title(rows: [Row]) -> Text {
  amounts = rows.map(row => row.verdict.milliliters()).filter(amount => amount > 0)
  if amounts.is_empty() { return "Watering list" }
  "Watering list: {words.milliliters(amounts.sum())} for {amounts.size.with_noun("pot", "pots")}"
}

fn pot_columns(row: Row, trip: Trip, local: Zone) {
  amount = match row.verdict {
    :cannot_last(0) => "full"
    :water(given) | :cannot_last(given) => words.milliliters(given)
    :check(_) | :lasts => ""
  }

  ui.label(row.name, width: :percent(26))
  ui.label(amount, style: Style { bold: true }, align: :right, width: :fixed(9))
  ui.label(remark(row, trip, local), width: :fill)
}

// A date would be a guess for a pot that's in doubt, so the doubt is given in its place.
fn remark(row: Row, trip: Trip, local: Zone) -> Text {
  if row.doubt is some(doubt) { return doubt.message }
  if row.verdict is :water(_) and row.dry_in == 0s { return "dry now" }
  (prefix, left) = match row.verdict {
    :cannot_last(_) => ("even then, dry", row.dry_in_if_watered)
    :water(_) => ("or it's dry", row.dry_in)
    _ if is_close_call(row, trip) => ("only just: dry", row.dry_in)
    :check(_) | :lasts => ("lasts until", row.dry_in)
  }

  match left {
    none => "lasts over a year"
    some(time) =>
      "{prefix} {if time > 0s { words.day_and_time(trip.now + time, local) } else { "now" }}"
  }
}

// The forecast could easily be out by a tenth.
fn is_close_call(row: Row, trip: Trip) -> Bool {
  row.dry_in is some(left) and left * 10 < (trip.back - trip.now) * 11
}
