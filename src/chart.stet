// Draws a pot's weight, first as it was seen, and then as it's forecast.
import extra/tui { Color, Frame, Style }
import ./advice { Gauge, Trip }
import ./forecast { Forecast }
import ./history { hour_number }
import ./pot { Happening, Pot }
import ./styles { muted }

const eighths: [Str; 8] = ["▁", "▂", "▃", "▄", "▅", "▆", "▇", "█"]
const label_width = 5
const hours_wanted = 96
const forecast_color = Color.numbered(244)

// Each column stands for this many hours, and one of them is now.
data Axis { columns: Int, now_column: Int, hours: Int }

data Bar { column: Int, grams: Int, color: Color }

pub table color_of(happening: Happening) -> Color {
  :watered(_, _)           => :blue
  :added(_) or :removed(_) => :magenta
  :lifted(_)               => :cyan
}

pub fn draw(edit frame: Frame, pot: Pot, gauge: Gauge?, trip: Trip) {
  // The last row is the time axis.
  rows = frame.rows - 1
  columns = frame.columns - label_width
  if rows < 2 or columns < 24 { return }

  axis = Axis { columns, now_column: columns * 3 / 5, hours: hours_wanted.ceil_div(columns) }
  var bars = seen_bars(pot, trip.now, axis), marks = List<(Str, Int)>()
  if pot.capacity.full() is some(full) and gauge is some(level) {
    marks = [("full", full), ("dry", full - level.depth)]
    if pot.drying.is_learned() { bars += forecast_bars(pot, full, level, trip, axis) }
  }

  weights = bars.map(bar => bar.grams) + marks.map(mark => mark.1)
  (some(lightest), some(heaviest)) = (weights.min(), weights.max()) else return

  // Some room is left below, so that a bar shows even at the lightest weight.
  floor = lightest - (heaviest - lightest) / 6 - 10
  for (name, grams) in marks {
    row = rows - 1 - height_of(grams, floor, heaviest, rows) / 8
    frame.put(0, row, name.pad_end(label_width) + "┈".repeat(columns), muted)
  }

  for bar in bars {
    height = height_of(bar.grams, floor, heaviest, rows)
    for level in 0..=height / 8 {
      glyph = eighths[min(height - 8 * level, 7)]
      frame.put(label_width + bar.column, rows - 1 - level, glyph, Style { color: bar.color })
    }
  }

  draw_axis(edit frame, axis)
}

// In eighths of a row, counting from 0.
fn height_of(grams: Int, floor: Int, top: Int, rows: Int) -> Int {
  (grams - floor) * (8 * rows - 1) / (top - floor)
}

fn draw_axis(edit frame: Frame, axis: Axis) {
  row = frame.rows - 1
  end_label = "+{axis.hours_from_now(axis.columns - 1)}h"
  frame.put(label_width, row, "{axis.hours_from_now(0)}h", muted)
  frame.put(label_width + axis.now_column - 1, row, "now", muted)
  frame.put(frame.columns - end_label.size, row, end_label, muted)
}

fn Axis.hours_from_now(self, column: Int) -> Int { (column - @now_column) * @hours }

// A column in which something happened has that event's color.
fn seen_bars(pot: Pot, now: Moment, axis: Axis) -> List<Bar> {
  var bars = List<Bar>()
  for column in 0..=axis.now_column {
    last = hour_number(now) + axis.hours_from_now(column)
    first = last - axis.hours + 1
    grams = pot.history.latest_in(first, last) else continue
    event = pot.events.last_where(each => first <= hour_number(each.at) <= last)
    color = if event is some(found) { color_of(found.happening) } else { :green }
    bars.push(Bar { column, grams, color })
  }

  bars
}

// These end with a red one where it reaches the dry point.
fn forecast_bars(pot: Pot, full: Int, gauge: Gauge, trip: Trip, axis: Axis) -> List<Bar> {
  forecast = Forecast.new(pot, trip.warmer)
  var bars = List<Bar>()
  for column in axis.now_column + 1..axis.columns {
    loss = forecast.loss(trip.now, trip.now + 1h * axis.hours_from_now(column))
    is_dry = loss >= gauge.grams_left()
    grams = max(full - gauge.below_full - loss, 0)
    bars.push(Bar { column, grams, color: if is_dry { :red } else { forecast_color } })
    if is_dry { break }
  }

  bars
}
