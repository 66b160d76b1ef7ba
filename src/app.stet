// The state of the panel, and what the gardener can do to it. There are no ports here, so the
// caller says what time it is.
import unicode
import zone { Zone }
import ./advice { Doubt, Gauge, Trip, Verdict }
import ./feed { Batch }
import ./forecast { Forecast }
import ./greenhouse { Greenhouse }

pub data App {
  local: Zone,
  greenhouse: Greenhouse = Greenhouse.new(),
  // Advice from part of the file would be out of date, so none is shown until this is none.
  percent_loaded: Int? = 0,
  read_problem: Text? = none,
  // The rows change places as pots dry, so this is a name.
  selected: Text? = none,
}

pub data Row {
  name: Text,
  grams: Int,
  gauge: Gauge?,
  // None if it's unknown, or past the forecast's horizon.
  dry_in: Duration?,
  doubt: Doubt?,
  verdict: Verdict,
}

pub fn App.take_in(edit self, batch: Batch, now: Moment) {
  if batch.is_fresh { @greenhouse = Greenhouse.new() }
  @greenhouse.read_lines(batch.lines, @local, now)
}

pub fn App.trip(self, now: Moment) -> Trip { Trip { now, back: now } }

// A row for each pot, with the first to go dry at the top.
pub fn App.rows(self, now: Moment) -> List<Row> {
  trip = @trip(now)
  var rows = @greenhouse.pots.map((name, pot) => {
    gauge = advice.gauge(pot, none, now)
    dry_in = if gauge is some(level) and (pot.drying.is_learned() or level.grams_left() <= 0) {
      Forecast.new(pot, trip.warmer).time_to_lose(now, level.grams_left())
    } else {
      none
    }

    verdict = advice.judge(pot, none, trip)
    Row { name, grams: pot.last.grams, gauge, dry_in, doubt: advice.doubt(pot, now), verdict }
  })

  rows.sort_by(row => (row.dry_in is none, row.dry_in else 0s, unicode.name_key(row.name)))
  rows
}
