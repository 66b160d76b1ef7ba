// The state of the panel, and what the gardener can do to it. There are no ports here, so the
// caller says what time it is.
import unicode
import zone { Zone }
import ./advice { Doubt, Gauge, Trip, Verdict }
import ./choices { Change, Choices, Warmer }
import ./drying { band_degrees }
import ./feed { Batch }
import ./forecast { Forecast }
import ./greenhouse { Greenhouse }
import ./pot { Pot }
import ./return_time

pub type Screen = pots | watering_list

// What an open dialog is asking for.
pub type Question = return_time

pub data App {
  local: Zone,
  choices: Choices = Choices {},
  // The changes that are in `choices`, but not yet in their file.
  unsaved: List<Change> = [],
  greenhouse: Greenhouse = Greenhouse.new(),
  // Advice from part of the file would be out of date, so none is shown until this is none.
  percent_loaded: Int? = 0,
  read_problem: Text? = none,
  save_problem: Text? = none,
  // The rows change places as pots dry, so this is a name.
  selected: Text? = none,
  screen: Screen = :pots,
  question: Question? = none,
  typed: Text = "",
}

pub data Row {
  name: Text,
  grams: Int,
  gauge: Gauge?,
  // These are none if they're unknown, or past the forecast's horizon.
  dry_in: Duration?,
  dry_in_if_watered: Duration?,
  doubt: Doubt?,
  verdict: Verdict,
}

pub fn App.take_in(edit self, batch: Batch, now: Moment) {
  if batch.is_fresh { @greenhouse = Greenhouse.new() }
  @greenhouse.read_lines(batch.lines, @local, now)
}

fn App.choose(edit self, change: Change) {
  @choices.apply(change)
  @unsaved.push(change)
}

pub fn App.ask(edit self, question: Question) {
  @question = question
  @typed.clear()
}

// An empty answer calls the trip off.
pub fn App.enter_return_time(edit self, now: Moment) {
  if @typed.is_blank() {
    @choose(:back(none))
  } else {
    @choose(:back(return_time.parse(@typed, now, @local)))
    @screen = :watering_list
  }

  @question = none
}

// Moves the forecast by a number of temperature bands, unless that's past its limit.
pub fn App.warm_forecast(edit self, bands: Int) {
  if Warmer.of(@choices.warmer + bands * band_degrees) is some(warmer) { @choose(:warmer(warmer)) }
}

// A trip is over once its return time has passed.
pub fn App.trip(self, now: Moment) -> Trip {
  Trip { now, back: max(@choices.back else now, now), warmer: @choices.warmer }
}

// A row for each pot, with the first to go dry at the top.
pub fn App.rows(self, now: Moment) -> List<Row> {
  trip = @trip(now)
  var rows = @greenhouse.pots.map((name, pot) => row_for(name, pot, none, trip))
  rows.sort_by(row => (row.dry_in is none, row.dry_in else 0s, unicode.name_key(row.name)))
  rows
}

fn row_for(name: Str, pot: Pot, chosen_depth: Int?, trip: Trip) -> Row {
  gauge = advice.gauge(pot, chosen_depth, trip.now)
  verdict = advice.judge(pot, chosen_depth, trip)
  Row {
    name,
    grams: pot.last.grams,
    gauge,
    dry_in: time_to_dry(pot, gauge, 0, trip),
    dry_in_if_watered: time_to_dry(pot, gauge, verdict.milliliters(), trip),
    doubt: advice.doubt(pot, trip.now),
    verdict,
  }
}

fn time_to_dry(pot: Pot, gauge: Gauge?, given: Int, trip: Trip) -> Duration? {
  grams_left = (try gauge).grams_left() + given
  if grams_left > 0 and not pot.drying.is_learned() { return none }
  Forecast.new(pot, trip.warmer).time_to_lose(trip.now, grams_left)
}
