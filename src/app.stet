// The state of the panel, and what the gardener can do to it. There are no ports here, so the
// caller says what time it is.
import unicode
import zone { Zone }
import ./advice { Doubt, Gauge, Trip, Verdict }
import ./choices { Change, Choices, Warmer }
import ./dry_point
import ./drying { band_degrees }
import ./feed { Batch }
import ./forecast { Forecast }
import ./greenhouse { Greenhouse }
import ./helper
import ./plan { Plan }
import ./pot { Pot, Ruling }
import ./return_time
import ./trips { EnteredReturn }

pub type Screen = pots | watering_list

// What an open dialog is asking for.
pub type Question =
  | return_time
  | helper_times
  | measure
  | dry_point(pot: Text)
  | was_it_water(pot: Text, at: Moment, grams: Int)
  | forget(pot: Text, until: Moment)

pub data App {
  local: Zone,
  choices: Choices = Choices {},
  // The changes that are in `choices`, but not yet in their file.
  unsaved: List<Change> = [],
  greenhouse: Greenhouse = Greenhouse.new(),
  // Advice from part of the file would be out of date, so none is shown until this is none.
  percent_loaded: Int? = 0,
  must_reread: Bool = false,
  read_problem: Text? = none,
  save_problem: Text? = none,
  // The rows change places as pots dry, so this is a name.
  selected: Text? = none,
  screen: Screen = :pots,
  // The helper's plan covers that screen until it's closed.
  is_plan_open: Bool = false,
  question: Question? = none,
  typed: Text = "",
}

pub data Row {
  name: Text,
  grams: Int,
  gauge: Gauge?,
  // These are none if they're unknown, or past the forecast's horizon.
  dry_in: Duration?,
  dry_in_if_watered: Duration?,
  doubt: Doubt?,
  verdict: Verdict,
}

pub fn App.take_in(edit self, batch: Batch, now: Moment) {
  if batch.is_fresh {
    @greenhouse = Greenhouse.new(@choices.pots, @choices.trips)
    @must_reread = false
  }

  @greenhouse.read_lines(batch.lines, @local, now)
}

fn App.choose(edit self, change: Change) {
  claim @unsaved == old @unsaved + [change]

  @choices.apply(change)
  @unsaved.push(change)
}

pub fn App.ask(edit self, question: Question) {
  @question = question
  @typed.clear()
}

// An empty answer calls the trip off.
pub fn App.enter_return_time(edit self, now: Moment) {
  if @typed.is_blank() {
    @choose_trip(none, now)
  } else {
    @choose_trip(return_time.parse(@typed, now, @local), now)
    @screen = :watering_list
  }

  @question = none
}

fn App.choose_trip(edit self, back: Moment?, now: Moment) {
  @choose(:back(EnteredReturn { at: now, back }))
  @greenhouse.set_trips(@choices.trips)

  // If a scale's clock is fast, a watering that has already been learned from may be dated later.
  if @greenhouse.pots.any((_, pot) => pot.heard_at > now) { @relearn() }
}

// Older versions didn't save when a return time was entered, so such a trip counts from now.
pub fn App.resume_trip(edit self, now: Moment) {
  if @trip(now).is_planned() and @choices.trips.is_empty() { @choose_trip(@choices.back, now) }
}

pub fn App.enter_helper_times(edit self) {
  @choose(:helper(helper.parse(@typed)))
  @question = none
}

pub fn App.enter_measure(edit self) {
  @choose(:measure(helper.parse_measure(@typed)))
  @question = none
}

// An empty answer goes back to the depth at which the pot is usually watered.
pub fn App.enter_dry_point(edit self, name: Str) {
  if @typed.is_blank() {
    @choose(:depth(name, none, none))
  } else {
    (depth, typed) = dry_point.parse(@typed, @greenhouse.pots.get(name))
    @choose(:depth(name, depth, typed))
  }

  @question = none
}

pub fn App.rule(edit self, name: Str, ruling: Ruling) { @correct(:ruling(name, ruling)) }

pub fn App.forget(edit self, name: Str, until: Moment) { @correct(:forget(name, until)) }

// Everything since depends on what's corrected, so it's all learned again.
fn App.correct(edit self, change: Change) {
  @choose(change)
  @question = none
  @relearn()
}

fn App.relearn(edit self) {
  @must_reread = true
  @percent_loaded = 0
}

// Moves the forecast by a number of temperature bands, unless that's past its limit.
pub fn App.warm_forecast(edit self, bands: Int) {
  if Warmer.of(@choices.warmer + bands * band_degrees) is some(warmer) { @choose(:warmer(warmer)) }
}

// A trip is over once its return time has passed.
pub fn App.trip(self, now: Moment) -> Trip {
  claim result.now == now and result.warmer == @choices.warmer
  claim result.back == if @choices.back is some(back) and back > now { back } else { now }

  Trip { now, back: max(@choices.back else now, now), warmer: @choices.warmer }
}

pub fn App.plan(self, now: Moment) -> Plan { Plan(@greenhouse.pots, @choices, @trip(now), @local) }

// A row for each pot, with the first to go dry at the top.
pub fn App.rows(self, now: Moment) -> List<Row> {
  // No pot is left out, and each is judged by its own dry point and the gardener's trip.
  claim result.size == @greenhouse.pots.size
  claim every name, pot in @greenhouse.pots {
    any row in result {
      row.name == name
        and row.verdict
          == advice.judge(pot, dry_point.chosen_depth(@choices, name, pot), @trip(now))
    }
  }

  trip = @trip(now)
  var rows = @greenhouse.pots.map(
    (name, pot) => row_for(name, pot, dry_point.chosen_depth(@choices, name, pot), trip)
  )
  rows.sort_by(row => (row.dry_in is none, row.dry_in else 0s, unicode.name_key(row.name)))
  rows
}

fn row_for(name: Str, pot: Pot, chosen_depth: Int?, trip: Trip) -> Row {
  claim result.name == name and result.verdict == advice.judge(pot, chosen_depth, trip)

  gauge = advice.gauge(pot, chosen_depth, trip.now)
  verdict = advice.judge(pot, chosen_depth, trip)
  Row {
    name,
    grams: pot.last.grams,
    gauge,
    dry_in: time_to_dry(pot, gauge, 0, trip),
    dry_in_if_watered: time_to_dry(pot, gauge, verdict.milliliters(), trip),
    doubt: advice.doubt(pot, trip.now),
    verdict,
  }
}

fn time_to_dry(pot: Pot, gauge: Gauge?, given: Int, trip: Trip) -> Duration? {
  grams_left = (try gauge).grams_left() + given
  if grams_left > 0 and not pot.drying.is_learned() { return none }
  Forecast.new(pot, trip.warmer).time_to_lose(trip.now, grams_left)
}
