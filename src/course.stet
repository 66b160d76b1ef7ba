// Follows one pot through a trip, by its forecast and the water that it's to be given.
import ./advice { Gauge, Trip, amount_to_give }
import ./forecast { Forecast, loss_grows }
import ./helper { Measure }
import ./pot { Pot }

// What's known of a pot at `start`, before it's given anything.
pub data Outlook { name: Text, start: Moment, gauge: Gauge, most_held: Int, forecast: Forecast }

pub data Dose { at: Moment, milliliters: Int }

pub type Course {
  pub readonly outlook: Outlook,
  // The helper's. A dose at the start is the gardener's, who has a marked jug.
  pub readonly measure: Measure?,
  // It has been followed up to this time.
  pub readonly at: Moment,
  pub readonly doses: List<Dose> = [],
  // The first time that it reaches its dry point, unless that's at the start and it's then revived.
  pub readonly dry_at: Moment? = none,
  given: Int = 0,
}
  claim @outlook.most_held >= 0 and every rate in @outlook.forecast.hourly { rate >= 0 }
  claim @outlook.start <= @at and every dose in @doses { @outlook.start <= dose.at <= @at }
  claim @given == total(@doses) and @outlook.missing(@at, @given) >= 0
  // No dose is more than the pot has been seen to hold, or than it has room for after those before.
  // Each is as many whole steps as fit in the lesser.
  claim every index, dose in @doses {
    limit = min(@outlook.most_held, @outlook.missing(dose.at, total(@doses[..index])))
    step = @step_at(dose.at)
    0 <= dose.milliliters <= limit < dose.milliliters + step and dose.milliliters % step == 0
  }
  // Unless it's named as dry, it's above its dry point at every moment so far.
  claim if @dry_at is none {
    every moment: Moment {
      if @outlook.start < moment <= @at { not @is_dry(moment) }
    }
  }

spec fn total(doses: [Dose]) -> Int { doses.sum(dose => dose.milliliters) }

// The milliliters that a dose at that time is counted in.
spec fn Course.step_at(self, at: Moment) -> Int {
  if at > @outlook.start and @measure is some(measure) { measure } else { 5 }
}

// The grams that it's below full at that time, if it has been given so much by then.
pub spec fn Outlook.missing(self, at: Moment, given: Int) -> Int {
  @gauge.below_full + @forecast.hour_by_hour(@start, at) - given
}

// Water that's given at that very moment comes too late.
pub spec fn Course.is_dry(self, at: Moment) -> Bool {
  @outlook.missing(at, total(@doses.filter(dose => dose.at < at))) >= @outlook.gauge.depth
}

pub spec fn Outlook.is_of(self, name: Str, pot: Pot, chosen_depth: Int?, trip: Trip) -> Bool {
  @name == name
    and @start == trip.now
    and advice.gauge(pot, chosen_depth, trip.now) == some(@gauge)
    and @most_held == pot.capacity.most_held
    and @forecast == Forecast.new(pot, trip.warmer)
}

// Returns none until a watering has been seen.
pub fn Course.new(
  name: Str,
  pot: Pot,
  chosen_depth: Int?,
  measure: Measure?,
  trip: Trip,
) -> Course? {
  claim (result is none) == (pot.capacity.full() is none)
  claim if result is some(course) {
    course.outlook.is_of(name, pot, chosen_depth, trip)
      and course.measure == measure
      and course.at == trip.now
      and course.doses.is_empty()
      and course.dry_at is none
  }

  outlook = Outlook {
    name,
    start: trip.now,
    gauge: try advice.gauge(pot, chosen_depth, trip.now),
    most_held: pot.capacity.most_held,
    forecast: Forecast.new(pot, trip.warmer),
  }

  Course { outlook, measure, at: trip.now }
}

// Whether it would stay above its dry point until then, if it got all that it can take.
pub fn Course.could_last(self, until: Moment) -> Bool {
  spec room = min(@outlook.missing(@at, total(@doses)), @outlook.most_held)
  claim result
    == (@outlook.missing(until, total(@doses) + room - room % @step_at(@at)) < @outlook.gauge.depth)

  @below_full(until) - @can_take() < @outlook.gauge.depth
}

// Whether a measure would be too much for it then, if it got all that it can take now.
pub fn Course.is_measure_too_large(self, at: Moment) -> Bool {
  spec room = min(@outlook.missing(@at, total(@doses)), @outlook.most_held)
  spec room_then = @outlook.missing(at, total(@doses) + room - room % @step_at(@at))
  claim result == (@measure is some(size) and size > min(room_then, @outlook.most_held))

  measure = @measure else return false
  measure > min(@below_full(at) - @can_take(), @outlook.most_held)
}

// Gives it all that it can take, unless it would last until then without.
pub fn Course.water_to_last(edit self, until: Moment) {
  claim @outlook == old @outlook
    and @measure == old @measure
    and @at == old @at
    and @dry_at == old @dry_at
  claim if @outlook.missing(until, total(old @doses)) < @outlook.gauge.depth {
    @doses == old @doses
  } else {
    @doses.last() is some(dose) and dose.at == @at and @doses == old @doses + [dose]
  }

  if @lasts(until) { return }
  milliliters = @can_take()
  @doses.push(Dose { at: @at, milliliters })
  @given += milliliters
}

pub fn Course.wait(edit self, until: Moment) {
  require until > @at

  claim @outlook == old @outlook
    and @measure == old @measure
    and @at == until
    and @doses == old @doses

  // It's only named if it does go dry, and then keeps the first such time.
  claim if old @dry_at is none {
    (@dry_at is not none) == @is_dry(until)
  } else {
    @dry_at == old @dry_at
  }

  prove every moment: Moment {
    if moment <= until { @outlook.missing(moment, 0) <= @outlook.missing(until, 0) }
  } by {
    if moment <= until { loss_grows(@outlook.forecast, @outlook.start, moment, until) }
  }

  if @dry_at is none and not @lasts(until) {
    Outlook { start, gauge, forecast, .. } = @outlook
    time =
      forecast.time_to_lose(start, gauge.grams_left() + @given) else panic("no plan is that long")

    // The countdown is in whole minutes, so it may run a little past.
    @dry_at = min(start + time, until)
  }

  @at = until
}

pub fn Course.dose_at(self, at: Moment) -> Int? {
  dose = try @doses.get(@doses.partition_point(each => each.at < at))
  if dose.at == at { dose.milliliters } else { none }
}

fn Course.lasts(self, until: Moment) -> Bool { @below_full(until) < @outlook.gauge.depth }

fn Course.can_take(self) -> Int {
  measure = if @at > @outlook.start { @measure } else { none }
  amount_to_give(@below_full(@at), @outlook.most_held, measure)
}

// The loss is always counted from the start, so that its rounding doesn't add up.
fn Course.below_full(self, at: Moment) -> Int {
  @outlook.gauge.below_full + @outlook.forecast.loss(@outlook.start, at) - @given
}
