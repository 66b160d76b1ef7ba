// Follows one pot through a trip, by its forecast and the water that it's to be given.
import ./advice { Gauge, Trip, amount_to_give }
import ./forecast { Forecast }
import ./pot { Pot }

// What's known of a pot at `start`, before it's given anything.
pub data Outlook { name: Text, start: Moment, gauge: Gauge, most_held: Int, forecast: Forecast }

pub data Dose { at: Moment, milliliters: Int }

pub type Course {
  pub readonly outlook: Outlook,
  // It has been followed up to this time.
  pub readonly at: Moment,
  pub readonly doses: List<Dose> = [],
  // The first time that it reaches its dry point, unless that's at the start and it's then revived.
  pub readonly dry_at: Moment? = none,
  given: Int = 0,
}

// Returns none until a watering has been seen.
pub fn Course.new(name: Str, pot: Pot, chosen_depth: Int?, trip: Trip) -> Course? {
  outlook = Outlook {
    name,
    start: trip.now,
    gauge: try advice.gauge(pot, chosen_depth, trip.now),
    most_held: pot.capacity.most_held,
    forecast: Forecast.new(pot, trip.warmer),
  }

  Course { outlook, at: trip.now }
}

// Whether it would stay above its dry point until then, if it got all that it can take.
pub fn Course.could_last(self, until: Moment) -> Bool {
  @below_full(until) - @can_take() < @outlook.gauge.depth
}

// Gives it all that it can take, unless it would last until then without.
pub fn Course.water_to_last(edit self, until: Moment) {
  if @lasts(until) { return }
  milliliters = @can_take()
  @doses.push(Dose { at: @at, milliliters })
  @given += milliliters
}

pub fn Course.wait(edit self, until: Moment) {
  if @dry_at is none and not @lasts(until) {
    Outlook { start, gauge, forecast, .. } = @outlook
    time =
      forecast.time_to_lose(start, gauge.grams_left() + @given) else panic("no plan is that long")

    // The countdown is in whole minutes, so it may run a little past.
    @dry_at = min(start + time, until)
  }

  @at = until
}

pub fn Course.dose_at(self, at: Moment) -> Int? {
  dose = try @doses.get(@doses.partition_point(each => each.at < at))
  if dose.at == at { dose.milliliters } else { none }
}

fn Course.lasts(self, until: Moment) -> Bool { @below_full(until) < @outlook.gauge.depth }

fn Course.can_take(self) -> Int { amount_to_give(@below_full(@at), @outlook.most_held) }

// The loss is always counted from the start, so that its rounding doesn't add up.
fn Course.below_full(self, at: Moment) -> Int {
  @outlook.gauge.below_full + @outlook.forecast.loss(@outlook.start, at) - @given
}
