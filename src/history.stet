// A pot's weight in each of the latest hours, for its chart.

const hours_kept = 240

type Sample { hour: Int, grams: Int }

pub type History { samples: List<Sample> = [] }

pub fn History.new() -> History { History {} }

// Readings have to come in order. Each hour keeps its last.
pub fn History.add(edit self, at: Moment, grams: Int) {
  sample = Sample { hour: hour_number(at), grams }
  if @samples.last()?.hour == some(sample.hour) { _ = @samples.pop() }
  if @samples.size >= hours_kept { _ = @samples.remove(0) }
  @samples.push(sample)
}

// The hour that `at` is in is kept.
pub fn History.forget_after(edit self, at: Moment) {
  @samples.retain(sample => sample.hour <= hour_number(at))
}

pub fn History.latest_in(self, first_hour: Int, last_hour: Int) -> Int? {
  @samples.last_where(sample => first_hour <= sample.hour <= last_hour)?.grams
}

pub fn hour_number(at: Moment) -> Int { at.seconds().floor_div(3600) }

test "each of the latest hours has its last weight" {
  var history = History.new()
  for half_hour in 0..1000 { history.add(Moment.epoch() + 30m * half_hour, half_hour) }
  expect history.latest_in(490, 510) == 999 and history.latest_in(260, 260) == 521
  expect history.latest_in(0, 259) is none and history.latest_in(500, 510) is none
}
