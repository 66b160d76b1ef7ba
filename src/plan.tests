import ./choices { Depth }
import ./course { Outlook }
import ./forecast { Forecast }
import ./helper { Measure }
import ./testing/bench { after_a_day, after_a_soak }
import ./testing/weights { moist_tomato, now, pot_of }

// It's Wednesday 02:00. The tomato is 291 g below full, holds 791 ml, and dries 12 g an hour.
fn tomato_plan(times: Str, away: Duration, measure: Measure? = none) -> Plan {
  pots = Map.of_pairs([(Text("Tomato"), pot_of(moist_tomato()))])
  Plan(
    pots,
    Choices { helper: helper.parse(times), measure },
    Trip { now, back: now + away },
    Zone.new_utc(),
  )
}

test "a helper who would come just as a pot goes dry comes the time before" {
  // It's 1 g below full once it's watered now, so the 790th gram goes after Friday 19:45.
  expect tomato_plan("12:00 19:45", 96h).visits == [now + 65h + 45m]
  expect tomato_plan("12:00 19:46", 96h).visits == [now + 58h]
}

test "no visit is made as the gardener returns, even for a pot that's dry by then" {
  plan = tomato_plan("sat 02:00", 72h)
  expect plan.visits == [] and plan.courses[0].dry_at == now + 65h + 46m
}

test "there's a plan for any trip of up to 90 days" {
  expect tomato_plan("", 0s) fails :no_trip
  expect tomato_plan("", 1s).courses[0].doses == []
  expect tomato_plan("", 90 * 24h).visits.size == 44
  expect tomato_plan("", 90 * 24h + 1s) fails :too_long
}

// README.md's rules for a plan, an hour at a time. `missing` is the milligrams that the pot is
// below full, and `step` is the milliliters that whoever waters it counts in.
data Model { missing: Int, depth: Int, holds: Int, hourly: [Int; 24], step: Int = 5 }

fn Model.grams_missing(self) -> Int { @missing.ceil_div(1000) }

fn Model.can_take(self) -> Int {
  var amount = 0
  while amount + @step <= @holds and amount + @step <= @grams_missing() { amount += @step }
  amount
}

fn Model.dry_for_an_hour(edit self, at: Moment) { @missing += @hourly[at.seconds() / 3600 % 24] }

// The first whole hour at which it's dry, or `limit`.
fn Model.dry_by(take self, given: Int, from: Moment, limit: Moment) -> Moment {
  @missing -= 1000 * given
  var at = from
  while at < limit and @grams_missing() < @depth {
    @dry_for_an_hour(at)
    at += 1h
  }

  at
}

fn model_visit(models: [Model], times: [Moment], previous: Moment, back: Moment) -> Moment? {
  deadline = try models.map(pot => pot.dry_by(pot.can_take(), previous, back + 1h)).min()
  if deadline > back { return none }
  times.last_where(at => previous < at < deadline) else times.first_where(at => at > previous)
}

// The visit that this pot would have by itself, put off until it has room for a measure.
fn Model.measured_visit(
  take self,
  measure: Int,
  times: [Moment],
  previous: Moment,
  back: Moment,
) -> Moment? {
  due = try model_visit([self], times, previous, back)
  @missing -= 1000 * @can_take()
  var at = previous
  while at < back {
    if at >= due and times.has(at) and measure <= @holds and measure <= @grams_missing() {
      return at
    }

    @dry_for_an_hour(at)
    at += 1h
  }

  none
}

type DrawnDepth = Int where 1 <= it <= 1500
type Hour = Int where 0 <= it <= 23
type HoursAway = Int where 1 <= it <= 400
type Bands = Int where -1 <= it <= 2
type DrawnMeasure = Int where 10 <= it <= 900
type Day = mon | tue | wed | thu | fri | sat | sun

data Setting {
  depths: [DrawnDepth?; 3],
  days: [Day?; 3],
  hours: [Hour; 3],
  silence: Hour,
  away: HoursAway,
  bands: Bands,
}

test "the plan is what the rules give when they're followed an hour at a time" (setting: Setting) {
  compare_with_model(setting, none)
}

test "so is the plan with a measure" (setting: Setting, measure: DrawnMeasure) {
  compare_with_model(setting, Measure(measure))
}

fn compare_with_model(setting: Setting, measure: Measure?) {
  Setting { depths, days, hours, silence, away, bands } = setting
  var basil = after_a_soak(30m)
  basil.water = 1100.0
  basil.wait(3h)
  pots: Map<Text, Pot> = Map.of_pairs([
    (Text("Fig"), after_a_day(30m).pot()),
    (Text("Basil"), basil.pot()),
    (Text("Chili"), after_a_soak(30m).pot()),
    (Text("Tomato"), pot_of(moist_tomato())),
  ])

  day_names = days.filter_map(day => day?.name)
  typed = day_names.join(" ") + hours.map(hour => " {hour}:00").join("")
  var choices = Choices { helper: helper.parse(typed), measure }
  names: List<Text> = ["Basil", "Chili", "Tomato"]
  for index, name in names {
    choices.apply(:depth(name, depths[index].map(grams => Depth(grams)), none))
  }

  start = basil.now + 1h * silence
  trip = Trip { now: start, back: start + 1h * away, warmer: 5 * bands }
  plan = Plan(pots, choices, trip, Zone.new_utc())
  expect plan.courses.map(course => course.outlook.name) == names

  times = List.filled_by(away - 1, hour => start + 1h * (hour + 1)).filter(at => {
    hours.has(at.seconds() / 3600 % 24)
      and (day_names.is_empty() or day_names.has(zone.format("%a", at).lower_ascii()))
  })

  var models = List<Model>()
  for index, name in names {
    pot = pots[name]
    gauge = advice.gauge(pot, depths[index], start) else panic("it was watered")
    hourly = Forecast.new(pot, trip.warmer).hourly
    models.push(Model {
      missing: 1000 * gauge.below_full,
      depth: gauge.depth,
      holds: pot.capacity.most_held,
      hourly,
    })
  }

  var visits = List<Moment>(), dry_by: [Moment?; 3] = [none; 3], at = start
  while at < trip.back {
    next = if measure is some(size) {
      models.filter_map(model => model.measured_visit(size, times, at, trip.back)).min()
    } else {
      model_visit(models, times, at, trip.back)
    }

    until = next else trip.back
    for index, edit model in models {
      amount: Int? = if at == start {
        verdict = advice.judge(pots[names[index]], depths[index], trip)
        if verdict is :water(listed) | :cannot_last(listed) { listed } else { none }
      } else if model.dry_by(0, at, until + 1h) <= until {
        model.can_take()
      } else {
        none
      }

      expect plan.courses[index].dose_at(at) == amount
      model.missing -= 1000 * (amount else 0)
      dry = model.dry_by(0, at, until + 1h)
      if dry <= until and dry_by[index] is none { dry_by[index] = dry }
      for hour in 0..(until - at) / 1h { model.dry_for_an_hour(at + 1h * hour) }
      model.step = measure else 5
    }

    if next is some(visit) { visits.push(visit) }
    at = until
  }

  expect plan.visits == visits
  expect measure is none
    or visits.all(visit => plan.courses.any(course => (course.dose_at(visit) else 0) > 0))
  for index, course in plan.courses {
    expect course.dry_at.map(dry => dry.seconds().ceil_div(3600))
      == dry_by[index].map(dry => dry.seconds() / 3600)
  }
}

test "a pot goes dry no sooner than if the helper came every time, and gave each measure that fit" (
  hours: [Hour; 2],
  away: HoursAway,
  measure: DrawnMeasure,
) {
  plan = tomato_plan(hours.map(hour => " {hour}:00").join(""), 1h * away, Measure(measure))
  Outlook { gauge, most_held, forecast, .. } = plan.courses[0].outlook
  var model = Model {
    missing: 1000 * gauge.below_full,
    depth: gauge.depth,
    holds: most_held,
    hourly: forecast.hourly,
  }

  var at = now
  while at <= now + 1h * away and model.grams_missing() < model.depth {
    if at == now or hours.has(at.seconds() / 3600 % 24) { model.missing -= 1000 * model.can_take() }
    model.step = measure
    model.dry_for_an_hour(at)
    at += 1h
  }

  expect plan.courses[0].dry_at.map(dry => dry.seconds().ceil_div(3600))
    == if at <= now + 1h * away { some(at.seconds() / 3600) } else { none }
}
