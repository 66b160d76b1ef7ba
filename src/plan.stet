// Works out when a helper has to come during a trip, and what each pot gets then.
import zone { Zone }
import ./advice { Doubt, Trip }
import ./choices { Choices }
import ./course { Course }
import ./dry_point
import ./helper { Measure }
import ./pot { Pot }

const longest_trip = 90 * 24h

pub table NoPlan | message: Str {
  no_trip        | "No return time"
  too_long       | "Too long to plan"
  no_pots        | "No pots to plan for. It takes a file, and not a pipe, with lines of time,pot,grams,celsius"
}

pub data Doubted { name: Text, doubt: Doubt }

// A course's doses are at the visits, or at `now`.
pub data Plan {
  now: Moment,
  // Whether any of the helper's times is during the trip.
  can_come: Bool,
  visits: List<Moment>,
  measure: Measure?,
  courses: List<Course>,
  doubted: List<Doubted>,
}

pub fn Plan.new(pots: Map<Text, Pot>, choices: Choices, trip: Trip, local: Zone) -> Plan {
  claim succeeds == (0s < trip.back - trip.now <= 2160h and pots.size > 0)

  // A plan with no visits is never just a plan with no pots.
  claim if succeeds { result.courses.size + result.doubted.size > 0 }

  // Every pot that's in doubt is named. Every pot that has been watered is followed to the return,
  // so Course's claims hold for it all through the trip, and one that hasn't is in doubt.
  claim if succeeds {
    every name, pot in pots {
      (if advice.doubt(pot, trip.now) is some(doubt) {
        any each in result.doubted { each.name == name and each.doubt == doubt }
      })
        and if pot.capacity.full() is none {
          advice.doubt(pot, trip.now) is not none
        } else {
          any course in result.courses {
            course.outlook.is_of(name, pot, dry_point.chosen_depth(choices, name, pot), trip)
          }
        }
    }
  }

  claim if succeeds {
    every course in result.courses {
      course.at == trip.back and any name, pot in pots {
        course.outlook.is_of(name, pot, dry_point.chosen_depth(choices, name, pot), trip)
      }
    }
  }

  // No water is counted on that nobody is there to give.
  claim if succeeds {
    result.now == trip.now
      and (every at in result.visits { trip.now < at < trip.back })
      and every course in result.courses { is_given_at(course, trip.now, result.visits) }
  }

  // Every amount after now is a whole number of the helper's measures, if they have one.
  claim if succeeds {
    result.measure == choices.measure and every course in result.courses {
      course.measure == choices.measure and every dose in course.doses {
        if dose.at > trip.now and choices.measure is some(size) { dose.milliliters % size == 0 }
      }
    }
  }

  if not trip.is_planned() { fail NoPlan.no_trip }
  if trip.back - trip.now > longest_trip { fail NoPlan.too_long }
  if pots.is_empty() { fail NoPlan.no_pots }

  var courses = List<Course>(), doubted = List<Doubted>()
  for name, pot in pots {
    invariant every course in courses {
      course.measure == choices.measure and any done, its_pot in pots {
        course.outlook.is_of(done, its_pot, dry_point.chosen_depth(choices, done, its_pot), trip)
      }
    }

    if Course.new(name, pot, dry_point.chosen_depth(choices, name, pot), choices.measure, trip)
        is some(course) {
      courses.push(course)
    }

    if advice.doubt(pot, trip.now) is some(doubt) { doubted.push(Doubted { name, doubt }) }
  }

  times = choices.helper.between(trip.now, trip.back, local)
  visits = plan_visits(edit courses, times, trip)
  Plan {
    now: trip.now,
    can_come: not times.is_empty(),
    visits,
    measure: choices.measure,
    courses,
    doubted,
  }
}

// Takes each course to `back`, and returns those of the helper's `times` at which they're to come.
fn plan_visits(edit courses: List<Course>, times: [Moment], trip: Trip) -> List<Moment> {
  proved require every course in courses { course.at == trip.now and course.doses.is_empty() }

  claim courses.size == (old courses).size
  claim every index, course in courses {
    course.outlook == (old courses)[index].outlook
      and course.measure == (old courses)[index].measure
      and course.at == trip.back
      and is_given_at(course, trip.now, result)
  }

  claim every at in result { times.has(at) }

  back = trip.back
  var visits = List<Moment>(), passed = 0
  loop {
    invariant every index, course in courses {
      course.outlook == (old courses)[index].outlook
        and course.measure == (old courses)[index].measure
        and course.at == (visits.last() else trip.now)
        and is_given_at(course, trip.now, visits)
    }

    next = next_visit(courses, times[passed..], back)
    until = if next is some(index) { times[passed + index] } else { back }

    // "Now" is the watering list, which looks all the way to the return.
    water_and_wait(edit courses, if visits.is_empty() { back } else { until }, until)
    passed += (next else return visits) + 1
    visits.push(until)
  }
}

fn water_and_wait(edit courses: List<Course>, to_last: Moment, until: Moment) {
  claim courses.size == (old courses).size
  claim every index, course in courses {
    was = (old courses)[index]
    course.outlook == was.outlook
      and course.measure == was.measure
      and course.at == until
      and every dose in course.doses { dose.at == was.at or was.doses.has(dose) }
  }

  for edit course in courses {
    course.water_to_last(to_last)
    course.wait(until)
  }
}

spec fn is_given_at(course: Course, now: Moment, visits: [Moment]) -> Bool {
  every dose in course.doses { dose.at == now or visits.has(dose.at) }
}

// Which of `times` the next visit would be at, if all of the pots were watered at this one.
fn next_visit(courses: [Course], times: [Moment], back: Moment) -> Int? {
  spec is_unmeasured = every course in courses { course.measure is none }
  claim if is_unmeasured {
    (result is none) == (times.is_empty() or every course in courses { course.could_last(back) })
  }

  // With no measure, it's the last time before any pot would be dry, or the very next if one would
  // be by then.
  claim if is_unmeasured and result is some(chosen) {
    (chosen == 0 or every course in courses { course.could_last(times[chosen]) })
      and (chosen + 1 == times.size or any course in courses {
        not course.could_last(times[chosen + 1]) or not course.could_last(times[0])
      })
  }

  // With or without one, it's the first time that any pot both needs water and can be given it.
  claim if result is some(chosen) {
    0 <= chosen < times.size
      and is_due(courses, times, chosen, back)
      and every index in 0..chosen { not is_due(courses, times, index, back) }
  } else {
    (every course in courses { course.could_last(back) })
      or every index in 0..times.size { not is_due(courses, times, index, back) }
  }

  if courses.all(course => course.could_last(back)) { return none }
  for index, at in times {
    following = times.get(index + 1) else back
    if courses.any(course => needs_visit(course, at, following)) { return index }
  }

  none
}

spec fn is_due(courses: [Course], times: [Moment], index: Int, back: Moment) -> Bool {
  times.get(index) is some(at) and any course in courses {
    not course.could_last(times.get(index + 1) else back) and not course.is_measure_too_large(at)
  }
}

// The helper isn't sent to a pot that they couldn't give anything.
fn needs_visit(course: Course, at: Moment, following: Moment) -> Bool {
  not course.could_last(following) and not course.is_measure_too_large(at)
}
