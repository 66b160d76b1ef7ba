// Works out when a helper has to come during a trip, and what each pot gets then.
import zone { Zone }
import ./advice { Doubt, Trip }
import ./choices { Choices }
import ./course { Course }
import ./pot { Pot }

const longest_trip = 90 * 24h

pub table NoPlan | message: Str {
  no_trip        | "No return time"
  too_long       | "Too long to plan"
}

pub data Doubted { name: Text, doubt: Doubt }

// A course's doses are at the visits, or at `now`.
pub data Plan { now: Moment, visits: List<Moment>, courses: List<Course>, doubted: List<Doubted> }

pub fn Plan.new(pots: Map<Text, Pot>, choices: Choices, trip: Trip, local: Zone) -> Plan {
  if not trip.is_planned() { fail NoPlan.no_trip }
  if trip.back - trip.now > longest_trip { fail NoPlan.too_long }

  var courses = List<Course>(), doubted = List<Doubted>()
  for name, pot in pots {
    if Course.new(name, pot, choices.depth_of(name, pot), trip) is some(course) {
      courses.push(course)
    }

    if advice.doubt(pot, trip.now) is some(doubt) { doubted.push(Doubted { name, doubt }) }
  }

  visits = plan_visits(edit courses, choices.helper.between(trip.now, trip.back, local), trip.back)
  Plan { now: trip.now, visits, courses, doubted }
}

// Takes each course to `back`, and returns those of the helper's `times` at which they're to come.
fn plan_visits(edit courses: List<Course>, times: [Moment], back: Moment) -> List<Moment> {
  var visits = List<Moment>(), passed = 0
  loop {
    next = next_visit(courses, times[passed..], back)
    until = if next is some(index) { times[passed + index] } else { back }
    for edit course in courses {
      // "Now" is the watering list, which looks all the way to the return.
      course.water_to_last(if visits.is_empty() { back } else { until })
      course.wait(until)
    }

    passed += (next else return visits) + 1
    visits.push(until)
  }
}

// Which of `times` the next visit would be at, if all of the pots were watered at this one.
fn next_visit(courses: [Course], times: [Moment], back: Moment) -> Int? {
  if times.is_empty() or could_all_last(courses, back) { return none }
  too_late = times.find_where(at => not could_all_last(courses, at)) else times.size
  max(too_late - 1, 0)
}

fn could_all_last(courses: [Course], until: Moment) -> Bool {
  courses.all(course => course.could_last(until))
}
