// Puts the helper's plan into words, for the screen or to print.
import unicode
import zone { Zone }
import ./app { App }
import ./choices { Choices }
import ./course { Course }
import ./helper { Measure }
import ./plan { Plan }
import ./words

pub type Kind = dry | check | water | no_visits

pub data Item { pot: Text, remark: Text }

pub data Section { kind: Kind, title: Text, items: List<Item> = [] }

pub fn sections_of(plan: Plan, local: Zone) -> List<Section> {
  dry = plan.courses.filter_map(course => {
    Item { pot: course.outlook.name, remark: words.day_and_time(try course.dry_at, local) }
  })

  doubted = plan.doubted.map(each => Item { pot: each.name, remark: each.doubt.message })
  var sections: List<Section> = [
    section(:dry, "Dry anyway", dry),
    section(:check, "Check by hand", doubted),
    section(:water, "Now", amounts(plan.courses, plan.now, none)),
  ]

  sections.retain(each => not each.items.is_empty())
  for at in plan.visits {
    sections.push(
      section(:water, words.day_and_time(at, local), amounts(plan.courses, at, plan.measure))
    )
  }

  if plan.visits.is_empty() {
    sections.push(
      if dry.is_empty() {
        section(:no_visits, "No visits needed", [])
      } else if plan.can_come {
        section(:dry, "The measure is too large for any visit to help", [])
      } else {
        section(:dry, "None of the helper's times is before the return", [])
      }
    )
  }

  sections
}

fn section(kind: Kind, title: Str, take items: List<Item>) -> Section {
  items.sort_by(item => (unicode.name_key(item.pot), item.pot[..]))
  Section { kind, title, items }
}

fn amounts(courses: [Course], at: Moment, measure: Measure?) -> List<Item> {
  courses.filter_map(course => {
    Item { pot: course.outlook.name, remark: amount_text(try course.dose_at(at), measure) }
  })
}

fn amount_text(amount: Int, measure: Measure?) -> Text {
  size = measure else return if amount > 0 { words.milliliters(amount) } else { "full" }
  if amount == 0 { return "no room for a measure" }
  "{words.milliliters(amount)} ({(amount / size).with_noun("measure")})"
}

// When the helper can come, and any measure that they use.
pub fn helper_lines(choices: Choices) -> List<Text> {
  var lines: List<Text> = ["Helper can come: {choices.helper.text()}"]
  if choices.measure is some(measure) { lines.push("Measure: {words.milliliters(measure)}") }
  lines
}

// The whole sheet, as plain text.
pub fn text_of(state: App, now: Moment) -> Text {
  trip = state.trip(now)
  var text = """
    Helper's plan, made {words.day_and_time(now, state.local)}
    Back {words.time_and_countdown(trip.back, now, state.local)}
    Weather: {words.weather(trip.warmer)}
    {helper_lines(state.choices).join("\n")}

    """
  for Section { title, items, .. } in sections_of(state.plan(now), state.local) {
    // The table also keeps a name from reaching a terminal or a printer as a command.
    rows: List<List<Text>> = items.map(item => ["", item.pot, item.remark])
    text.add("\n{title}\n{unicode.format_table(rows, [])}")
  }

  text
}
