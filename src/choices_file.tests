import sim
import system { FakeDisk }
import tasks
import ./choices { Depth, TypedWeight, Warmer }
import ./helper { Measure }
import ./pot { Ruling }
import ./trips { EnteredReturn }

with Fs, Disk, FileInfo, FileControl = FakeDisk.new()

const monday = Moment.from_seconds(1_799_020_800)
const trip = EnteredReturn { at: monday - 72h, back: monday }

test "choices are read back as they were saved" {
  expect load("choices.json") == Choices {}
  save("choices.json", [:back(trip), :warmer(5), :warmer(10)])
  expect load("choices.json") == Choices { back: monday, trips: [trip], warmer: 10 }
}

test "a dry point that was saved with no typed weight is still read" {
  Fs.write_file("choices.json", `{"warmer":0,"pots":{"Fig":{"depth":600,"rulings":[]}}}`)
  expect load("choices.json").pots["Fig"].depth == 600
}

test "choices that were saved before there was a measure have none, and keep all else" {
  Fs.write_file(
    "choices.json",
    `{"back":"2027-01-04T00:00:00.000Z","trips":[{"at":"2027-01-01T00:00:00.000Z","back":"2027-01-04T00:00:00.000Z"}],"warmer":5,"helper":{"days":[2],"times":["08:00:00"]},"pots":{"Fig":{"depth":600,"typed":{"grams":900,"at":"2027-01-04T00:00:00.000Z"},"rulings":[]}}}`,
  )
  var expected = Choices {}
  changes: List<Change> = [
    :back(trip),
    :warmer(5),
    :helper(helper.parse("tue 08:00")),
    :depth("Fig", 600, TypedWeight { grams: 900, at: monday }),
  ]
  for change in changes { expected.apply(change) }
  expect load("choices.json") == expected and expected.measure is none

  save("choices.json", [:measure(200)])
  expect load("choices.json") == Choices { ..expected, measure: 200 }
}

test "two panels that save at once both keep their choices" {
  _ = tasks.all(() => save("choices.json", [:back(trip)]), () => save("choices.json", [:warmer(5)]))
  expect load("choices.json") == Choices { back: monday, trips: [trip], warmer: 5 }
}

test "a file that holds something else is left alone" {
  contents = each("60,Fig,900\n", `{"warmer":99}`, `{"from_the_future":1}`)
  Fs.write_file("choices.json", contents)
  expect load("choices.json") fails json.Error { .. }
  expect save("choices.json", [:warmer(5)]) fails json.Error { .. }
  expect Fs.files["choices.json"] == contents
}

test "a failing disk or a power cut leaves the old choices or the new, and new if it said so" {
  save("choices.json", [:warmer(5)])
  var is_saved = true
  simulate(() => save("choices.json", [:warmer(10)]) catch _ { is_saved = false })
  Disk.restart(Sim.below(9))
  warmer = load("choices.json").warmer
  expect warmer == 10 or (warmer == 5 and not is_saved)
}

test "any choices are read back exactly, whatever the pot's name or the time" (
  changes: List<Change>,
) {
  var chosen = Choices {}
  for change in changes {
    chosen.apply(change)
    save("choices.json", [change])
  }

  expect load("choices.json") == chosen
}

// With so few names and times, changes often meet.
type Name = fig | mint
type Hour = Int where 0 <= it <= 2

type Choice =
  | back(Hour, Hour?)
  | warmer(Warmer)
  | measure(Measure?)
  | depth(Name, Depth?)
  | ruling(Name, Hour, Bool)
  | forget(Name, Hour)

fn change_of(choice: Choice) -> Change {
  match choice {
    :back(hour, back) =>
      :back(EnteredReturn { at: monday + 1h * hour, back: back.map(days => monday + 24h * days) })
    :warmer(degrees) => :warmer(degrees)
    :measure(measure) => :measure(measure)
    :depth(pot, depth) =>
      :depth(pot.name, depth, depth.map(grams => TypedWeight { grams, at: monday }))
    :ruling(pot, hour, is_water) => :ruling(pot.name, Ruling { at: monday + 1h * hour, is_water })
    :forget(pot, hour) => :forget(pot.name, monday + 1h * hour)
  }
}

test "a save that seemed to fail can be tried again, with later choices added" (
  first: [Choice; 4],
  later: [Choice; 2],
) {
  changes = (first[..] + later[..]).map(choice => change_of(choice))
  save("once.json", changes)
  save("twice.json", changes[..first.size])
  save("twice.json", changes)
  expect load("twice.json") == load("once.json")
}
