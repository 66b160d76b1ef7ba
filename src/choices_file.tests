import sim
import system { FakeDisk }
import tasks

with Fs, Disk, FileInfo, FileControl = FakeDisk.new()

const monday = Moment.from_seconds(1_799_020_800)

test "choices are read back as they were saved" {
  expect load("choices.json") == Choices {}
  save("choices.json", [:back(monday), :warmer(5), :warmer(10)])
  expect load("choices.json") == Choices { back: monday, warmer: 10 }
}

test "two panels that save at once both keep their choices" {
  _ = tasks.all(
    () => save("choices.json", [:back(monday)]),
    () => save("choices.json", [:warmer(5)]),
  )
  expect load("choices.json") == Choices { back: monday, warmer: 5 }
}

test "a file that holds something else is left alone" {
  contents = each("60,Fig,900\n", `{"warmer":99}`, `{"from_the_future":1}`)
  Fs.write_file("choices.json", contents)
  expect load("choices.json") fails json.Error { .. }
  expect save("choices.json", [:warmer(5)]) fails json.Error { .. }
  expect Fs.files["choices.json"] == contents
}

test "a failing disk or a power cut leaves the old choices or the new, and new if it said so" {
  save("choices.json", [:warmer(5)])
  var is_saved = true
  simulate(() => save("choices.json", [:warmer(10)]) catch _ { is_saved = false })
  Disk.restart(Sim.below(9))
  warmer = load("choices.json").warmer
  expect warmer == 10 or (warmer == 5 and not is_saved)
}
