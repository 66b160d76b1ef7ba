// Keeps the gardener's choices in a JSON file.
import io
import json
import ./choices { Change, Choices }

// The screen is frozen while a save waits for another panel's.
const longest_wait = 1s

pub fn load(path: Path) -> Choices {
  bytes = io.read(path) catch io.Error { reason: :missing, .. } { return Choices {} }
  json.decode_saved<Choices>(bytes)
}

// Applies the changes to what the file holds now, so that another panel's choices aren't lost.
pub fn save(path: Path, changes: [Change]) {
  claim if succeeds { io.update returned _ }
  claim never uses files except [io.update]

  io.update(path, wait: longest_wait, contents => {
    var choices = if contents is some(saved) {
      json.decode_saved<Choices>(saved)
    } else {
      Choices {}
    }

    for change in changes { choices.apply(change) }
    json.encode(choices).into_bytes()
  })
}
