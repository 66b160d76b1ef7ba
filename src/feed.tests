import system { FakeDisk }

with Fs, Disk = FakeDisk.new()

fn add(text: Str) { io.open_to_write("scales.csv").add(text) }

fn next(edit feed: Feed, max_bytes: Size = 100) -> (Bool, Text) {
  batch = feed.next("scales.csv", max_bytes)
  (batch.is_fresh, batch.lines.utf8_lossy())
}

test "half a line waits for the rest, so that 1480 g isn't read as 14" {
  var feed = Feed.new()
  add("60,Fig,1481\n120,Fig,14")
  expect next(edit feed) == (true, "60,Fig,1481\n") and feed.percent_loaded is none
  expect next(edit feed) == (false, "")
  add("80\n")
  expect next(edit feed) == (false, "120,Fig,1480\n")
}

test "a long file comes in batches, and an endless line doesn't hold it up" {
  var feed = Feed.new()
  add("one\ntwo\n0123456789\n")
  expect next(edit feed, 6) == (true, "one\n") and feed.percent_loaded == 21
  expect next(edit feed, 6) == (false, "two\n")
  expect next(edit feed, 6) == (false, "012345")
  expect next(edit feed, 6) == (false, "6789\n") and feed.percent_loaded is none
}

test "a file that was replaced, cut or rewritten is read from its start" {
  var feed = Feed.new()
  add("one\ntwo\n")
  _ = next(edit feed)
  text = each("", "one\n", "one\n2\nthree\n")
  if each(true, false) {
    io.save("scales.csv", text)
  } else {
    io.open_to_write("scales.csv").resize(0)
    add(text)
  }

  expect next(edit feed) == (true, text)
}

test "it carries on after the file was out of reach" {
  var feed = Feed.new()
  add("one\n")
  _ = next(edit feed)
  io.rename("scales.csv", "away.csv")
  expect next(edit feed) fails io.Error { reason: :missing, .. }
  io.rename("away.csv", "scales.csv")
  add("two\n")
  expect next(edit feed) == (false, "two\n")
}
