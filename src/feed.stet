// Follows a file that the scales keep adding to.
import io

// No more than this is read at a time, so that keys still work while a long history is loading.
const batch_bytes = 1 << 20
const tail_bytes = 256

pub data Batch {
  // The file isn't the one that was read before, so these lines are from its start.
  is_fresh: Bool,
  lines: List<u8>,
}

pub type Feed {
  offset: Size = 0,
  // The bytes just before `offset`, which show whether the file was rewritten.
  tail: List<u8> = [],
  seen: io.Stat? = none,
  // How much has been read, or none once that's all of it.
  pub readonly percent_loaded: Int? = 0,
}

pub fn Feed.new() -> Feed { Feed {} }

// Returns the next whole lines. One that's still being written is left for a later call.
pub fn Feed.next(edit self, path: Path, max_bytes: Size = batch_bytes) -> Batch {
  file = io.open(path)
  stat = file.stat()
  is_fresh = not @continues_in(file, stat)
  offset = if is_fresh { 0 } else { @offset }
  size = min(stat.size - offset, max_bytes)
  var lines = file.read_exact(offset, size) else fail file.error(:changed)

  // A line that's longer than a batch is no reading, and is passed on in pieces to be skipped.
  if lines.find_last('\n') is some(end) {
    lines.truncate(end + 1)
  } else if size < max_bytes {
    lines.clear()
  }

  if is_fresh or not lines.is_empty() { @tail = copy lines.last_items(tail_bytes) }
  @offset = offset + lines.size
  @seen = stat
  @percent_loaded = if offset + size < stat.size { @offset * 100 / stat.size } else { none }
  Batch { is_fresh, lines }
}

fn Feed.continues_in(self, file: io.File, stat: io.Stat) -> Bool {
  seen = @seen else return false
  was_edited = stat.size < seen.size or (stat.size == seen.size and stat.modified != seen.modified)
  stat.is_same_file(seen)
    and not was_edited
    and file.read_exact(@offset - @tail.size, @tail.size) == some(@tail)
}
