// Every pot, as learned from the lines of the scales' file.
import zone { Zone }
import ./choices { PotChoices }
import ./pot { Pot }
import ./reading { Line, parse_line }
import ./trips { EnteredReturn }

// A reading from the future would hold back all of its pot's real ones until that time.
const clock_error_allowed = 2h

pub data Skipped { count: Int, last_line: Int, last_reason: Text }

pub fn Skipped.text(self) -> Text {
  "Skipped {@count.with_noun("line", "lines")}. Line {@last_line}: {@last_reason}"
}

pub type Greenhouse {
  pub readonly pots: Map<Text, Pot> = Map(),
  pub readonly skipped: Skipped? = none,
  line_count: Int = 0,
  choices: Map<Text, PotChoices>,
  trips: List<EnteredReturn>,
}

// The choices affect what's learned, so a correction needs a new Greenhouse.
pub fn Greenhouse.new(
  take choices: Map<Text, PotChoices> = Map(),
  take trips: List<EnteredReturn> = [],
) -> Greenhouse {
  Greenhouse { choices, trips }
}

// What has been learned so far stands.
pub fn Greenhouse.set_trips(edit self, trips: List<EnteredReturn>) {
  @trips = trips
  for _, edit pot in @pots { pot.set_trips(trips) }
}

// Takes the next whole lines of the file.
pub fn Greenhouse.read_lines(edit self, lines: [u8], local: Zone, now: Moment) {
  if lines.is_empty() { return }
  for bytes in (lines.strip_suffix("\n") else lines).split('\n') {
    @line_count += 1
    parsed = parse_line(bytes, local) catch problem {
      @skip(problem.message)
      continue
    }

    if parsed is some(line) { @record(line, now) }
  }
}

fn Greenhouse.record(edit self, line: Line, now: Moment) {
  // A reading only reaches its own pot, and no pot is ever dropped.
  claim every name: Text {
    name == line.pot or identical(@pots.get(name), (old @pots).get(name))
  }

  claim if (old @pots).has(line.pot) { @pots.has(line.pot) }

  // It's taken in or counted as skipped, unless it's of a forgotten pot or a scale that's unused.
  claim @pots.get(line.pot)?.heard_at == some(line.reading.at)
    or (@skipped?.count else 0) > ((old @skipped)?.count else 0)
    or (@choices.get(line.pot)?.forgotten_until is some(until) and line.reading.at <= until)
    or (not @pots.has(line.pot) and line.reading.grams <= 20)

  if line.reading.at > now + clock_error_allowed { return @skip("its time is in the future") }
  if @choices.get(line.pot)?.forgotten_until is some(until) and line.reading.at <= until { return }
  if edit @pots.get(line.pot) is some(known) {
    if line.reading.at <= known.heard_at { return @skip("it's no later than its pot's last") }
    known.record(line.reading)
  } else if Pot.new(line.reading, @choices.get(line.pot)?.rulings else [], @trips) is some(first) {
    @pots[line.pot] = first
  }
}

fn Greenhouse.skip(edit self, reason: Str) {
  count = (@skipped?.count else 0) + 1
  @skipped = Skipped { count, last_line: @line_count, last_reason: reason }
}
