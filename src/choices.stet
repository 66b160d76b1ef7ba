// What the gardener has told the panel. This is all that it saves, since the rest is learned again
// from the readings.
import json { Json }
import ./helper { Measure, Schedule }
import ./pot { Ruling }
import ./trips { EnteredReturn }

// The degrees by which the coming days will be warmer than the latest.
pub type Warmer = Int where -15 <= it <= 15

// A dry point, as grams below the full weight.
pub type Depth = Int where 0 < it < 1 << 32

// The weight that was typed for a dry point, and the time of its pot's latest reading.
pub data TypedWeight { grams: Int, at: Moment }

pub data PotChoices {
  // This is only used if the readings don't go back as far as `typed`.
  depth: Depth? = none,
  typed: TypedWeight? = none,
  rulings: List<Ruling> = [],
  // Readings up to this time were of a pot that has gone.
  forgotten_until: Moment? = none,
}

pub data Choices {
  back: Moment? = none,
  // Every return time so far, since a pot's waterings are learned again at each start.
  trips: List<EnteredReturn> = [],
  warmer: Warmer = 0,
  helper: Schedule = Schedule {},
  measure: Measure? = none,
  pots: Map<Text, PotChoices> = Map(),
}

pub Choices is Json { is_saved = true }

// Applying a change twice does no harm, so a save that may have failed can be tried again.
pub type Change =
  | back(EnteredReturn)
  | warmer(Warmer)
  | helper(Schedule)
  | measure(Measure?)
  | depth(pot: Text, Depth?, TypedWeight?)
  | ruling(pot: Text, Ruling)
  | forget(pot: Text, until: Moment)

pub fn Choices.apply(edit self, change: Change) {
  // The change takes effect, and no other choice is lost by it.
  claim @back == if change is :back(entry) { entry.back } else { old @back }
  claim @trips
    == if change is :back(entry) {
      (old @trips).filter(earlier => earlier.at < entry.at) + [entry]
    } else {
      old @trips
    }

  claim @warmer == if change is :warmer(degrees) { degrees } else { old @warmer }
  claim @helper == if change is :helper(schedule) { schedule } else { old @helper }
  claim @measure == if change is :measure(measure) { measure } else { old @measure }
  claim every name: Text {
    follows(change, name, (old self).of_pot(name), @of_pot(name))
  }

  match change {
    :back(entry) => {
      @back = entry.back

      // The latest word stands, even if the clock has been put back since the one before.
      @trips.retain(earlier => earlier.at < entry.at)
      @trips.push(entry)
    }
    :warmer(degrees) => @warmer = degrees
    :helper(schedule) => @helper = schedule
    :measure(measure) => @measure = measure
    :depth(name, depth, typed) => {
      edit chosen = @pots.get_or_insert(name, PotChoices {})
      chosen.depth = depth
      chosen.typed = typed
    }
    :ruling(name, ruling) => {
      edit rulings = @pots.get_or_insert(name, PotChoices {}).rulings
      rulings.retain(earlier => earlier.at != ruling.at)
      rulings.push(ruling)
    }
    :forget(name, until) => @pots[name] = PotChoices { forgotten_until: until }
  }
}

spec fn Choices.of_pot(self, name: Text) -> PotChoices { @pots.get(name) else PotChoices {} }

spec fn follows(change: Change, name: Text, was: PotChoices, now: PotChoices) -> Bool {
  match change {
    :depth(pot, depth, typed) if pot == name => now == PotChoices { ..was, depth, typed }
    :ruling(pot, ruling) if pot == name => now == PotChoices { ..was, rulings: now.rulings }
      and now.rulings == was.rulings.filter(earlier => earlier.at != ruling.at) + [ruling]
    :forget(pot, until) if pot == name => now == PotChoices { forgotten_until: until }
    else => now == was
  }
}
