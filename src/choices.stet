// What the gardener has told the panel. This is all that it saves, since the rest is learned again
// from the readings.
import json { Json }

// The degrees by which the coming days will be warmer than the latest.
pub type Warmer = Int where -15 <= it <= 15

pub data Choices { back: Moment? = none, warmer: Warmer = 0 }

pub Choices is Json { is_saved = true }

// Applying a change twice does no harm, so a save that may have failed can be tried again.
pub type Change = back(Moment?) | warmer(Warmer)

pub fn Choices.apply(edit self, change: Change) {
  match change {
    :back(at) => @back = at
    :warmer(degrees) => @warmer = degrees
  }
}
