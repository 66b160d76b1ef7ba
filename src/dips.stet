// A sudden drop that hasn't steadied may be a picking, or just a hand that hefts the pot. If a
// watering follows at once, the weight at which it drains tells which.
import ./capacity { Watering }

pub data Dip { at: Moment, grams: Int }

// The deepest dip, and then each step on the way back up, since the water may have begun at any of
// them.
pub type Dips { pub readonly steps: List<Dip> = [] }
  claim every i in 0..@steps.size {
    every j in i + 1..@steps.size { @steps[i].grams > @steps[j].grams }
  }

pub Dips is Equal

pub fn Dips.new() -> Dips {
  claim result.steps.is_empty()

  Dips {}
}

pub fn Dips.followed_by(self, dip: Dip) -> Dips {
  // No dip is made up, and only those that this one goes as deep as are forgotten.
  claim result.steps.last() == dip
  claim every step in result.steps { step == dip or @steps.has(step) }
  claim every step in @steps { step.grams <= dip.grams or result.steps.has(step) }

  Dips { steps: @steps.filter(earlier => earlier.grams > dip.grams) + [dip] }
}

// The rule for a picking just before a watering that drained down to `after`.
pub spec fn Dips.borne_out(self, after: Int, full: Int?) -> Dip? {
  shortfall = (try full) - after
  dip = try @steps.first_where(step => step.grams > 0 and 2 * shortfall >= step.grams)
  if dip.grams <= shortfall { dip } else { Dip { at: dip.at, grams: shortfall } }
}

// Returns what was picked before this watering, given the full weight that was known until then.
pub fn Dips.picking(self, watering: Watering, full: Int?) -> Dip? {
  // It's no more than the scale lost, and never leaves the full weight below what the pot weighs.
  claim if result is some(picked) {
    watering.has_drained
      and full is some(known)
      and 0 < picked.grams <= known - watering.after
      and any dip in @steps { picked.grams <= dip.grams <= 2 * picked.grams }
  }

  // If the watering drains short of full by half of any dip, the deepest such dip was a picking.
  claim if watering.has_drained and full is some(known) {
    every dip in @steps {
      if 0 < dip.grams <= 2 * (known - watering.after) {
        result is some(picked) and picked.grams >= min(dip.grams, known - watering.after)
      }
    }
  }

  claim result == if watering.has_drained { @borne_out(watering.after, full) } else { none }

  if not watering.has_drained { return none }
  shortfall = (try full) - watering.after
  dip = try @steps.first_where(step => 0 < step.grams <= 2 * shortfall)
  Dip { at: dip.at, grams: min(dip.grams, shortfall) }
}
