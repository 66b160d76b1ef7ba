// A sudden drop that hasn't steadied may be a picking, or just a hand that hefts the pot. If a
// watering follows at once, the weight at which it drains tells which.
import ./capacity { Watering }

pub data Dip { at: Moment, grams: Int }

// The deepest dip, and then each step on the way back up, since the water may have begun at any of
// them.
pub type Dips { pub readonly steps: List<Dip> = [] }

pub Dips is Equal

pub fn Dips.new() -> Dips { Dips {} }

pub fn Dips.followed_by(self, dip: Dip) -> Dips {
  Dips { steps: @steps.filter(earlier => earlier.grams > dip.grams) + [dip] }
}

// Returns what was picked before this watering, given the full weight that was known until then.
pub fn Dips.picking(self, watering: Watering, full: Int?) -> Dip? {
  // It's no more than the scale lost, and never leaves the full weight below what the pot weighs.
  claim if result is some(picked) {
    watering.has_drained
      and full is some(known)
      and 0 < picked.grams <= known - watering.after
      and any dip in @steps { picked.grams <= dip.grams <= 2 * picked.grams }
  }

  if not watering.has_drained { return none }
  shortfall = (try full) - watering.after
  dip = try @steps.first_where(step => 0 < step.grams <= 2 * shortfall)
  Dip { at: dip.at, grams: min(dip.grams, shortfall) }
}
