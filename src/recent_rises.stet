// Run-off that stands in a saucer is still on the scale, so it shows only when it's tipped out. A
// can that passed for water shows only when it's taken off, too. This keeps the rises that may have
// to be judged again, and says whether a sudden drop was theirs.
import ./capacity { Capacity, Watering }
import ./dips { Dips }

const time_to_empty = 18h
const time_to_unload = 24h

// A rise that has settled, with all that's needed to judge it again.
pub data Rise {
  began_at: Moment,
  watering: Watering,
  // The most that the pot may have dried between those two weights.
  dried: Int,
  dips: Dips,
  // What had been learned before it.
  known: Capacity,
  // If this is false, it went too far past full to pass for water.
  is_water: Bool,
  // It's the gardener who said whether it was.
  is_ruled_on: Bool,
  // The grams of other things that have been put on the pot since.
  put_on_since: Int = 0,
}

// These are the latest watering and the rises after it, until there's a sudden drop.
pub type RecentRises { pub readonly rises: List<Rise> = [] }
  claim every i in 1..@rises.size { not @rises[i].is_water }

// The rule for whether a sudden drop can be this rise's run-off.
pub spec fn Rise.explains(self, grams: Int, at: Moment, margin: Int) -> Bool {
  known = @known.learned()
  at - @began_at <= 18h
    and not @watering.has_drained
    and (if known.full() is some(full) { @watering.after > full } else { true })
    and grams > 0
    and @watering.after - @watering.before > grams + margin
    and (@is_water or known.allows(@watering.before, @watering.after - grams, false))
}

pub spec fn RecentRises.latest_to_explain(self, grams: Int, at: Moment, margin: Int) -> Rise? {
  @rises.last_where(rise => rise.explains(grams, at, margin))
}

// The rule for whether a sudden drop shows that the latest rise was only a load.
pub spec fn RecentRises.load_that_left(self, grams: Int, at: Moment, margin: Int) -> Rise? {
  @rises.last_items(1).first_where(rise => {
    beyond_kept = grams - (rise.watering.after - rise.watering.before)
    rise.is_water
      and not rise.is_ruled_on
      and rise.put_on_since == 0
      and at - rise.began_at <= 24h
      and grams > 0
      and -margin <= beyond_kept <= rise.dried + margin
  })
}

// It's the same rise, with `grams` more put on the pot since.
pub spec fn Rise.follows(self, was: Rise, grams: Int) -> Bool {
  identical(self, Rise { ..was, put_on_since: @put_on_since })
    and @put_on_since == was.put_on_since + grams
}

pub spec fn all_follow(rises: [Rise], were: [Rise], grams: Int) -> Bool {
  rises.size == were.size and every i in 0..rises.size { rises[i].follows(were[i], grams) }
}

pub fn RecentRises.new() -> RecentRises {
  claim result.rises.is_empty()

  RecentRises {}
}

pub fn RecentRises.add(edit self, take rise: Rise) {
  // A rise is only forgotten for a later watering, or once it's too late for its run-off.
  claim identical(
    @rises,
    (old @rises).filter(earlier => not rise.is_water and rise.began_at - earlier.began_at <= 18h)
      + [rise],
  )

  if rise.is_water { @rises.clear() }
  @rises.retain(earlier => rise.began_at - earlier.began_at <= time_to_empty)
  @rises.push(rise)
}

pub fn RecentRises.note_put_on(edit self, grams: Int) {
  claim all_follow(@rises, old @rises, grams)

  for edit rise in @rises { rise.put_on_since += grams }
}

// Returns the rise whose run-off this drop was, if any. `margin` is the scale's noise.
pub fn RecentRises.source_of(self, grams: Int, at: Moment, margin: Int) -> Rise? {
  // Nothing that's picked after a top-up, a watering that drained or 18 hours is taken for water.
  claim if result is some(rise) {
    at - rise.began_at <= 18h
      and not rise.watering.has_drained
      and if rise.known.full() is some(full) { rise.watering.after > full }
  }

  // And no run-off that fits the rule is missed.
  claim (result is not none) == any rise in @rises { rise.explains(grams, at, margin) }
  claim identical(result, @latest_to_explain(grams, at, margin))

  @rises.last_where(rise => at - rise.began_at <= time_to_empty and rise.could_shed(grams, margin))
}

// Returns the latest rise, if it passed for water and this drop takes all of it off again.
pub fn RecentRises.undone_by(self, grams: Int, at: Moment, margin: Int) -> Rise? {
  claim identical(result, @load_that_left(grams, at, margin))

  // No drop fits both rules, so it doesn't matter which is tried first.
  claim result is none or @latest_to_explain(grams, at, margin) is none

  rise = try @rises.last()
  if not rise.is_water or rise.is_ruled_on or rise.put_on_since != 0 { return none }
  if grams <= 0 or at - rise.began_at > time_to_unload { return none }

  // The drying is an estimate, and a plant that's short of water may have done none of it.
  stayed = rise.watering.after - rise.watering.before
  if stayed - margin <= grams <= stayed + rise.dried + margin { rise } else { none }
}

fn Rise.could_shed(self, grams: Int, margin: Int) -> Bool {
  Watering { before, after, has_drained, .. } = @watering
  if has_drained or (@known.full() is some(full) and after <= full) { return false }

  // The limits are those of a rise that doesn't drain, or any picking could make a brick water.
  0 < grams < after - before - margin
    and (@is_water or @known.could_be_water(Watering { ..@watering, after: after - grams }))
}
