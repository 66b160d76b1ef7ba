// Looks at what the panel has made of a pot, and compares it with the truth.
import ../advice { Trip, Verdict, judge }
import ../pot { Happening, Pot }
import ./bench { Bench }
import ./weights { now }

pub fn is_near(found: Int, truth: Int, within_grams: Int) -> Bool {
  (found - truth).abs() <= within_grams
}

pub const about = 20

pub fn is_about(found: Int, truth: Int) -> Bool { is_near(found, truth, about) }

pub fn expect_learned(pot: Pot, full: Int, dry: Int, holds: Int, within_grams: Int = about) {
  (some(learned_full), some(depth)) =
    (pot.capacity.full(), pot.capacity.usual_depth()) else panic("no watering was seen")
  expect is_near(learned_full, full, within_grams)
  expect is_near(learned_full - depth, dry, within_grams)
  expect is_near(pot.capacity.most_held, holds, within_grams)
}

// Checks the whole diary, apart from its first `skipping` entries.
pub fn expect_diary(pot: Pot, entries: [Happening], skipping: Size = 0) {
  diary = pot.events.sorted_by(event => event.at)[skipping..].map(event => event.happening)
  rounded = List.filled_by(diary.size, index => {
    if entries.get(index) is some(entry) and is_like(diary[index], entry) {
      entry
    } else {
      diary[index]
    }
  })

  expect rounded == entries
}

fn is_like(found: Happening, truth: Happening) -> Bool {
  match (found, truth) {
    (:watered(kept, drained), :watered(true_kept, true_drained)) =>
      is_about(kept, true_kept) and is_about(drained, true_drained)
    (:added(grams), :added(true_grams)) | (:removed(grams), :removed(true_grams)) =>
      is_about(grams, true_grams)
    else => found == truth
  }
}

pub fn for_a_day(pot: Pot) -> Verdict { judge(pot, none, Trip { now, back: now + 24h }) }

// The grams of each thing that was put on the pot, or taken off it if they're negative.
pub fn changes(pot: Pot) -> List<Int> {
  pot.events.filter_map(event => match event.happening {
    :added(grams) => grams
    :removed(grams) => -grams
    :watered(_, _) | :lifted(_) => none
  })
}

// The changes that were drops.
pub fn pickings(pot: Pot) -> List<Int> {
  changes(pot).filter(grams => grams <= 0).map(grams => -grams)
}

pub fn below_full(bench: Bench) -> Int {
  bench.pot().grams_below_full() else panic("it was watered")
}
