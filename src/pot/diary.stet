// What has lately happened to a pot.
part of pot

const events_kept = 20

pub type Happening =
  | watered(kept: Int, drained: Int)
  | added(grams: Int)
  | removed(grams: Int)
  | lifted(Duration)

pub data Event { at: Moment, happening: Happening }

fn Pot.log(edit self, at: Moment, happening: Happening) {
  if @events.size >= events_kept { _ = @events.remove(0) }
  @events.push(Event { at, happening })
}

// Returns when the latest rise began, and how many grams of it have stayed.
pub fn Pot.latest_rise(self) -> (Moment, Int)? {
  if @phase is :draining(pour) and @is_rise(pour.before, @last) {
    return (pour.began_at, @last.grams - pour.before.grams)
  }

  for event in @events.sorted_by(each => each.at).reversed() {
    if event.happening is :watered(grams, _) | :added(grams) { return (event.at, grams) }
  }

  none
}
