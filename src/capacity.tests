fn soak(before: Int, after: Int) -> Watering { Watering { before, after, has_drained: true } }
fn sip(before: Int, after: Int) -> Watering { Watering { before, after, has_drained: false } }

fn after_waterings(waterings: [Watering]) -> Capacity {
  var capacity = Capacity.new()
  for watering in waterings { capacity.water(watering) }
  capacity
}

test "nothing is known before a watering" {
  expect Capacity.new().full() is none and Capacity.new().usual_depth() is none
}

test "the full weight is the heaviest that it has settled at" {
  capacity = after_waterings([sip(1200, 1400), sip(1300, 1750)])
  expect capacity.full() == 1750 and capacity.most_held == 450 and not capacity.has_overflowed
}

test "top-ups never lower the full weight" {
  expect after_waterings([soak(1200, 1800)] + List.filled(10, sip(1300, 1500))).full() == 1800
}

test "it takes three soakings to lower the full weight" {
  expect after_waterings([soak(1200, 1800), soak(1100, 1300), soak(1200, 1650)]).full() == 1800
  expect after_waterings([soak(1200, 1800)] + List.filled(3, soak(1200, 1650))).full() == 1650
}

test "one forgotten week doesn't move the usual depth" {
  expect after_waterings([soak(1400, 1800), soak(1000, 1800), soak(1380, 1800)]).usual_depth()
    == 420
}

test "a pot that's known to overflow can't go far past full without draining" {
  capacity = after_waterings([soak(1400, 1800)])
  expect capacity.could_be_water(sip(1500, 2000)) and not capacity.could_be_water(sip(1500, 2001))
  expect capacity.could_be_water(soak(1500, 2500))
}

test "water doesn't more than double a pot's full weight, apart from its first soaking" {
  expect Capacity.new().could_be_water(sip(1000, 2000))
  expect not Capacity.new().could_be_water(sip(1000, 2001))
  expect not after_waterings([soak(1000, 1200)]).could_be_water(soak(1000, 2401))
  expect after_waterings([sip(1500, 3000)]).could_be_water(soak(1000, 6000))
}

test "a first soaking may leave a pot four times as heavy" {
  expect Capacity.new().could_be_water(soak(1000, 4000))
  expect after_waterings([sip(1000, 1200)]).could_be_water(soak(1000, 4000))
  expect not Capacity.new().could_be_water(soak(1000, 4001))
  expect not Capacity.new().could_be_water(soak(1000, 5000))
}

test "a picking moves the full weight and nothing else" {
  var capacity = after_waterings([soak(1400, 1800)])
  capacity.shift(-120)
  expect capacity.full() == 1680 and capacity.most_held == 400 and capacity.usual_depth() == 400
}

type Weight = Int where 1000 <= it <= 2000
type Gain = Int where 11 <= it <= 800

test "the usual dry point is never below where the pot has usually been watered" (
  waterings: [(Weight, Gain, Bool); 9],
) {
  var capacity = Capacity.new(), watered_at = List<Int>(), was: Int? = none
  for (before, gain, has_drained) in waterings {
    was_capped = capacity.usual_depth() == some(capacity.most_held)
    capacity.water(Watering { before, after: before + gain, has_drained })
    watered_at.push(before)
    latest = watered_at.last_items(5).sorted()
    (some(full), some(depth)) =
      (capacity.full(), capacity.usual_depth()) else panic("it was watered")

    // A full pot isn't dry, however heavy it was when it was watered before.
    expect full - depth >= min(latest[latest.size / 2], full - 1)

    // Nor does it sink, unless it was only that high because of how little the pot has held.
    expect was_capped or full - depth >= min(was else before, before)
    was = full - depth
  }
}
