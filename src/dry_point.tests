import ./feed { Batch }
import ./testing/panel { Panel, panel_of, three_pots }
import ./testing/weights { fall, now, soaked_to, thrice, tomato, tomato_at }

test "a chosen dry point moves the countdown, until it's cleared" {
  var panel = three_pots()
  expect panel.press("d1,197 g").contains("600 g below full")
  expect panel.press("\r").contains("Tomato 1,375 g ███░░░░░░░ 29% 10h")
  expect panel.app.unsaved == [:depth("Tomato", 600, TypedWeight { grams: 1197, at: now })]
  expect panel.press("d\r").contains("4% 3h 1m")
}

test "picking a tomato leaves the countdown to a chosen dry point alone" {
  var panel = three_pots()
  _ = panel.press("d1197\r")
  lines = "{now + 5m},Tomato,1225,12\n{now + 10m},Tomato,1224,12\n"
  panel.app.take_in(Batch { is_fresh: false, lines: copy lines.bytes }, now)
  expect panel.press("").contains("Tomato 1,224 g ███░░░░░░░ 29% 10h")
}

test "a dry point that's chosen while run-off stands in the saucer stays when that's emptied" {
  var panel = panel_of(fall(4200, 3700) + fall(4900, 4865))
  expect panel.press("d3700\r").contains("Dry 3,700 g (chosen)")
  panel.follow(fall(4464, 4460))
  expect panel.press("").contains("Full 4,488 g · Dry 3,700 g (chosen)")
}

// The larger of these are too heavy to pass for water until they're emptied.
type RunOff = Int where 100 <= it <= 1500
type Readings = Int where 13 <= it <= 60
type Fruit = Int where 50 <= it <= 300

test "a chosen dry point is the weight that was typed, less only what's picked since" (
  was_soaked_before: Bool,
  run_off: RunOff,
  wait: Readings,
  is_emptied_first: Bool,
  fruit: Fruit,
  is_restarted: Bool,
) {
  soaked = 4500 + run_off
  var weights = fall(4200, 3700)
  if was_soaked_before { weights += soaked_to(4500) + fall(4499, 3700) }
  weights += fall(soaked, soaked - wait)
  emptied = fall(4499 - wait, 4495 - wait)
  var panel = panel_of(if is_emptied_first { weights + emptied } else { weights })
  _ = panel.press("d3650\r")

  picked = fall(4494 - wait - fruit, 4490 - wait - fruit)
  panel.follow(if is_emptied_first { picked } else { emptied + picked })
  panel.app.must_reread = is_restarted
  expect panel.press("").contains("Dry {(3650 - fruit).with_commas()} g (chosen)")
}

test "a dry point that's typed just after a picking isn't moved by it" {
  picking = each([4100] + fall(3498, 3493), [3499])
  var panel = panel_of(tomato_at(3900) + picking)
  expect panel.press("d3300\r").contains("Dry 3,300 g (chosen)")
  expect panel.press("r1d\r").lines()[3] == "│ Water now │"

  panel.follow(fall(picking[picking.size - 1] - 1, 3310))
  panel.app.must_reread = each(false, true)
  expect panel.press("").lines()[3] == "│ Water now │"
  expect panel.press("w").contains("Dry 3,300 g (chosen)")
}

test "a dry point that's typed just before a picking moves with it" {
  var panel = panel_of(tomato_at(3900))
  _ = panel.press("d3700\r")
  panel.follow([4100] + fall(3498, 3310))
  expect panel.press("").contains("Dry 3,300 g (chosen)")
}

test "a dry point that's typed just after a stake isn't moved by it" {
  var panel = panel_of(tomato_at(3900) + fall(4399, 4397))
  _ = panel.press("xn")
  expect panel.press("d4200\r").contains("Dry 4,200 g (chosen)")
  expect panel.press("").contains(" 16h ")

  panel.follow(fall(4396, 4360))
  panel.app.must_reread = each(false, true)
  expect panel.press("").contains("Dry 4,200 g (chosen)") and panel.press("").contains(" 13h ")
}

test "a small picking moves a dry point that was typed since a stake, though they settle together" {
  var panel = panel_of(tomato_at(3900) + fall(4249, 4246))
  _ = panel.press("xn")
  _ = panel.press("d3650\r")
  panel.follow(fall(4245, 4242) + fall(4191, 4170))
  expect panel.press("").contains("300 g put on") and panel.press("").contains("Dry 3,600 g")
}

test "a dry point is typed for the full weight as it stands, before that has settled" {
  (change, dry) = each((fall(4899, 4897), 4700), ([4100] + fall(3498, 3497), 3300))
  var panel = panel_of(tomato_at(3900) + change)
  expect panel.press("d{dry}").contains("791 g below full")
  expect panel.press("\r").contains("Dry {dry.with_commas()} g (chosen)")
}

test "what came and went doesn't move a dry point, but a pruning that the scale hadn't shown does" {
  passing: List<Int> = each([3000], [4100], [0], fall(7399, 7396), List.filled(4, 2500))
  pruned = each(0, 200)
  var panel = panel_of(tomato_at(3900) + passing)
  _ = panel.press("d3600\r")
  panel.follow([3899 - passing.size] + fall(3898 - passing.size - pruned, 3660))
  expect panel.press("").contains("Dry {(3600 - pruned).with_commas()} g (chosen)")
}

test "a dry point stays where it was typed if the pot's only watering turns out to be a cane" {
  var panel = panel_of(fall(4200, 3700) + fall(4199, 4170))
  _ = panel.press("d4100\r")
  _ = panel.press("xn")
  panel.follow(soaked_to(5000) + fall(4999, 4900))
  expect panel.press("").contains("Full 4,991 g · Dry 4,100 g (chosen)")
}

type Stake = Int where 350 <= it <= 800
type Growth = Int where 0 <= it <= 100
type Pause = Int where 0 <= it <= 16
type Deed = pick(Fruit, leans_on_it: Bool) | stake(Stake) | soak(Growth) | heft

fn Panel.weight(self) -> Int { @app.greenhouse.pots["Pot"].last.grams }

fn Panel.dry_for(edit self, readings: Int) { @follow(fall(@weight() - 1, @weight() - readings)) }

// Returns the grams by which that should move a dry point, of a pot that's soaked to `full`.
fn Panel.carry_out(edit self, deed: Deed, full: Int) -> Int {
  grams = @weight()
  match deed {
    :pick(fruit, leans_on_it) => {
      @follow(if leans_on_it { [grams + 200, grams - 2 - fruit] } else { [grams - 1 - fruit] })
      -fruit
    }
    :stake(stake) => {
      @follow([grams - 1 + stake])
      _ = @press("xn")
      stake
    }
    :soak(growth) => {
      @follow(soaked_to(full + growth))
      growth
    }
    :heft => {
      @follow([grams - 900, grams - 2])
      0
    }
  }
}

test "a dry point is moved by what the scale shows after it's typed, and by nothing before" (
  earlier: Deed,
  before_typing: Pause,
  after_typing: Pause,
  later: Deed?,
  is_restarted: Bool,
) {
  var panel = panel_of(fall(4200, 3700) + soaked_to(4500) + fall(4499, 3900)), dry = 3300
  full = 4500 + panel.carry_out(earlier, 4500)
  panel.dry_for(before_typing)
  _ = panel.press("d3300\r")
  expect panel.press("").contains("Dry 3,300 g (chosen)")
  panel.dry_for(after_typing)
  if later is some(deed) {
    // Where two deeds settle together, water hides the other, and a single low reading is a heft.
    is_hidden = match (earlier, deed) {
      (:soak(_), _) | (:stake(_), :soak(_)) => true
      (:pick(_, _), :soak(growth)) => growth > 0
      else => false
    }

    if is_hidden { panel.dry_for(30) }
    if before_typing + after_typing == 0 { panel.dry_for(1) }
    dry += panel.carry_out(deed, full)
  }

  panel.dry_for(20)
  panel.app.must_reread = is_restarted
  expect panel.press("").contains("Dry {dry.with_commas()} g (chosen)")
}

test "a dry point keeps its distance below full if it's older than the readings, or has no time" {
  var panel = panel_of(fall(4200, 3700) + soaked_to(4500) + fall(4499, 4400))
  typed: TypedWeight? = each(none, TypedWeight { grams: 3000, at: now - 1000h })
  panel.app.choices.apply(:depth("Pot", 600, typed))
  expect panel.press("").contains("Full 4,491 g · Dry 3,891 g (chosen)")
}

test "a dry point stays where it was typed when an earlier rise is corrected" {
  var panel = panel_of(fall(4200, 3700) + soaked_to(4500) + fall(4499, 3700) + fall(5700, 5680))
  expect panel.press("d3700\r").contains("Dry 3,700 g (chosen)")
  expect panel.press("xy").contains("Full 5,688 g · Dry 3,700 g (chosen)")
}

test "top-ups that look as if they drained don't lower a chosen dry point" {
  var panel = panel_of(fall(4200, 3700) + soaked_to(4500) + fall(4499, 3700))
  _ = panel.press("d3650\r")
  (afterward, full) = each((List<Int>(), "4,089"), (soaked_to(4500) + fall(4499, 4400), "4,491"))
  panel.follow(thrice([4200] + fall(4100, 3700)) + afterward)
  expect panel.press("").contains("Full {full} g · Dry 3,650 g (chosen)")
}

type Fill = Int where 3900 <= it <= 4700

test "however a pot is watered, its dry point never sinks below the weight that was typed" (
  waterings: [(Fill, Bool); 5],
) {
  var panel = panel_of(fall(4200, 3700) + soaked_to(4500) + fall(4499, 3700))
  _ = panel.press("d3650\r")
  panel.follow(waterings.flat_map(((fill, drains)) => {
    (if drains { soaked_to(fill) } else { [fill] }) + fall(fill - 1, 3700)
  }))

  pot = panel.app.greenhouse.pots["Pot"]
  (some(full), some(depth)) =
    (pot.capacity.full(), chosen_depth(panel.app.choices, "Pot", pot)) else panic("it was chosen")

  // It goes up by as much as the plant may have grown, and by any rise too heavy to pass for water.
  put_on = pot.events.sum(event => if event.happening is :added(grams) { grams } else { 0 })
  grown = max(waterings.map(watering => watering.0 - 4500).max() else 0, 0)
  expect 3650 <= full - depth <= 3650 + grown + put_on
}

test "a dry point that's typed after a light watering stays at the first soaking" {
  var panel = panel_of(fall(4200, 3700) + fall(4100, 4000))
  _ = panel.press("d3700\r")
  panel.follow(fall(3999, 3700) + soaked_to(4500) + fall(4499, 4050))
  panel.app.must_reread = each(false, true)
  expect panel.press("").contains("Dry 3,700 g (chosen)")
  expect panel.press("r24h\r").contains("No need to water")

  panel.follow(fall(4049, 3700) + soaked_to(4560) + fall(4559, 4200))
  expect panel.press("w").contains("Dry 3,760 g (chosen)")
}

// Each of these waterings settles at `grams`, and the pot then dries down to 3,700 g.
fn sip_to(grams: Int) -> List<Int> { fall(grams + 12, 3700) }

fn drain_to(grams: Int, run_off: RunOff?) -> List<Int> {
  extra = run_off else return soaked_to(grams + 9) + fall(grams + 8, 3700)
  fall(grams + extra + 12, grams + extra - 20) + fall(grams - 21, 3700)
}

type Sip = Int where 3800 <= it <= 4300
type Soak = Int where 4400 <= it <= 4700
type Stage = Int where 0 <= it <= 3

test "whenever a dry point is typed, it rises with each later record but the first that drains" (
  sip: Sip,
  first: Soak,
  run_off: RunOff?,
  second: Soak,
  typed_before: Stage,
  is_restarted: Bool,
) {
  // The first soaking is split, so that the dry point can be typed while it's settling.
  soaking = drain_to(first, run_off)
  stages: [(List<Int>, Int); 4] = [
    (sip_to(sip), max(sip - 4000, 0)),
    (copy soaking[..3], 0),
    (copy soaking[3..], 0),
    (drain_to(second, none), max(second - first, 0)),
  ]

  var panel = panel_of(fall(4200, 3700) + sip_to(4000)), dry = 3650
  for stage, (weights, growth) in stages {
    if stage == typed_before { _ = panel.press("d3650\r") }
    panel.follow(weights)
    if stage >= typed_before { dry += growth }
  }

  panel.app.must_reread = is_restarted
  expect panel.press("").contains("Dry {dry.with_commas()} g (chosen)")
}

test "a dry point that's typed before a cat comes, or while it sleeps, stays when it has gone" {
  (was_soaked, is_typed_first) = each((true, true), (true, false), (false, false))
  var panel = panel_of(if was_soaked { tomato() } else { fall(4200, 3700) })
  if is_typed_first { _ = panel.press("d3650\r") }
  panel.follow([7300] + fall(7198, 7164))
  if not is_typed_first { _ = panel.press("d3650\r") }
  panel.follow(fall(3663, 3660) + soaked_to(4500) + fall(4499, 4400))
  panel.app.must_reread = each(false, true)
  expect panel.press("").contains("Full 4,491 g · Dry 3,650 g (chosen)")
}
