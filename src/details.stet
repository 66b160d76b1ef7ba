// What the panel has learned about one pot, and what has lately happened to it.
import zone { Zone }
import extra/term_ui as ui
import extra/tui { Color, Style }
import ./advice { Trip }
import ./app { Row }
import ./chart { color_of }
import ./dry_point { DryPoint }
import ./drying { Band, Drying, band_count, band_degrees }
import ./pot { Happening, Pot }
import ./styles { muted }
import ./words

const events_width = 36

pub fn show(pot: Pot, row: Row, chosen: DryPoint?, trip: Trip, local: Zone) {
  ui.panel(row.name, height: :fill, padding: (1, 0), () => {
    ui.label(weights(pot, chosen))
    ui.text(rates(pot.drying))
    ui.row(height: :fill, gap: 2, () => {
      ui.canvas((edit frame) => chart.draw(edit frame, pot, row.gauge, trip))
      ui.column(width: :fixed(events_width), () => diary(pot, trip.now, local))
    })
  })
}

fn weights(pot: Pot, chosen: DryPoint?) -> Text {
  (some(full), some(usual_depth)) = (pot.capacity.full(), pot.capacity.usual_depth())
    else return "Water it until it drains, to show the panel its full weight."
  [
    "Full {if pot.capacity.has_overflowed { "" } else { "≥ " }}{words.grams(full)}",
    match chosen {
      some(dry) => "Dry {words.grams(dry.grams)} (chosen)"
      none => "Dry {words.grams(full - usual_depth)} (usual)"
    },
    "Holds {words.milliliters(pot.capacity.most_held)}",
    "Used {words.milliliters(max(pot.used, 0))}",
  ].join(" · ")
}

fn rates(drying: Drying) -> Text {
  if not drying.is_learned() {
    return "It takes a day of readings to learn how fast it dries."
  }

  var parts = List<Text>()
  for band in 0..band_count {
    if drying.learned_rate(band) is some(rate) {
      parts.push("{per_hour(rate)} at {band_name(band)}")
    }
  }

  if parts.is_empty() {
    return "Dries {per_hour(drying.average_rate())} g/h, with no thermometer"
  }

  "Dries g/h: {parts.join(" · ")}"
}

fn band_name(band: Band) -> Text {
  low = (band + 1) * band_degrees
  if band == 0 { return "<{low + band_degrees}°" }
  if band == band_count - 1 { "{low}°+" } else { "{low}-{low + band_degrees - 1}°" }
}

fn per_hour(milligrams: Int) -> Text {
  (F64(milligrams) / 1000.0).to_fixed(if milligrams < 10_000 { 1 } else { 0 })
}

// The latest is at the top.
fn diary(pot: Pot, now: Moment, local: Zone) {
  if pot.lifted_at is some(since) {
    entry(since, "off its scale", :cyan, now, local)
  } else if pot.phase is :draining(pour) and not pour.is_unseen {
    entry(pour.began_at, "heavier, still settling", :blue, now, local)
  }

  for event in pot.events.sorted_by(each => each.at).reversed() {
    entry(event.at, describe(event.happening), color_of(event.happening), now, local)
  }
}

fn entry(at: Moment, text: Str, color: Color, now: Moment, local: Zone) {
  ui.row(gap: 1, () => {
    ui.label(
      local.format(if now - at < 6 * 24h { "%a %H:%M" } else { "%e %b" }, at),
      style: muted,
      width: :fixed(9),
    )
    ui.label(text, style: Style { color })
  })
}

fn describe(happening: Happening) -> Text {
  match happening {
    :watered(kept, 0) => "kept {words.milliliters(kept)}"
    :watered(kept, drained) => "kept {words.milliliters(kept)}, {drained.with_commas()} drained"
    :added(grams) => "{words.grams(grams)} put on"
    :removed(grams) => "{words.grams(grams)} taken off"
    :lifted(duration) => "lifted for {words.countdown(max(duration, 1m))}"
  }
}
