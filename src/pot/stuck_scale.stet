// A scale that shows one weight for too long is stuck. Its pot is then judged as if the scale had
// been silent since it first showed that weight.
part of pot

// A run of readings of exactly the same weight, and what had been learned as of the first of them.
data Plateau {
  first: Reading,
  used: Int,
  drying: Drying,
  noise: Noise,
  temperatures: [Celsius?; 24],
  // What those rates expected the pot to lose since. It's in milligrams an hour times seconds, so
  // that a quick scale's small losses aren't rounded away.
  expected: i128 = 0,
}

fn Pot.follow_unless_stuck(edit self, reading: Reading) {
  proved require reading.at > @heard_at

  claim @heard_at == reading.at and @measured == old @measured

  // All through a run of equal readings, it keeps what it knew at the first.
  claim keeps_plateau(old self, self, reading)

  // It's stuck as soon as the rule is met, and only then. Until that, it follows every reading.
  claim if not (old @is_stuck and (old self).is_repeated_by(reading)) {
    believed = Pot { ..old self, plateau: @plateau, is_stuck: false }.having_followed(reading)
    @is_stuck == believed.meets_rule_for_stuck()
      and if @is_stuck {
        identical(@capacity, believed.capacity) and @lifted_at is none
      } else {
        identical(self, believed)
      }
  }

  // The stuck hours then count for nothing, so the forecast is the one from before them.
  claim if @is_stuck and not old @is_stuck {
    @plateau is some(plateau) and plateau.is_as_known_by(self) and @phase == :drying(plateau.first)
  }

  claim if old @is_stuck and (old self).is_repeated_by(reading) {
    identical(self, Pot { ..old self, heard_at: reading.at })
  }

  if @lifted_at is not none or reading.grams != @last.grams {
    @plateau = none
    @is_stuck = false
    @follow(reading)
  } else if @is_stuck {
    @heard_at = reading.at
  } else {
    if @plateau is none { @plateau = @new_plateau() }
    if edit @plateau is some(plateau) { plateau.extend(@last, reading) }
    @follow(reading)
    if @plateau is some(plateau) and @seems_stuck(plateau) { @go_back_to(plateau) }
  }
}

fn Pot.new_plateau(self) -> Plateau {
  Plateau { first: @last, used: @used, drying: @drying, noise: @noise, temperatures: @temperatures }
}

fn Plateau.extend(edit self, from: Reading, to: Reading) {
  @expected += i128(rate_between(@drying, from, to)) * i128((to.at - from.at).seconds())
}

fn Pot.seems_stuck(self, plateau: Plateau) -> Bool {
  @heard_at - plateau.first.at > longest_gap
    and @phase is :drying(_)
    and @drying.is_learned()
    and @capacity.full() is not none
    and plateau.expected > i128(3 * @noise.margin()) * 3_600_000
}

// Leaves the pot as if its scale had been silent since the plateau's first reading.
fn Pot.go_back_to(edit self, plateau: Plateau) {
  proved require identical(@plateau, some(plateau)) and @lifted_at is none

  @is_stuck = true
  @last = plateau.first
  @recent = plateau.first
  @phase = :drying(plateau.first)
  @used = plateau.used
  @drying = plateau.drying
  @noise = plateau.noise
  @temperatures = plateau.temperatures
  @history.forget_after(plateau.first.at)
}
