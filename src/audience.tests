import random
import ./joint { rounds_per_attempt, weight_growth }
import ./sound { energy }

// The weights may be so far apart that one listener's share of a cost is lost in another's.
fn random_exposure(edit rng: random.Rng, levels: [Int], weight_spread: Int) -> Exposure {
  Exposure {
    levels,
    rest: NoiseBudget { noise: energy(300 + rng.below(500)), tolerated: energy(rng.below(900)) },
    weight: weight_growth.powi(rng.below(weight_spread)),
  }
}

test "a choice is passed over just when trying all its steps would find none that's better" (
  seed: u64,
) {
  var rng = random.new(seed), dancers = List<Exposure>(), others = List<Exposure>()
  weight_spread = each(1, 5, rounds_per_attempt)
  levels = List.filled_by(5 + rng.below(12), _ => 200 + rng.below(900))
  for at in 0..levels.size {
    exposure = random_exposure(edit rng, levels[at..at + 1], weight_spread)
    if at < 4 { dancers.push(exposure) } else { others.push(exposure) }
  }

  audience = Audience { margin: 10 + rng.below(191), dancers, others }
  picks = List.filled_by(top_step + 1, step => Pick { choice: 0, step })
  costs = picks.map(pick => audience.lack(pick) + audience.harm(pick, F64.infinity()))
  harm_if_silent = audience.harm(picks[0], F64.infinity())

  // Each step's cost is to be beaten in turn, and so is the next float above it.
  for target in costs.flat_map(cost => [cost, F64.from_bits(cost.bits() + 1)]) {
    for loudest in picks[1..] {
      expect audience.can_beat(target, loudest, harm_if_silent)
        == costs[1..=loudest.step].any(cost => cost < target)
    }
  }
}
