// Picks the place, heading and dial of one speaker that serve its listeners least badly, while the
// other speakers stay as they are. This is the inner step of the search in joint.stet.
import ./sound { Step, energy_at, level_of, tenths_per_step, top_step }

// One of a group's choices, and its dial.
pub data Pick { choice: Size, step: Step }

// The energy of all that a listener doesn't want to hear, and the most that she could put up with.
pub data NoiseBudget { noise: Int, tolerated: Int }

// How one listener hears the speaker: the level of each of its choices at the top of the dial, her
// budget while it's silent, and how much she counts for.
pub data Exposure { levels: [Int], rest: NoiseBudget, weight: F64 }

// All who hear the speaker: its own dancers, who need this margin, and everyone else. A pick's cost
// is its `lack` plus its `harm`.
pub data Audience { margin: Int, dancers: List<Exposure>, others: List<Exposure> }

// How far the noise is over what's tolerated, as a share of that.
pub fn NoiseBudget.excess(self) -> F64 {
  if @noise <= @tolerated { 0.0 } else { F64(@noise - @tolerated) / F64(@tolerated + 1) }
}

// How badly a pick serves its own dancers.
fn Audience.lack(self, pick: Pick) -> F64 {
  var total = 0.0
  for exposure in @dancers {
    tolerated = energy_at(exposure.levels[pick.choice] - @margin, pick.step)
    total += exposure.weight * NoiseBudget { ..exposure.rest, tolerated }.excess()
  }

  total
}

// How badly everyone else is served with a pick. It's infinite once it's over `most`.
fn Audience.harm(self, pick: Pick, most: F64) -> F64 {
  var total = 0.0
  for exposure in @others {
    noise = exposure.rest.noise + energy_at(exposure.levels[pick.choice], pick.step)
    total += exposure.weight * NoiseBudget { ..exposure.rest, noise }.excess()
    if total > most { return F64.infinity() }
  }

  total
}

pub fn Audience.best_pick(self, current: Pick, choice_count: Size) -> Pick {
  needed = @dancers.map(exposure => level_of(exposure.rest.noise) + @margin)
  var best = current
  var least = @lack(best) + @harm(best, F64.infinity())
  harm_if_silent = @harm(Pick { ..best, step: 0 }, F64.infinity())
  for choice in 0..choice_count {
    highest = highest_useful_step(@dancers, needed, choice)
    if not @can_beat(least, Pick { choice, step: highest }, harm_if_silent) { continue }

    for step in reverse 1..highest + 1 {
      pick = Pick { choice, step }
      own_cost = @lack(pick)
      if own_cost >= least { break }

      cost = own_cost + @harm(pick, least - own_cost)
      if cost < least { (best, least) = (pick, cost) }
    }
  }

  best
}

// The lowest step that gives each dancer the level that she needs, or else the top one.
fn highest_useful_step(dancers: [Exposure], needed: [Int], choice: Size) -> Step {
  var spare = (top_step - 1) * tenths_per_step
  for at, exposure in dancers { spare = min(spare, exposure.levels[choice] - needed[at]) }
  top_step - max(spare, 0) / tenths_per_step
}

// Whether this pick, or a lower step of the same choice, costs less than `least`. Few do, and
// working out the harm of each step is most of the search's time. But turning up never adds to the
// lack or takes from the harm, so one step's harm rules out all the next ones whose lack is too
// much with it.
fn Audience.can_beat(self, least: F64, loudest: Pick, harm_if_silent: F64) -> Bool {
  least_lack = @lack(loudest)
  var least_harm = harm_if_silent, low = 1
  while least_lack + least_harm < least {
    // This finds the lowest step that isn't ruled out.
    var high = loudest.step, own_cost = least_lack
    while low < high {
      middle = (low + high) / 2
      cost = @lack(Pick { ..loudest, step: middle })
      if cost + least_harm < least { (high, own_cost) = (middle, cost) } else { low = middle + 1 }
    }

    least_harm = @harm(Pick { ..loudest, step: high }, least - least_lack)
    if own_cost + least_harm < least { return true }
    low = high + 1
  }

  false
}
