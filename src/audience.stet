// Picks the place, heading and dial of one speaker that serve its listeners least badly, while the
// other speakers stay as they are. This is the inner step of the search in joint.stet.
import ./sound { Step, energy_at, level_of, tenths_per_step, top_step }

// One of a group's choices, and its dial.
pub data Pick { choice: Size, step: Step }

// The energy of all that a listener doesn't want to hear, and the most that she could put up with.
pub data NoiseBudget { noise: Int, tolerated: Int }

// How one listener hears the speaker: the level of each of its choices at the top of the dial, her
// budget while it's silent, and how much she counts for.
pub data Exposure { levels: [Int], rest: NoiseBudget, weight: F64 }

// All who hear the speaker: its own dancers, who need this margin, and everyone else. A pick's cost
// is its `lack` plus its `harm`.
pub data Audience { margin: Int, dancers: List<Exposure>, others: List<Exposure> }

// A pick whose lack has been worked out.
data Candidate { pick: Pick, lack: F64 }

// How far the noise is over what's tolerated, as a share of that.
pub fn NoiseBudget.excess(self) -> F64 {
  if @noise <= @tolerated { 0.0 } else { F64(@noise - @tolerated) / F64(@tolerated + 1) }
}

// How badly a pick serves its own dancers.
fn Audience.lack(self, pick: Pick) -> F64 {
  var total = 0.0
  for exposure in @dancers {
    tolerated = energy_at(exposure.levels[pick.choice] - @margin, pick.step)
    total += exposure.weight * NoiseBudget { ..exposure.rest, tolerated }.excess()
  }

  total
}

// How badly everyone else is served with a pick. It's infinite once it's over `most`.
fn Audience.harm(self, pick: Pick, most: F64) -> F64 {
  var total = 0.0
  for exposure in @others {
    noise = exposure.rest.noise + energy_at(exposure.levels[pick.choice], pick.step)
    total += exposure.weight * NoiseBudget { ..exposure.rest, noise }.excess()
    if total > most { return F64.infinity() }
  }

  total
}

// The cheapest pick. A tie goes to the current one, then to the earlier choice, and then to the
// higher step.
pub fn Audience.best_pick(self, current: Pick, choice_count: Size) -> Pick {
  needed = @dancers.map(exposure => level_of(exposure.rest.noise) + @margin)
  harm_if_silent = @harm(Pick { ..current, step: 0 }, F64.infinity())
  var best = current, best_cost = @lack(current) + @harm(current, F64.infinity())
  for choice in 0..choice_count {
    // Working out the harm of every step would be most of the search's time, and few choices have
    // a step that wins. So the others are passed over.
    loudest = Pick { choice, step: highest_useful_step(@dancers, needed, choice) }
    if not @can_beat(best_cost, loudest, harm_if_silent) { continue }

    // That only found that some step is better. Finding the best takes trying each.
    for step in reverse 1..loudest.step + 1 {
      pick = Pick { choice, step }
      lack = @lack(pick)
      if lack >= best_cost { break }  // A lower step would lack at least as much.

      cost = lack + @harm(pick, best_cost - lack)
      if cost < best_cost { (best, best_cost) = (pick, cost) }
    }
  }

  best
}

// The lowest step that gives each dancer the level that she needs, or else the top one.
fn highest_useful_step(dancers: [Exposure], needed: [Int], choice: Size) -> Step {
  var spare = (top_step - 1) * tenths_per_step
  for at, exposure in dancers { spare = min(spare, exposure.levels[choice] - needed[at]) }
  top_step - max(spare, 0) / tenths_per_step
}

// Whether this pick, or a lower step of the same choice, costs less than `target`.
//
// Turning up never adds to the lack or takes from the harm. So no step lacks less than the loudest,
// and none does less harm than a lower one. This works upward, and the harm of each step that it
// tries rules out all the next ones that lack too much to make up for it.
fn Audience.can_beat(self, target: F64, loudest: Pick, harm_if_silent: F64) -> Bool {
  top = @candidate(loudest)
  var next_step = 1, harm_so_far = harm_if_silent
  while top.lack + harm_so_far < target {
    tried = @lowest_with_a_chance(next_step, top, harm_so_far, target)
    harm_so_far = @harm(tried.pick, target - top.lack)
    if tried.lack + harm_so_far < target { return true }
    next_step = tried.pick.step + 1
  }

  false
}

// A binary search for the lowest step, from `first_step` up to the top one, that would cost less
// than `target` if it did only this much harm. The top one has to be such a step.
fn Audience.lowest_with_a_chance(
  self,
  first_step: Int,
  top: Candidate,
  harm: F64,
  target: F64,
) -> Candidate {
  var low = first_step, high = top
  while low < high.pick.step {
    middle = @candidate(Pick { ..top.pick, step: (low + high.pick.step) / 2 })
    if middle.lack + harm < target { high = middle } else { low = middle.pick.step + 1 }
  }

  high
}

fn Audience.candidate(self, pick: Pick) -> Candidate { Candidate { pick, lack: @lack(pick) } }
