// Looks for places and headings that work together. It may miss some, and it only proposes:
// arrange.stet checks what it finds.
//
// Each speaker in turn takes the place, heading and dial at which the listeners are least badly
// served. When none can do better, the listeners who are still badly served count for more, which
// gets the search out of that dead end. To be quick, it heeds only each area's corners at first,
// and adds other dancers and windows when an arrangement that seemed to work lets them down.
import random
import ./grid { Point }
import ./plaza { Plaza, Speaker }
import ./sound { Step, energy, energy_at, level_of, tenths_per_decibel, tenths_per_step, top_step }
import ./survey { dancing_points }

// Effort is counted, and never timed, so that a drawing gets the same answer on any machine. A
// weight may grow in every round of an attempt, and has to stay within a float's range.
const rounds_per_attempt = 400
const weight_growth = 3.0

// What a dancer of a group needs, or a window, in tenths of a decibel.
type Need = song(group: Size, margin: Int) | quiet(limit: Int)

data Listener { point: Point, need: Need }

data Heeded {
  need: Need,
  // For each group, the level here of each of its choices, at the top of the dial.
  levels: List<List<Int>>,
  weight: F64 = 1.0,
}

// One of a group's choices, and its dial.
data Pick { choice: Size, step: Step }

// The energy of all that a listener doesn't want to hear, and the most that she could put up with.
data Balance { noise: Int, tolerated: Int }

// What one speaker means to a listener: the levels of its choices, and her balance without it.
data Stake { levels: [Int], rest: Balance, weight: F64 }

// What it means to its own dancers, who need this margin, and to everyone else. A pick's cost is
// its `lack` plus its `harm`.
data Stakes { margin: Int, dancers: List<Stake>, others: List<Stake> }

type Search {
  plaza: Plaza,
  choices: List<List<Speaker>>,
  picks: List<Pick> = [],
  heeded: List<Heeded> = [],
}

// Returns the position of one of each group's choices.
pub fn arrangement(plaza: Plaza, take choices: List<List<Speaker>>, attempts: Size) -> List<Size>? {
  if choices.any(speakers => speakers.is_empty()) { return none }

  var search = Search { plaza, choices }, rng = random.new(0)
  for index, group in plaza.groups {
    (first, last) = group.area.corners()
    for east in [first.east, last.east] {
      for south in [first.south, last.south] {
        search.heed(dancer(plaza, index, Point { east, south }))
      }
    }
  }

  for _ in 0..attempts {
    if search.attempt(edit rng) { return search.picks.map(pick => pick.choice) }
  }

  none
}

fn dancer(plaza: Plaza, group: Size, point: Point) -> Listener {
  Listener { point, need: :song(group, plaza.groups[group].margin * tenths_per_decibel) }
}

// How far the noise is over what's tolerated, as a share of that.
fn Balance.excess(self) -> F64 {
  if @noise <= @tolerated { 0.0 } else { F64(@noise - @tolerated) / F64(@tolerated + 1) }
}

fn Search.heed(edit self, listener: Listener) {
  levels = @choices.map(speakers => speakers.map(speaker => speaker.level_at(listener.point)))
  @heeded.push(Heeded { need: listener.need, levels })
}

// Starts from speakers that are placed at random, and returns whether it got everyone served.
fn Search.attempt(edit self, edit rng: random.Rng) -> Bool {
  @picks = @choices.map(speakers => Pick { choice: rng.below(speakers.size), step: 1 })
  for edit one in @heeded { one.weight = 1.0 }

  var order = List.filled_by(@picks.size, group => Size(group))
  for _ in 0..rounds_per_attempt {
    before = copy @picks
    rng.shuffle(edit order)
    for group in order { @picks[group] = @best_pick(group) }
    if @picks != before or @favor_the_badly_served() { continue }

    overlooked = @worst_served()
    if overlooked.is_empty() { return true }
    for listener in overlooked { @heed(listener) }
  }

  false
}

// Returns whether there are any among those who are heeded.
fn Search.favor_the_badly_served(edit self) -> Bool {
  excesses = @heeded.map(one => @balance_of(one).excess())
  for at, excess in excesses {
    if excess > 0.0 { @heeded[at].weight *= weight_growth }
  }

  excesses.any(excess => excess > 0.0)
}

// The worst served of each group's dancers and of the windows, if they're badly served.
fn Search.worst_served(self) -> List<Listener> {
  var crowds = List<List<Listener>>()
  for index, group in @plaza.groups {
    crowds.push(dancing_points(group.area).map(point => dancer(@plaza, index, point)))
  }

  crowds.push(@plaza.windows.map(window => Listener {
    point: window.square.center(),
    need: :quiet(window.limit * tenths_per_decibel),
  }))

  var worst = List<Listener>()
  for crowd in crowds {
    listener = crowd.max_by(one => @excess_for(one)) else continue
    if @excess_for(listener) > 0.0 { worst.push(listener) }
  }

  worst
}

fn Search.speaker(self, group: Size) -> Speaker { @choices[group][@picks[group].choice] }

fn Search.excess_for(self, listener: Listener) -> F64 {
  @balance(listener.need, none, group => @speaker(group).level_at(listener.point)).excess()
}

fn Search.balance_of(self, one: Heeded, silent: Size? = none) -> Balance {
  @balance(one.need, silent, group => one.levels[group][@picks[group].choice])
}

fn Search.balance(self, need: Need, silent: Size?, full_level: fn(Size) -> Int) -> Balance {
  var balance = match need {
    :song(_, _) => Balance { noise: energy(@plaza.street_noise * tenths_per_decibel), tolerated: 0 }
    :quiet(limit) => Balance { noise: 0, tolerated: energy(limit) }
  }

  for group, pick in @picks {
    if silent == group { continue }

    if need is :song(own, margin) and own == group {
      balance.tolerated = energy_at(full_level(group) - margin, pick.step)
    } else {
      balance.noise += energy_at(full_level(group), pick.step)
    }
  }

  balance
}

fn Search.stakes(self, group: Size) -> Stakes {
  var dancers = List<Stake>(), others = List<Stake>()
  for one in @heeded {
    stake = Stake { levels: one.levels[group], rest: @balance_of(one, group), weight: one.weight }
    is_own = one.need is :song(own, _) and own == group
    if is_own { dancers.push(stake) } else { others.push(stake) }
  }

  // With the weightiest first, `harm` can give up sooner.
  others.sort_by(stake => -stake.weight)
  Stakes { margin: @plaza.groups[group].margin * tenths_per_decibel, dancers, others }
}

// What's best for this group's speaker while the others stay as they are.
fn Search.best_pick(self, group: Size) -> Pick {
  stakes = @stakes(group)
  needed = stakes.dancers.map(stake => level_of(stake.rest.noise) + stakes.margin)
  var best = @picks[group]
  var least = stakes.lack(best) + stakes.harm(best, F64.infinity())
  harm_if_silent = stakes.harm(Pick { ..best, step: 0 }, F64.infinity())
  for choice in 0..@choices[group].size {
    highest = highest_useful_step(stakes.dancers, needed, choice)
    if not stakes.can_beat(least, Pick { choice, step: highest }, harm_if_silent) { continue }

    for step in reverse 1..highest + 1 {
      pick = Pick { choice, step }
      own_cost = stakes.lack(pick)
      if own_cost >= least { break }

      cost = own_cost + stakes.harm(pick, least - own_cost)
      if cost < least { (best, least) = (pick, cost) }
    }
  }

  best
}

// Whether this pick, or a lower step of the same choice, costs less than `least`. Few do, and
// working out the harm of each step is most of the search's time. But turning up never adds to the
// lack or takes from the harm, so one step's harm rules out all the next ones whose lack is too
// much with it.
fn Stakes.can_beat(self, least: F64, loudest: Pick, harm_if_silent: F64) -> Bool {
  least_lack = @lack(loudest)
  var least_harm = harm_if_silent, low = 1
  while least_lack + least_harm < least {
    // This finds the lowest step that isn't ruled out.
    var high = loudest.step, own_cost = least_lack
    while low < high {
      middle = (low + high) / 2
      cost = @lack(Pick { ..loudest, step: middle })
      if cost + least_harm < least { (high, own_cost) = (middle, cost) } else { low = middle + 1 }
    }

    least_harm = @harm(Pick { ..loudest, step: high }, least - least_lack)
    if own_cost + least_harm < least { return true }
    low = high + 1
  }

  false
}

// The lowest step that gives each dancer the level that she needs, or else the top one.
fn highest_useful_step(dancers: [Stake], needed: [Int], choice: Size) -> Step {
  var spare = (top_step - 1) * tenths_per_step
  for at, stake in dancers { spare = min(spare, stake.levels[choice] - needed[at]) }
  top_step - max(spare, 0) / tenths_per_step
}

// How badly a pick serves its own dancers.
fn Stakes.lack(self, pick: Pick) -> F64 {
  var total = 0.0
  for stake in @dancers {
    tolerated = energy_at(stake.levels[pick.choice] - @margin, pick.step)
    total += stake.weight * Balance { ..stake.rest, tolerated }.excess()
  }

  total
}

// How badly everyone else is served with a pick. It's infinite once it's over `most`.
fn Stakes.harm(self, pick: Pick, most: F64) -> F64 {
  var total = 0.0
  for stake in @others {
    noise = stake.rest.noise + energy_at(stake.levels[pick.choice], pick.step)
    total += stake.weight * Balance { ..stake.rest, noise }.excess()
    if total > most { return F64.infinity() }
  }

  total
}
