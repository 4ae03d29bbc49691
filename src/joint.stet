// Looks for places and headings that work together. It may miss some, and it only proposes:
// arrange.stet checks what it finds.
//
// Each speaker in turn takes the place, heading and dial at which the listeners are least badly
// served. When none can do better, the listeners who are still badly served count for more, which
// gets the search out of that dead end. To be quick, it heeds only each area's corners at first,
// and adds other dancers and windows when an arrangement that seemed to work lets them down.
import random
import ./audience { Audience, Exposure, NoiseBudget, Pick }
import ./grid { Point }
import ./plaza { Plaza, Speaker }
import ./sound { energy, energy_at, tenths_per_decibel }
import ./survey { dancing_points }

// Effort is counted, and never timed, so that a drawing gets the same answer on any machine. A
// weight may grow in every round of an attempt, and has to stay within a float's range.
pub const rounds_per_attempt = 400
pub const weight_growth = 3.0

// What a dancer of a group needs, or a window, in tenths of a decibel.
type Need = song(group: Size, margin: Int) | quiet(limit: Int)

data Listener { point: Point, need: Need }

// A listener whom the search is trying to serve, and how much she counts for.
data HeededListener {
  need: Need,
  // For each group, the level here of each of its choices, at the top of the dial.
  levels: List<List<Int>>,
  weight: F64 = 1.0,
}

type Search {
  plaza: Plaza,
  choices: List<List<Speaker>>,
  picks: List<Pick> = [],
  heeded: List<HeededListener> = [],
}

// Returns the position of one of each group's choices.
pub fn arrangement(plaza: Plaza, take choices: List<List<Speaker>>, attempts: Size) -> List<Size>? {
  if choices.any(speakers => speakers.is_empty()) { return none }

  var search = Search { plaza, choices }, rng = random.new(0)
  for index, group in plaza.groups {
    (first, last) = group.area.corners()
    for east in [first.east, last.east] {
      for south in [first.south, last.south] {
        search.heed(dancer(plaza, index, Point { east, south }))
      }
    }
  }

  for _ in 0..attempts {
    if search.attempt(edit rng) { return search.picks.map(pick => pick.choice) }
  }

  none
}

fn dancer(plaza: Plaza, group: Size, point: Point) -> Listener {
  Listener { point, need: :song(group, plaza.groups[group].margin * tenths_per_decibel) }
}

fn Search.heed(edit self, listener: Listener) {
  levels = @choices.map(speakers => speakers.map(speaker => speaker.level_at(listener.point)))
  @heeded.push(HeededListener { need: listener.need, levels })
}

// Starts from speakers that are placed at random, and returns whether it got everyone served.
fn Search.attempt(edit self, edit rng: random.Rng) -> Bool {
  @picks = @choices.map(speakers => Pick { choice: rng.below(speakers.size), step: 1 })
  for edit one in @heeded { one.weight = 1.0 }

  var order = List.filled_by(@picks.size, group => Size(group))
  for _ in 0..rounds_per_attempt {
    before = copy @picks
    rng.shuffle(edit order)
    for group in order { @picks[group] = @best_pick(group) }
    if @picks != before or @favor_the_badly_served() { continue }

    overlooked = @worst_served()
    if overlooked.is_empty() { return true }
    for listener in overlooked { @heed(listener) }
  }

  false
}

// Returns whether there are any among those who are heeded.
fn Search.favor_the_badly_served(edit self) -> Bool {
  excesses = @heeded.map(one => @budget_of(one).excess())
  for at, excess in excesses {
    if excess > 0.0 { @heeded[at].weight *= weight_growth }
  }

  excesses.any(excess => excess > 0.0)
}

// The worst served of each group's dancers and of the windows, if they're badly served.
fn Search.worst_served(self) -> List<Listener> {
  var crowds = List<List<Listener>>()
  for index, group in @plaza.groups {
    crowds.push(dancing_points(group.area).map(point => dancer(@plaza, index, point)))
  }

  crowds.push(@plaza.windows.map(window => Listener {
    point: window.square.center(),
    need: :quiet(window.limit * tenths_per_decibel),
  }))

  var worst = List<Listener>()
  for crowd in crowds {
    listener = crowd.max_by(one => @excess_for(one)) else continue
    if @excess_for(listener) > 0.0 { worst.push(listener) }
  }

  worst
}

fn Search.speaker(self, group: Size) -> Speaker { @choices[group][@picks[group].choice] }

fn Search.excess_for(self, listener: Listener) -> F64 {
  @budget(listener.need, none, group => @speaker(group).level_at(listener.point)).excess()
}

fn Search.budget_of(self, one: HeededListener, silent: Size? = none) -> NoiseBudget {
  @budget(one.need, silent, group => one.levels[group][@picks[group].choice])
}

fn Search.budget(self, need: Need, silent: Size?, full_level: fn(Size) -> Int) -> NoiseBudget {
  var budget = match need {
    :song(_, _) => NoiseBudget {
      noise: energy(@plaza.street_noise * tenths_per_decibel),
      tolerated: 0,
    }
    :quiet(limit) => NoiseBudget { noise: 0, tolerated: energy(limit) }
  }

  for group, pick in @picks {
    if silent == group { continue }

    if need is :song(own, margin) and own == group {
      budget.tolerated = energy_at(full_level(group) - margin, pick.step)
    } else {
      budget.noise += energy_at(full_level(group), pick.step)
    }
  }

  budget
}

fn Search.audience_of(self, group: Size) -> Audience {
  var dancers = List<Exposure>(), others = List<Exposure>()
  for one in @heeded {
    exposure = Exposure {
      levels: one.levels[group],
      rest: @budget_of(one, group),
      weight: one.weight,
    }

    is_own = one.need is :song(own, _) and own == group
    if is_own { dancers.push(exposure) } else { others.push(exposure) }
  }

  // With the weightiest first, `harm` can give up sooner.
  others.sort_by(exposure => -exposure.weight)
  Audience { margin: @plaza.groups[group].margin * tenths_per_decibel, dancers, others }
}

fn Search.best_pick(self, group: Size) -> Pick {
  @audience_of(group).best_pick(@picks[group], @choices[group].size)
}
