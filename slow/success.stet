// Measures how often the search succeeds where several speakers have to change, for README.md.
// Build it with `stet build slow/success.stet -o tmp/success`. It runs for a few minutes.
import parallel
import random
import /src/arrange { Answer }
import /src/example { at }
import /src/grid { Area, Extent, Heading }
import /src/plaza { Group, Plaza, Speaker, Window }
import /src/spacing
import /src/survey { Survey }

type Outcome = needs_no_search | found | missed | none_known

// Areas of 6 to 10 m a side, in rows of `across` plots of `pitch` squares, with windows on the
// edges.
fn tight_plaza(edit rng: random.Rng, groups: Int, across: Int, pitch: Int, windows: Int) -> Plaza {
  (columns, rows) = (across * pitch + 6, groups.ceil_div(across) * pitch + 6)
  var plaza = Plaza { extent: Extent { columns, rows }, street_noise: 45 + rng.below(10) }
  for plot in 0..groups {
    column = plot % across * pitch + 4 + rng.below(4)
    row = plot / across * pitch + 4 + rng.below(4)
    plaza.groups.push(Group {
      area: Area.between(at(column, row), at(column + 2 + rng.below(3), row + 2 + rng.below(3))),
      speaker: Speaker { square: at(column - 1, row + 1), heading: Heading.all[rng.below(8)] },
      margin: 4 + rng.below(5),
    })
  }

  while plaza.windows.size < windows {
    square = if rng.below(2) == 0 {
      at(rng.below(columns), rng.below(2) * (rows - 1))
    } else {
      at(rng.below(2) * (columns - 1), rng.below(rows))
    }

    if plaza.item_at(square) is none {
      plaza.windows.push(Window { square, limit: 55 + rng.below(14) })
    }
  }

  plaza
}

fn works(plaza: Plaza, take groups: List<Group>) -> Bool {
  draft = Plaza { ..plaza, groups }
  spacing.intrusions(draft).is_empty() and survey.working_dials(draft) is not none
}

// Every way to give a group a speaker beside its area that would work if it danced alone.
fn ways_alone(plaza: Plaza, group: Group) -> List<Group> {
  (first, last) = (group.area.north_west, group.area.south_east)
  around = Area.between(at(first.column - 1, first.row - 1), at(last.column + 1, last.row + 1))
  around.squares()
    .filter(square => not group.area.has(square))
    .flat_map(square => Heading.all.map(heading => Group {
      ..group,
      speaker: Speaker { square, heading },
    }))
    .filter(way => works(plaza, [way]))
}

// Tries every arrangement of three groups, except those in which two of them already fail.
fn any_of_three_works(plaza: Plaza) -> Bool {
  ways = plaza.groups.map(group => ways_alone(plaza, group))
  ways[0].any(first => {
    thirds = ways[2].filter(third => works(plaza, [first, third]))
    not thirds.is_empty()
      and ways[1].any(
        second => works(plaza, [first, second])
          and thirds.any(third => works(plaza, [first, second, third]))
      )
  })
}

fn outcome(plaza: Plaza, can_work: fn(Plaza) -> Bool) -> Outcome {
  if arrange.obstacle(Survey.of(plaza)) is not none { return :needs_no_search }

  suggested = Answer.of(plaza).suggested
    else return if can_work(plaza) { :missed } else { :none_known }
  changes = suggested.groups.count(group => not plaza.groups.has(group))
  if changes == 1 { :needs_no_search } else { :found }
}

fn report(title: Str, outcomes: [Outcome]) {
  counts = Outcome.all.map(kind => "{kind.name} {outcomes.count(one => one == kind)}")
  Console.print("{title}: {counts.join(", ")}")
}

fn main() {
  report("three groups, against trying everything", parallel.filled_by(1000, index => {
    var rng = random.stream(3, index)
    pitch = 9 + rng.below(3)
    outcome(tight_plaza(edit rng, 3, 2, pitch, 4), plaza => any_of_three_works(plaza))
  }))

  report("six groups, against ten times the attempts", parallel.filled_by(300, index => {
    var rng = random.stream(6, index)
    pitch = 10 + rng.below(5)
    outcome(
      tight_plaza(edit rng, 6, 3, pitch, 12),
      plaza => Answer.of(plaza, 200).suggested is not none,
    )
  }))
}
