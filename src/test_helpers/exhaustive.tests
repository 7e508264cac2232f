// Small packing problems, and their best cost, which is found by trying every packing.
import ../bins { Gap, Item }
import ../truck { Place, Width }
import ./samples { Pace }
import ./week { week_micros }

pub data Problem { items: List<Item>, gaps: List<Gap> }

// Keeps few enough items and gaps for `best_cost`.
pub fn small_problem(values: [(Width, Pace)], spaces: [(Width, Pace)]) -> Problem {
  var problem = Problem { items: [], gaps: [] }
  for index, (width, pace) in values.first_items(7) {
    problem.items.push(Item(index, width, pace.millis * 1000))
  }

  for frame, (width, pace) in spaces.first_items(2) {
    problem.gaps.push(Gap { start: Place { frame, offset: 0 }, width, period: pace.millis * 1000 })
  }

  problem
}

type Space { spare: Int, period: Int, is_new: Bool }

// The least traffic, and the fewest new frames that a packing with that traffic has.
pub fn Problem.best_cost(self) -> (Int, Int) {
  best_from(@items, @gaps.map(gap => Space { spare: gap.width, period: gap.period, is_new: false }))
}

fn best_from(items: [Item], spaces: [Space]) -> (Int, Int) {
  item = items.first() else {
    added = spaces.filter(space => space.is_new)
    return (added.sum(space => week_micros / space.period), added.size)
  }

  var choices = copy spaces
  choices.push(Space { spare: 64, period: item.period, is_new: true })
  var best = (Int.max_value(), 0)
  for index, space in choices {
    if space.spare < item.width or (space.period > item.period and not space.is_new) { continue }
    var after = copy choices[..max(spaces.size, index + 1)]
    after[index].spare -= item.width
    after[index].period = min(space.period, item.period)
    cost = best_from(items[1..], after)
    if cost < best { best = cost }
  }

  best
}
