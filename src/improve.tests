import ./bins { Gap }
import ./bound { least_traffic }
import ./first_fill { first_fill }
import ./test_helpers/exhaustive { Problem, small_problem }
import ./test_helpers/samples { Pace }
import ./test_helpers/week { week_micros }
import ./truck { Place, Width }

fn improved(items: [Item], gaps: [Gap]) -> List<Bin> {
  improve(first_fill(items, gaps), least_traffic(items, gaps))
}

// The widths in each bin that has any.
fn widths(bins: [Bin]) -> List<List<Int>> {
  bins
    .map(bin => bin.items.map(item => Int(item.width)).sorted())
    .filter(row => not row.is_empty())
    .sorted()
}

fn items_of(values: [(Width, Int)]) -> List<Item> {
  List.filled_by(values.size, i => Item(i, values[i].0, values[i].1 * 1000))
}

test "swaps empty a frame that the first fill needed" {
  items = items_of([(28, 10), (28, 10), (20, 10), (20, 10), (16, 10), (16, 10)])
  expect first_fill(items, []).size == 3
  expect widths(improved(items, [])) == [[16, 20, 28], [16, 20, 28]]
}

test "fast values are split up only if that saves more than it costs" {
  expect widths(improved(items_of([(30, 20), (30, 20), (34, 25), (34, 25)]), []))
    == [[30, 34], [30, 34]]
  expect widths(improved(items_of([(30, 20), (30, 20), (34, 100), (34, 100)]), []))
    == [[30, 30], [34], [34]]
}

test "two narrow values take a gap from a wider one" {
  gaps = [Gap { start: Place { frame: 0, offset: 0 }, width: 24, period: 10_000 }]
  bins = improved(items_of([(44, 10), (20, 10), (12, 10), (12, 10)]), gaps)
  expect widths(bins) == [[12, 12], [20, 44]]
  expect total_traffic(bins) == 60_480_000
}

test "the search can trade the values of a frame that has 64 flags" {
  var values = List.filled(64, (Width(1), 20))
  values.grow_by(2, (Width(32), 25))
  values.grow_by(2, (Width(33), 25))
  bins = improved(items_of(values), [])
  expect bins.sum(bin => bin.items.size) == 68
  expect total_traffic(bins) == 30_240_000 + 3 * 24_192_000
}

test "every step of the search leaves a valid packing, and its figures right" (
  values: List<(Width, Pace)>,
  spaces: List<(Width, Pace)>,
  seed: u8,
) {
  problem = small_problem(values, spaces)
  var search = Search(first_fill(problem.items, problem.gaps), seed)
  for _ in 0..200 {
    search.step(1.0)
    bins = search.slots.map(slot => slot.bin)
    expect bins.flat_map(bin => bin.items).sorted_by(item => item.value) == problem.items
    expect search.cost() == cost_of(bins)
    for slot in search.slots {
      items = slot.bin.items
      expect 0 <= slot.spare == slot.bin.capacity() - items.sum(item => Int(item.width))
      expect slot.strain == strain(slot.bin)
      expect items.map(item => item.period).is_sorted()
      if slot.bin.gap is some(gap) { expect items.all(item => gap.period <= item.period) }
    }
  }
}

fn cost_of(bins: [Bin]) -> (Int, Int) {
  added = bins.filter(bin => bin.gap is none and not bin.items.is_empty())
  (added.sum(bin => week_micros / bin.items[0].period), added.size)
}

fn draw_problem(edit rng: random.Rng) -> Problem {
  small_problem(
    List.filled_by(7, _ => (Width(rng.between(10, 40)), Pace.all[rng.below(4)])),
    List.filled_by(rng.below(3), _ => (Width(rng.between(8, 48)), Pace.all[rng.below(4)])),
  )
}

// A heuristic can't promise this, so the problems are fixed. They show if an edit weakens it.
test "finds the best packing of 300 small problems" {
  var rng = random.new(2027), first_fill_misses = 0
  for _ in 0..300 {
    problem = draw_problem(edit rng)
    best = problem.best_cost()
    expect cost_of(improved(problem.items, problem.gaps)) == best
    first_fill_misses += Int(cost_of(first_fill(problem.items, problem.gaps)).0 > best.0)
  }

  expect first_fill_misses == 19  // These are the problems that need the search.
}

// An engine may have scores of messages in service. These gaps are too narrow or too slow for the
// problem's items, so its best traffic stands. A slow flag fits in any of them, at no cost.
test "finds the best packing of 300 small problems among 100 gaps that don't help" {
  var rng = random.new(2028), misses = 0
  for _ in 0..300 {
    var problem = draw_problem(edit rng)
    best = problem.best_cost()
    if rng.below(2) == 0 { problem.items.push(Item(7, 1, 1_000_000)) }
    for frame in 2..102 {
      (width, pace) = if rng.below(2) == 0 {
        (rng.between(1, 9), Pace.all[rng.below(4)])
      } else {
        (rng.between(1, 48), Pace.slowest)
      }

      problem.gaps.push(Gap {
        start: Place { frame, offset: 0 },
        width,
        period: pace.millis * 1000,
      })
    }

    misses += Int(cost_of(improved(problem.items, problem.gaps)) != best)
  }

  expect misses == 0
}

// One frame at 100ms has the same load as two at 200ms, so these can tie for the best load.
test "finds the fewest frames at the least load, in 300 small problems with ties" {
  var rng = random.new(2029), misses = 0
  for _ in 0..300 {
    periods = [100, 100, 200, 200, 50, 200].first_items(rng.between(4, 6))
    items = items_of(periods.map(period => (Width(rng.between(16, 48)), period)))
    misses += Int(cost_of(improved(items, [])) != Problem { items, gaps: [] }.best_cost())
  }

  expect misses == 0
}
