import ./first_fill { first_fill }
import ./test_helpers/exhaustive { small_problem }
import ./test_helpers/samples { Pace }
import ./test_helpers/week { week_micros }
import ./truck { Place, Width }

fn weekly_items(widths: [Width]) -> List<Item> {
  List.filled_by(widths.size, i => Item(i, widths[i], week_micros))
}

test "the best packing lies between the bound and the first fill" (
  values: List<(Width, Pace)>,
  spaces: List<(Width, Pace)>,
) {
  problem = small_problem(values, spaces)
  filled = first_fill(problem.items, problem.gaps).sum(bin => bin.traffic())
  expect least_traffic(problem.items, problem.gaps) <= problem.best_cost().0 <= filled
}

test "the bound on traffic counts bits, wide values and the gaps that are fast enough" {
  expect least_traffic(weekly_items([32, 32, 1]), []) == 2
  expect least_traffic(weekly_items([33, 33, 33]), []) == 3

  gap = Gap { start: Place { frame: 0, offset: 0 }, width: 8, period: week_micros }
  expect least_traffic([Item(0, 8, week_micros)], [gap]) == 0
  expect least_traffic([Item(0, 8, week_micros / 2)], [gap]) == 2
}
