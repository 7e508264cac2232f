import ./test_helpers/exhaustive { small_problem }
import ./test_helpers/samples { Pace }

test "the best packing lies between the bound and the first fill" (
  values: List<(Width, Pace)>,
  spaces: List<(Width, Pace)>,
) {
  problem = small_problem(values, spaces)
  filled = first_fill(problem.items, problem.gaps).sum(bin => bin.traffic())
  expect least_traffic(problem.items, problem.gaps) <= problem.best_cost().0 <= filled
}

test "the bound on traffic counts bits, wide values and the gaps that are fast enough" {
  week = 604_800_000_000
  expect least_traffic([Item(0, 32, week), Item(1, 32, week), Item(2, 1, week)], []) == 2
  expect least_traffic([Item(0, 33, week), Item(1, 33, week), Item(2, 33, week)], []) == 3

  gap = Gap { start: Place { frame: 0, offset: 0 }, width: 8, period: week }
  expect least_traffic([Item(0, 8, week)], [gap]) == 0
  expect least_traffic([Item(0, 8, week / 2)], [gap]) == 2
}
