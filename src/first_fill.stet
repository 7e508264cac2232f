// The packing that the search starts from.
import ./bins { Bin, Gap, Item, is_fastest_first, is_packing, times_packed, times_used }
import ./bus { frame_bits }
import ./spaces { Spaces }

// Takes the items from the fastest to the slowest, and puts each in the tightest space that it
// fits. In that order, a bin that's sent often enough for one item will do for all that follow.
pub fn first_fill(items: [Item], gaps: [Gap]) -> List<Bin> {
  claim is_packing(result, items, gaps)

  var bins = gaps.sorted_by(gap => gap.period).map(gap => Bin { gap })
  var spaces = Spaces(), next_gap = 0
  by_period = items.sorted_by(item => (item.period, -item.width))
  prove is_fastest_first(by_period)
  for at, item in by_period {
    invariant every bin in bins { bin.is_valid() }
    invariant every other: Item { times_packed(bins, other) == by_period[..at].count_of(other) }
    invariant every gap: Gap { times_used(bins, gap) == gaps.count_of(gap) }
    invariant at == by_period.size or every bin in bins {
      every earlier in bin.items { earlier.period <= by_period[at].period }
    }

    invariant at == by_period.size or spaces.are_open(bins, by_period[at].period)
    invariant spaces.leaves_gaps_from(next_gap, bins)

    while bins.get(next_gap)?.gap is some(gap) and gap.period <= item.period {
      invariant spaces.are_open(bins, item.period)
      invariant spaces.leaves_gaps_from(next_gap, bins)

      spaces.add(next_gap, gap.width)
      next_gap += 1
    }

    (bin, spare) = spaces.remove_tightest(item.width) else (bins.size, frame_bits)
    if bin == bins.size { bins.push(Bin { gap: none }) }
    bins[bin].items.push(item)
    if spare > item.width { spaces.add(bin, spare - item.width) }
  }

  bins
}
