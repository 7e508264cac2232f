// Lemmas for the proof that the search keeps a packing valid.
part of improve

// `merged` has dealt with `own[..at]` and all the arrivals but those `waiting`, and none of the
// items that are left is faster than any that it has.
spec fn is_part_merged(
  merged: [Item],
  own: [Item],
  at: Int,
  leaving: u64,
  others: [Item],
  arriving: u64,
  waiting: u64,
) -> Bool {
  0 <= at <= own.size
    and stays_below(waiting, others.size)
    and is_fastest_first(merged)
    and (every item in merged {
      every i in at..own.size { item.period <= own[i].period }
    })
    and (every item in merged {
      every i, other in others {
        if has_bit(waiting, i) { item.period <= other.period }
      }
    })
    and total_width(merged)
        + total_width(picked(others, waiting))
        + total_width(picked(own[..at], leaving))
      == total_width(own[..at]) + total_width(picked(others, arriving))
    and every item: Item {
      merged.count_of(item)
          + picked(others, waiting).count_of(item)
          + picked(own[..at], leaving).count_of(item)
        == own[..at].count_of(item) + picked(others, arriving).count_of(item)
    }
}

proof fn picks_nothing(items: [Item], mask: u64) {
  require mask == 0
  claim picked(items, mask).size == 0
}

proof fn picks_one_more(items: [Item], fewer: u64, more: u64, at: Int) {
  require 0 <= at < items.size, not has_bit(fewer, at)
  require every i in 0..items.size { has_bit(more, i) == (has_bit(fewer, i) or i == at) }
  claim total_width(picked(items, more)) == total_width(picked(items, fewer)) + items[at].width
  claim every item in picked(items, more) { item == items[at] or picked(items, fewer).has(item) }
  claim every item: Item {
    picked(items, more).count_of(item)
      == picked(items, fewer).count_of(item) + Int(item == items[at])
  }

  rest = items[..items.size - 1]
  if at < rest.size {
    picks_one_more(rest, fewer, more, at)
  } else {
    picks_the_same(rest, fewer, more)
  }
}

proof fn picks_the_same(items: [Item], a: u64, b: u64) {
  require every i in 0..items.size { has_bit(a, i) == has_bit(b, i) }
  claim picked(items, a) == picked(items, b)
}

proof fn picks_lowest(items: [Item], mask: u64) {
  require mask != 0

  spec at = mask.trailing_zeros()
  spec rest = mask & (mask -% 1)
  claim has_bit(mask, at) and every i in 0..64 { has_bit(rest, i) == (has_bit(mask, i) and i > at) }
  claim every i in 0..at { not has_bit(mask, i) }
  claim if at < items.size {
    total_width(picked(items, mask)) == total_width(picked(items, rest)) + items[at].width
      and every item: Item {
        picked(items, mask).count_of(item)
          == picked(items, rest).count_of(item) + Int(item == items[at])
      }
  }

  if at < items.size { picks_one_more(items, rest, mask, at) }
}

proof fn counts_one_more(mask: u64, at: Int) {
  require 0 <= at < 64, not has_bit(mask, at)
  claim (mask | (u64(1) <<% at)).count_ones() == mask.count_ones() + 1
}

proof fn finds_a_set_bit(mask: u64, from: Int) {
  require mask != 0, 0 <= from < 64
  claim has_bit(mask, (from + mask.rotate_right(from).trailing_zeros()) % 64) by bits
}

proof fn empty_frames_change_nothing(bins: [Bin], start: [Bin]) {
  require start.is_prefix_of(bins)
  require every i in start.size..bins.size { bins[i].is_empty_frame() }
  claim every item: Item { times_packed(bins, item) == times_packed(start, item) }
  claim every gap: Gap { times_used(bins, gap) == times_used(start, gap) }

  if bins.size > start.size { empty_frames_change_nothing(bins[..bins.size - 1], start) }
}
