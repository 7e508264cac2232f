// One sender's packing problem, with the offsets left out. Each run of spare bits in a message in
// service is a bin, and so is each new frame. Only the new frames add to the traffic.
import ./bus { Period, frame_bits, sends_per_week }
import ./spaces { Spaces }
import ./truck { Place, Width }

// A new value. `value` is its index in the truck's list, and `sends` is how many times a week it
// has to be sent.
pub data Item { value: Size, width: Width, period: Period, sends: Size }

pub fn Item.new(value: Size, width: Width, period: Period) -> Item {
  Item { value, width, period, sends: sends_per_week(period) }
}

// A run of spare bits in a message that's sent at this period.
pub data Gap { start: Place, width: Width, period: Period }

// The gap is wide enough and sent often enough for one of these items.
pub spec fn is_usable(gap: Gap, items: [Item]) -> Bool {
  any item in items { item.width <= gap.width and gap.period <= item.period }
}

pub fn usable_gaps(gaps: [Gap], items: [Item]) -> List<Gap> {
  claim result == gaps.filter(gap => is_usable(gap, items))

  // The longest period among the items of each width, or 0 if there are none.
  var slowest = [0; frame_bits + 1]
  for at, item in items {
    invariant every done in items[..at] { done.period <= slowest[done.width] }
    invariant every width, period in slowest {
      period == 0 or any done in items[..at] { done.width == width and done.period == period }
    }

    slowest[item.width] = max(slowest[item.width], item.period)
  }

  gaps.filter(gap => slowest[..gap.width + 1].any(period => gap.period <= period))
}

// A bin with no gap is a new frame. The items are kept in order of period, so a new frame is sent
// at its first item's period.
pub data Bin { gap: Gap?, items: List<Item> = [] }

pub fn Bin.capacity(self) -> Width { @gap?.width else frame_bits }

pub fn Bin.used_bits(self) -> Int { @items.sum(item => Int(item.width)) }

pub fn Bin.spare_bits(self) -> Int { @capacity() - @used_bits() }

// A new frame with no items isn't sent.
pub fn Bin.is_empty_frame(self) -> Bool { @gap is none and @items.is_empty() }

pub fn Bin.is_empty_gap(self) -> Bool { @gap is not none and @items.is_empty() }

pub fn Bin.adds_frame(self) -> Bool { @gap is none and not @items.is_empty() }

// This is none for an empty frame.
pub fn Bin.period(self) -> Period? { @gap?.period else @items.first()?.period }

// The items fit, and the bin is sent often enough for all of them.
pub spec fn Bin.is_valid(self) -> Bool {
  total_width(@items) <= @capacity()
    and is_fastest_first(@items)
    and every item in @items { is_often_enough(@gap, item.period) }
}

pub spec fn total_width(items: [Item]) -> Int { items.sum(item => Int(item.width)) }

pub spec fn is_fastest_first(items: [Item]) -> Bool {
  every i in 0..items.size {
    every j in 0..i { items[j].period <= items[i].period }
  }
}

pub spec fn is_often_enough(gap: Gap?, period: Int) -> Bool {
  if gap is some(space) { space.period <= period }
}

// Each item is in one valid bin, each gap is one bin, and the bins have nothing else.
pub spec fn is_packing(bins: [Bin], items: [Item], gaps: [Gap]) -> Bool {
  (every bin in bins { bin.is_valid() })
    and (every item: Item { times_packed(bins, item) == items.count_of(item) })
    and every gap: Gap { times_used(bins, gap) == gaps.count_of(gap) }
}

// The bins are valid, and no item or gap has been lost, copied or made up.
pub spec fn is_repacking(bins: [Bin], start: [Bin]) -> Bool {
  (every bin in bins { bin.is_valid() })
    and (every item: Item { times_packed(bins, item) == times_packed(start, item) })
    and every gap: Gap { times_used(bins, gap) == times_used(start, gap) }
}

pub spec fn times_packed(bins: [Bin], item: Item) -> Int {
  bins.sum(bin => bin.items.count_of(item))
}

pub spec fn times_used(bins: [Bin], gap: Gap) -> Int { bins.count(bin => bin.gap == gap) }

// No new frame's items would all fit in the room that's left in another bin.
pub spec fn has_no_needless_frame(bins: [Bin]) -> Bool {
  every i, bin in bins {
    every j, other in bins {
      if i != j and bin.adds_frame() { not other.could_take(bin.items) }
    }
  }
}

// A new frame with no items isn't sent, so it could take none.
spec fn Bin.could_take(self, items: [Item]) -> Bool {
  (@gap?.period else @items.first()?.period) is some(period)
    and total_width(@items) + total_width(items) <= @capacity()
    and every item in items { period <= item.period }
}

// The frames that this bin adds to the bus in a week.
pub fn Bin.traffic(self) -> Size {
  if @gap is none and @items.first() is some(fastest) { fastest.sends } else { 0 }
}

// Takes the items from the fastest to the slowest, and puts each in the tightest space that it
// fits. In that order, a bin that's sent often enough for one item will do for all that follow.
pub fn first_fill(items: [Item], gaps: [Gap]) -> List<Bin> {
  claim is_packing(result, items, gaps)

  var bins = gaps.sorted_by(gap => gap.period).map(gap => Bin { gap })
  var spaces = Spaces(), next_gap = 0
  by_period = items.sorted_by(item => (item.period, -item.width))
  prove is_fastest_first(by_period)
  for at, item in by_period {
    invariant every bin in bins { bin.is_valid() }
    invariant every other: Item { times_packed(bins, other) == by_period[..at].count_of(other) }
    invariant every gap: Gap { times_used(bins, gap) == gaps.count_of(gap) }
    invariant at == by_period.size or every bin in bins {
      every earlier in bin.items { earlier.period <= by_period[at].period }
    }

    invariant at == by_period.size or spaces.are_open(bins, by_period[at].period)
    invariant spaces.leaves_gaps_from(next_gap, bins)

    while bins.get(next_gap)?.gap is some(gap) and gap.period <= item.period {
      invariant spaces.are_open(bins, item.period)
      invariant spaces.leaves_gaps_from(next_gap, bins)

      spaces.add(next_gap, gap.width)
      next_gap += 1
    }

    (bin, spare) = spaces.remove_tightest(item.width) else (bins.size, frame_bits)
    if bin == bins.size { bins.push(Bin { gap: none }) }
    bins[bin].items.push(item)
    if spare > item.width { spaces.add(bin, spare - item.width) }
  }

  bins
}

// Moves all of a new frame's items to another bin, wherever they fit there together. One pass from
// the fastest bin to the slowest is enough: a frame that's kept only gets fuller, as do the bins
// that had no room for it. Empty frames are dropped, and the rest are left in that order.
pub fn drop_needless_frames(bins: [Bin]) -> List<Bin> {
  proved require every bin in bins { bin.is_valid() }
  claim is_repacking(result, bins) and has_no_needless_frame(result)
  claim are_in_order(result)

  var kept = List<Bin>(), spaces = Spaces()
  in_order = fastest_first(bins.filter(bin => not bin.is_empty_frame()))
  for at, bin in in_order {
    invariant is_repacking(kept, in_order[..at])
    invariant spaces.has_all_room(kept)
    invariant at == in_order.size or every earlier in kept { comes_before(earlier, in_order[at]) }
    invariant every earlier in kept { not earlier.is_empty_frame() }
    invariant are_in_order(kept)

    // A frame is only kept if no earlier bin has room for it, and no later one is any faster.
    invariant has_no_needless_frame(kept)

    used = bin.used_bits()
    if bin.gap is none and spaces.remove_tightest(used) is some((host, spare)) {
      kept[host].add_all(bin.items)
      if spare > used { spaces.add(host, spare - used) }
    } else {
      if bin.spare_bits() > 0 { spaces.add(kept.size, bin.spare_bits()) }
      kept.push(bin)
    }
  }

  kept
}

fn fastest_first(take bins: List<Bin>) -> List<Bin> {
  proved require every bin in bins { not bin.is_empty_frame() }
  claim is_permutation(result, old bins) and are_in_order(result)

  bins.sort_with((first, second) => {
    first.period() is some(a)
      and second.period() is some(b)
      and (a, first.gap is none) < (b, second.gap is none)
  })

  bins
}

pub spec fn are_in_order(bins: [Bin]) -> Bool {
  every i in 0..bins.size {
    every j in 0..i { comes_before(bins[j], bins[i]) }
  }
}

// The faster bin comes first, and a gap before any new frame that it's sent often enough for.
spec fn comes_before(first: Bin, second: Bin) -> Bool {
  first.period() is some(a)
    and second.period() is some(b)
    and (a < b or (a == b and (first.gap is not none or second.gap is none)))
}

fn Bin.add_all(edit self, items: [Item]) {
  proved require @is_valid() and @could_take(items)
  claim @is_valid() and @gap == old @gap and @period() == (old self).period()
  claim total_width(@items) == total_width(old @items) + total_width(items)
  claim every item: Item {
    @items.count_of(item) == (old @items).count_of(item) + items.count_of(item)
  }

  claim @items.size >= old @items.size

  @items.extend(items)
  @items.sort_by(item => item.period)
}
