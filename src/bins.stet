// One sender's packing problem, with the offsets left out. Each run of spare bits in a message in
// service is a bin, and so is each new frame. Only the new frames add to the traffic.
import ./bus { Period, frame_bits, sends_per_week }
import ./truck { Place, Width }

// A new value. `value` is its index in the truck's list, and `sends` is how many times a week it
// has to be sent.
pub data Item { value: Size, width: Width, period: Period, sends: Size }

pub fn Item.new(value: Size, width: Width, period: Period) -> Item {
  Item { value, width, period, sends: sends_per_week(period) }
}

// A run of spare bits in a message that's sent at this period.
pub data Gap { start: Place, width: Width, period: Period }

// A bin with no gap is a new frame. The items are kept in order of period, so a new frame is sent
// at its first item's period.
pub data Bin { gap: Gap?, items: List<Item> = [] }

pub fn Bin.capacity(self) -> Width { @gap?.width else frame_bits }

pub fn Bin.used_bits(self) -> Int { @items.sum(item => Int(item.width)) }

pub fn Bin.spare_bits(self) -> Int { @capacity() - @used_bits() }

// A new frame with no items isn't sent.
pub fn Bin.is_empty_frame(self) -> Bool { @gap is none and @items.is_empty() }

pub fn Bin.is_empty_gap(self) -> Bool { @gap is not none and @items.is_empty() }

pub fn Bin.adds_frame(self) -> Bool { @gap is none and not @items.is_empty() }

// This is none for an empty frame.
pub fn Bin.period(self) -> Period? { @gap?.period else @items.first()?.period }

// The frames that this bin adds to the bus in a week.
pub fn Bin.traffic(self) -> Size {
  if @gap is none and @items.first() is some(fastest) { fastest.sends } else { 0 }
}

// The items fit, and the bin is sent often enough for all of them.
pub spec fn Bin.is_valid(self) -> Bool {
  total_width(@items) <= @capacity()
    and is_fastest_first(@items)
    and every item in @items { is_often_enough(@gap, item.period) }
}

// A new frame with no items isn't sent, so it could take none.
pub spec fn Bin.could_take(self, items: [Item]) -> Bool {
  (@gap?.period else @items.first()?.period) is some(period)
    and total_width(@items) + total_width(items) <= @capacity()
    and every item in items { period <= item.period }
}

pub fn Bin.add_all(edit self, items: [Item]) {
  proved require @is_valid() and @could_take(items)
  claim @is_valid() and @gap == old @gap and @period() == (old self).period()
  claim total_width(@items) == total_width(old @items) + total_width(items)
  claim every item: Item {
    @items.count_of(item) == (old @items).count_of(item) + items.count_of(item)
  }

  claim @items.size >= old @items.size

  @items.extend(items)
  @items.sort_by(item => item.period)
}

pub spec fn total_width(items: [Item]) -> Int { items.sum(item => Int(item.width)) }

pub spec fn is_fastest_first(items: [Item]) -> Bool {
  every i in 0..items.size {
    every j in 0..i { items[j].period <= items[i].period }
  }
}

pub spec fn is_often_enough(gap: Gap?, period: Int) -> Bool {
  if gap is some(space) { space.period <= period }
}

// Each item is in one valid bin, each gap is one bin, and the bins have nothing else.
pub spec fn is_packing(bins: [Bin], items: [Item], gaps: [Gap]) -> Bool {
  (every bin in bins { bin.is_valid() })
    and (every item: Item { times_packed(bins, item) == items.count_of(item) })
    and every gap: Gap { times_used(bins, gap) == gaps.count_of(gap) }
}

// The bins are valid, and no item or gap has been lost, copied or made up.
pub spec fn is_repacking(bins: [Bin], start: [Bin]) -> Bool {
  (every bin in bins { bin.is_valid() })
    and (every item: Item { times_packed(bins, item) == times_packed(start, item) })
    and every gap: Gap { times_used(bins, gap) == times_used(start, gap) }
}

pub spec fn times_packed(bins: [Bin], item: Item) -> Int {
  bins.sum(bin => bin.items.count_of(item))
}

pub spec fn times_used(bins: [Bin], gap: Gap) -> Int { bins.count(bin => bin.gap == gap) }
