// One sender's packing problem, with the offsets left out. Each run of spare bits in a message in
// service is a bin, and so is each new frame. Only the new frames add to the traffic.
import ./bus { Period, frame_bits, sends_per_week }
import ./truck { Place, Width }

// A new value. `value` is its index in the truck's list, and `sends` is how many times a week it
// has to be sent.
pub data Item { value: Size, width: Width, period: Period, sends: Int }

pub fn Item.new(value: Size, width: Width, period: Period) -> Item {
  Item { value, width, period, sends: sends_per_week(period) }
}

// A run of spare bits in a message that's sent at this period.
pub data Gap { start: Place, width: Width, period: Period }

// A bin with no gap is a new frame. The items are kept in order of period, so a new frame is sent
// at its first item's period.
pub data Bin { gap: Gap?, items: List<Item> = [] }

pub fn Bin.capacity(self) -> Width { @gap?.width else frame_bits }

// The frames that this bin adds to the bus in a week.
pub fn Bin.traffic(self) -> Int {
  if @gap is none and @items.first() is some(fastest) { fastest.sends } else { 0 }
}

// No packing has less traffic than this. For each period, it counts the new frames that have to be
// at least that fast, going by the bits to carry, and by the values too wide to share a frame.
pub fn least_traffic(items: [Item], gaps: [Gap]) -> Int {
  by_period = gaps.sorted_by(gap => gap.period)
  var next_gap = 0, excess_bits = 0, excess_wide = 0, frames = 0, traffic = 0
  for item in items.sorted_by(item => item.period) {
    while by_period.get(next_gap) is some(gap) and gap.period <= item.period {
      excess_bits -= gap.width
      excess_wide -= Int(gap.width > frame_bits / 2)
      next_gap += 1
    }

    excess_bits += item.width
    excess_wide += Int(item.width > frame_bits / 2)
    if max(excess_bits.ceil_div(frame_bits), excess_wide) > frames {
      frames += 1
      traffic += item.sends
    }
  }

  traffic
}

// Takes the items from the fastest to the slowest, and puts each in the tightest space that it
// fits. In that order, a bin that's sent often enough for one item will do for all that follow.
pub fn first_fill(items: [Item], gaps: [Gap]) -> List<Bin> {
  var bins = gaps.sorted_by(gap => gap.period).map(gap => Bin { gap })
  var spaces = Spaces {}, next_gap = 0
  for item in items.sorted_by(item => (item.period, -item.width)) {
    while bins.get(next_gap)?.gap is some(gap) and gap.period <= item.period {
      spaces.add(next_gap, gap.width)
      next_gap += 1
    }

    (bin, spare) = spaces.remove_tightest(item.width) else (bins.size, frame_bits)
    if bin == bins.size { bins.push(Bin { gap: none }) }
    bins[bin].items.push(item)
    if spare > item.width { spaces.add(bin, spare - item.width) }
  }

  bins
}

// The bins that have room, filed by how much. Slot n has those with n + 1 spare bits, and bit n of
// `occupied` says whether there are any, so finding the tightest takes no search.
type Spaces { slots: List<List<Size>> = List.filled(frame_bits, List<Size>()), occupied: u64 = 0 }

fn Spaces.add(edit self, bin: Size, spare: Width) {
  @slots[spare - 1].push(bin)
  @occupied |= u64(1) << (spare - 1)
}

// Returns a bin with at least `width` spare bits, and how many it has.
fn Spaces.remove_tightest(edit self, width: Width) -> (Size, Width)? {
  large_enough = @occupied >> (width - 1)
  if large_enough == 0 { return none }
  slot = width - 1 + large_enough.trailing_zeros()
  bin = @slots[slot].pop() else panic("an occupied slot has a bin")
  if @slots[slot].is_empty() { @occupied ^= u64(1) << slot }
  (bin, slot + 1)
}
