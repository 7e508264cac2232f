// Finds the tightest bin that has room, for the passes that fill bins one after another.
import ./bins { Bin, is_often_enough, total_width }
import ./bus { frame_bits }
import ./truck { Width }

// The bins that have room, filed by how much. Slot n has those with n + 1 spare bits, and bit n of
// `occupied` says whether there are any, so finding the tightest takes no search.
pub type Spaces {
  slots: List<List<Size>> = List.filled(frame_bits, List<Size>()),
  occupied: u64 = 0,

  // Each bin's spare bits.
  pub readonly filed: ProofOnly<SpecMap<Int, Int>> = proof_only(SpecMap<Int, Int>()),
}
  claim @slots.size == frame_bits
  claim every n, slot in @slots { has_bit(@occupied, n) == (slot.size > 0) }
  claim every n, slot in @slots {
    every i, bin in slot {
      @filed.get(bin) == n + 1 and every j in 0..i { slot[j] != bin }
    }
  }
  claim every bin: Size {
    if @filed.get(bin) is some(spare) { 1 <= spare <= frame_bits and @slots[spare - 1].has(bin) }
  }

pub fn Spaces.new() -> Spaces { Spaces {} }

// Each bin is filed under the room that it has, if it has any, and nothing else is filed.
pub spec fn Spaces.has_all_room(self, bins: [Bin]) -> Bool {
  every bin: Size {
    if bin < bins.size and total_width(bins[bin].items) < bins[bin].capacity() {
      @filed.get(bin) is some(spare)
        and total_width(bins[bin].items) + spare == bins[bin].capacity()
    } else {
      @filed.get(bin) is none
    }
  }
}

// Each bin that's filed has the room that it's filed under, and will do for this period.
pub spec fn Spaces.are_open(self, bins: [Bin], period: Int) -> Bool {
  every bin: Size {
    if @filed.get(bin) is some(spare) {
      bin < bins.size
        and total_width(bins[bin].items) + spare == bins[bin].capacity()
        and is_often_enough(bins[bin].gap, period)
    }
  }
}

pub spec fn Spaces.leaves_gaps_from(self, first: Int, bins: [Bin]) -> Bool {
  every i, bin in bins {
    if i >= first and bin.gap is not none { bin.items.size == 0 and @filed.get(i) is none }
  }
}

pub fn Spaces.add(edit self, bin: Size, spare: Width) {
  proved require @filed.get(bin) is none
  claim identical(@filed, (old @filed).with_entry(bin, spare))

  @slots[spare - 1].push(bin)
  @occupied |= u64(1) << (spare - 1)
  @filed = proof_only(@filed.with_entry(bin, spare))
}

// Returns a bin with at least `width` spare bits, and how many it has.
pub fn Spaces.remove_tightest(edit self, width: Width) -> (Size, Width)? {
  claim if result is some((bin, spare)) {
    spare >= width
      and (old @filed).get(bin) == spare
      and identical(@filed, (old @filed).without(bin))
  } else {
    identical(@filed, old @filed) and every bin: Size {
      if @filed.get(bin) is some(spare) { spare < width }
    }
  }

  large_enough = @occupied >> (width - 1)
  if large_enough == 0 { return none }
  slot = width - 1 + large_enough.trailing_zeros()
  bin = @slots[slot].pop() else panic("an occupied slot has a bin")
  if @slots[slot].is_empty() { @occupied ^= u64(1) << slot }
  @filed = proof_only(@filed.without(bin))
  (bin, slot + 1)
}
