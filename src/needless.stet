// The pass after the search, which drops each new frame whose values would fit in another bin.
import ./bins { Bin, is_repacking }
import ./spaces { Spaces }

// No new frame's items would all fit in the room that's left in another bin.
pub spec fn has_no_needless_frame(bins: [Bin]) -> Bool {
  every i, bin in bins {
    every j, other in bins {
      if i != j and bin.adds_frame() { not other.could_take(bin.items) }
    }
  }
}

pub spec fn are_in_order(bins: [Bin]) -> Bool {
  every i in 0..bins.size {
    every j in 0..i { comes_before(bins[j], bins[i]) }
  }
}

// The faster bin comes first, and a gap before any new frame that it's sent often enough for.
spec fn comes_before(first: Bin, second: Bin) -> Bool {
  first.period() is some(a)
    and second.period() is some(b)
    and (a < b or (a == b and (first.gap is not none or second.gap is none)))
}

// Moves all of a new frame's items to another bin, wherever they fit there together. One pass from
// the fastest bin to the slowest is enough: a frame that's kept only gets fuller, as do the bins
// that had no room for it. Empty frames are dropped, and the rest are left in that order.
pub fn drop_needless_frames(bins: [Bin]) -> List<Bin> {
  proved require every bin in bins { bin.is_valid() }
  claim is_repacking(result, bins) and has_no_needless_frame(result)
  claim are_in_order(result)

  var kept = List<Bin>(), spaces = Spaces()
  in_order = fastest_first(bins.filter(bin => not bin.is_empty_frame()))
  for at, bin in in_order {
    invariant is_repacking(kept, in_order[..at])
    invariant spaces.has_all_room(kept)
    invariant at == in_order.size or every earlier in kept { comes_before(earlier, in_order[at]) }
    invariant every earlier in kept { not earlier.is_empty_frame() }
    invariant are_in_order(kept)

    // A frame is only kept if no earlier bin has room for it, and no later one is any faster.
    invariant has_no_needless_frame(kept)

    used = bin.used_bits()
    if bin.gap is none and spaces.remove_tightest(used) is some((host, spare)) {
      kept[host].add_all(bin.items)
      if spare > used { spaces.add(host, spare - used) }
    } else {
      if bin.spare_bits() > 0 { spaces.add(kept.size, bin.spare_bits()) }
      kept.push(bin)
    }
  }

  kept
}

fn fastest_first(take bins: List<Bin>) -> List<Bin> {
  proved require every bin in bins { not bin.is_empty_frame() }
  claim is_permutation(result, old bins) and are_in_order(result)

  bins.sort_with((first, second) => {
    first.period() is some(a)
      and second.period() is some(b)
      and (a, first.gap is none) < (b, second.gap is none)
  })

  bins
}
