// A lower bound on a sender's traffic, which tells the search when to stop.
import ./bins { Gap, Item }
import ./bus { frame_bits }
import ./tally { tally }

// No packing has less traffic than this. For each period, it counts the new frames that have to be
// at least that fast, going by the bits to carry, and by the values too wide to share a frame.
// So a packing with just this traffic has just those frames, and none could have fewer.
pub fn least_traffic(items: [Item], gaps: [Gap]) -> Int {
  by_period = gaps.sorted_by(gap => gap.period)
  var next_gap = 0, excess_bits = 0, excess_wide = 0, frames = 0, traffic = 0
  for item in items.sorted_by(item => item.period) {
    while by_period.get(next_gap) is some(gap) and gap.period <= item.period {
      excess_bits -= gap.width
      excess_wide -= Int(gap.width > frame_bits / 2)
      next_gap += 1
    }

    excess_bits += item.width
    excess_wide += Int(item.width > frame_bits / 2)
    if max(excess_bits.ceil_div(frame_bits), excess_wide) > frames {
      frames += 1
      tally(edit traffic, item.sends)
    }
  }

  traffic
}
