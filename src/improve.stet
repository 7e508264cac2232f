// Cuts a packing's traffic by moving and swapping items between bins, with simulated annealing.
//
// Traffic only falls when a frame loses the last of its fastest items, so it can't show whether one
// move is progress. The search follows `strain` instead, and keeps the packing with the least
// traffic that it meets, and of those, the fewest new frames. Its seeds and its effort are fixed,
// so an input always gets the same plan.
part proofs/improve

import random
import ./bins {
  Bin, Gap, Item, is_fastest_first, is_often_enough, is_repacking, times_packed, times_used,
  total_width,
}
import ./bus { frame_bits }
import ./tally { tally }

// The search makes one round at each starting heat. In trials, large packings gained the most from
// cool rounds, and small ones needed a hot round to get out of a dead end.
const heats = [0.001, 0.2, 0.03, 0.005]
const steps_per_item = 3000
const ordinary_bin = 8   // The items in a frame of single bytes.
const spare_frames = 2   // Empty frames, for when it pays to split one.
const fill_weight = 0.6  // The part of the strain that rewards full bins.

// `bound` is what `least_traffic` gives. The search stops as soon as the traffic is down to that,
// and doesn't go on to look for fewer frames. It needn't, since all the packings that meet the
// bound have the same number. The result may have empty bins.
pub fn improve(take bins: List<Bin>, bound: Int) -> List<Bin> {
  proved require every bin in bins { bin.is_valid() }
  claim is_repacking(result, old bins)

  for seed, heat in heats {
    if total_traffic(bins) <= bound { break }
    bins = anneal(bins, bound, heat, seed)
  }

  bins
}

fn total_traffic(bins: [Bin]) -> Int {
  var traffic = 0
  for bin in bins { tally(edit traffic, bin.traffic()) }
  traffic
}

fn anneal(take best: List<Bin>, bound: Int, heat: F64, seed: Int) -> List<Bin> {
  proved require every bin in best { bin.is_valid() }
  claim is_repacking(result, old best)

  var search = Search(best, seed), least = search.cost()
  steps = search.steps_per_round()
  for remaining in reverse 0..steps {
    invariant is_repacking(best, old best) and is_repacking(bins_of(search.slots), old best)

    search.step(heat * F64(remaining) / F64(steps))

    // On a tie, the cooled packing is the better start for the next round.
    if search.cost() < least or (search.cost() == least and remaining == 0) {
      least = search.cost()
      best = search.slots.map(slot => slot.bin)
      if search.traffic <= bound { break }
    }
  }

  best
}

// A bin's traffic, blended with a cost for each item that's lower the fuller the faster items have
// left the bin. So, at every period, it pays to fill some bins and drain the others.
fn strain(bin: Bin) -> F64 {
  proved require total_width(bin.items) <= bin.capacity()
  claim never panics

  var spare: Int = bin.capacity(), slack = 0.0
  for at, item in bin.items {
    invariant spare == bin.capacity() - total_width(bin.items[..at]) and 0 <= spare <= 64

    left = spare - item.width
    slack += F64(item.sends) * F64(spare * spare - left * left)
    spare = left
  }

  (1.0 - fill_weight) * F64(bin.traffic()) + fill_weight * slack / F64(frame_bits * frame_bits)
}

// A bin, with the figures that each step would otherwise work out again.
type Slot { bin: Bin, spare: Int, strain: F64 }

spec fn bins_of(slots: [Slot]) -> [Bin] { slots.map(slot => slot.bin) }

spec fn Slot.is_valid(self) -> Bool {
  @bin.is_valid() and @spare == @bin.capacity() - total_width(@bin.items)
}

type Search {
  slots: List<Slot>,
  in_play: Set<Size>,  // All the slots but the empty gaps.
  traffic: Int,
  frames: Int,  // The new frames that have any items.
  rng: random.Rng,
  drafts: [Bin; 2],  // The two bins as a trade would leave them. Reusing these saves allocations.
}
  claim @slots.size > 0 and every slot in @slots { slot.is_valid() }
  claim every at: Size {
    @in_play.has(at) == (at < @slots.size and not @slots[at].bin.is_empty_gap())
  }
  claim @slots[@slots.size - 1].bin.gap is none  // So there's always a slot in play.

// The lower, the better. Frames only break a tie in traffic.
fn Search.cost(self) -> (Int, Int) { (@traffic, @frames) }

// A step's time grows with the items in its two bins. So if the bins are more crowded than usual,
// as they are with flags, the steps go by the bins instead. Such narrow items are easy to fit.
fn Search.steps_per_round(self) -> Int {
  var by_items = 0, by_bins = 0
  for slot in @slots {
    tally(edit by_items, steps_per_item * slot.bin.items.size)
    if not slot.bin.is_empty_gap() { tally(edit by_bins, steps_per_item * ordinary_bin) }
  }

  min(by_items, by_bins)
}

// What each of two bins gives the other. A bin has at most 64 items, so `leaving` has a bit for
// each. `spare` is the room that the bins are left with, and `sends` is the fastest moved item's.
type Trade { leaving: [u64; 2], spare: [Int; 2], sends: Int }

// The items whose bits are set in `mask`.
spec fn picked(items: [Item], mask: u64) -> [Item] {
  claim 0 <= total_width(result) <= total_width(items)

  last = items.last() else return []
  picked(items[..items.size - 1], mask) + if has_bit(mask, items.size - 1) { [last] } else { [] }
}

spec fn stays_below(mask: u64, count: Int) -> Bool {
  every bit in 0..64 {
    if has_bit(mask, bit) { bit < count }
  }
}

// The room that's recorded for this side is right, and what arrives there is sent often enough.
spec fn Trade.suits(self, side: Int, own: Slot, other: Slot) -> Bool {
  require 0 <= side <= 1

  arriving = picked(other.bin.items, @leaving[1 - side])
  @spare[side]
      == own.spare + total_width(picked(own.bin.items, @leaving[side])) - total_width(arriving)
    and stays_below(@leaving[side], own.bin.items.size)
    and every item in arriving { is_often_enough(own.bin.gap, item.period) }
}

fn Search.new(start: [Bin], seed: Int) -> Search {
  proved require every bin in start { bin.is_valid() }
  claim is_repacking(bins_of(result.slots), start)

  var bins = start.filter(bin => not bin.is_empty_frame())
  spec kept = bins
  bins.grow_by(spare_frames, Bin { gap: none })
  proof empty_frames_change_nothing(bins, kept)
  prove is_repacking(bins, start)
  slots = bins.map(bin => Slot { bin, spare: bin.spare_bits(), strain: strain(bin) })

  var in_play = Set<Size>()
  for at, bin in bins {
    if not bin.is_empty_gap() { in_play.add(at) }
  }

  Search {
    slots,
    in_play,
    traffic: total_traffic(bins),
    frames: bins.count(bin => bin.adds_frame()),
    rng: random.new(seed),
    drafts: [Bin { gap: none }, Bin { gap: none }],
  }
}

// Tries a trade between two bins. One that raises the strain is taken only now and then.
fn Search.step(edit self, heat: F64) {
  claim is_repacking(bins_of(@slots), bins_of(old @slots))
  claim never panics except [tally]

  pair = @choose_pair()
  if pair[0] == pair[1] { return }
  trade = propose_trade(@slots, pair, edit @rng) else return

  var strains = [0.0; 2], rise = 0.0
  for side in 0..2 {
    invariant every done in 0..side {
      is_traded(
        @drafts[done],
        @slots[pair[done]].bin,
        trade.leaving[done],
        @slots[pair[1 - done]].bin,
        trade.leaving[1 - done],
      )
    }

    slot = @slots[pair[side]]
    other = @slots[pair[1 - side]]
    @drafts[side].gap = slot.bin.gap
    merge(
      slot.bin.items,
      trade.leaving[side],
      other.bin.items,
      trade.leaving[1 - side],
      edit @drafts[side].items,
    )
    strains[side] = strain(@drafts[side])
    rise += strains[side] - slot.strain
  }

  // Scaling the heat by the items' rate lets slow items settle as finely as fast ones.
  if rise > 0.0 and rise > heat * F64(trade.sends) * -(1.0 - @rng.float()).ln() { return }

  spec drafts = @drafts
  prove every side in 0..2 {
    drafts[side].is_valid()
      and trade.spare[side] == drafts[side].capacity() - total_width(drafts[side].items)
  }

  for side in 0..2 {
    edit slot = @slots[pair[side]]
    tally(edit @traffic, @drafts[side].traffic() - slot.bin.traffic())
    tally(edit @frames, Int(@drafts[side].adds_frame()) - Int(slot.bin.adds_frame()))
    if slot.bin.is_empty_gap() { @in_play.add(pair[side]) }
    if @drafts[side].is_empty_gap() { @in_play.swap_remove(pair[side]) }
    swap(edit slot.bin, edit @drafts[side])
    slot.spare = trade.spare[side]
    slot.strain = strains[side]
  }
}

// A sender may have far more empty gaps than bins in play, and most are no use. So the first slot
// is always in play, and the second is at least half the time.
fn Search.choose_pair(edit self) -> [Int; 2] {
  first = @in_play.key_at(@rng.below(@in_play.size))
  if @in_play.size < @slots.size and @rng.below(2) == 1 { return [first, @rng.below(@slots.size)] }
  [first, @in_play.key_at(@rng.below(@in_play.size))]
}

spec fn is_traded(bin: Bin, own: Bin, leaving: u64, other: Bin, arriving: u64) -> Bool {
  bin.gap == own.gap
    and is_merged(bin.items, own.items, picked(own.items, leaving), picked(other.items, arriving))
}

spec fn is_merged(merged: [Item], own: [Item], leaving: [Item], arriving: [Item]) -> Bool {
  is_fastest_first(merged)
    and total_width(merged) == total_width(own) - total_width(leaving) + total_width(arriving)
    and (every item in merged { own.has(item) or arriving.has(item) })
    and every item: Item {
      merged.count_of(item) == own.count_of(item) - leaving.count_of(item) + arriving.count_of(item)
    }
}

// Starts with a move or a swap of random items, and then moves more out of whichever bin is too
// full. Returns none if that can't make room, or an item would land in a gap that's too slow.
fn propose_trade(slots: [Slot], pair: [Int; 2], edit rng: random.Rng) -> Trade? {
  proved require 0 <= pair[0] < slots.size and 0 <= pair[1] < slots.size
  proved require slots[pair[0]].is_valid() and slots[pair[1]].is_valid()
  claim never panics
  claim if result is some(offer) {
    offer.suits(0, slots[pair[0]], slots[pair[1]])
      and offer.suits(1, slots[pair[1]], slots[pair[0]])
      and offer.spare[0] >= 0
      and offer.spare[1] >= 0
  }

  if slots[pair[0]].bin.items.is_empty() { return none }
  var trade = Trade {
    leaving: [0, 0],
    spare: [slots[pair[0]].spare, slots[pair[1]].spare],
    sends: 0,
  }

  var owes_swap = not slots[pair[1]].bin.items.is_empty() and rng.below(2) == 0, side = 0
  proof picks_nothing(slots[pair[0]].bin.items, 0)
  loop {
    decreases 128 - trade.leaving[0].count_ones() - trade.leaving[1].count_ones()
    invariant trade.suits(0, slots[pair[0]], slots[pair[1]])
    invariant trade.suits(1, slots[pair[1]], slots[pair[0]])

    // The bin whose turn it is still has an item to give.
    invariant trade.leaving[side].count_ones() < slots[pair[side]].bin.items.size
    invariant trade.leaving[1 - side].count_ones() <= slots[pair[1 - side]].bin.items.size

    items = slots[pair[side]].bin.items
    prove items.size <= total_width(items) <= 64
    at = pick_staying(items.size, trade.leaving[side], edit rng)
    item = items[at]
    if slots[pair[1 - side]].bin.gap is some(gap) and gap.period > item.period { return none }
    proof picks_one_more(items, trade.leaving[side], trade.leaving[side] | (u64(1) <<% at), at)
    proof counts_one_more(trade.leaving[side], at)
    trade.leaving[side] |= u64(1) << at
    trade.spare[side] += item.width
    trade.spare[1 - side] -= item.width
    trade.sends = max(trade.sends, item.sends)

    if not owes_swap and trade.spare[0] >= 0 and trade.spare[1] >= 0 { return trade }
    side = if owes_swap or trade.spare[1] < 0 { 1 } else { 0 }
    owes_swap = false
    if trade.leaving[side].count_ones() == slots[pair[side]].bin.items.size { return none }
  }
}

// Returns a random one of `count` positions whose bit isn't set in `leaving`. There has to be one.
fn pick_staying(count: Int, leaving: u64, edit rng: random.Rng) -> Int {
  proved require leaving.count_ones() < count <= 64
  claim never panics
  claim 0 <= result < count and not has_bit(leaving, result)

  staying = ~leaving & (u64.max_value() >> (64 - count))
  prove staying != 0

  from = rng.below(count)
  proof finds_a_set_bit(staying, from)
  (from + staying.rotate_right(from).trailing_zeros()) % 64
}

// Sets `merged` to the items that stay and those that arrive, in order of period.
fn merge(own: [Item], leaving: u64, others: [Item], arriving: u64, edit merged: List<Item>) {
  proved require is_fastest_first(own) and is_fastest_first(others)
  proved require own.size <= 64 and stays_below(arriving, others.size)
  claim never panics
  claim is_merged(merged, own, picked(own, leaving), picked(others, arriving))

  merged.clear()
  var waiting = arriving
  for at, item in own {
    invariant is_part_merged(merged, own, at, leaving, others, arriving, waiting)

    if (leaving >> at) & 1 == 1 { continue }
    while waiting != 0 and others[waiting.trailing_zeros()].period < item.period {
      invariant is_part_merged(merged, own, at, leaving, others, arriving, waiting)

      proof picks_lowest(others, waiting)
      merged.push(others[waiting.trailing_zeros()])
      waiting &= waiting - 1
    }

    merged.push(item)
  }

  while waiting != 0 {
    invariant is_part_merged(merged, own, own.size, leaving, others, arriving, waiting)

    proof picks_lowest(others, waiting)
    merged.push(others[waiting.trailing_zeros()])
    waiting &= waiting - 1
  }

  proof picks_nothing(others, 0)
}
