// Cuts a packing's traffic by moving and swapping items between bins, with simulated annealing.
//
// Traffic only falls when a frame loses the last of its fastest items, so it can't show whether one
// move is progress. The search follows `strain` instead, and keeps the packing with the least
// traffic that it meets. Its seeds and its effort are fixed, so an input always gets the same plan.
import random
import ./bins { Bin, Item }
import ./bus { frame_bits }

// The search makes one round at each starting heat. In trials, large packings gained the most from
// cool rounds, and small ones needed a hot round to get out of a dead end.
const heats = [0.001, 0.2, 0.03, 0.005]
const steps_per_item = 3000
const spare_frames = 2   // Empty frames, for when it pays to split one.
const fill_weight = 0.6  // The part of the strain that rewards full bins.

// Stops early if the traffic gets down to `goal`. The result may have empty bins.
pub fn improve(take bins: List<Bin>, goal: Int) -> List<Bin> {
  for seed, heat in heats {
    if total_traffic(bins) <= goal { break }
    bins = anneal(bins, goal, heat, seed)
  }

  bins
}

fn total_traffic(bins: [Bin]) -> Int { bins.sum(bin => bin.traffic()) }

fn anneal(take best: List<Bin>, goal: Int, heat: F64, seed: Int) -> List<Bin> {
  var search = Search(best, seed), least = total_traffic(best)
  steps = steps_per_item * best.sum(bin => bin.items.size)
  for remaining in reverse 0..steps {
    search.step(heat * F64(remaining) / F64(steps))

    // On a tie, the cooled packing is the better start for the next round.
    if search.traffic < least or (search.traffic == least and remaining == 0) {
      least = search.traffic
      best = search.slots.map(slot => slot.bin)
      if least <= goal { break }
    }
  }

  best
}

// A bin's traffic, blended with a cost for each item that's lower the fuller the faster items have
// left the bin. So, at every period, it pays to fill some bins and drain the others.
fn strain(bin: Bin) -> F64 {
  var spare: Int = bin.capacity(), slack = 0.0
  for item in bin.items {
    left = spare - item.width
    slack += F64(item.sends) * F64(spare * spare - left * left)
    spare = left
  }

  (1.0 - fill_weight) * F64(bin.traffic()) + fill_weight * slack / F64(frame_bits * frame_bits)
}

// A bin, with the figures that each step would otherwise work out again.
type Slot { bin: Bin, spare: Int, strain: F64 }

type Search {
  slots: List<Slot>,
  traffic: Int,
  rng: random.Rng,
  drafts: [Bin; 2],  // The two bins as a trade would leave them. Reusing these saves allocations.
}

// What each of two bins gives the other. A bin has at most 64 items, so `leaving` has a bit for
// each. `spare` is the room that the bins are left with, and `sends` is the fastest moved item's.
type Trade { leaving: [u64; 2], spare: [Int; 2], sends: Int }

fn Search.new(start: [Bin], seed: Int) -> Search {
  var bins = start.filter(bin => bin.gap is not none or not bin.items.is_empty())
  bins.grow_by(spare_frames, Bin { gap: none })
  Search {
    slots: bins.map(bin => Slot {
      bin,
      spare: bin.capacity() - bin.items.sum(item => Int(item.width)),
      strain: strain(bin),
    }),
    traffic: total_traffic(bins),
    rng: random.new(seed),
    drafts: [Bin { gap: none }, Bin { gap: none }],
  }
}

// Tries a trade between two bins. One that raises the strain is taken only now and then.
fn Search.step(edit self, heat: F64) {
  pair = [@rng.below(@slots.size), @rng.below(@slots.size)]
  if pair[0] == pair[1] { return }
  trade = propose_trade(@slots, pair, edit @rng) else return

  var strains = [0.0; 2], rise = 0.0
  for side in 0..2 {
    slot = @slots[pair[side]]
    other = @slots[pair[1 - side]]
    @drafts[side].gap = slot.bin.gap
    merge(
      slot.bin.items,
      trade.leaving[side],
      other.bin.items,
      trade.leaving[1 - side],
      edit @drafts[side].items,
    )
    strains[side] = strain(@drafts[side])
    rise += strains[side] - slot.strain
  }

  // Scaling the heat by the items' rate lets slow items settle as finely as fast ones.
  if rise > 0.0 and rise > heat * F64(trade.sends) * -(1.0 - @rng.float()).ln() { return }

  for side in 0..2 {
    edit slot = @slots[pair[side]]
    @traffic += @drafts[side].traffic() - slot.bin.traffic()
    swap(edit slot.bin, edit @drafts[side])
    slot.spare = trade.spare[side]
    slot.strain = strains[side]
  }
}

// Starts with a move or a swap of random items, and then moves more out of whichever bin is too
// full. Returns none if that can't make room, or an item would land in a gap that's too slow.
fn propose_trade(slots: [Slot], pair: [Int; 2], edit rng: random.Rng) -> Trade? {
  if slots[pair[0]].bin.items.is_empty() { return none }
  var trade = Trade {
    leaving: [0, 0],
    spare: [slots[pair[0]].spare, slots[pair[1]].spare],
    sends: 0,
  }

  var owes_swap = not slots[pair[1]].bin.items.is_empty() and rng.below(2) == 0, side = 0
  loop {
    items = slots[pair[side]].bin.items
    at = pick_staying(items.size, trade.leaving[side], edit rng)
    item = items[at]
    if slots[pair[1 - side]].bin.gap is some(gap) and gap.period > item.period { return none }
    trade.leaving[side] |= u64(1) << at
    trade.spare[side] += item.width
    trade.spare[1 - side] -= item.width
    trade.sends = max(trade.sends, item.sends)

    if not owes_swap and trade.spare[0] >= 0 and trade.spare[1] >= 0 { return trade }
    side = if owes_swap or trade.spare[1] < 0 { 1 } else { 0 }
    owes_swap = false
    if trade.leaving[side].count_ones() == slots[pair[side]].bin.items.size { return none }
  }
}

// Returns a random one of `count` positions whose bit isn't set in `leaving`. There has to be one.
fn pick_staying(count: Int, leaving: u64, edit rng: random.Rng) -> Int {
  staying = ~leaving & (u64.max_value() >> (64 - count))
  from = rng.below(count)
  (from + staying.rotate_right(from).trailing_zeros()) % 64
}

// Sets `merged` to the items that stay and those that arrive, in order of period.
fn merge(own: [Item], leaving: u64, others: [Item], arriving: u64, edit merged: List<Item>) {
  merged.clear()
  var waiting = arriving
  for at, item in own {
    if (leaving >> at) & 1 == 1 { continue }
    while waiting != 0 and others[waiting.trailing_zeros()].period < item.period {
      merged.push(others[waiting.trailing_zeros()])
      waiting &= waiting - 1
    }

    merged.push(item)
  }

  while waiting != 0 {
    merged.push(others[waiting.trailing_zeros()])
    waiting &= waiting - 1
  }
}
