// Terms and lemmas for the proof that the packer's layout obeys the rules.
part of pack

// Each value that has a place is sent properly there, and each value in service has its own. No
// other is in a sealed message.
spec fn are_carried(values: [Value], places: [Place?], frames: [Frame]) -> Bool {
  places.size == values.size and every i, value in values {
    (value.in_service is none or value.in_service == places[i])
      and if places[i] is some(place) {
        fits(value, place, frames)
          and frames[place.frame].period <= value.period
          and (value.in_service is not none or not frames[place.frame].is_sealed)
      }
  }
}

// The gap is an unused part of one of this sender's frames, which isn't sealed.
spec fn is_spare(
  gap: Gap,
  sender: Text,
  values: [Value],
  places: [Place?],
  frames: [Frame],
) -> Bool {
  Place { frame, offset } = gap.start
  frame < frames.size
    and frames[frame].sender == sender
    and not frames[frame].is_sealed
    and frames[frame].period == gap.period
    and offset + gap.width <= 8 * frames[frame].length
    and is_clear(values, places, frame, offset, offset + gap.width)
}

spec fn are_gaps_apart(first: Gap?, second: Gap?) -> Bool {
  if first is some(a) and second is some(b) {
    misses(a.start, a.width, b.start.frame, b.start.offset, b.start.offset + b.width)
  }
}

spec fn are_separate(gaps: [Gap]) -> Bool {
  every i in 0..gaps.size {
    every j in 0..i { are_gaps_apart(gaps[i], gaps[j]) }
  }
}

spec fn is_new_value(item: Item, sender: Text, values: [Value]) -> Bool {
  values.get(item.value) is some(value)
    and value.in_service is none
    and value.sender == sender
    and value.width == item.width
    and value.period == item.period
}

spec fn are_spare(gaps: [Gap], sender: Text, values: [Value], frames: [Frame]) -> Bool {
  are_separate(gaps) and every gap in gaps {
    is_spare(gap, sender, values, places_in_service(values), frames)
  }
}

spec fn Sender.is_part_of(self, values: [Value], frames: [Frame]) -> Bool {
  are_spare(@gaps, @name, values, frames)
    and every item in @items { is_new_value(item, @name, values) }
}

// Each run of the sender's spare bits that one of its items could use is inside one of its gaps.
spec fn Sender.has_all_usable_runs(self, values: [Value], frames: [Frame]) -> Bool {
  every run: Gap {
    if is_spare(run, @name, values, places_in_service(values), frames) and is_usable(run, @items) {
      is_inside_one(run, @gaps)
    }
  }
}

spec fn has_value(items: [Item], value: Int) -> Bool {
  any item in items { item.value == value }
}

// Each run of spare bits that the sender has in the first `count` frames is inside one of the gaps.
spec fn has_all_runs(
  gaps: [Gap],
  sender: Text,
  values: [Value],
  frames: [Frame],
  count: Int,
) -> Bool {
  every run: Gap {
    if run.start.frame < count
        and is_spare(run, sender, values, places_in_service(values), frames) {
      is_inside_one(run, gaps)
    }
  }
}

spec fn is_inside_one(run: Gap, gaps: [Gap]) -> Bool {
  any gap in gaps {
    gap.start.frame == run.start.frame
      and gap.start.offset <= run.start.offset
      and run.start.offset + run.width <= gap.start.offset + gap.width
  }
}

// Each bit that's set in `taken` belongs to a value in service.
spec fn marks_only_fields(taken: [u64], values: [Value]) -> Bool {
  every frame, bits in taken {
    every bit in 0..64 {
      if has_bit(bits, bit) {
        any value in values {
          value.in_service is some(place) and not misses(place, value.width, frame, bit, bit + 1)
        }
      }
    }
  }
}

spec fn has_new_values(items: Map<Text, List<Item>>, values: [Value], count: Int) -> Bool {
  every i, value in values {
    if i < count and value.in_service is none {
      items.get(value.sender) is some(own) and has_value(own, i)
    }
  }
}

spec fn avoids(gap: Gap, taken: u64) -> Bool {
  end = gap.start.offset + gap.width
  end <= 64 and every bit in 0..64 {
    if gap.start.offset <= bit < end { not has_bit(taken, bit) }
  }
}

spec fn Draft.can_use(self, gap: Gap, sender: Text) -> Bool {
  is_spare(gap, sender, @truck.values, @places, @frames)
}

spec fn Draft.has_placed(self, value: Int) -> Bool {
  0 <= value < @places.size and @places[value] is not none
}

spec fn Draft.continues(self, earlier: Draft) -> Bool {
  identical(@truck, earlier.truck) and every i in 0..@places.size {
    if earlier.has_placed(i) { @has_placed(i) }
  }
}

// The only places that have changed are those of the bin's items, which are now inside it.
spec fn only_fills(
  bin: Bin,
  start: Place,
  values: [Value],
  earlier: [Place?],
  places: [Place?],
) -> Bool {
  earlier.size == values.size and places.size == values.size and every i, value in values {
    places[i] == earlier[i]
      or (places[i] is some(place)
        and place.frame == start.frame
        and start.offset <= place.offset <= start.offset + bin.capacity() - value.width
        and any item in bin.items { item.value == i })
  }
}

proof fn packing_has_the_gaps(bins: [Bin], items: [Item], gaps: [Gap]) {
  require is_packing(bins, items, gaps), are_separate(gaps)
  claim every bin in bins {
    if bin.gap is some(gap) { gaps.has(gap) }
  }

  claim every i in 0..bins.size {
    every j in 0..i { are_gaps_apart(bins[j].gap, bins[i].gap) }
  }

  // The gaps are separate, so it's enough that no two bins have the same one.
  prove every i in 0..bins.size {
    if bins[i].gap is some(gap) {
      every j in 0..i { bins[j].gap != gap }
    }
  }
}

proof fn lowest_run(spare: u64, taken: u64, offset: Int, width: Int) {
  require spare != 0, spare & taken == 0, offset == spare.trailing_zeros()
  require width == (~(spare >> offset)).trailing_zeros()
  claim width >= 1 and offset + width <= 64 by bits
  claim every bit in 0..64 {
    if offset <= bit < offset + width { not has_bit(taken, bit) }
  } by bits

  claim (spare ^ field_mask(offset, width)).trailing_zeros() >= offset + width by bits
}

// Any other run of spare bits is inside the lowest, or is untouched when that's removed.
proof fn lowest_run_is_whole(spare: u64, offset: Int, width: Int, run: Gap) {
  require spare != 0, offset == spare.trailing_zeros()
  require width == (~(spare >> offset)).trailing_zeros(), width >= 1, offset + width <= 64
  require avoids(run, ~spare)
  claim (offset <= run.start.offset and run.start.offset + run.width <= offset + width)
    or avoids(run, ~(spare ^ field_mask(offset, width)))

  prove every bit in 0..64 {
    if bit < offset or bit == offset + width { has_bit(~spare, bit) }
  } by bits
}
