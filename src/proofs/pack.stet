// Terms and lemmas for the proof that the packer's layout obeys the rules.
part of pack

// Each value that has a place is sent properly there, and each value in service has its own. No
// other is in a sealed message.
spec fn are_carried(values: [Value], places: [Place?], frames: [Frame]) -> Bool {
  places.size == values.size and every i, value in values {
    (value.in_service is none or value.in_service == places[i])
      and if places[i] is some(place) {
        fits(value, place, frames)
          and frames[place.frame].period <= value.period
          and (value.in_service is not none or not frames[place.frame].is_sealed)
      }
  }
}

spec fn Draft.can_use(self, gap: Gap, sender: Text) -> Bool {
  is_spare(gap, sender, @truck.values, @places, @frames)
}

spec fn Draft.has_placed(self, value: Int) -> Bool {
  0 <= value < @places.size and @places[value] is not none
}

spec fn Draft.continues(self, earlier: Draft) -> Bool {
  identical(@truck, earlier.truck) and every i in 0..@places.size {
    if earlier.has_placed(i) { @has_placed(i) }
  }
}

// The only places that have changed are those of the bin's items, which are now inside it.
spec fn only_fills(
  bin: Bin,
  start: Place,
  values: [Value],
  earlier: [Place?],
  places: [Place?],
) -> Bool {
  earlier.size == values.size and places.size == values.size and every i, value in values {
    places[i] == earlier[i]
      or (places[i] is some(place)
        and place.frame == start.frame
        and start.offset <= place.offset <= start.offset + bin.capacity() - value.width
        and any item in bin.items { item.value == i })
  }
}

proof fn packing_has_the_gaps(bins: [Bin], items: [Item], gaps: [Gap]) {
  require is_packing(bins, items, gaps), are_separate(gaps)
  claim every bin in bins {
    if bin.gap is some(gap) { gaps.has(gap) }
  }

  claim every i in 0..bins.size {
    every j in 0..i { are_gaps_apart(bins[j].gap, bins[i].gap) }
  }

  // The gaps are separate, so it's enough that no two bins have the same one.
  prove every i in 0..bins.size {
    if bins[i].gap is some(gap) {
      every j in 0..i { bins[j].gap != gap }
    }
  }
}
