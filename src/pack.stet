// Lays a truck out, by giving each sender's bins their frames and offsets. The layout is proved to
// obey the rules, and still goes through `Plan.checked`.
part proofs/pack

import parallel
import ./bins { Bin, Gap, Item, is_packing, total_width }
import ./bus { Frame }
import ./gaps { are_gaps_apart, are_separate, is_spare }
import ./plan {
  Layout, adds_only_full_frames, keeps_messages, obeys_rules, speeds_up_only_as_needed,
}
import ./senders { Sender, group_by_sender, is_new_value }
import ./tally { tally }
import ./truck {
  Place, Truck, Value, are_disjoint, fits, has_distinct_names, is_clear, places_in_service,
}

// A layout that obeys the rules so far, though some values have no place yet.
type Draft { frames: List<Frame>, names: Set<Text>, places: List<Place?>, truck: ProofOnly<Truck> }
  claim keeps_messages(@truck.messages, @frames) and speeds_up_only_as_needed(@truck, @frames)
  claim every i, message in @truck.messages {
    if message.is_sealed { @frames.get(i) == message }
  }
  claim adds_only_full_frames(@truck.messages, @frames)
  claim every i in @truck.messages.size..@frames.size { @frames[i].id is none }
  claim has_distinct_names(@frames) and every frame in @frames { @names.has(frame.name) }
  claim are_disjoint(@truck.values, @places)
  claim are_carried(@truck.values, @places, @frames)

// `never panics` and `terminates` can't allow for `tally` inside a parallel loop, so each step
// claims them instead.
pub fn pack(truck: Truck) -> Layout {
  proved require truck.is_consistent()
  claim obeys_rules(truck, result)
  claim every i in truck.messages.size..result.frames.size { result.frames[i].id is none }

  var draft = Draft(truck)
  senders = group_by_sender(truck.values, draft.frames)
  packings = parallel.map(senders, sender => sender.packing())
  for index, sender in senders {
    invariant every k in 0..index {
      every item in senders[k].items { draft.has_placed(item.value) }
    }

    invariant every k in index..senders.size {
      every gap in senders[k].gaps { draft.can_use(gap, senders[k].name) }
    }

    draft.add_bins(sender, packings[index])
  }

  draft.into_layout()
}

fn Draft.new(truck: Truck) -> Draft {
  proved require truck.is_consistent()
  claim identical(result.truck, truck) and result.places == places_in_service(truck.values)
  claim never panics
  claim terminates

  frames = frames_in_service(truck)
  Draft {
    names: Set.of(frames.map(frame => frame.name)),
    frames,
    places: truck.values.map(value => value.in_service),
    truck: proof_only(truck),
  }
}

fn Draft.add_bins(edit self, sender: Sender, bins: [Bin]) {
  proved require is_packing(bins, sender.items, sender.gaps) and are_separate(sender.gaps)
  proved require every item in sender.items { is_new_value(item, sender.name, @truck.values) }
  proved require every gap in sender.gaps { @can_use(gap, sender.name) }
  claim never panics except [tally]
  claim terminates
  claim @continues(old self) and every item in sender.items { @has_placed(item.value) }
  claim every gap: Gap {
    every other: Text {
      if other != sender.name and (old self).can_use(gap, other) { @can_use(gap, other) }
    }
  }

  proof packing_has_the_gaps(bins, sender.items, sender.gaps)
  var number = 0
  for at, bin in bins {
    invariant every k in 0..at {
      every item in bins[k].items { @has_placed(item.value) }
    }

    // Filling one bin leaves the later bins' gaps free.
    invariant every k in at..bins.size {
      if bins[k].gap is some(gap) { @can_use(gap, sender.name) }
    }

    @add_bin(sender.name, bin, edit number)
  }
}

// `number` is the last one that was given to a new frame of this sender.
fn Draft.add_bin(edit self, sender: Text, bin: Bin, edit number: Int) {
  proved require bin.is_valid() and if bin.gap is some(gap) { @can_use(gap, sender) }
  proved require every item in bin.items { is_new_value(item, sender, @truck.values) }
  claim @continues(old self) and every item in bin.items { @has_placed(item.value) }
  claim every gap: Gap {
    every owner: Text {
      if (old self).can_use(gap, owner) and are_gaps_apart(bin.gap, gap) { @can_use(gap, owner) }
    }
  }

  fastest = bin.items.first() else return
  start = bin.gap?.start else Place { frame: @frames.size, offset: 0 }
  if bin.gap is none {
    name = next_name(sender, edit number, @names)
    @names.add(name)
    @frames.push(Frame { name, sender, period: fastest.period })
  }

  choose_offsets(bin, start, edit @places, proof_only(@truck.values))
}

fn Draft.into_layout(take self) -> Layout {
  proved require every i in 0..@places.size { @has_placed(i) }
  claim obeys_rules(old @truck, result) and result.frames == old @frames
  claim never panics
  claim terminates

  places = @places.map(place => place else panic("every new value is in a bin"))
  Layout { frames: @frames, places }
}

// A message keeps its period, unless that's too long for one of its values, which can't be moved.
fn frames_in_service(truck: Truck) -> List<Frame> {
  proved require truck.is_consistent()
  claim result.size == truck.messages.size and keeps_messages(truck.messages, result)
  claim speeds_up_only_as_needed(truck, result)
  claim every i, message in truck.messages {
    if message.is_sealed { result[i] == message }
  }

  claim are_carried(truck.values, places_in_service(truck.values), result)

  var frames = truck.messages
  for value in truck.values {
    place = value.in_service else continue
    frames[place.frame].period = min(frames[place.frame].period, value.period)
  }

  frames
}

fn next_name(sender: Str, edit number: Int, names_in_use: Set<Text>) -> Text {
  claim not names_in_use.has(result)

  loop {
    decreases Int.max_value() - number

    tally(edit number, 1)
    name = "{sender}.{number}"
    if not names_in_use.has(name) { return name }
  }
}

// Values of whole bytes go first, and from the top if the bin starts inside a byte. That keeps them
// on byte boundaries if either end is on one, and leaves the spare bits in a single run.
fn choose_offsets(bin: Bin, start: Place, edit places: [Place?], values: ProofOnly<List<Value>>) {
  spec end = start.offset + bin.capacity()
  proved require bin.is_valid() and are_disjoint(values, places)
  proved require end <= 64 and is_clear(values, places, start.frame, start.offset, end)
  proved require every item in bin.items {
    item.value < values.size and values[item.value].width == item.width
  }

  claim are_disjoint(values, places) and only_fills(bin, start, values, old places, places)
  claim every item in bin.items { places[item.value] is not none }
  claim never panics

  in_order = bin.items.sorted_by(item => (item.width % 8 != 0, -item.width, item.value))
  var used = 0
  for at, item in in_order {
    invariant used == total_width(in_order[..at]) and used >= 0
    invariant are_disjoint(values, places) and only_fills(bin, start, values, old places, places)
    invariant every k in 0..at { places[in_order[k].value] is not none }
    invariant if start.offset % 8 == 0 {
      is_clear(values, places, start.frame, start.offset + used, end)
    } else {
      is_clear(values, places, start.frame, start.offset, end - used)
    }

    prove used + item.width <= bin.capacity()
    within = if start.offset % 8 == 0 { used } else { bin.capacity() - used - item.width }
    places[item.value] = Place { frame: start.frame, offset: start.offset + within }
    used += item.width
  }
}
