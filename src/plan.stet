// The rules that every plan obeys. The packer and the choice of identifiers are proved to keep
// them, and `Plan.checked` checks them again on every run, as a second line of defense.
import ./bus { Frame, Id, Period, all_divide_week, frame_bits, frame_bytes }
import ./timing { Delay, delays_of, is_delay, is_on_time }
import ./truck { FreeId, Place, Truck, Value, field_mask, has_distinct_ids, has_distinct_names }

// The frames begin with the truck's messages, in their order, and `places[i]` is for value i.
pub data Layout { frames: List<Frame>, places: List<Place> }

// A layout that has passed the check. Nothing else can be reported.
pub type Plan {
  pub readonly truck: Truck,
  pub readonly layout: Layout,
  pub readonly delays: List<Delay>,  // One for each frame, or none if there are no identifiers.
}
  claim obeys_rules(@truck, @layout) and obeys_id_rules(@truck, @layout.frames)
  claim @delays.size == if @truck.has_ids() { @layout.frames.size } else { 0 }
  claim every i, delay in @delays {
    is_delay(@truck.bus, @layout.frames, @layout.frames[i], delay)
  }

pub spec fn obeys_rules(truck: Truck, layout: Layout) -> Bool {
  carries_every_value(truck.values, layout)
    and keeps_messages(truck.messages, layout.frames)
    and adds_only_full_frames(truck.messages, layout.frames)
    and speeds_up_only_as_needed(truck, layout.frames)
    and leaves_sealed_alone(truck, layout)
    and has_distinct_names(layout.frames)
    and has_no_overlap(truck.values, layout.places)
}

spec fn carries_every_value(values: [Value], layout: Layout) -> Bool {
  layout.places.size == values.size and every i, value in values {
    place = layout.places[i]
    place.frame < layout.frames.size
      and layout.frames[place.frame].sender == value.sender
      and layout.frames[place.frame].period <= value.period
      and place.offset + value.width <= 8 * layout.frames[place.frame].length
      and (value.in_service is none or value.in_service == place)
  }
}

pub spec fn keeps_messages(messages: [Frame], frames: [Frame]) -> Bool {
  messages.size <= frames.size and every i, message in messages {
    frames[i].name == message.name
      and frames[i].sender == message.sender
      and frames[i].length == message.length
      and frames[i].id == message.id
      and frames[i].is_sealed == message.is_sealed
      and frames[i].period <= message.period
  }
}

pub spec fn adds_only_full_frames(messages: [Frame], frames: [Frame]) -> Bool {
  every i in messages.size..frames.size { frames[i].length == 8 }
}

// A message's period is its old one, or that of a value that's in service in it.
pub spec fn speeds_up_only_as_needed(truck: Truck, frames: [Frame]) -> Bool {
  truck.messages.size <= frames.size and every i, message in truck.messages {
    frames[i].period == message.period
      or any value in truck.values { calls_for(value, i, frames[i].period) }
  }
}

spec fn calls_for(value: Value, message: Int, period: Int) -> Bool {
  value.in_service is some(place) and place.frame == message and value.period == period
}

// A sealed message is the same in every way, and has only the values that it has today.
spec fn leaves_sealed_alone(truck: Truck, layout: Layout) -> Bool {
  every i, message in truck.messages {
    if message.is_sealed {
      layout.frames.get(i) == message and every k, place in layout.places {
        if place.frame == i { truck.values.get(k)?.in_service == place }
      }
    }
  }
}

// No bit of any frame belongs to two values.
spec fn has_no_overlap(values: [Value], places: [Place]) -> Bool {
  places.size == values.size and every i in 0..values.size {
    every j in 0..i {
      every bit in 0..64 {
        not (places[i].frame == places[j].frame
          and covers(values[i], places[i], bit)
          and covers(values[j], places[j], bit))
      }
    }
  }
}

spec fn covers(value: Value, place: Place, bit: Int) -> Bool {
  place.offset <= bit < place.offset + value.width
}

// These are kept apart from the rest, since identifiers are chosen once the layout is settled.
pub spec fn obeys_id_rules(truck: Truck, frames: [Frame]) -> Bool {
  has_distinct_ids(frames) and every i, frame in frames {
    (frame.id is not none) == truck.has_ids()
      and (i < truck.messages.size or has_free_id(frame, truck.free))
  }
}

// If the frame has an identifier, it's one that its sender has free.
pub spec fn has_free_id(frame: Frame, free: [FreeId]) -> Bool {
  if frame.id is some(id) { free.has(FreeId { sender: frame.sender, id }) }
}

// Returns none if the layout breaks a rule. Its load and its delays are a separate matter.
pub fn Plan.checked(take truck: Truck, take layout: Layout) -> Plan? {
  claim (result is not none)
    == (obeys_rules(old truck, old layout) and obeys_id_rules(old truck, old layout.frames))
  claim if result is some(plan) { plan.truck == old truck and plan.layout == old layout }

  if not passes_layout_checks(truck, layout) { return none }
  if not are_ids_allowed(truck, layout.frames) { return none }

  delays = if truck.has_ids() { delays_of(truck.bus, layout.frames) } else { [] }
  Plan { truck, layout, delays }
}

// There's one check for each line of `obeys_rules`, in the same order.
fn passes_layout_checks(truck: Truck, layout: Layout) -> Bool {
  claim result == obeys_rules(truck, layout)

  are_values_carried(truck.values, layout)
    and are_messages_kept(truck.messages, layout.frames)
    and are_new_frames_full(truck.messages, layout.frames)
    and are_periods_needed(truck, layout.frames)
    and are_seals_kept(truck, layout)
    and are_names_distinct(layout.frames)
    and are_fields_apart(truck.values, layout.places, layout.frames.size)
}

fn are_values_carried(values: [Value], layout: Layout) -> Bool {
  claim result == carries_every_value(values, layout)

  if layout.places.size != values.size { return false }
  for i, value in values {
    place = layout.places[i]
    frame = layout.frames.get(place.frame) else return false
    if frame.sender != value.sender or frame.period > value.period { return false }
    if place.offset + value.width > frame.data_bits() { return false }
    if value.in_service is some(fixed) and fixed != place { return false }
  }

  true
}

fn are_messages_kept(messages: [Frame], frames: [Frame]) -> Bool {
  claim result == keeps_messages(messages, frames)

  if frames.size < messages.size { return false }
  for i, message in messages {
    frame = frames[i]
    if frame.name != message.name or frame.sender != message.sender { return false }
    if frame.length != message.length or frame.period > message.period { return false }
    if frame.id != message.id or frame.is_sealed != message.is_sealed { return false }
  }

  true
}

fn are_new_frames_full(messages: [Frame], frames: [Frame]) -> Bool {
  proved require messages.size <= frames.size
  claim result == adds_only_full_frames(messages, frames)

  frames[messages.size..].all(frame => frame.length == frame_bytes)
}

fn are_periods_needed(truck: Truck, frames: [Frame]) -> Bool {
  proved require truck.messages.size <= frames.size
  claim result == speeds_up_only_as_needed(truck, frames)

  var needs = Set<(Size, Period)>()
  for at, value in truck.values {
    invariant every need: (Size, Period) {
      needs.has(need) == any j in 0..at { calls_for(truck.values[j], need.0, need.1) }
    }

    if value.in_service is some(place) { needs.add((place.frame, value.period)) }
  }

  for i, message in truck.messages {
    if frames[i].period != message.period and not needs.has((i, frames[i].period)) { return false }
  }

  true
}

fn are_seals_kept(truck: Truck, layout: Layout) -> Bool {
  proved require truck.messages.size <= layout.frames.size
  proved require layout.places.size == truck.values.size
  claim result == leaves_sealed_alone(truck, layout)

  for i, message in truck.messages {
    if message.is_sealed and layout.frames[i] != message { return false }
  }

  for i, place in layout.places {
    message = truck.messages.get(place.frame) else continue
    if message.is_sealed and truck.values[i].in_service != place { return false }
  }

  true
}

fn are_names_distinct(frames: [Frame]) -> Bool {
  claim result == has_distinct_names(frames)

  var names = Set<Text>()
  for at, frame in frames {
    invariant every name: Text {
      names.has(name) == any j in 0..at { frames[j].name == name }
    }

    if names.has(frame.name) { return false }
    names.add(frame.name)
  }

  true
}

fn are_fields_apart(values: [Value], places: [Place], frame_count: Size) -> Bool {
  proved require places.size == values.size
  proved require every i, place in places {
    place.frame < frame_count and place.offset + values[i].width <= frame_bits
  }

  claim result == has_no_overlap(values, places)

  var taken = List.filled(frame_count, u64(0))
  for i, place in places {
    invariant every frame in 0..frame_count {
      every bit in 0..64 {
        has_bit(taken[frame], bit) == any j in 0..i {
          places[j].frame == frame and covers(values[j], places[j], bit)
        }
      }
    }

    mask = field_mask(place.offset, values[i].width)
    if taken[place.frame] & mask != 0 { return false }
    taken[place.frame] |= mask
  }

  true
}

fn are_ids_allowed(truck: Truck, frames: [Frame]) -> Bool {
  claim result == obeys_id_rules(truck, frames)

  free = Set.of(truck.free)
  var used = Set<Id>()
  for at, frame in frames {
    invariant every id: Id {
      used.has(id) == any j in 0..at { frames[j].id == id }
    }

    if (frame.id is not none) != truck.has_ids() { return false }
    id = frame.id else continue
    if used.has(id) { return false }
    if at >= truck.messages.size and not free.has(FreeId { sender: frame.sender, id }) {
      return false
    }

    used.add(id)
  }

  true
}

// In hundredths of a percent. It counts every frame, including those already in service.
pub fn Plan.load(self) -> i128 {
  claim every span: Size { @truck.bus.takes_at_most(@layout.frames, span, result) }

  @truck.bus.load(@layout.frames)
}

pub fn Plan.is_acceptable(self) -> Bool {
  claim if result { @stays_within_limit() and @is_on_time() }
  claim if all_divide_week(@layout.frames) and @stays_within_limit() and @is_on_time() { result }

  // No receiver waits longer for a value to cross the bus than the period that it asked for.
  claim if result and @truck.has_ids() {
    every i, value in @truck.values {
      @delays[@layout.places[i].frame] is :micros(delay) and delay <= value.period
    }
  }

  @is_load_acceptable() and not @delays.has(:late)
}

pub fn Plan.is_load_acceptable(self) -> Bool {
  claim if result { @stays_within_limit() }
  claim if all_divide_week(@layout.frames) and @stays_within_limit() { result }

  @load() <= @truck.bus.limit
}

// There's no span of time whose frames need more of the cable than the limit allows.
pub spec fn Plan.stays_within_limit(self) -> Bool {
  every span: Size {
    @truck.bus.takes_at_most(@layout.frames, span, @truck.bus.limit)
  }
}

// Without identifiers, there's no telling how long a frame waits, so none counts as late.
pub spec fn Plan.is_on_time(self) -> Bool {
  if @truck.has_ids() {
    every frame in @layout.frames { is_on_time(@truck.bus, @layout.frames, frame) }
  }
}
