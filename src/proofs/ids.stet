// Terms and lemmas for the proof that the choice of identifiers is allowed, and is the best.
part of ids

// The frames are as the packer leaves them, for a truck that gives identifiers.
spec fn await_ids(truck: Truck, frames: [Frame]) -> Bool {
  are_given_once(truck.messages, truck.free)
    and truck.messages.size <= frames.size
    and every i, frame in frames {
      if i < truck.messages.size {
        frame.id is not none and frame.id == truck.messages[i].id
      } else {
        frame.id is none and frame.length == 8
      }
    }
}

spec fn is_timely(truck: Truck, start: [Frame], choice: [Frame]) -> Bool {
  is_choice(truck, start, choice) and are_on_time(truck.bus, choice, truck.messages.size)
}

// No frame of `other` is higher than in `frames`, where one with no identifier is below `bound`.
spec fn is_no_higher(other: [Frame], frames: [Frame], bound: Int) -> Bool {
  other.size == frames.size and every i, frame in frames {
    is_ahead(other[i], if frame.id is some(id) { id + 1 } else { bound })
  }
}

// The identifiers from `bound` up have been given out, each to a frame that's on time there.
spec fn is_under_way(truck: Truck, start: [Frame], frames: [Frame], bound: Int) -> Bool {
  is_partial_choice(truck, start, frames) and every i in truck.messages.size..frames.size {
    if frames[i].id is some(id) {
      id >= bound and is_on_time(truck.bus, frames, frames[i]) and is_last_waiting(frames, i)
    }
  }
}

// Each later frame of the same sender has an identifier.
spec fn is_last_waiting(frames: [Frame], index: Int) -> Bool {
  0 <= index < frames.size and every later in index + 1..frames.size {
    if frames[later].sender == frames[index].sender { frames[later].id is not none }
  }
}

// Each sender's list has just its frames that have no identifier, in order.
spec fn are_waiting(waiting: Map<Text, List<Size>>, frames: [Frame]) -> Bool {
  (every sender, own in waiting {
    every k, index in own {
      index < frames.size
        and frames[index].id is none
        and frames[index].sender == sender
        and every j in 0..k { own[j] < index }
    }
  })
    and every i, frame in frames {
      if frame.id is none { waiting.get(frame.sender) is some(own) and own.has(i) }
    }
}

// The list has just the frames with an identifier below `bound`, in its order.
spec fn are_below(indexes: [Size], frames: [Frame], bound: Int) -> Bool {
  (every index in indexes {
    index < frames.size and frames[index].id is some(id) and id < bound
  })
    and (every k in 0..indexes.size {
      frames[indexes[k]].id is some(id) and every j in 0..k { is_ahead(frames[indexes[j]], id) }
    })
    and every i, frame in frames {
      if frame.id is some(id) and id < bound { indexes.has(i) }
    }
}

spec fn counts_ahead(ahead: FramesAhead, frames: [Frame], bound: Int) -> Bool {
  every wait: Size {
    ahead.due(wait) == bits_ahead(ahead.bus, frames, bound, wait)
  }
}

// The frames below `bound`, this one included, leave the bus free soon enough for it.
spec fn clear_in_time(bus: Bus, frames: [Frame], bound: Int, frame: Frame) -> Bool {
  any wait: Size {
    is_soon_enough(bus, frame, wait) and bits_ahead(bus, frames, bound, wait) <= wait
  }
}

spec fn can_take(bus: Bus, frames: [Frame], index: Int, free: FreeId) -> Bool {
  is_last_waiting(frames, index)
    and frames[index].id is none
    and frames[index].sender == free.sender
    and clear_in_time(bus, frames, free.id + 1, frames[index])
}

spec fn is_offered(bus: Bus, before: [Frame], after: [Frame], free: FreeId) -> Bool {
  after.size == before.size and every i, frame in before {
    after[i] == if can_take(bus, before, i, free) { Frame { ..frame, id: free.id } } else { frame }
  }
}

// `free` is the highest free identifier below `bound`.
spec fn is_next(truck: Truck, free: FreeId, bound: Int) -> Bool {
  truck.free.has(free)
    and free.id < bound
    and every other in truck.free { other.id <= free.id or other.id >= bound }
}

proof fn choice_is_distinct(truck: Truck, start: [Frame], choice: [Frame]) {
  require await_ids(truck, start), is_partial_choice(truck, start, choice)
  claim has_distinct_ids(choice)
}

// A frame stays on time if no more are ahead of it.
proof fn stays_on_time(bus: Bus, before: [Frame], after: [Frame], index: Int) {
  require before.size == after.size, 0 <= index < before.size, before[index] == after[index]
  require is_on_time(bus, before, before[index])
  require every i, frame in after {
    frame.period == before[i].period
      and frame.length == before[i].length
      and if after[index].id is some(id) and is_ahead(frame, id) { is_ahead(before[i], id) }
  }

  claim is_on_time(bus, after, after[index])
}

// The frame counts at least once among those ahead, which covers the one that may have just begun.
proof fn taker_is_on_time(bus: Bus, before: [Frame], after: [Frame], index: Int, free: FreeId) {
  require is_offered(bus, before, after, free),
    can_take(bus, before, index, free),
    before[index].length == 8
  require every frame in before { frame.id != free.id }
  claim is_on_time(bus, after, after[index])
}

// If any timely choice gives this identifier to a frame that's still waiting, so does ours.
proof fn takes_if_any_can(
  truck: Truck,
  start: [Frame],
  frames: [Frame],
  other: [Frame],
  index: Int,
  free: FreeId,
) {
  require await_ids(truck, start),
    is_under_way(truck, start, frames, free.id + 1),
    truck.free.has(free)
  require is_timely(truck, start, other), is_no_higher(other, frames, free.id + 1)
  require 0 <= index < frames.size, frames[index].id is none, other[index].id == free.id
  claim can_take(truck.bus, frames, index, free)

  spec bus = truck.bus
  spec taken = frames.with_item_at(index, other[index])
  choice_is_distinct(truck, start, other)
  prove every frame in frames { frame.id != free.id }
  prove every wait: Size {
    if is_soon_enough(bus, frames[index], wait) {
      bits_ahead(bus, frames, free.id + 1, wait) <= wait_sum(bus, other, free.id, wait)
    }
  } by {
    sent_once(bus, frames[index], wait)
    no_less_ahead(bus, taken, free.id, other, free.id, wait)
  }
}

proof fn offer_keeps_going(
  truck: Truck,
  start: [Frame],
  before: [Frame],
  after: [Frame],
  free: FreeId,
) {
  require await_ids(truck, start),
    is_under_way(truck, start, before, free.id + 1),
    truck.free.has(free)
  require is_offered(truck.bus, before, after, free)
  claim is_under_way(truck, start, after, free.id)

  prove every i in truck.messages.size..after.size {
    if after[i].id is not none { is_on_time(truck.bus, after, after[i]) }
  } by {
    if before[i].id is none {
      taker_is_on_time(truck.bus, before, after, i, free)
    } else {
      stays_on_time(truck.bus, before, after, i)
    }
  }
}

proof fn offer_stays_highest(
  truck: Truck,
  start: [Frame],
  before: [Frame],
  after: [Frame],
  other: [Frame],
  free: FreeId,
  bound: Int,
) {
  require await_ids(truck, start),
    is_under_way(truck, start, before, free.id + 1),
    is_next(truck, free, bound)
  require is_offered(truck.bus, before, after, free)
  require is_timely(truck, start, other), is_no_higher(other, before, bound)
  claim is_no_higher(other, after, free.id)

  prove every i in 0..before.size {
    if before[i].id is none and other[i].id == free.id { can_take(truck.bus, before, i, free) }
  } by {
    takes_if_any_can(truck, start, before, other, i, free)
  }
}

// Moving the new frames up can only shorten a message's wait.
proof fn highest_is_best(truck: Truck, start: [Frame], highest: [Frame], other: [Frame]) {
  require await_ids(truck, start), is_timely(truck, start, highest), is_no_higher(other, highest, 0)
  require is_choice(truck, start, other), are_on_time(truck.bus, other, 0)
  claim are_on_time(truck.bus, highest, 0)

  prove every i in 0..truck.messages.size { is_on_time(truck.bus, highest, highest[i]) } by {
    stays_on_time(truck.bus, other, highest, i)
  }
}

proof fn choice_obeys_rules(truck: Truck, before: Layout, after: Layout) {
  require truck.has_ids(), await_ids(truck, before.frames), obeys_rules(truck, before)
  require is_choice(truck, before.frames, after.frames), after.places == before.places
  claim obeys_rules(truck, after) and obeys_id_rules(truck, after.frames)
}
