// Chooses the new frames' identifiers, from those that their senders have free.
part proofs/ids

import ./bus { Bus, Frame, Id, max_id }
import ./plan { Layout, has_free_id, obeys_id_rules, obeys_rules }
import ./timing {
  FramesAhead, bits_ahead, bits_sent, in_id_order, is_ahead, is_on_time, is_soon_enough,
  longest_wait, no_less_ahead, one_more_ahead, same_ahead, sent_once, wait_sum,
}
import ./truck { FreeId, Truck, are_given_once, has_distinct_ids }

pub data Shortage { sender: Text, needed: Int, free: Int }
pub data TooFewIds { shortages: List<Shortage> }

// If any choice of identifiers would put all these frames on time, the one that they have does.
pub spec fn is_best_choice(truck: Truck, frames: [Frame]) -> Bool {
  every other: List<Frame> {
    if is_choice(truck, frames, other) and are_on_time(truck.bus, other, 0) {
      are_on_time(truck.bus, frames, 0)
    }
  }
}

spec fn are_on_time(bus: Bus, frames: [Frame], first: Size) -> Bool {
  every i in first..frames.size { is_on_time(bus, frames, frames[i]) }
}

spec fn is_choice(truck: Truck, frames: [Frame], choice: [Frame]) -> Bool {
  is_partial_choice(truck, frames, choice) and every frame in choice { frame.id is not none }
}

// Only the new frames' identifiers differ. Those of each sender are its free ones, in rising order.
spec fn is_partial_choice(truck: Truck, frames: [Frame], choice: [Frame]) -> Bool {
  choice.size == frames.size and every i, frame in choice {
    if i < truck.messages.size {
      frame == frames[i]
    } else {
      frame == Frame { ..frames[i], id: frame.id }
        and has_free_id(frame, truck.free)
        and every j in truck.messages.size..i {
          if choice[j].sender == frame.sender and frame.id is some(id) { is_ahead(choice[j], id) }
        }
    }
  }
}

// A truck that gives no identifiers gets none.
pub fn choose_ids(truck: Truck, take layout: Layout) -> Layout {
  proved require truck.has_sound_ids() and obeys_rules(truck, layout)
  proved require every i in truck.messages.size..layout.frames.size { layout.frames[i].id is none }
  claim if succeeds {
    obeys_rules(truck, result) and obeys_id_rules(truck, result.frames)
  }

  claim if succeeds { is_best_choice(truck, result.frames) }

  if not truck.has_ids() { return layout }
  spec start = layout
  lowest = with_lowest_ids(truck, layout.frames)
  if lowest.any(frame => frame.id is none) {
    fail TooFewIds { shortages: shortages(lowest[truck.messages.size..]) }
  }

  chosen = Layout {
    frames: with_highest_ids(truck, layout.frames) else lowest,
    places: layout.places,
  }

  proof choice_obeys_rules(truck, start, chosen)
  prove every other: List<Frame> {
    if is_choice(truck, chosen.frames, other) and are_on_time(truck.bus, other, 0) {
      are_on_time(truck.bus, chosen.frames, 0)
    }
  } by {
    prove is_timely(truck, start.frames, other)
    highest_is_best(truck, start.frames, chosen.frames, other)
  }

  chosen
}

// Returns none if every choice leaves a new frame late.
//
// It goes down through the free identifiers, and gives each to its sender's last frame that has
// none, unless that frame would be late there. The frames that still have none will all end up
// below it, so its wait is already known, and no other choice could make it shorter.
fn with_highest_ids(truck: Truck, take frames: List<Frame>) -> List<Frame>? {
  proved require await_ids(truck, frames)
  claim if result is some(highest) { is_timely(truck, old frames, highest) }
  claim every other: List<Frame> {
    if is_timely(truck, old frames, other) {
      result is some(highest) and is_no_higher(other, highest, 0)
    }
  }

  var messages = in_id_order(frames[..truck.messages.size]), waiting = waiting_by_sender(frames)
  var ahead = all_ahead(truck.bus, frames)
  spec var bound = max_id + 1
  falling = highest_first(truck.free)
  for at, free in falling {
    invariant every k, other in falling { (other.id < bound) == (k >= at) }
    invariant is_under_way(truck, old frames, frames, bound)
    invariant every other: List<Frame> {
      if is_timely(truck, old frames, other) { is_no_higher(other, frames, bound) }
    }

    invariant are_waiting(waiting, frames) and are_below(messages, frames, bound)

    // `ahead` has the messages that are still below, and the new frames that have no identifier.
    invariant ahead.bus == truck.bus and counts_ahead(ahead, frames, bound)

    spec before = frames
    prove is_next(truck, free, bound)
    pass_messages_above(free.id, frames, edit messages, edit ahead, proof_only(bound))
    offer(free, edit frames, edit waiting, edit ahead)
    proof offer_keeps_going(truck, old frames, before, frames, free)
    prove every other: List<Frame> {
      if is_timely(truck, old frames, other) { is_no_higher(other, frames, free.id) }
    } by {
      offer_stays_highest(truck, old frames, before, frames, other, free, bound)
    }

    spec bound = free.id
  }

  if frames.any(frame => frame.id is none) { none } else { frames }
}

fn highest_first(free: [FreeId]) -> List<FreeId> {
  proved require free.all_distinct(entry => entry.id)
  claim every entry: FreeId { result.has(entry) == free.has(entry) }
  claim every i in 0..result.size {
    every j in 0..i { result[j].id > result[i].id }
  }

  free.sorted_by(entry => -entry.id)
}

fn waiting_by_sender(frames: [Frame]) -> Map<Text, List<Size>> {
  claim are_waiting(result, frames)

  var waiting = Map<Text, List<Size>>()
  for index, frame in frames {
    invariant are_waiting(waiting, frames[..index])

    if frame.id is none { waiting.get_or_insert(frame.sender, []).push(index) }
  }

  waiting
}

// The frame that's being tried is left in, to stand for the one that may have just begun. It has 8
// bytes too, and counts only once in any wait that leaves it on time. So one search does for every
// sender, until a frame is removed.
fn all_ahead(bus: Bus, frames: [Frame]) -> FramesAhead {
  claim result.bus == bus and counts_ahead(result, frames, max_id + 1)

  var ahead = FramesAhead(bus, blocking: 0)
  for frame in frames { ahead.add(frame) }
  ahead
}

// The messages above this identifier can't hold up any frame that's still waiting for one.
fn pass_messages_above(
  id: Id,
  frames: [Frame],
  edit messages: List<Size>,
  edit ahead: FramesAhead,
  bound: ProofOnly<Int>,
) {
  proved require id < bound
    and are_below(messages, frames, bound)
    and counts_ahead(ahead, frames, bound)
  claim are_below(messages, frames, id + 1)
    and counts_ahead(ahead, frames, id + 1)
    and ahead.bus == old ahead.bus

  spec var passed: Int = bound
  while messages.last() is some(index) and frames[index].known_id() > id {
    invariant id < passed and are_below(messages, frames, passed)

    spec next = frames[index].known_id()
    prove every i in 0..frames.size {
      i == index or is_ahead(frames[i], next) == is_ahead(frames[i], passed)
    }

    ahead.remove(frames[index])
    prove every wait: Size { ahead.due(wait) == bits_ahead(ahead.bus, frames, next, wait) } by {
      one_more_ahead(ahead.bus, frames, next, frames, passed, index, wait)
    }

    _ = messages.pop()
    spec passed = next
  }

  prove every frame in frames { is_ahead(frame, passed) == is_ahead(frame, id + 1) }
}

// Gives the identifier to its sender's last waiting frame, if that frame is on time there.
fn offer(
  free: FreeId,
  edit frames: [Frame],
  edit waiting: Map<Text, List<Size>>,
  edit ahead: FramesAhead,
) {
  proved require are_waiting(waiting, frames) and counts_ahead(ahead, frames, free.id + 1)
  proved require every frame in frames { frame.id != free.id }
  claim is_offered(ahead.bus, old frames, frames, free) and are_waiting(waiting, frames)
  claim ahead.bus == old ahead.bus and counts_ahead(ahead, frames, free.id)

  prove every wait: Size {
    ahead.due(wait) == bits_ahead(ahead.bus, frames, free.id, wait)
  }

  edit own = waiting.get(free.sender) else return
  index = own.last() else return
  prove every i in 0..frames.size {
    if can_take(ahead.bus, frames, i, free) { i == index }
  }

  is_in_time = ahead.clears_within(longest_wait(ahead.bus, frames[index]))
  prove is_in_time == can_take(ahead.bus, frames, index, free)
  if not is_in_time { return }

  ahead.remove(frames[index])
  frames[index].id = free.id
  _ = own.pop()
}

// If a sender runs out, its remaining frames are left with none.
fn with_lowest_ids(truck: Truck, take frames: List<Frame>) -> List<Frame> {
  proved require await_ids(truck, frames)
  claim is_partial_choice(truck, old frames, result)

  var unused = highest_first(truck.free).group_by(free => free.sender)
  for index in truck.messages.size..frames.size {
    invariant every sender, own in unused {
      every k, free in own {
        free.sender == sender
          and truck.free.has(free)
          and (every j in 0..k { own[j].id > free.id })
          and every i in truck.messages.size..index {
            if frames[i].sender == sender { is_ahead(frames[i], free.id) }
          }
      }
    }

    edit own = unused.get(frames[index].sender) else continue
    frames[index].id = own.pop()?.id
  }

  frames
}

fn shortages(new_frames: [Frame]) -> List<Shortage> {
  new_frames
    .group_by(frame => frame.sender)
    .map((sender, own) => Shortage {
      sender,
      needed: own.size,
      free: own.count(frame => frame.id is not none),
    })
    .filter(shortage => shortage.free < shortage.needed)
}

pub fn Shortage.message(self) -> Text {
  noun = if @needed == 1 { "identifier" } else { "identifiers" }
  "{@sender} needs {@needed} free {noun}, but has {@free}"
}
