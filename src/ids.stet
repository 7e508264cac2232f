// Chooses the new frames' identifiers, from those that their senders have free.
import ./bus { Frame }
import ./plan { Layout }
import ./timing { Traffic, in_id_order, longest_wait, rank }
import ./truck { Truck }

pub data Shortage { sender: Text, needed: Int, free: Int }
pub data TooFewIds { shortages: List<Shortage> }

// A truck that gives no identifiers gets none.
pub fn choose_ids(truck: Truck, take layout: Layout) -> Layout {
  if not truck.has_ids() { return layout }
  lowest = with_lowest_ids(truck, layout.frames)
  if lowest.any(frame => frame.id is none) {
    fail TooFewIds { shortages: shortages(lowest[truck.messages.size..]) }
  }

  Layout { frames: with_highest_ids(truck, layout.frames) else lowest, places: layout.places }
}

// Returns none if every choice leaves a new frame late.
//
// It goes down through the free identifiers, and gives each to its sender's last frame that has
// none, unless that frame would be late there. The frames that still have none will all end up
// below it, so its wait is already known, and no other choice could make it shorter.
fn with_highest_ids(truck: Truck, take frames: List<Frame>) -> List<Frame>? {
  var messages = in_id_order(frames[..truck.messages.size])
  var waiting = Map<Text, List<Size>>()
  for index in truck.messages.size..frames.size {
    waiting.get_or_insert(frames[index].sender, []).push(index)
  }

  // The frame that's being tried is left in, to stand for the one that may have just begun. It has
  // 8 bytes too, and counts only once in any wait that leaves it on time. So one search does for
  // every sender, until a frame is removed.
  var ahead = Traffic(truck.bus, blocking: 0)
  for frame in frames { ahead.add(frame) }

  for free in truck.free.sorted_by(free => -free.id) {
    while messages.last() is some(index) and rank(frames[index]) > free.id {
      ahead.remove(frames[index])
      _ = messages.pop()
    }

    edit own = waiting.get(free.sender) else continue
    index = own.last() else continue
    if ahead.clears_within(longest_wait(truck.bus, frames[index])) {
      ahead.remove(frames[index])
      frames[index].id = free.id
      _ = own.pop()
    }
  }

  if frames.any(frame => frame.id is none) { none } else { frames }
}

// If a sender runs out, its remaining frames are left with none.
fn with_lowest_ids(truck: Truck, take frames: List<Frame>) -> List<Frame> {
  var unused = truck.free.sorted_by(free => -free.id).group_by(free => free.sender)
  for index in truck.messages.size..frames.size {
    edit own = unused.get(frames[index].sender) else continue
    frames[index].id = own.pop()?.id
  }

  frames
}

fn shortages(new_frames: [Frame]) -> List<Shortage> {
  new_frames
    .group_by(frame => frame.sender)
    .map((sender, own) => Shortage {
      sender,
      needed: own.size,
      free: own.count(frame => frame.id is not none),
    })
    .filter(shortage => shortage.free < shortage.needed)
}

pub fn Shortage.message(self) -> Text {
  noun = if @needed == 1 { "identifier" } else { "identifiers" }
  "{@sender} needs {@needed} free {noun}, but has {@free}"
}
