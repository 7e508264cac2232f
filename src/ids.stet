// Chooses the new frames' identifiers, from those that their senders have free.
import ./bus { Frame }
import ./plan { Layout }
import ./truck { Truck }

pub data Shortage { sender: Text, needed: Int, free: Int }
pub data TooFewIds { shortages: List<Shortage> }

// A truck that gives no identifiers gets none.
pub fn choose_ids(truck: Truck, take layout: Layout) -> Layout {
  if not truck.has_ids() { return layout }
  lowest = with_lowest_ids(truck, layout.frames)
  if lowest.any(frame => frame.id is none) {
    fail TooFewIds { shortages: shortages(lowest[truck.messages.size..]) }
  }

  Layout { frames: lowest, places: layout.places }
}

// If a sender runs out, its remaining frames are left with none.
fn with_lowest_ids(truck: Truck, take frames: List<Frame>) -> List<Frame> {
  var unused = truck.free.sorted_by(free => -free.id).group_by(free => free.sender)
  for index in truck.messages.size..frames.size {
    edit own = unused.get(frames[index].sender) else continue
    frames[index].id = own.pop()?.id
  }

  frames
}

fn shortages(new_frames: [Frame]) -> List<Shortage> {
  new_frames
    .group_by(frame => frame.sender)
    .map((sender, own) => Shortage {
      sender,
      needed: own.size,
      free: own.count(frame => frame.id is not none),
    })
    .filter(shortage => shortage.free < shortage.needed)
}

pub fn Shortage.message(self) -> Text {
  noun = if @needed == 1 { "identifier" } else { "identifiers" }
  "{@sender} needs {@needed} free {noun}, but has {@free}"
}
