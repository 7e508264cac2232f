// Proposes a layout for a truck. Nothing here is trusted, since every layout goes through
// `Plan.checked`.
import parallel
import ./bins { Bin, Gap, Item, first_fill, least_traffic }
import ./improve { improve }
import ./plan { Layout }
import ./truck { Frame, Place, Truck, field_mask }

// Senders never share a frame, so each is a problem of its own.
type Sender { name: Text, items: List<Item> = [], gaps: List<Gap> = [] }

pub fn pack(truck: Truck) -> Layout {
  var frames = frames_in_service(truck)
  var places = truck.values.map(value => value.in_service)
  names_in_service = Set.of(frames.map(frame => frame.name))

  senders = group_by_sender(truck, frames)
  packings = parallel.map(senders, sender => {
    improve(first_fill(sender.items, sender.gaps), least_traffic(sender.items, sender.gaps))
  })

  for index, sender in senders {
    var number = 0
    for bin in packings[index].sorted_by(bin => bin.items.first()?.period else 0) {
      fastest = bin.items.first() else continue
      start = bin.gap?.start else Place { frame: frames.size, offset: 0 }
      if bin.gap is none {
        name = next_name(sender.name, edit number, names_in_service)
        frames.push(Frame { name, sender: sender.name, period: fastest.period })
      }

      choose_offsets(bin, start, edit places)
    }
  }

  Layout { frames, places: places.map(place => place else panic("every new value is in a bin")) }
}

// A message keeps its period, unless that's too long for one of its values, which can't be moved.
fn frames_in_service(truck: Truck) -> List<Frame> {
  var frames = truck.messages
  for value in truck.values {
    place = value.in_service else continue
    frames[place.frame].period = min(frames[place.frame].period, value.period)
  }

  frames
}

fn group_by_sender(truck: Truck, frames: [Frame]) -> List<Sender> {
  var senders = Map<Text, Sender>(), taken = List.filled(frames.size, u64(0))
  for index, value in truck.values {
    if value.in_service is some(place) {
      taken[place.frame] |= field_mask(place.offset, value.width)
    } else {
      edit sender = senders.get_or_insert_by(value.sender, () => Sender { name: value.sender })
      sender.items.push(Item(index, value.width, value.period))
    }
  }

  for index, frame in frames {
    edit sender = senders.get(frame.sender) else continue
    var spare = ~taken[index]
    while spare != 0 {
      offset = spare.trailing_zeros()
      width = (~(spare >> offset)).trailing_zeros()
      sender.gaps.push(Gap { start: Place { frame: index, offset }, width, period: frame.period })
      spare ^= field_mask(offset, width)
    }
  }

  senders.values()
}

fn next_name(sender: Str, edit number: Int, names_in_service: Set<Text>) -> Text {
  loop {
    number += 1
    name = "{sender}.{number}"
    if not names_in_service.has(name) { return name }
  }
}

// Values of whole bytes go first, and from the top if the bin starts inside a byte. That keeps them
// on byte boundaries if either end is on one, and leaves the spare bits in a single run.
fn choose_offsets(bin: Bin, start: Place, edit places: [Place?]) {
  var used = 0
  for item in bin.items.sorted_by(item => (item.width % 8 != 0, -item.width, item.value)) {
    within = if start.offset % 8 == 0 { used } else { bin.capacity() - used - item.width }
    places[item.value] = Place { frame: start.frame, offset: start.offset + within }
    used += item.width
  }
}
