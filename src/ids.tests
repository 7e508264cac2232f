import random
import ./pack { pack }
import ./parse { parse_truck }
import ./plan { Plan }
import ./test_helpers/samples { Sample }
import ./test_helpers/small_bus { SmallBus, draw_bus }

// Says which identifier each frame has.
fn chosen(statements: Str) -> List<Text> {
  truck = parse_truck("bitrate 250000\nlimit 100%\n{statements}")
  layout = choose_ids(truck, pack(truck))
  expect Plan.checked(truck, layout) is not none
  layout.frames.map(frame => "{frame.name} {frame.known_id().hex(1)}")
}

test "a sender's frames take its own identifiers, in rising order" {
  values = "value a struts 64 1s\nvalue b hoist 8 1s\nvalue c struts 64 10ms"
  expect chosen("{values}\nmessage M engine 1s 0x5\nfree struts 0x9 0x1\nfree hoist 0x3")
    == ["M 5", "struts.1 1", "struts.2 9", "hoist.1 3"]
}

test "a sender whose values fit in spare bits needs no identifier" {
  expect chosen("value a engine 8 1s\nmessage M engine 1s 0x5") == ["M 5"]
}

test "each sender that has too few identifiers is found" {
  values = "value a struts 64 1s\nvalue b hoist 8 1s\nvalue c struts 64 1s\nvalue d cab 8 1s"
  expect chosen("{values}\nfree struts 0x1\nfree hoist 0x2 0x3") fails TooFewIds {
    shortages: [
      Shortage { sender: "struts", needed: 2, free: 1 },
      Shortage { sender: "cab", needed: 1, free: 0 },
    ],
  }
}

test "identifiers change nothing else in a layout" (sample: Sample) {
  set_time_limit(120s)  // It packs each truck twice.
  truck = parse_truck(sample.text(has_ids: true))
  layout = choose_ids(truck, pack(truck))
  expect Plan.checked(truck, layout) is not none
  expect Layout { ..layout, frames: layout.frames.map(frame => Frame { ..frame, id: none }) }
    == pack(parse_truck(sample.text()))
}

test "if one new frame has to be late, every sender uses its lowest identifiers" {
  (period, expected) =
    each(("1.28ms", "struts.1 3, hoist.1 4"), ("1.279ms", "struts.1 1, hoist.1 2"))
  values = "value a struts 8 {period}\nvalue b hoist 8 1s"
  expect chosen("{values}\nfree struts 0x1 0x3\nfree hoist 0x2 0x4").join(", ") == expected
}

fn chosen_for(bus: SmallBus) -> List<Int> {
  truck = parse_truck(bus.text())
  choose_ids(truck, pack(truck)).frames[bus.messages.size..].map(frame => frame.known_id())
}

// Every way to give each new frame a different free identifier of its sender's, in any order.
fn all_choices(bus: SmallBus) -> List<List<Int>> {
  var choices: List<List<Int>> = [[]]
  for frame in bus.new_frames {
    own = bus.free.filter(free => free.0 == frame.sender).map(free => free.1)
    choices = choices.flat_map(start => own.filter(id => not start.has(id)).map(id => start + [id]))
  }

  choices
}

fn is_rising(bus: SmallBus, ids: [Int]) -> Bool {
  for i in 1..ids.size {
    if bus.new_frames[i - 1].sender == bus.new_frames[i].sender and ids[i - 1] > ids[i] {
      return false
    }
  }

  true
}

// Whether the frames from `first` on are all on time.
fn are_on_time(bus: SmallBus, ids: [Int], first: Int) -> Bool {
  frames = bus.frames_with(ids)
  frames[first..].all(frame => bus.delay(frames, frame) is not none)
}

test "the identifiers are the highest with no new frame late, or else the lowest" (seed: u64) {
  var rng = random.new(seed)
  for _ in 0..5 {
    bus = draw_bus(edit rng)
    rising = all_choices(bus).filter(ids => is_rising(bus, ids))
    timely = rising.filter(ids => are_on_time(bus, ids, bus.messages.size))
    for i, id in chosen_for(bus) {
      expect id == (timely.map(ids => ids[i]).max() else rising.map(ids => ids[i]).min())
    }
  }
}

test "no frame is left late if any choice, even one out of order, would have none" (seed: u64) {
  var rng = random.new(seed)
  for _ in 0..5 {
    bus = draw_bus(edit rng)
    expect are_on_time(bus, chosen_for(bus), 0)
      == all_choices(bus).any(ids => are_on_time(bus, ids, 0))
  }
}

test "the drawn buses often call for each kind of choice of identifiers" {
  var rng = random.new(1), highest = 0, between = 0, lowest = 0
  for _ in 0..200 {
    bus = draw_bus(edit rng)
    rising = all_choices(bus).filter(ids => is_rising(bus, ids))
    ids = chosen_for(bus)
    highest += Int(ids == rising.max() and ids != rising.min())
    between += Int(ids != rising.max() and ids != rising.min())
    lowest += Int(ids != rising.max() and ids == rising.min())
  }

  expect min(highest, min(between, lowest)) >= 20
}
