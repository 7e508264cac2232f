import ./parse { parse_truck }

fn sample_truck(limit: Str = "40%") -> Truck {
  parse_truck("""
    bitrate 250000
    limit {limit}
    value speed engine 16 20ms
    value oil engine 8 100ms
    value air brakes 8 100ms
    message EEC1 engine 20ms
      field speed 8
    message idle engine 1s
    """) catch e {
    panic("{e.reason}")
  }
}

fn sample_layout() -> Layout {
  Layout {
    frames: [
      Frame { name: "EEC1", sender: "engine", period: 20_000 },
      Frame { name: "idle", sender: "engine", period: 1_000_000 },
      Frame { name: "new", sender: "brakes", period: 100_000 },
    ],
    places: [
      Place { frame: 0, offset: 8 },
      Place { frame: 0, offset: 0 },
      Place { frame: 2, offset: 8 },
    ],
  }
}

fn passes_after(change: fn(edit Layout)) -> Bool {
  var layout = sample_layout()
  change(edit layout)
  Plan.checked(sample_truck(), layout) is not none
}

test "fields may touch each other and the end of the frame" {
  offset = each(0, 24, 56)
  expect passes_after((edit layout) => { layout.places[1].offset = offset })
}

test "fields may not overlap or run past the end" {
  offset = each(1, 8, 12, 23, 57)
  expect not passes_after((edit layout) => { layout.places[1].offset = offset })
}

test "a value has to be sent, often enough, by its own sender" {
  expect not passes_after((edit layout) => layout.places.truncate(2))
  expect not passes_after((edit layout) => { layout.places[2].frame = 3 })
  expect not passes_after((edit layout) => { layout.frames[2].period = 100_001 })
  expect not passes_after((edit layout) => { layout.places[1].frame = 2 })
}

test "what's in service stays as it is" {
  expect not passes_after((edit layout) => layout.frames.truncate(1))
  expect not passes_after((edit layout) => { layout.places[0].offset = 16 })
  expect not passes_after((edit layout) => { layout.frames[0].name = "EEC2" })
  expect not passes_after((edit layout) => { layout.frames[1].period = 2_000_000 })
  expect not passes_after((edit layout) => { layout.frames[1].sender = "brakes" })
  expect not passes_after((edit layout) => {
    layout.frames.push(Frame { name: "other", sender: "engine", period: 20_000 })
    layout.places[0].frame = 3
  })
}

test "no value, old or new, may lie past the end of a short message" {
  // Value 0 is in service at bits 8-23, and value 1 has 8 bits.
  (length, offset) = (bus.Length(each(0..=8)), each(0, 24, 25))
  var truck = sample_truck(), layout = sample_layout()
  truck.messages[0].length = length
  layout.frames[0].length = length
  layout.places[1].offset = offset
  expect (Plan.checked(truck, layout) is not none) == (max(24, offset + 8) <= 8 * length)
}

test "a message keeps its length, and a new frame is full" {
  var truck = sample_truck()
  truck.messages[each(0, 1)].length = 7
  expect Plan.checked(truck, sample_layout()) is none
  expect not passes_after((edit layout) => { layout.frames[each(0, 1, 2)].length = 7 })
}

test "a message is sped up only as far as a value in service in it needs" {
  expect not passes_after((edit layout) => { layout.frames[each(0, 1)].period = 10_000 })

  // Value 0 is in service in the first message, and value 1 is new to it.
  (hurried, period) = (each(0, 1), each(9_999, 10_000, 10_001))
  var truck = sample_truck(), layout = sample_layout()
  truck.values[hurried].period = 10_000
  layout.frames[0].period = period
  expect (Plan.checked(truck, layout) is not none) == (hurried == 0 and period == 10_000)
}

test "a sealed message takes no new value, and the others still may" {
  // Value 1 is new to the first message, and the second is empty.
  index = each(0, 1)
  var truck = sample_truck(), layout = sample_layout()
  truck.messages[index].is_sealed = true
  expect Plan.checked(truck, layout) is none
  layout.frames[index].is_sealed = true
  expect (Plan.checked(truck, layout) is not none) == (index == 1)
}

test "a sealed message isn't sped up, even for a value that's in it" {
  is_sealed = each(false, true)
  var truck = sample_truck(), layout = sample_layout()
  truck.values[1].in_service = layout.places[1]
  truck.messages[0].period = 50_000
  truck.messages[0].is_sealed = is_sealed
  layout.frames[0].is_sealed = is_sealed
  expect (Plan.checked(truck, layout) is none) == is_sealed
}

test "no two frames share a name" {
  name = each("EEC1", "idle", "new", "other")
  frame = Frame { name, sender: "hoist", period: 20_000 }
  expect passes_after((edit layout) => layout.frames.push(frame)) == (name == "other")
}

// The frames are sent 50 + 1 + 10 times a second, which is 9,760 bits, or 3.904%.
test "a load that's over the limit by a hair isn't acceptable" {
  (limit, is_acceptable) = each(("3.9%", false), ("3.91%", true))
  plan = Plan.checked(sample_truck(limit), sample_layout()) else panic("the sample is valid")
  expect plan.load() == 391
  expect plan.is_acceptable() == is_acceptable
}

test "a message keeps its identifier, and a new frame has one that its sender has free" {
  var truck = sample_truck(), layout = sample_layout()
  truck.messages[0].id = 1
  truck.messages[1].id = 2
  truck.free = [FreeId { sender: "brakes", id: 3 }, FreeId { sender: "engine", id: 4 }]
  for edit frame in layout.frames {
    id = each(0..=4)
    frame.id = if id == 0 { none } else { id }
  }

  expect (Plan.checked(truck, layout) is not none)
    == (layout.frames.map(frame => frame.id else 0) == [1, 2, 3])
}

test "no two frames share an identifier" {
  var truck = sample_truck(), layout = sample_layout()
  layout.frames.push(Frame { name: "other", sender: "brakes", period: 20_000 })
  for i, edit frame in layout.frames { frame.id = i }
  for i, edit message in truck.messages { message.id = i }
  truck.free = List.filled_by(4, id => FreeId { sender: "brakes", id })
  last = Id(each(0..=3))
  layout.frames[3].id = last
  expect (Plan.checked(truck, layout) is not none) == (last == 3)
}

test "a truck that gives no identifiers gets none" {
  expect not passes_after((edit layout) => { layout.frames[each(0, 1, 2)].id = 1 })
}
