import random
import ./parse { parse_truck }
import ./plan { Plan }
import ./test_helpers/samples { Sample }

// Packs a truck, and says where each value went.
fn packed(statements: Str) -> List<Text> {
  truck = parse_truck("bitrate 250000\nlimit 40%\n{statements}")
  layout = pack(truck)
  expect Plan.checked(truck, layout) is not none
  layout.places.map(place => {
    frame = layout.frames[place.frame]
    "{frame.name} {frame.period / 1000}ms {place.offset}"
  })
}

// A sender whose new values come in pairs that nearly fill a message's spare bits, or a new frame.
// That's where the search is likeliest to miss.
fn draw_tight_truck(edit rng: random.Rng) -> Text {
  var text = "bitrate 250000\nlimit 100%\n"
  for i in 0..rng.between(3, 8) {
    period = if rng.below(8) == 0 { "20ms" } else { "10ms" }
    spare = rng.between(40, 60)
    if rng.below(8) > 0 {
      text.add("value o{i} e {64 - spare} {period}\n")
      text.add("message M{i} e {period}\nfield o{i} {spare * rng.below(2)}\n")
    }

    width = rng.between(12, spare - 12)
    text.add("value a{i} e {width} {period}\n")
    text.add("value b{i} e {spare - width - rng.below(2)} {period}\n")
  }

  text
}

// The most spare bits that a frame has side by side.
fn widest_run(frame: Int, length: Int, values: [Value], places: [Place?]) -> Int {
  var is_spare = List.filled(8 * length, true)
  for index, value in values {
    if places[index] is some(place) and place.frame == frame {
      is_spare[place.offset..place.offset + value.width].fill(false)
    }
  }

  is_spare.split_where(bit => not bit).map(run => run.size).max() else 0
}

test "every layout obeys the rules" (sample: Sample) {
  truck = parse_truck(sample.text())
  expect Plan.checked(truck, pack(truck)) is not none
}

// Messages in service, and their spare bits.

test "spare space is used if it's wide enough and sent often enough" {
  in_service = "value a engine 16 100ms\nmessage M engine 100ms\nfield a 16\n"
  expect packed("{in_service}value b engine 32 100ms\nvalue c engine 16 1s")
    == ["M 100ms 16", "M 100ms 32", "M 100ms 0"]
  expect packed("{in_service}value b engine 33 100ms") == ["M 100ms 16", "engine.1 100ms 0"]
  expect packed("{in_service}value b engine 8 99ms") == ["M 100ms 16", "engine.1 99ms 0"]
  expect packed("{in_service}value b brakes 8 100ms") == ["M 100ms 16", "brakes.1 100ms 0"]
}

test "a message with no fields is all spare" {
  expect packed("message M engine 1s\nvalue a engine 64 1s") == ["M 1000ms 0"]
}

test "a short message is filled up to its last bit, and no further" {
  (length, width) = (each(0..=8), each(1..=64))
  expect packed("message M engine 1s {length}\nvalue a engine {width} 1s")[0]
    == if width <= 8 * length { "M 1000ms 0" } else { "engine.1 1000ms 0" }
}

test "a message is sped up for a value that's in it, and is never slowed" {
  expect packed("value a engine 8 50ms\nvalue b engine 8 50ms\nmessage M engine 1s\nfield a 0")
    == ["M 50ms 0", "M 50ms 8"]
  expect packed("value a engine 8 1s\nmessage M engine 50ms\nfield a 0") == ["M 50ms 0"]
}

// This is README.md's example. A big-endian value runs down from its start bit to the bottom of
// that byte, and goes on from the top of the next.
test "big-endian values that are listed by the bits they cover get no new value on top" {
  var covered = Set<Int>()
  for (start, width) in [(7, 16), (23, 12)] {
    var bit = start
    for _ in 0..width {
      covered.add(bit)
      bit = if bit % 8 == 0 { bit + 15 } else { bit - 1 }
    }
  }

  in_service = """
    value rpm        engine  16  10ms   dash
    value temp_high  engine  8   100ms  dash
    value temp_low   engine  4   100ms  dash

    message ENG1 engine 10ms
      field rpm 0
      field temp_high 16
      field temp_low 28
    """
  flags = List.filled_by(64, i => "value f{i} engine 1 10ms").join("\n")
  places = packed("{in_service}\n{flags}")[3..]
  for bit in 0..64 { expect places.has("ENG1 10ms {bit}") == not covered.has(bit) }
}

// New frames.

test "a slow value rides in its own sender's faster frame" {
  expect packed("value a engine 32 1s\nvalue b engine 32 10ms\nvalue c brakes 8 1s")
    == ["engine.1 10ms 0", "engine.1 10ms 32", "brakes.1 1000ms 0"]
}

test "values are swapped to save a frame" {
  statements = [28, 28, 20, 20, 16, 16].map(width => "engine {width} 10ms")
  places = packed(List.filled_by(6, i => "value v{i} {statements[i]}").join("\n"))
  expect places.count(place => place.starts_with("engine.1 10ms")) == 3
  expect places.count(place => place.starts_with("engine.2 10ms")) == 3
}

test "a new frame doesn't take the name of a message in service" {
  expect packed("message engine.1 engine 1s\nvalue a engine 8 10ms") == ["engine.2 10ms 0"]
  expect packed("message engine.1 engine 1s sealed\nvalue a engine 8 1s") == ["engine.2 1000ms 0"]
}

fn expect_no_needless_frame(truck: Truck) {
  Layout { frames, places } = pack(truck)
  for added in truck.messages.size..frames.size {
    var bits = 0
    for index, place in places {
      if place.frame == added { bits += truck.values[index].width }
    }

    for index, other in frames {
      if index == added or other.sender != frames[added].sender { continue }
      if other.is_sealed or other.period > frames[added].period { continue }
      expect widest_run(index, other.length, truck.values, places.map(place => some(place))) < bits
    }
  }
}

test "no new frame's values would fit in the bits that another leaves spare" (sample: Sample) {
  expect_no_needless_frame(parse_truck(sample.text()))
}

test "no new frame is needless when the spare bits are only just enough" (seed: u64) {
  var rng = random.new(seed)
  expect_no_needless_frame(parse_truck(draw_tight_truck(edit rng)))
}

// Byte boundaries.

test "values of whole bytes start on byte boundaries" {
  expect packed("value a engine 11 1s\nvalue b engine 8 1s")
    == ["engine.1 1000ms 8", "engine.1 1000ms 0"]
  expect packed("value a engine 3 1s\nvalue b engine 16 1s\nmessage M engine 1s\nfield a 0")
    == ["M 1000ms 0", "M 1000ms 48"]
}

test "whole bytes are only off a boundary if both ends of their gap are" (sample: Sample) {
  truck = parse_truck(sample.text())
  for index, place in pack(truck).places {
    value = truck.values[index]
    if value.in_service is not none or value.width % 8 != 0 { continue }
    var start = 0, end = 8 * (truck.messages.get(place.frame)?.length else 8)
    for other in truck.values {
      fixed = other.in_service else continue
      if fixed.frame != place.frame { continue }
      if fixed.offset < place.offset {
        start = max(start, fixed.offset + other.width)
      } else {
        end = min(end, fixed.offset)
      }
    }

    expect place.offset % 8 == 0 or (start % 8 != 0 and end % 8 != 0)
  }
}

// Seals.

test "a sealed message takes no new value, and its sender's others still do" {
  (first, second, place) = each(
    ("", "sealed", "A 1000ms 0"),
    ("sealed", "", "B 1000ms 0"),
    ("sealed", "sealed", "engine.1 1000ms 0"),
  )
  messages = "message A engine 1s {first}\nmessage B engine 1s {second}"
  expect packed("{messages}\nvalue a engine {each(1, 64)} 1s") == [place]
}

// The same truck with nothing sealed, and a dummy value in each bit that a sealed message has
// spare.
fn with_dummies(truck: Truck) -> Truck {
  var filled = truck
  for frame, edit message in filled.messages {
    if not message.is_sealed { continue }
    message.is_sealed = false
    for offset in 0..8 * message.length {
      is_used = truck.values.any(value => {
        place = value.in_service else return false
        place.frame == frame and place.offset <= offset < place.offset + value.width
      })

      if is_used { continue }
      filled.values.push(Value {
        name: "dummy{frame}.{offset}",
        sender: message.sender,
        width: 1,
        period: message.period,
        in_service: Place { frame, offset },
      })
    }
  }

  filled
}

test "sealing a message gives the same layout as filling it with dummy values" (sample: Sample) {
  set_time_limit(120s)  // It packs each truck twice.
  truck = parse_truck(sample.text())
  (sealed, filled) = (pack(truck), pack(with_dummies(truck)))
  expect sealed.places == filled.places[..truck.values.size]
  expect sealed.frames.map(frame => Frame { ..frame, is_sealed: false }) == filled.frames
}

// Messages that no new value could use.

test "messages that are too slow for every new value don't change where those go" {
  var statements = "value a e 8 10ms\nmessage A e 10ms\nfield a 0\n"
  for i, width in [28, 28, 20, 20, 16, 16, 24, 32] { statements.add("value n{i} e {width} 10ms\n") }
  slow = List.filled_by(20, i => "message S{i} e 1s").join("\n")
  expect packed(statements + slow) == packed(statements)
}

// Seals each message that no new value could use, unless it has to be sped up.
fn with_useless_messages_sealed(truck: Truck) -> Truck {
  var sealed = truck
  in_service = truck.values.map(value => value.in_service)
  for frame, edit message in sealed.messages {
    room = widest_run(frame, message.length, truck.values, in_service)
    is_useless = truck.values.all(value => match value.in_service {
      some(place) => place.frame != frame or value.period >= message.period
      none => value.sender != message.sender or value.width > room or value.period < message.period
    })

    if is_useless { message.is_sealed = true }
  }

  sealed
}

test "sealing the messages that no new value could use moves no value" (sample: Sample) {
  set_time_limit(120s)  // It packs each truck twice.
  truck = parse_truck(sample.text())
  expect pack(with_useless_messages_sealed(truck)).places == pack(truck).places
}

// An S message may be wide enough for one value and fast enough for another, and yet suit neither.
test "sealing the messages that no new value could use moves none in a tight truck" (seed: u64) {
  set_time_limit(120s)
  var rng = random.new(seed)
  var text = draw_tight_truck(edit rng) + "value slow e {rng.between(8, 64)} 1s\n"
  for i in 0..20 {
    (period, most_bytes) = [("10ms", 1), ("1s", 3), ("1000.001ms", 8)][rng.below(3)]
    text.add("message S{i} e {period} {rng.between(1, most_bytes)}\n")
  }

  truck = parse_truck(text)
  expect pack(with_useless_messages_sealed(truck)).places == pack(truck).places
}
