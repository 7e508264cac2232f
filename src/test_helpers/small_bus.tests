// Small, busy buses with identifiers, and a slow model of their timing that's written from the
// rules in README.md. Their periods are a few frames long, so that many frames are nearly late.
import random
import ./samples { in_millis }

// `listed_period` is the period in the input, which is longer for a message that's sped up.
pub data BusFrame {
  name: Text,
  sender: Text,
  period: Int,
  listed_period: Int,
  length: Int,
  id: Int,
}

// The new frames are in printed order, and have no identifiers yet.
pub data SmallBus {
  bitrate: Int,
  id_bits: Int,
  messages: List<BusFrame> = [],
  new_frames: List<BusFrame> = [],
  free: List<(Text, Int)> = [],
}

pub fn draw_bus(edit rng: random.Rng) -> SmallBus {
  bitrate = [250_000, 1_000_000, 83_333, 100, 1 + rng.below(1_000_000)][rng.below(5)]
  var bus = SmallBus { bitrate, id_bits: [11, 29][rng.below(2)] }
  var ids = List.filled_by(20, i => i)
  rng.shuffle(edit ids)

  for i in 0..rng.below(5) {
    (period, length) = (draw_period(edit rng, bitrate), rng.below(9))
    listed_period = if length > 0 and rng.below(4) == 0 { 3 * period } else { period }
    bus.messages.push(BusFrame {
      name: "M{i}",
      sender: "engine",
      period,
      listed_period,
      length,
      id: ids.remove(0),
    })
  }

  for sender in ["struts", "hoist"] {
    var periods = List<Int>()
    for _ in 0..rng.below(3) { periods.push(draw_period(edit rng, bitrate)) }
    for i, period in periods.sorted() {
      bus.new_frames.push(BusFrame {
        name: "{sender}.{i + 1}",
        sender,
        period,
        listed_period: period,
        length: 8,
        id: -1,
      })
    }

    for _ in 0..periods.size + rng.below(6) { bus.free.push((sender, ids.remove(0))) }
  }

  bus.free.push(("cab", ids.remove(0)))
  rng.shuffle(edit bus.free)
  bus
}

// Frames and waits come in fives of bits, so these often tie with one, or miss it by a microsecond.
fn draw_period(edit rng: random.Rng, bitrate: Int) -> Int {
  bits = 5 * (25 + rng.below([150, 400][rng.below(2)]))
  bits * 1_000_000 / bitrate + rng.below(3) - 1
}

pub fn SmallBus.text(self) -> Text {
  var text = "bitrate {@bitrate}\nidentifier {@id_bits}\nlimit 100%\n"
  for frame in @messages {
    period = in_millis(frame.listed_period)
    text.add("message {frame.name} {frame.sender} {period} {frame.length} 0x{frame.id.hex(1)}\n")
    if frame.period != frame.listed_period {
      text.add("field in{frame.name} 0\n")
      text.add("value in{frame.name} {frame.sender} 8 {in_millis(frame.period)}\n")
    }
  }

  for frame in @new_frames {
    text.add("value {frame.name} {frame.sender} 64 {in_millis(frame.period)}\n")
  }

  for (sender, id) in @free { text.add("free {sender} 0x{id.hex(1)}\n") }
  text
}

// All the frames, once the new ones have these identifiers.
pub fn SmallBus.frames_with(self, ids: [Int]) -> List<BusFrame> {
  @messages + List.filled_by(ids.size, i => BusFrame { ..@new_frames[i], id: ids[i] })
}

pub fn SmallBus.wire_bits(self, length: Int) -> Int {
  10 * length + if @id_bits == 11 { 55 } else { 80 }
}

// In microseconds, or none if the frame is late. It tries every wait that's a multiple of 5, as the
// size of each frame is.
pub fn SmallBus.delay(self, frames: [BusFrame], frame: BusFrame) -> Int? {
  var wait = 0
  loop {
    delay = ((wait + @wire_bits(frame.length)) * 1_000_000).ceil_div(@bitrate)
    if delay > frame.period or delay > 10_000_000 { return none }

    var sum = @wire_bits(8)
    for other in frames {
      if other.id >= frame.id { continue }
      sum += @wire_bits(other.length) * ((wait + 1) * 1_000_000).ceil_div(other.period * @bitrate)
    }

    if sum == wait { return delay }
    wait += 5
  }
}
