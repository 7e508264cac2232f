import random
import ./test_helpers/small_bus { BusFrame, SmallBus, draw_bus }

const j1939 = Bus { bitrate: 250_000, id_size: :extended, limit: 1000 }

// Full frames, in order of identifier.
fn ranked(periods: [Period]) -> List<Frame> {
  List.filled_by(periods.size, id => Frame { name: "M", sender: "engine", period: periods[id], id })
}

fn last_delay(bus: Bus, periods: [Period]) -> Delay {
  delays_of(bus, ranked(periods))[periods.size - 1]
}

test "a frame behind fourteen others can take 10.24ms, and is late if its period is any less" {
  slow = List.filled(14, Period(1_000_000))
  expect last_delay(j1939, slow + [10_240]) == :micros(10_240)
  expect last_delay(j1939, slow + [each(10_239, 10_000)]) == :late
}

// The wait would be 320 bits, or 1.28ms, but the first frame can fall due again just then.
test "a frame that falls due as the wait ends still goes first" {
  expect last_delay(j1939, [1281, 1_000_000]) == :micros(2560)
  expect last_delay(j1939, [1284, 1_000_000]) == :micros(1920)
}

test "a delay over 10 seconds is late, however long the period" {
  period = each(10_000_001, Int.max_value())
  expect last_delay(Bus { ..j1939, bitrate: 32 }, [period]) == :micros(10_000_000)
  expect last_delay(Bus { ..j1939, bitrate: 31 }, [period]) == :late
}

test "a frame behind one that fills the bus is late" {
  bus = Bus { ..j1939, bitrate: each(1, 250_000, 1_000_000) }
  expect last_delay(bus, [each(1, 160), Int.max_value()]) == :late
}

test "a late frame doesn't make a slower one behind it late" {
  expect delays_of(j1939, ranked([1279, 1_000_000])) == [:late, :micros(2560)]
}

// The new frames take the identifiers above all the others.
fn all_frames(bus: SmallBus) -> List<BusFrame> {
  bus.frames_with(List.filled_by(bus.new_frames.size, i => 100 - i))
}

fn delays_for(small: SmallBus, frames: [BusFrame]) -> List<Int?> {
  bus = Bus {
    ..j1939,
    bitrate: small.bitrate,
    id_size: if small.id_bits == 11 { :standard } else { :extended },
  }

  delays = delays_of(bus, frames.map(frame => Frame {
    name: frame.name,
    sender: frame.sender,
    period: frame.period,
    length: frame.length,
    id: frame.id,
  }))

  delays.map(delay => if delay is :micros(micros) { Int(micros) } else { none })
}

test "each delay is the slow model's" (seed: u64) {
  var rng = random.new(seed)
  for _ in 0..10 {
    bus = draw_bus(edit rng)
    frames = all_frames(bus)
    expect delays_for(bus, frames) == frames.map(frame => bus.delay(frames, frame))
  }
}

// This knows nothing of the formula. Time is in ticks, of which a bit takes a million.
test "no frame on a simulated bus takes longer than its delay" (seed: u64) {
  var rng = random.new(seed)
  for _ in 0..10 {
    bus = draw_bus(edit rng)
    frames = all_frames(bus)
    delays = delays_for(bus, frames)

    // A full frame has just begun, and the others fall due while it's on the wire.
    var now = bus.wire_bits(8) * 1_000_000, queued_at = List<Int>()
    for _ in frames { queued_at.push([1, rng.below(now)][rng.below(2)]) }
    for _ in 0..100 {
      now = max(now, queued_at.min() else break)
      ready = List.filled_by(frames.size, i => i).filter(i => queued_at[i] < now + 1_000_000)
      winner = ready.min_by(i => frames[i].id) else panic("a frame is ready")
      now += bus.wire_bits(frames[winner].length) * 1_000_000
      if delays[winner] is some(delay) { expect now - queued_at[winner] <= delay * bus.bitrate }
      queued_at[winner] += frames[winner].period * bus.bitrate
    }
  }
}
