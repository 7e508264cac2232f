// How long a frame can take to arrive, when those with lower identifiers go first.
//
// Waits are in bit times. README.md gives the formula, and what it assumes of the senders.
part proofs/timing

import ./bus { Bitrate, Bus, Frame, Micros, Period, frame_bytes }
import ./truck { has_distinct_ids }

const second = 1_000_000  // In microseconds.
const max_delay = 10 * second

// The longest that a frame can take, rounded up.
pub type Delay = micros(Micros) | late

// The number of periods, or parts of one, in `wait` + 1 bit times.
pub spec fn sends(bitrate: Bitrate, period: Period, wait: Size) -> Int {
  opaque

  claim result >= 1

  ((wait + 1) * 1_000_000).ceil_div(bitrate * period)
}

pub spec fn bits_sent(bus: Bus, frame: Frame, wait: Size) -> Int {
  claim result >= 0

  bus.id_size.wire_bits(frame.length) * sends(bus.bitrate, frame.period, wait)
}

// While identifiers are being chosen, a frame that has none yet counts as ahead of all that do.
pub spec fn is_ahead(frame: Frame, id: Int) -> Bool {
  if frame.id is some(own) { own < id }
}

pub spec fn bits_ahead(bus: Bus, frames: [Frame], id: Int, wait: Size) -> Int {
  claim result >= 0

  frames.sum(frame => if is_ahead(frame, id) { bits_sent(bus, frame, wait) } else { 0 })
}

// A frame's wait is the least that equals this sum.
pub spec fn wait_sum(bus: Bus, frames: [Frame], id: Int, wait: Size) -> Int {
  bus.id_size.wire_bits(8) + bits_ahead(bus, frames, id, wait)
}

pub spec fn is_soon_enough(bus: Bus, frame: Frame, wait: Int) -> Bool {
  (wait + bus.id_size.wire_bits(frame.length)) * 1_000_000
    <= min(frame.period, 10_000_000) * bus.bitrate
}

// The sum grows with the wait, so if a wait covers it, one that's no longer equals it.
pub spec fn is_on_time(bus: Bus, frames: [Frame], frame: Frame) -> Bool {
  frame.id is some(id) and any wait: Size {
    wait_sum(bus, frames, id, wait) <= wait and is_soon_enough(bus, frame, wait)
  }
}

pub spec fn is_delay(bus: Bus, frames: [Frame], frame: Frame, delay: Delay) -> Bool {
  match delay {
    :late => not is_on_time(bus, frames, frame)
    :micros(micros) => frame.id is some(id) and any wait: Size {
      is_wait(bus, frames, id, wait)
        and is_soon_enough(bus, frame, wait)
        and micros
          == ((wait + bus.id_size.wire_bits(frame.length)) * 1_000_000).ceil_div(bus.bitrate)
    }
  }
}

spec fn is_wait(bus: Bus, frames: [Frame], id: Int, wait: Size) -> Bool {
  wait_sum(bus, frames, id, wait) == wait and every less: Size {
    if less < wait { wait_sum(bus, frames, id, less) > less }
  }
}

pub fn delays_of(bus: Bus, frames: [Frame]) -> List<Delay> {
  proved require has_distinct_ids(frames) and every frame in frames { frame.id is not none }
  claim result.size == frames.size
    and every i, frame in frames { is_delay(bus, frames, frame, result[i]) }

  var delays = List.filled(frames.size, Delay.late)
  var ahead = FramesAhead(bus, blocking: bus.id_size.wire_bits(frame_bytes))
  order = in_id_order(frames)
  spec var bound = 0
  for at, index in order {
    invariant every wait: Size { ahead.due(wait) == wait_sum(bus, frames, bound, wait) }
    invariant every k, i in order { is_ahead(frames[i], bound) == (k < at) }
    invariant every k, i in order {
      if k < at { is_delay(bus, frames, frames[i], delays[i]) } else { delays[i] == :late }
    }

    frame = frames[index]
    spec id = frame.known_id()
    prove every i in 0..frames.size { is_ahead(frames[i], bound) == is_ahead(frames[i], id) }
    prove every wait: Size { ahead.due(wait) == wait_sum(bus, frames, id, wait) } by {
      same_ahead(bus, frames, bound, frames, id, wait)
    }

    if ahead.wait_within(longest_wait(bus, frame)) is some(wait) {
      bits = wait + bus.id_size.wire_bits(frame.length)
      delays[index] = :micros((bits * second).ceil_div(bus.bitrate))
    }

    prove is_delay(bus, frames, frame, delays[index])
    ahead.add(frame)
    prove every wait: Size { ahead.due(wait) == wait_sum(bus, frames, id + 1, wait) } by {
      one_more_ahead(bus, frames, id, frames, id + 1, index, wait)
    }

    spec bound = id + 1
  }

  delays
}

// Returns the frames' indexes.
pub fn in_id_order(frames: [Frame]) -> List<Size> {
  proved require has_distinct_ids(frames) and every frame in frames { frame.id is not none }
  claim every index in result { index < frames.size }
  claim every index in 0..frames.size { result.has(index) }
  claim every i in 0..result.size {
    every j in 0..i { frames[result[j]].known_id() < frames[result[i]].known_id() }
  }

  List.filled_by(frames.size, i => Size(i)).sorted_by(i => frames[i].known_id())
}

// Any longer wait makes the frame late. This is negative if it's late even with none.
pub fn longest_wait(bus: Bus, frame: Frame) -> Int {
  claim every wait: Size { is_soon_enough(bus, frame, wait) == (wait <= result) }

  min(frame.period, max_delay) * bus.bitrate / second - bus.id_size.wire_bits(frame.length)
}

// The frames that go first, after `blocking` bits that are already on the wire.
//
// On a bus that's nearly full, finding the wait for them can take 100,000 rounds. So frames that
// share a period are counted together, and each search carries on from what the last one found.
pub type FramesAhead {
  pub readonly bus: Bus,
  blocking: Size,
  bits_by_period: Map<Period, Size> = Map(),
  shortest: Size = 0,    // The wait is at least this, which stays true when a frame is added.
  enough: Size? = none,  // It's at most this, which stays true when one is removed.
}
  claim every wait: Size {
    if wait < @shortest {
      @blocking + total_bits(@bus.bitrate, @bits_by_period, wait) > wait
    }
  }
  claim if @enough is some(wait) {
    @blocking + total_bits(@bus.bitrate, @bits_by_period, wait) <= wait
  }

pub spec fn FramesAhead.due(self, wait: Size) -> Int {
  @blocking + total_bits(@bus.bitrate, @bits_by_period, wait)
}

pub fn FramesAhead.new(bus: Bus, blocking: Size) -> FramesAhead {
  claim result.bus == bus and every wait: Size { result.due(wait) == blocking }

  FramesAhead { bus, blocking }
}

pub fn FramesAhead.add(edit self, frame: Frame) {
  claim @bus == old @bus and every wait: Size {
    @due(wait) == (old self).due(wait) + bits_sent(@bus, frame, wait)
  }

  @bits_by_period.get_or_insert(frame.period, 0) += @bus.id_size.wire_bits(frame.length)
  @enough = none
}

// The frame has to have been added.
pub fn FramesAhead.remove(edit self, frame: Frame) {
  claim @bus == old @bus and every wait: Size {
    @due(wait) == (old self).due(wait) - bits_sent(@bus, frame, wait)
  }

  left = @bits_by_period[frame.period] - @bus.id_size.wire_bits(frame.length)
  if left == 0 {
    @bits_by_period.swap_remove(frame.period)
  } else {
    @bits_by_period[frame.period] = left
  }

  @shortest = 0
}

pub fn FramesAhead.clears_within(edit self, longest: Int) -> Bool {
  claim @bus == old @bus and every wait: Size { @due(wait) == (old self).due(wait) }
  claim result == any wait: Size { wait <= longest and @due(wait) <= wait }

  if @enough is some(wait) and wait <= longest { return true }
  @enough = @wait_within(longest) else return false
  true
}

// Returns the wait, unless it's above `longest` or there is none.
fn FramesAhead.wait_within(edit self, longest: Int) -> Size? {
  claim identical(self, FramesAhead { ..old self, shortest: @shortest })
  claim if result is some(wait) {
    wait == @shortest and wait <= longest and @due(wait) == wait
  } else {
    @shortest > longest
  }

  claim terminates

  while @shortest <= longest {
    decreases longest - @shortest

    due = @bits_due(@shortest)
    if @shortest > 0 {
      proof total_grows(@bus.bitrate, @bits_by_period, @shortest - 1, @shortest)
    }

    if due <= @shortest { return @shortest }
    prove every wait: Size {
      if wait >= @shortest { @due(wait) >= due }
    } by {
      total_grows(@bus.bitrate, @bits_by_period, @shortest, wait)
    }

    @shortest = due
  }

  none
}

// The bits that can go first in `wait` + 1 bit times.
fn FramesAhead.bits_due(self, wait: Size) -> Int {
  claim result == @due(wait)

  last_micro = ((wait + 1) * second - 1) / @bus.bitrate

  // Dividing in two steps gives the same count, and can't overflow for a long period.
  prove every period: Period { sends(@bus.bitrate, period, wait) == last_micro / period + 1 }

  var due = Int(@blocking)
  for period, bits in @bits_by_period { due += bits * (last_micro / period + 1) }
  due
}
