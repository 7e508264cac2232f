// How long a frame can take to arrive, when those with lower identifiers go first.
//
// Waits are in bit times. README.md gives the formula, and what it assumes of the senders.
import ./bus { Bus, Frame, Period, frame_bytes }

const second = 1_000_000  // In microseconds.
const max_delay = 10 * second

// The longest that a frame can take, rounded up.
pub type Delay = micros(Period) | late

// Returns each frame's delay. They need identifiers, and no two may share one.
pub fn delays_of(bus: Bus, frames: [Frame]) -> List<Delay> {
  var delays = List.filled(frames.size, Delay.late)
  var ahead = Traffic(bus, blocking: bus.identifier.wire_bits(frame_bytes))
  for index in List.filled_by(frames.size, i => i).sorted_by(i => rank(frames[i])) {
    frame = frames[index]
    if ahead.wait_within(longest_wait(bus, frame)) is some(wait) {
      bits = wait + bus.identifier.wire_bits(frame.length)
      delays[index] = :micros((bits * second).ceil_div(bus.bitrate))
    }

    ahead.add(frame)
  }

  delays
}

pub fn rank(frame: Frame) -> Int { frame.id else panic("each frame has an identifier") }

// Any longer wait makes the frame late. This is negative if it's late even with none.
pub fn longest_wait(bus: Bus, frame: Frame) -> Int {
  min(frame.period, max_delay) * bus.bitrate / second - bus.identifier.wire_bits(frame.length)
}

// The frames that go first, after `blocking` bits that are already on the wire.
//
// On a bus that's nearly full, finding the wait for them can take 100,000 rounds. So frames that
// share a period are counted together, and each search carries on from what the last one found.
pub type Traffic {
  bus: Bus,
  blocking: Size,
  bits_by_period: Map<Period, Size> = Map(),
  shortest: Size = 0,    // The wait is at least this, which stays true when a frame is added.
  enough: Size? = none,  // It's at most this, which stays true when one is removed.
}

pub fn Traffic.new(bus: Bus, blocking: Size) -> Traffic { Traffic { bus, blocking } }

pub fn Traffic.add(edit self, frame: Frame) {
  @bits_by_period.get_or_insert(frame.period, 0) += @bus.identifier.wire_bits(frame.length)
  @enough = none
}

// The frame has to have been added.
pub fn Traffic.remove(edit self, frame: Frame) {
  left = @bits_by_period[frame.period] - @bus.identifier.wire_bits(frame.length)
  if left == 0 {
    @bits_by_period.swap_remove(frame.period)
  } else {
    @bits_by_period[frame.period] = left
  }

  @shortest = 0
}

pub fn Traffic.clears_within(edit self, longest: Int) -> Bool {
  if @enough is some(wait) and wait <= longest { return true }
  @enough = @wait_within(longest) else return false
  true
}

// Returns the wait, unless it's above `longest` or there is none.
fn Traffic.wait_within(edit self, longest: Int) -> Size? {
  while @shortest <= longest {
    due = @bits_due(@shortest)
    if due <= @shortest { return @shortest }
    @shortest = due
  }

  none
}

// The bits that can go first in `wait` + 1 bit times.
fn Traffic.bits_due(self, wait: Size) -> Int {
  last_micro = ((wait + 1) * second - 1) / @bus.bitrate
  var due = Int(@blocking)
  for period, bits in @bits_by_period { due += bits * (last_micro / period + 1) }
  due
}
