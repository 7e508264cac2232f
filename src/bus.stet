// The shared cable, and the load that periodic frames put on it.
//
// Load is worked out in whole numbers, by counting the frames that are sent in a week. Nearly every
// period in real use divides a week, so the count is exact. For any other it's rounded up.

pub const frame_bytes = 8  // The data in a full frame, as each new one is.
pub const frame_bits = 8 * frame_bytes
pub const max_bitrate = 1_000_000  // Classic CAN runs no faster.
pub const max_id = 0x1FFF_FFFF

const week_seconds = 7 * 24 * 60 * 60
const week_micros = week_seconds * 1_000_000

pub type Micros = Int where it >= 1                  // A span of time, in microseconds.
pub type Period = Micros                             // The time from one sending to the next.
pub type Bitrate = Int where 1 <= it <= max_bitrate  // In bits per second.
pub type Limit = Int where 0 <= it <= 10_000         // In hundredths of a percent.
pub type Length = Int where 0 <= it <= frame_bytes   // In bytes of data.
pub type Id = Int where 0 <= it <= max_id            // A CAN identifier. The lowest wins the bus.

// A periodic message, which is either in service or planned.
pub data Frame {
  name: Text,
  sender: Text,
  period: Period,
  length: Length = frame_bytes,
  id: Id? = none,
  is_sealed: Bool = false,  // It's in service, and isn't ours to alter.
}

pub fn Frame.data_bits(self) -> Int { 8 * @length }

// For a frame that's known to have an identifier. A new frame has none until one is chosen.
pub fn Frame.known_id(self) -> Id { @id else panic("each frame has an identifier") }

// The two sizes of CAN identifier. `overhead_bits` is what a frame with no data takes on the cable.
pub table IdSize | bits: u8 | overhead_bits: u8 | highest: Id | hex_digits: u8 {
  standard       | 11       | 55                | 0x7FF       | 3
  extended       | 29       | 80                | max_id      | 8
}

// The most that a frame can take on the cable, with its header, its checksum, the worst case of
// stuff bits and the gap that follows it.
pub fn IdSize.wire_bits(self, length: Length) -> Int { @overhead_bits + 10 * length }

pub fn IdSize.text_of(self, id: Id) -> Text { "0x{id.hex(@hex_digits).upper_ascii()}" }

pub data Bus { bitrate: Bitrate, id_size: IdSize, limit: Limit }

pub fn sends_per_week(period: Period) -> Int {
  claim (result - 1) * period < week_micros <= result * period

  (week_micros - 1) / period + 1
}

// The share of the cable's time that these frames take, in hundredths of a percent.
// It's rounded up, so a load that's over a limit never looks equal to it.
pub fn Bus.load(self, frames: [Frame]) -> i128 {
  // The load is never understated.
  claim every span: Size { @takes_at_most(frames, span, result) }

  // For periods that divide a week, it's the lowest figure that isn't.
  claim if all_divide_week(frames) { not @takes_at_most(frames, week_micros, result - 1) }

  var bits = i128(0)
  for at, frame in frames {
    invariant every span: Size { @bits_due(frames[..at], span) * week_micros <= bits * span }

    bits += sends_per_week(frame.period) * @id_size.wire_bits(frame.length)
  }

  used = bits * 10_000
  available = i128(@bitrate) * week_seconds
  (used + available - 1) / available
}

// Whether the frames that fall due in `span` microseconds take at most `share` hundredths of a
// percent of that time. For a span that all the periods divide, this is the exact load.
pub spec fn Bus.takes_at_most(self, frames: [Frame], span: Int, share: Int) -> Bool {
  @bits_due(frames, span) * 1_000_000 * 10_000 <= share * @bitrate * span
}

// Each frame counts at its own length.
spec fn Bus.bits_due(self, frames: [Frame], span: Int) -> Int {
  frames.sum(frame => (span / frame.period) * @id_size.wire_bits(frame.length))
}

pub spec fn all_divide_week(frames: [Frame]) -> Bool {
  every frame in frames { week_micros % frame.period == 0 }
}
