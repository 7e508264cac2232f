const j1939 = Bus { bitrate: 250_000, id_size: :extended, limit: 4000 }

fn full_frames(periods: [Period]) -> List<Frame> {
  periods.map(period => Frame { name: "M", sender: "engine", period })
}

test "loads match those worked out by hand" {
  expect j1939.load([]) == 0

  // 100 frames of 160 bits in each second are 16,000 of 250,000 bits.
  expect j1939.load(full_frames([10_000])) == 640
  expect Bus { ..j1939, id_size: :standard }.load(full_frames([10_000])) == 540

  // Each of these takes 2.1333…%, so rounding them one at a time would give too much.
  expect j1939.load(full_frames([30_000])) == 214
  expect j1939.load(full_frames([30_000, 30_000, 30_000])) == 640
}

test "the rarest frame still counts toward the load" {
  expect j1939.load(full_frames([10_000, Int.max_value()])) == 641
}

// These are 1,000 frames a second, which is exactly 64%.
test "a period that doesn't divide a week makes the load err on the high side" {
  expect j1939.load(full_frames(List.filled(11, Period(11_000)))) == 6401
}

test "the load may be far above the whole cable" {
  expect Bus { ..j1939, bitrate: 1 }.load(full_frames([1])) == 1_600_000_000_000
}

// A stuff bit can follow the first five bits, and then every four, up to the end of the checksum.
test "a frame's size on the wire follows from its format" {
  length = Length(each(0..=8))
  for (id_size, header) in [(IdSize.standard, 19), (IdSize.extended, 39)] {
    stuffed = header + 8 * length + 15
    expect id_size.wire_bits(length) == stuffed + (stuffed - 1) / 4 + 13
  }
}
