// Terms and lemmas for the proof that the gaps are just the runs of spare bits.
part of gaps

// Each bit that's set in `taken` belongs to a value in service.
spec fn marks_only_fields(taken: [u64], values: [Value]) -> Bool {
  every frame, bits in taken {
    every bit in 0..64 {
      if has_bit(bits, bit) {
        any value in values {
          value.in_service is some(place) and not misses(place, value.width, frame, bit, bit + 1)
        }
      }
    }
  }
}

spec fn avoids(gap: Gap, taken: u64) -> Bool {
  end = gap.start.offset + gap.width
  end <= 64 and every bit in 0..64 {
    if gap.start.offset <= bit < end { not has_bit(taken, bit) }
  }
}

proof fn lowest_run(spare: u64, taken: u64, offset: Int, width: Int) {
  require spare != 0, spare & taken == 0, offset == spare.trailing_zeros()
  require width == (~(spare >> offset)).trailing_zeros()
  claim width >= 1 and offset + width <= 64 by bits
  claim every bit in 0..64 {
    if offset <= bit < offset + width { not has_bit(taken, bit) }
  } by bits

  claim (spare ^ field_mask(offset, width)).trailing_zeros() >= offset + width by bits
}

// Any other run of spare bits is inside the lowest, or is untouched when that's removed.
proof fn lowest_run_is_whole(spare: u64, offset: Int, width: Int, run: Gap) {
  require spare != 0, offset == spare.trailing_zeros()
  require width == (~(spare >> offset)).trailing_zeros(), width >= 1, offset + width <= 64
  require avoids(run, ~spare)
  claim (offset <= run.start.offset and run.start.offset + run.width <= offset + width)
    or avoids(run, ~(spare ^ field_mask(offset, width)))

  prove every bit in 0..64 {
    if bit < offset or bit == offset + width { has_bit(~spare, bit) }
  } by bits
}
