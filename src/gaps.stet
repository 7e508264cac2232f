// Finds the runs of spare bits in the messages in service, and picks those that are of any use.
part proofs/gaps

import ./bins { Gap, Item }
import ./bus { Frame, Period, frame_bits }
import ./truck {
  Place, Value, field_mask, fits, is_clear, marks_fields, misses, past_end_mask, places_in_service,
  unmarked_bits_are_clear,
}

// The gap is an unused part of one of this sender's frames, which isn't sealed.
pub spec fn is_spare(
  gap: Gap,
  sender: Text,
  values: [Value],
  places: [Place?],
  frames: [Frame],
) -> Bool {
  Place { frame, offset } = gap.start
  frame < frames.size
    and frames[frame].sender == sender
    and not frames[frame].is_sealed
    and frames[frame].period == gap.period
    and offset + gap.width <= 8 * frames[frame].length
    and is_clear(values, places, frame, offset, offset + gap.width)
}

pub spec fn are_gaps_apart(first: Gap?, second: Gap?) -> Bool {
  if first is some(a) and second is some(b) {
    misses(a.start, a.width, b.start.frame, b.start.offset, b.start.offset + b.width)
  }
}

pub spec fn are_separate(gaps: [Gap]) -> Bool {
  every i in 0..gaps.size {
    every j in 0..i { are_gaps_apart(gaps[i], gaps[j]) }
  }
}

pub spec fn are_spare(gaps: [Gap], sender: Text, values: [Value], frames: [Frame]) -> Bool {
  are_separate(gaps) and every gap in gaps {
    is_spare(gap, sender, values, places_in_service(values), frames)
  }
}

// Each run of spare bits that the sender has in the first `count` frames is inside one of the gaps.
spec fn has_all_runs(
  gaps: [Gap],
  sender: Text,
  values: [Value],
  frames: [Frame],
  count: Int,
) -> Bool {
  every run: Gap {
    if run.start.frame < count
        and is_spare(run, sender, values, places_in_service(values), frames) {
      is_inside_one(run, gaps)
    }
  }
}

pub spec fn is_inside_one(run: Gap, gaps: [Gap]) -> Bool {
  any gap in gaps {
    gap.start.frame == run.start.frame
      and gap.start.offset <= run.start.offset
      and run.start.offset + run.width <= gap.start.offset + gap.width
  }
}

pub spec fn fields_fit(values: [Value], frames: [Frame]) -> Bool {
  every value in values {
    if value.in_service is some(place) { fits(value, place, frames) }
  }
}

// Returns the runs of spare bits that each of these senders has, in messages that aren't sealed.
pub fn gaps_by_sender(senders: [Text], values: [Value], frames: [Frame]) -> Map<Text, List<Gap>> {
  proved require fields_fit(values, frames)
  claim every sender in senders { result.has(sender) }
  claim every sender, own in result {
    are_spare(own, sender, values, frames)
      and has_all_runs(own, sender, values, frames, frames.size)
  }

  taken = bits_in_service(values, frames)
  var gaps = Map.of(senders, sender => (sender, List<Gap>()))
  for index, frame in frames {
    // The gaps so far are all in earlier frames, so this frame's can't meet them.
    invariant every sender, own in gaps {
      are_spare(own, sender, values, frames) and every gap in own { gap.start.frame < index }
    }

    // No run of spare bits in an earlier frame has been missed.
    invariant every sender, own in gaps { has_all_runs(own, sender, values, frames, index) }

    if frame.is_sealed { continue }
    edit own = gaps.get(frame.sender) else continue
    found = find_gaps(index, frame.period, taken[index] | past_end_mask(frame.length))
    prove every gap in found {
      is_spare(gap, frame.sender, values, places_in_service(values), frames)
    } by {
      unmarked_bits_are_clear(taken, values, gap.start, gap.width)
    }

    prove every run: Gap {
      if run.start.frame == index
          and is_spare(run, frame.sender, values, places_in_service(values), frames) {
        avoids(run, taken[index] | past_end_mask(frame.length))
      }
    }

    own.append(found)
  }

  gaps
}

// Returns a mask for each frame, of the bits that its values in service have.
fn bits_in_service(values: [Value], frames: [Frame]) -> List<u64> {
  proved require fields_fit(values, frames)
  claim result.size == frames.size
  claim marks_fields(result, values, values.size) and marks_only_fields(result, values)

  var taken = List.filled(frames.size, u64(0))
  for value in values {
    place = value.in_service else continue
    taken[place.frame] |= field_mask(place.offset, value.width)
  }

  taken
}

// The runs of bits that aren't `taken` in a frame.
fn find_gaps(frame: Size, period: Period, taken: u64) -> List<Gap> {
  claim are_separate(result)
  claim every gap in result {
    gap.start.frame == frame and gap.period == period and avoids(gap, taken)
  }

  claim every run: Gap {
    if run.start.frame == frame and avoids(run, taken) { is_inside_one(run, result) }
  }

  var gaps = List<Gap>(), spare = ~taken
  while spare != 0 {
    decreases 64 - spare.trailing_zeros()
    invariant spare & taken == 0 and are_separate(gaps)
    invariant every gap in gaps {
      gap.start.frame == frame
        and gap.period == period
        and avoids(gap, taken)
        and gap.start.offset + gap.width <= spare.trailing_zeros()
    }

    invariant every run: Gap {
      if run.start.frame == frame and avoids(run, taken) {
        is_inside_one(run, gaps) or avoids(run, ~spare)
      }
    }

    offset = spare.trailing_zeros()
    width = (~(spare >> offset)).trailing_zeros()
    proof lowest_run(spare, taken, offset, width)
    prove every run: Gap {
      if avoids(run, ~spare) {
        (offset <= run.start.offset and run.start.offset + run.width <= offset + width)
          or avoids(run, ~(spare ^ field_mask(offset, width)))
      }
    } by {
      lowest_run_is_whole(spare, offset, width, run)
    }

    gaps.push(Gap { start: Place { frame, offset }, width, period })
    spare ^= field_mask(offset, width)
  }

  gaps
}

// The gap is wide enough and sent often enough for one of these items.
pub spec fn is_usable(gap: Gap, items: [Item]) -> Bool {
  any item in items { item.width <= gap.width and gap.period <= item.period }
}

pub fn usable_gaps(gaps: [Gap], items: [Item]) -> List<Gap> {
  claim result == gaps.filter(gap => is_usable(gap, items))

  // The longest period among the items of each width, or 0 if there are none.
  var slowest = [0; frame_bits + 1]
  for at, item in items {
    invariant every done in items[..at] { done.period <= slowest[done.width] }
    invariant every width, period in slowest {
      period == 0 or any done in items[..at] { done.width == width and done.period == period }
    }

    slowest[item.width] = max(slowest[item.width], item.period)
  }

  gaps.filter(gap => slowest[..gap.width + 1].any(period => gap.period <= period))
}
