// Terms and lemmas for the proof that each delay is the formula's.
part of timing

spec fn total_bits(bitrate: Bitrate, bits_by_period: Map<Period, Size>, wait: Size) -> Int {
  bits_by_period.entry_list().sum(entry => entry.value * sends(bitrate, entry.key, wait))
}

proof fn total_grows(
  bitrate: Bitrate,
  bits_by_period: Map<Period, Size>,
  wait: Size,
  longer: Size,
) {
  require wait <= longer
  claim total_bits(bitrate, bits_by_period, wait) <= total_bits(bitrate, bits_by_period, longer)
}

// If two lists differ in just one frame's being ahead, their sums differ by that frame.
pub proof fn one_more_ahead(
  bus: Bus,
  frames: [Frame],
  id: Int,
  others: [Frame],
  other_id: Int,
  index: Int,
  wait: Size,
) {
  require others.size == frames.size, 0 <= index < frames.size
  require every i, frame in frames {
    frame.period == others[i].period
      and frame.length == others[i].length
      and (i == index or is_ahead(frame, id) == is_ahead(others[i], other_id))
  }

  require not is_ahead(frames[index], id), is_ahead(others[index], other_id)
  claim bits_ahead(bus, others, other_id, wait)
    == bits_ahead(bus, frames, id, wait) + bits_sent(bus, frames[index], wait)
}

pub proof fn same_ahead(
  bus: Bus,
  frames: [Frame],
  id: Int,
  others: [Frame],
  other_id: Int,
  wait: Size,
) {
  require others.size == frames.size
  require every i, frame in frames {
    frame.period == others[i].period
      and frame.length == others[i].length
      and is_ahead(frame, id) == is_ahead(others[i], other_id)
  }

  claim bits_ahead(bus, frames, id, wait) == bits_ahead(bus, others, other_id, wait)
}

pub proof fn no_less_ahead(
  bus: Bus,
  frames: [Frame],
  id: Int,
  others: [Frame],
  other_id: Int,
  wait: Size,
) {
  decreases frames.size
  require others.size == frames.size
  require every i, frame in frames {
    frame.period == others[i].period
      and frame.length == others[i].length
      and if is_ahead(frame, id) { is_ahead(others[i], other_id) }
  }

  claim bits_ahead(bus, frames, id, wait) <= bits_ahead(bus, others, other_id, wait)

  if frames.size > 0 {
    no_less_ahead(bus, frames[..frames.size - 1], id, others[..frames.size - 1], other_id, wait)
  }
}

pub proof fn sent_once(bus: Bus, frame: Frame, wait: Size) {
  require is_soon_enough(bus, frame, wait)
  claim bits_sent(bus, frame, wait) == bus.id_size.wire_bits(frame.length)
}
