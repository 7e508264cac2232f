// What the engineers know about a truck: its bus, its values and the messages in service.
import ./bus { Bus, Frame, Id, Length, Period, frame_bits, frame_bytes }

pub type Width = Int where 1 <= it <= frame_bits
pub type Offset = Int where 0 <= it < frame_bits

// Where a value travels: an index into a list of frames, and the value's first bit in that frame.
pub data Place { frame: Size, offset: Offset }

// `is_added` marks a receiver that doesn't read the value yet, even if the value is in service.
pub data Receiver { name: Text, is_added: Bool = false }

pub data Value {
  name: Text,
  sender: Text,
  width: Width,
  period: Period,  // The longest that its receivers can wait between two readings.
  receivers: List<Receiver> = [],
  in_service: Place? = none,  // Its place among the truck's messages, or none if it's new.
}

// An identifier that this sender's new frames may take.
pub data FreeId { sender: Text, id: Id }

pub data Truck { bus: Bus, values: List<Value>, messages: List<Frame>, free: List<FreeId> = [] }

// Either every message has an identifier, or the truck gives none at all.
pub fn Truck.has_ids(self) -> Bool {
  claim if @free.size > 0 { result }

  not @free.is_empty() or @messages.first()?.id is not none
}

// The layout in service obeys the rules, apart from the periods of messages that aren't sealed,
// which a plan can mend.
pub spec fn Truck.is_consistent(self) -> Bool {
  has_distinct_names(@messages) and are_laid_out(@values, @messages)
}

pub spec fn are_laid_out(values: [Value], messages: [Frame]) -> Bool {
  are_disjoint(values, places_in_service(values)) and every value in values {
    if value.in_service is some(place) {
      fits(value, place, messages)
        and if messages[place.frame].is_sealed { messages[place.frame].period <= value.period }
    }
  }
}

pub spec fn places_in_service(values: [Value]) -> [Place?] { values.map(value => value.in_service) }

// The value is inside a frame of its own sender.
pub spec fn fits(value: Value, place: Place, frames: [Frame]) -> Bool {
  place.frame < frames.size
    and frames[place.frame].sender == value.sender
    and place.offset + value.width <= 8 * frames[place.frame].length
}

// No two of the values that have a place overlap.
pub spec fn are_disjoint(values: [Value], places: [Place?]) -> Bool {
  places.size == values.size and every i in 0..values.size {
    every j in 0..values.size {
      if i != j and places[i] is some(a) and places[j] is some(b) {
        misses(a, values[i].width, b.frame, b.offset, b.offset + values[j].width)
      }
    }
  }
}

// A field is wholly outside the bits `from..to` of a frame.
pub spec fn misses(place: Place, width: Int, frame: Int, from: Int, to: Int) -> Bool {
  place.frame != frame or place.offset + width <= from or to <= place.offset
}

// No value has any of the bits `from..to` of this frame.
pub spec fn is_clear(values: [Value], places: [Place?], frame: Int, from: Int, to: Int) -> Bool {
  places.size == values.size and every i, value in values {
    if places[i] is some(place) { misses(place, value.width, frame, from, to) }
  }
}

// `taken` has a bit set for each bit that the first `count` values have in service.
pub spec fn marks_fields(taken: [u64], values: [Value], count: Int) -> Bool {
  every i, value in values {
    if i < count and value.in_service is some(place) {
      place.frame < taken.size and every bit in 0..64 {
        if place.offset <= bit < place.offset + value.width { has_bit(taken[place.frame], bit) }
      }
    }
  }
}

pub proof fn unmarked_bits_are_clear(taken: [u64], values: [Value], start: Place, width: Width) {
  spec end = start.offset + width

  require marks_fields(taken, values, values.size), start.frame < taken.size
  require every bit in 0..64 {
    if start.offset <= bit < end { not has_bit(taken[start.frame], bit) }
  }

  claim is_clear(values, places_in_service(values), start.frame, start.offset, end)

  // If a field met that run, they would share the later of their first bits.
  prove every value in values {
    if value.in_service is some(place)
        and not misses(place, value.width, start.frame, start.offset, end) {
      has_bit(taken[place.frame], max(place.offset, start.offset))
    }
  }
}

// A frame is known by its name, so two that shared one would read as a single frame.
pub spec fn has_distinct_names(frames: [Frame]) -> Bool {
  every i in 0..frames.size {
    every j in 0..i { frames[i].name != frames[j].name }
  }
}

pub spec fn Truck.has_sound_ids(self) -> Bool {
  are_given_once(@messages, @free)
    and every message in @messages { (message.id is not none) == @has_ids() }
}

// No identifier is given twice, whether to a message or as a free one.
pub spec fn are_given_once(messages: [Frame], free: [FreeId]) -> Bool {
  has_distinct_ids(messages)
    and free.all_distinct(entry => entry.id)
    and every message in messages {
      every entry in free { message.id != entry.id }
    }
}

pub spec fn has_distinct_ids(frames: [Frame]) -> Bool {
  every i in 0..frames.size {
    every j in 0..i { frames[i].id is none or frames[i].id != frames[j].id }
  }
}

// The bits of a frame that a field takes.
pub fn field_mask(offset: Offset, width: Width) -> u64 {
  require offset + width <= frame_bits
  claim every bit in 0..64 { has_bit(result, bit) == (offset <= bit < offset + width) } by bits

  (u64.max_value() >> (frame_bits - width)) <<% offset
}

expect field_mask(0, 64) == u64.max_value()
expect field_mask(4, 3) == 0b111_0000
expect field_mask(63, 1) == u64(1) << 63

// The bits that a frame of this length doesn't have.
pub fn past_end_mask(length: Length) -> u64 {
  claim every bit in 0..64 { has_bit(result, bit) == (bit >= 8 * length) } by bits

  if length == frame_bytes { 0 } else { u64.max_value() <<% (8 * length) }
}
