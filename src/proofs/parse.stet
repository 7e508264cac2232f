// What each statement means, for the proof that none is lost in reading.
part of parse

spec fn words_in(line: [u8]) -> List<List<u8>> { line.cut('#').0.word_list() }

spec fn is_a(keyword: [u8], words: [List<u8>]) -> Bool { words.size > 0 and words[0] == keyword }

spec fn count_statements(keyword: [u8], lines: [Text]) -> Int {
  lines.count(line => is_a(keyword, words_in(line)))
}

// The truck has what a statement says. `earlier` is the number of messages above that statement.
spec fn is_in_truck(words: [List<u8>], earlier: Int, truck: Truck) -> Bool {
  Bus { bitrate, identifier, limit } = truck.bus
  words.size == 0
    or gives_setting(words, bitrate, identifier, limit)
    or (any value in truck.values { gives_value(words, value) })
    or (truck.messages.get(earlier) is some(message) and gives_message(words, message))
    or any value in truck.values {
      value.in_service is some(place) and gives_field(words, earlier, value.name, place)
    }
}

spec fn is_in_draft(words: [List<u8>], earlier: Int, draft: Draft) -> Bool {
  words.size == 0
    or gives_setting(words, draft.bitrate, draft.identifier, draft.limit)
    or (any value in listed(draft.values) { gives_value(words, value) })
    or (draft.messages.get(earlier) is some(message) and gives_message(words, message))
    or any field in draft.fields { gives_field(words, earlier, field.value, field.place) }
}

spec fn gives_setting(
  words: [List<u8>],
  bitrate: Bitrate?,
  identifier: Identifier?,
  limit: Limit?,
) -> Bool {
  words.size == 2
    and ((is_a("bitrate", words) and bitrate is some(rate) and spells(words[1], rate))
      or (is_a("identifier", words) and identifier is some(kind) and spells(words[1], kind.bits))
      or (is_a("limit", words)
        and limit is some(share)
        and spells_quantity(words[1], "%", 2, share)))
}

spec fn gives_value(words: [List<u8>], value: Value) -> Bool {
  is_a("value", words)
    and words.size >= 5
    and words[1] == value.name
    and words[2] == value.sender
    and spells(words[3], value.width)
    and spells_period(words[4], value.period)
    and gives_receivers(words[5..], value.receivers)
}

spec fn gives_receivers(words: [List<u8>], receivers: [Receiver]) -> Bool {
  words.size == receivers.size and every i, receiver in receivers {
    if receiver.is_added {
      words[i] == "+" + receiver.name
    } else {
      words[i] == receiver.name and not words[i].starts_with("+")
    }
  }
}

spec fn gives_message(words: [List<u8>], message: Frame) -> Bool {
  is_a("message", words)
    and words.size == 4
    and words[1] == message.name
    and words[2] == message.sender
    and spells_period(words[3], message.period)
}

spec fn gives_field(words: [List<u8>], earlier: Int, name: Text, place: Place) -> Bool {
  is_a("field", words)
    and words.size == 3
    and words[1] == name
    and place.frame == earlier - 1
    and spells(words[2], place.offset)
}

spec fn spells(word: [u8], number: Int) -> Bool { value_of_digits(word, 10) == number }

spec fn spells_period(word: [u8], micros: Int) -> Bool {
  spells_quantity(word, "ms", 3, micros) or spells_quantity(word, "s", 6, micros)
}

// `number` is the decimal before the unit, with its point moved right by `places`.
spec fn spells_quantity(word: [u8], unit: [u8], places: Int, number: Int) -> Bool {
  opaque
  if not word.ends_with(unit) { return false }
  (whole, after_point) = word[..word.size - unit.size].cut('.')
  fraction = after_point else "0"
  fraction.size <= places and spells(whole + fraction.pad_end(places, '0'), number)
}

// The draft has only been added to.
spec fn Draft.continues(self, earlier: Draft) -> Bool {
  (earlier.bitrate is none or earlier.bitrate == @bitrate)
    and (earlier.identifier is none or earlier.identifier == @identifier)
    and (earlier.limit is none or earlier.limit == @limit)
    and listed(earlier.values).is_prefix_of(listed(@values))
    and earlier.messages.is_prefix_of(@messages)
    and earlier.fields.is_prefix_of(@fields)
}

// `values` are those of `start`, in service exactly where the fields say.
spec fn has_fields(values: [Value], start: [Value], fields: [FieldLine]) -> Bool {
  values.size == start.size
    and (every i, value in values { value == Value { ..start[i], in_service: value.in_service } })
    and (every field in fields {
      any value in values {
        value.name == field.value and value.in_service == field.place
      }
    })
    and values.count(value => value.in_service is not none) == fields.size
}

spec fn listed(values: Map<Text, Value>) -> [Value] {
  values.entry_list().map(entry => entry.value)
}

proof fn stays_in_draft(words: [List<u8>], earlier: Int, before: Draft, after: Draft) {
  require is_in_draft(words, earlier, before), after.continues(before)
  claim is_in_draft(words, earlier, after)
}

proof fn reaches_truck(words: [List<u8>], earlier: Int, draft: Draft, truck: Truck) {
  require is_in_draft(words, earlier, draft), truck.messages == draft.messages
  require draft.bitrate == truck.bus.bitrate, draft.limit == truck.bus.limit
  require draft.identifier is none or draft.identifier == truck.bus.identifier
  require has_fields(truck.values, listed(draft.values), draft.fields)
  claim is_in_truck(words, earlier, truck)
}
