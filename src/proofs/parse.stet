// What each statement means, for the proof that none is lost in reading.
part of parse

// A line ends with the first LF, CR LF or lone CR, and the last line needs none.
spec fn lines_in(text: [u8]) -> List<List<u8>> {
  decreases text.size

  if text.size == 0 { return [] }
  end = min(text.find_or_end('\n'), text.find_or_end('\r'))
  if end == text.size { return [text] }
  [text[..end]] + lines_in(text[end + if text[end..].starts_with("\r\n") { 2 } else { 1 }..])
}

spec fn words_in(line: [u8]) -> List<List<u8>> { line.cut('#').0.word_list() }

spec fn is_a(keyword: [u8], words: [List<u8>]) -> Bool { words.size > 0 and words[0] == keyword }

spec fn count_statements(keyword: [u8], lines: [Text]) -> Int {
  lines.count(line => is_a(keyword, words_in(line)))
}

// The truck has what a statement says. `earlier` is the number of messages above that statement.
spec fn is_in_truck(words: [List<u8>], earlier: Int, truck: Truck) -> Bool {
  Bus { bitrate, id_size, limit } = truck.bus
  words.size == 0
    or gives_setting(words, bitrate, id_size, limit)
    or (any value in truck.values { gives_value(words, value) })
    or (truck.messages.get(earlier) is some(message) and gives_message(words, message))
    or gives_free(words, truck.free)
    or any value in truck.values {
      value.in_service is some(place) and gives_field(words, earlier, value.name, place)
    }
}

spec fn is_in_draft(words: [List<u8>], earlier: Int, draft: Draft) -> Bool {
  words.size == 0
    or gives_setting(words, draft.bitrate, draft.id_size, draft.limit)
    or (any value in listed(draft.values) { gives_value(words, value) })
    or (draft.messages.get(earlier) is some(message) and gives_message(words, message))
    or gives_free(words, draft.free)
    or any field in draft.fields { gives_field(words, earlier, field.value, field.place) }
}

spec fn gives_setting(
  words: [List<u8>],
  bitrate: Bitrate?,
  id_size: IdSize?,
  limit: Limit?,
) -> Bool {
  words.size == 2
    and ((is_a("bitrate", words) and bitrate is some(rate) and spells(words[1], rate))
      or (is_a("identifier", words) and id_size is some(size) and spells(words[1], size.bits))
      or (is_a("limit", words)
        and limit is some(share)
        and spells_quantity(words[1], "%", 2, share)))
}

spec fn gives_value(words: [List<u8>], value: Value) -> Bool {
  is_a("value", words)
    and words.size >= 5
    and words[1] == value.name
    and words[2] == value.sender
    and spells(words[3], value.width)
    and spells_period(words[4], value.period)
    and gives_receivers(words[5..], value.receivers)
}

spec fn gives_receivers(words: [List<u8>], receivers: [Receiver]) -> Bool {
  words.size == receivers.size and every i, receiver in receivers {
    if receiver.is_added {
      words[i] == "+" + receiver.name
    } else {
      words[i] == receiver.name and not words[i].starts_with("+")
    }
  }
}

spec fn gives_message(words: [List<u8>], message: Frame) -> Bool {
  is_a("message", words)
    and words.size >= 4
    and words[1] == message.name
    and words[2] == message.sender
    and spells_period(words[3], message.period)
    and message.is_sealed == (words.size >= 5 and words[words.size - 1] == "sealed")
    and gives_length_and_id(words[4..words.size - Int(message.is_sealed)], message)
}

spec fn gives_length_and_id(words: [List<u8>], message: Frame) -> Bool {
  if message.id is some(id) {
    words.size >= 1
      and gives_length(words[..words.size - 1], message.length)
      and spells_id(words[words.size - 1], id)
  } else {
    gives_length(words, message.length)
  }
}

spec fn gives_length(words: [List<u8>], length: Int) -> Bool {
  if words.size == 0 {
    length == 8
  } else {
    words.size == 1 and not words[0].starts_with("0x") and spells(words[0], length)
  }
}

// Each identifier on the line is free for its sender.
spec fn gives_free(words: [List<u8>], free: [FreeId]) -> Bool {
  is_a("free", words) and words.size >= 3 and every i in 2..words.size {
    any entry in free { words[1] == entry.sender and spells_id(words[i], entry.id) }
  }
}

// No identifier is taken to be free unless a line says so.
spec fn are_all_listed(free: [FreeId], lines: [Text]) -> Bool {
  every entry in free {
    any line in lines { lists_free(words_in(line), entry) }
  }
}

spec fn lists_free(words: [List<u8>], free: FreeId) -> Bool {
  is_a("free", words)
    and words.size >= 3
    and words[1] == free.sender
    and any i in 2..words.size { spells_id(words[i], free.id) }
}

spec fn gives_field(words: [List<u8>], earlier: Int, name: Text, place: Place) -> Bool {
  is_a("field", words)
    and words.size == 3
    and words[1] == name
    and place.frame == earlier - 1
    and spells(words[2], place.offset)
}

spec fn spells(word: [u8], number: Int) -> Bool { value_of_digits(word, 10) == number }

spec fn spells_id(word: [u8], id: Int) -> Bool {
  word.starts_with("0x") and value_of_digits(word[2..], 16) == id
}

spec fn spells_period(word: [u8], micros: Int) -> Bool {
  spells_quantity(word, "ms", 3, micros) or spells_quantity(word, "s", 6, micros)
}

// `number` is the decimal before the unit, with its point moved right by `places`.
spec fn spells_quantity(word: [u8], unit: [u8], places: Int, number: Int) -> Bool {
  opaque
  if not word.ends_with(unit) { return false }
  (whole, after_point) = word[..word.size - unit.size].cut('.')
  fraction = after_point else "0"
  fraction.size <= places and spells(whole + fraction.pad_end(places, '0'), number)
}

// The draft has only been added to.
spec fn Draft.continues(self, earlier: Draft) -> Bool {
  (earlier.bitrate is none or earlier.bitrate == @bitrate)
    and (earlier.id_size is none or earlier.id_size == @id_size)
    and (earlier.limit is none or earlier.limit == @limit)
    and listed(earlier.values).is_prefix_of(listed(@values))
    and earlier.messages.is_prefix_of(@messages)
    and earlier.fields.is_prefix_of(@fields)
    and earlier.free.is_prefix_of(@free)
}

// `values` are those of `start`, in service exactly where the fields say.
spec fn has_fields(values: [Value], start: [Value], fields: [FieldLine]) -> Bool {
  values.size == start.size
    and (every i, value in values { value == Value { ..start[i], in_service: value.in_service } })
    and (every field in fields {
      any value in values {
        value.name == field.value and value.in_service == field.place
      }
    })
    and values.count(value => value.in_service is not none) == fields.size
}

spec fn listed(values: Map<Text, Value>) -> [Value] {
  values.entry_list().map(entry => entry.value)
}

proof fn stays_in_draft(words: [List<u8>], earlier: Int, before: Draft, after: Draft) {
  require is_in_draft(words, earlier, before), after.continues(before)
  claim is_in_draft(words, earlier, after)
}

proof fn reaches_truck(words: [List<u8>], earlier: Int, draft: Draft, truck: Truck) {
  require is_in_draft(words, earlier, draft),
    truck.messages == draft.messages,
    truck.free == draft.free
  require draft.bitrate == truck.bus.bitrate, draft.limit == truck.bus.limit
  require draft.id_size is none or draft.id_size == truck.bus.id_size
  require has_fields(truck.values, listed(draft.values), draft.fields)
  claim is_in_truck(words, earlier, truck)
}

// The rest shows that `split_lines`, which first turns each line break into LF, gives `lines_in`.
spec fn with_only_lf(text: [u8]) -> [u8] { text.replace("\r\n", "\n").replace("\r", "\n") }

proof fn replace_skips(start: [u8], rest: [u8], part: [u8], by: [u8]) {
  require part.size > 0
  require every i in 0..start.size { not appears_at(start + rest, part, i) }
  claim (start + rest).replace(part, by) == start + rest.replace(part, by)

  prove every i in 0..rest.size + 1 {
    appears_at(rest, part, i) == appears_at(start + rest, part, start.size + i)
  }
}

proof fn replace_first(rest: [u8], part: [u8], by: [u8]) {
  require part.size > 0
  claim (part + rest).replace(part, by) == by + rest.replace(part, by)
}

proof fn keeps_start(start: [u8], rest: [u8]) {
  require not start.has('\r')
  claim with_only_lf(start + rest) == start + with_only_lf(rest)

  replace_skips(start, rest, "\r\n", "\n")
}

proof fn break_becomes_lf(mark: [u8], rest: [u8]) {
  require mark == "\n" or mark == "\r\n" or (mark == "\r" and not rest.starts_with("\n"))
  claim with_only_lf(mark + rest) == "\n" + with_only_lf(rest)

  if mark == "\n" {
    keeps_start(mark, rest)
  } else if mark == "\r\n" {
    // The first replacement makes it an LF, which the second leaves alone.
    replace_first(rest, mark, "\n")
  } else {
    // A lone CR is left for the second replacement.
    replace_skips(mark, rest, "\r\n", "\n")
  }
}

proof fn splits_at_every_break(text: [u8]) {
  decreases text.size
  claim with_only_lf(text).line_list() == lines_in(text)

  spec end = min(text.find_or_end('\n'), text.find_or_end('\r'))
  keeps_start(text[..end], text[end..])
  if end < text.size {
    spec next = end + if text[end..].starts_with("\r\n") { 2 } else { 1 }
    break_becomes_lf(text[end..next], text[next..])
    splits_at_every_break(text[next..])
  }
}
