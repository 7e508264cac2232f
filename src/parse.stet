// Reads a truck's description, which has one statement on each line. README.md gives the format.
must only panic explicitly

part proofs/parse

import ./bus {
  Bitrate, Bus, Frame, Id, IdSize, Length, Limit, Period, frame_bits, frame_bytes, max_bitrate,
}
import ./truck {
  FreeId, Offset, Place, Receiver, Truck, Value, Width, are_given_once, are_laid_out, field_mask,
  has_distinct_names, marks_fields, unmarked_bits_are_clear,
}

// `line` is none if the mistake is that something is missing.
pub data BadInput { line: Int?, reason: Text }

// A mistake in one statement, before its line number is known.
type Mistake { reason: Text }

// A field may name a value that's listed later, so fields are looked up at the end.
type FieldLine { line: Int, value: Text, place: Place }

// The words that may follow a message's period.
type MessageExtras { bytes: Str?, id: Str?, is_sealed: Bool }

type Draft {
  bitrate: Bitrate? = none,
  id_size: IdSize? = none,
  limit: Limit? = none,
  values: Map<Text, Value> = Map(),
  messages: List<Frame> = [],
  message_lines: Map<Text, Int> = Map(),  // By name.
  open_message: Size? = none,  // The message that a field on the next line would belong to.
  fields: List<FieldLine> = [],
  free: List<FreeId> = [],
  id_lines: Map<Id, Int> = Map(),  // Every identifier so far, whether it's free or a message's.
}
  claim if @open_message is some(frame) { frame == @messages.size - 1 }
  claim has_distinct_names(@messages)
  claim every message in @messages { @message_lines.has(message.name) }
  claim every name, value in @values { value.name == name and value.in_service is none }
  claim are_given_once(@messages, @free)
  claim every message in @messages {
    if message.id is some(id) { @id_lines.has(id) }
  }
  claim every free in @free { @id_lines.has(free.id) }

pub fn parse_truck(text: Str) -> Truck fails BadInput {
  claim if succeeds {
    result.is_consistent() and result.has_sound_ids() and describes(split_lines(text), result)
  }

  parse_lines(split_lines(text))
}

// Every statement is in the truck as it's written, and the truck has nothing else. The report
// knows a value by its name, so no two share one.
spec fn describes(lines: [Text], truck: Truck) -> Bool {
  (every i, line in lines {
    is_in_truck(words_in(line), count_statements("message", lines[..i]), truck)
  })
    and count_statements("value", lines) == truck.values.size
    and truck.values.all_distinct(value => value.name)
    and count_statements("message", lines) == truck.messages.size
    and count_statements("field", lines)
      == truck.values.count(value => value.in_service is not none)
    and (count_statements("identifier", lines) > 0 or truck.bus.id_size == :extended)
    and are_all_listed(truck.free, lines)
}

fn parse_lines(lines: [Text]) -> Truck fails BadInput {
  claim if succeeds {
    result.is_consistent() and result.has_sound_ids() and describes(lines, result)
  }

  var draft = Draft {}
  for index, line in lines {
    invariant every i in 0..index {
      is_in_draft(words_in(lines[i]), count_statements("message", lines[..i]), draft)
    }

    invariant count_statements("value", lines[..index]) == draft.values.size
    invariant count_statements("message", lines[..index]) == draft.messages.size
    invariant count_statements("field", lines[..index]) == draft.fields.size
    invariant count_statements("identifier", lines[..index]) == Int(draft.id_size is not none)
    invariant are_all_listed(draft.free, lines)

    if has_unusual_break(line) {
      fail BadInput { line: index + 1, reason: "a line has to end with LF, CR LF or CR" }
    }

    (statement, _) = line.cut('#')
    words = statement.words().list()
    prove words == words_in(line)
    if words.is_empty() { continue }
    spec before = draft
    draft.add_statement(words, index + 1) catch e {
      fail BadInput { line: index + 1, reason: e.reason }
    }

    prove every i in 0..index {
      is_in_draft(words_in(lines[i]), count_statements("message", lines[..i]), draft)
    } by {
      stays_in_draft(words_in(lines[i]), count_statements("message", lines[..i]), before, draft)
    }
  }

  bitrate = draft.bitrate else fail BadInput { line: none, reason: "no bitrate is given" }
  limit = draft.limit else fail BadInput { line: none, reason: "no limit is given" }

  id_size = draft.id_size else :extended
  draft.check_ids(id_size)

  spec complete = draft
  parsed = Truck {
    bus: Bus { bitrate, id_size, limit },
    values: with_fields(draft.values, draft.fields, draft.messages),
    messages: draft.messages,
    free: draft.free,
  }

  prove every i, line in lines {
    is_in_truck(words_in(line), count_statements("message", lines[..i]), parsed)
  } by {
    reaches_truck(words_in(line), count_statements("message", lines[..i]), complete, parsed)
  }

  parsed
}

fn split_lines(text: Str) -> List<Text> {
  // No text is lost but a byte-order mark, and a comment can't swallow the next line's statement.
  claim result == lines_in(if text.starts_with("\u{feff}") { text.bytes[3..] } else { text })
  claim every line in result { not line.has('\n') and not line.has('\r') }

  proof splits_at_every_break(text)
  text.replace("\r\n", "\n").replace("\r", "\n").lines().map(line => copy line)
}

// Some editors start a new line at these and others don't, so there's no telling what was meant.
fn has_unusual_break(line: Str) -> Bool {
  ["\u{b}", "\u{c}", "\u{85}", "\u{2028}", "\u{2029}"].any(mark => line.trim().contains(mark))
}

fn Draft.add_statement(edit self, words: [Str], line: Int) {
  claim if succeeds {
    @continues(old self) and is_in_draft(words, old @messages.size, self)
  }

  claim if succeeds {
    @values.size == old @values.size + Int(is_a("value", words))
      and @messages.size == old @messages.size + Int(is_a("message", words))
      and @fields.size == old @fields.size + Int(is_a("field", words))
      and Int(@id_size is not none)
        == Int(old @id_size is not none) + Int(is_a("identifier", words))
  }

  claim if succeeds {
    every i in (old @free.size)..@free.size { lists_free(words, @free[i]) }
  }

  open_message = @open_message.take()
  match words {
    ["bitrate", number] => set_once(edit @bitrate, parse_bitrate(number), "bitrate")
    ["identifier", bits] => set_once(edit @id_size, parse_id_size(bits), "identifier")
    ["limit", percent] => set_once(edit @limit, parse_limit(percent), "limit")
    ["value", name, sender, width, period, ..] => {
      if @values.has(name) { fail Mistake { reason: "value {name} is listed twice" } }
      @values[name] = Value {
        name: parse_name(name),
        sender: parse_name(sender),
        width: parse_width(width),
        period: parse_period(period),
        receivers: parse_rest_of_value(words[5..]),
      }
    }
    ["message", name, sender, period, ..] => {
      extras = message_extras(words[4..]) else fail Mistake { reason: "expected {usage(words)}" }
      if @message_lines.has(name) { fail Mistake { reason: "message {name} is listed twice" } }
      message = Frame {
        name: parse_name(name),
        sender: parse_name(sender),
        period: parse_period(period),
        length: if extras.bytes is some(word) { parse_length(word) } else { frame_bytes },
        id: if extras.id is some(word) { parse_new_id(word, line, edit @id_lines) } else { none },
        is_sealed: extras.is_sealed,
      }

      @message_lines[name] = line
      @messages.push(message)
      @open_message = @messages.size - 1
    }
    ["free", sender, _, ..] => @add_free(parse_name(sender), words[2..], line)
    ["field", value, offset] => {
      frame = open_message else fail Mistake { reason: "a field has to follow its message" }
      @open_message = frame
      place = Place { frame, offset: parse_offset(offset, @messages[frame].name) }
      @fields.push(FieldLine { line, value, place })
    }
    else => fail Mistake { reason: "expected {usage(words)}" }
  }
}

// Tells apart `[BYTES] [ID] [sealed]` from the end, since only the last two are known by their
// looks. Returns none if there are words left over.
fn message_extras(words: [Str]) -> MessageExtras? {
  (before_seal, seal) = cut_last_if(words, word => word == "sealed")
  (before_id, id) = cut_last_if(before_seal, word => word.starts_with("0x"))
  if before_id.size > 1 { return none }
  MessageExtras { bytes: before_id.first(), id, is_sealed: seal is not none }
}

// Returns the words that are left, and the last one if it matches.
fn cut_last_if(words: [Str], matches: fn(Str) -> Bool) -> ([Str], Str?) {
  match words {
    [.., last] if matches(last) => (words[..words.size - 1], last)
    else => (words, none)
  }
}

fn Draft.add_free(edit self, sender: Text, words: [Str], line: Int) {
  claim if succeeds {
    (old @free).is_prefix_of(@free)
      and @free.size == old @free.size + words.size
      and every i, word in words {
        @free[old @free.size + i].sender == sender and spells_id(word, @free[old @free.size + i].id)
      }
  }

  for at, word in words {
    invariant (old @free).is_prefix_of(@free) and @free.size == old @free.size + at

    id = parse_new_id(word, line, edit @id_lines)
    @free.push(FreeId { sender, id })
  }
}

// These rules depend on lines that may come later, so they're checked at the end.
fn Draft.check_ids(self, id_size: IdSize) {
  claim if succeeds {
    @id_lines.is_empty() or every message in @messages { message.id is not none }
  }

  if @id_lines.is_empty() { return }
  for message in @messages {
    if message.id is none {
      fail BadInput {
        line: @message_lines.get(message.name) else panic("each message has a line"),
        reason: "message {message.name} needs an identifier, since the file gives others",
      }
    }
  }

  for id, line in @id_lines {
    if id > id_size.highest {
      fail BadInput { line, reason: "{id_size.text_of(id)} needs more than {id_size.bits} bits" }
    }
  }
}

fn usage(words: [Str]) -> Text {
  match words {
    ["bitrate", ..] => "bitrate BITS_PER_SECOND"
    ["identifier", ..] => "identifier BITS"
    ["limit", ..] => "limit PERCENT%"
    ["value", ..] => "value NAME SENDER WIDTH PERIOD RECEIVER..."
    ["message", ..] => "message NAME SENDER PERIOD [BYTES] [ID] [sealed]"
    ["free", ..] => "free SENDER ID..."
    ["field", ..] => "field VALUE OFFSET"
    else => "bitrate, identifier, limit, value, message, field or free"
  }
}

fn set_once<T>(edit setting: T?, take choice: T, name: Str) {
  if setting is not none { fail Mistake { reason: "the {name} is given twice" } }
  setting = choice
}

// Returns the values, each with the place that its field gives it.
fn with_fields(
  take values: Map<Text, Value>,
  fields: [FieldLine],
  messages: [Frame],
) -> List<Value> {
  proved require every name, value in values { value.name == name and value.in_service is none }
  claim if succeeds { are_laid_out(result, messages) }
  claim if succeeds { has_fields(result, listed(old values), fields) }

  var taken = List.filled(messages.size, u64(0))
  for at, field in fields {
    invariant has_fields(listed(values), listed(old values), fields[..at])

    put_in_service(field, messages, edit values, edit taken) catch e {
      fail BadInput { line: field.line, reason: e.reason }
    }
  }

  values.values()
}

// No plan could mend a layout that's already wrong, so it's refused here, where its line is known.
fn put_in_service(
  field: FieldLine,
  messages: [Frame],
  edit values: Map<Text, Value>,
  edit taken: [u64],
) {
  require taken.size == messages.size
  proved require are_laid_out(listed(values), messages)
    and marks_fields(taken, listed(values), values.size)
  claim if succeeds {
    are_laid_out(listed(values), messages) and marks_fields(taken, listed(values), values.size)
  }

  claim if succeeds {
    values.size == old values.size and any i, entry in (old values).entry_list() {
      entry.key == field.value
        and entry.value.in_service is none
        and listed(values)
          == listed(old values).with_item_at(i, Value { ..entry.value, in_service: field.place })
    }
  }

  name = field.value
  place = field.place
  message = messages.get(place.frame) else panic("a field follows its message")
  edit value = values.get(name) else fail Mistake { reason: "no value is named {name}" }
  if value.in_service is not none { fail Mistake { reason: "{name} is in service twice" } }
  if value.sender != message.sender {
    fail Mistake {
      reason: "{name} is sent by {value.sender}, but {message.name} by {message.sender}",
    }
  }

  if place.offset + value.width > message.data_bits() {
    fail Mistake { reason: "{name} runs past the end of {message.name}" }
  }

  if message.is_sealed and value.period < message.period {
    fail Mistake {
      reason: "{name} is needed more often than {message.name} is sent, "
        + "and a sealed message can't be sped up",
    }
  }

  mask = field_mask(place.offset, value.width)
  if taken[place.frame] & mask != 0 {
    fail Mistake { reason: "{name} overlaps another field of {message.name}" }
  }

  proof unmarked_bits_are_clear(taken, listed(old values), place, value.width)
  taken[place.frame] |= mask
  value.in_service = place
}

fn parse_name(word: Str) -> Text {
  if word.is_empty() or not word.bytes.all(b => b.is_letter() or b.is_digit() or "_-.".has(b)) {
    fail unexpected(word, "a name made of ASCII letters, digits, _, - and .")
  }

  word
}

// Reads the rest of a value's line. If that has several mistakes, the first is reported.
fn parse_rest_of_value(words: [Str]) -> List<Receiver> {
  claim if succeeds { gives_receivers(words, result) }

  end = find_lost_break(words) else words.size
  receivers = parse_receivers(words[..end])
  if words.get(end) is some(word) { fail unexpected(word, "a receiver or a new line") }
  receivers
}

fn parse_receivers(words: [Str]) -> List<Receiver> {
  claim if succeeds { gives_receivers(words, result) }

  var receivers = List<Receiver>(), seen = Set<Text>()
  for word in words {
    name = word.trim_prefix("+")
    if seen.has(name) { fail Mistake { reason: "receiver {name} is listed twice" } }
    seen.add(name)
    receivers.push(Receiver { name: parse_name(name), is_added: word.starts_with("+") })
  }

  receivers
}

// If a line break is lost, the next statement could pass for more receivers. This finds the first
// word that gives it away: a period, an ID, or a number after its keyword, which may be joined to a
// name.
fn find_lost_break(words: [Str]) -> Size? {
  claim if result is some(at) { at < words.size }

  var follows_keyword = false
  for at, word in words {
    name = word.trim_prefix("+")
    if micros_in(name) is not none or is_like_id(name) { return at }
    if follows_keyword and name.get(0) is some('0'..='9') { return at }
    if ends_with_keyword(name) { follows_keyword = true }
  }

  none
}

fn is_like_id(word: Str) -> Bool {
  digits = word.strip_prefix("0x") else return false
  not digits.is_empty() and digits.bytes.all(b => b.to_digit(16) is not none)
}

// A limit needs no such test, since `%` can't be in a name, and nor does `free`, which has an ID.
fn ends_with_keyword(word: Str) -> Bool {
  ["bitrate", "identifier", "value", "message", "field"].any(keyword => word.ends_with(keyword))
}

fn parse_bitrate(word: Str) -> Bitrate {
  number_in(word, 1, max_bitrate)
    else fail unexpected(word, "a bitrate such as 250000, and at most {max_bitrate}")
}

fn parse_id_size(word: Str) -> IdSize {
  claim if succeeds { spells(word, result.bits) }

  IdSize.all.first_where(size => word == "{size.bits}") else fail unexpected(word, "11 or 29")
}

// Refuses an identifier that's in `lines` already, and otherwise adds it.
fn parse_new_id(word: Str, line: Int, edit lines: Map<Id, Int>) -> Id {
  claim if succeeds {
    spells_id(word, result) and not (old lines).has(result) and lines.has(result)
  }

  claim every id: Id {
    if (old lines).has(id) { lines.has(id) }
  }

  id = id_in(word) else fail unexpected(word, "an identifier from 0x0 to 0x1FFFFFFF")
  if lines.get(id) is some(first) {
    fail Mistake { reason: "identifier {word} is already given on line {first}" }
  }

  lines[id] = line
  id
}

fn id_in(word: Str) -> Id? { Id.of(try (try word.strip_prefix("0x")).parse_digits(16)) }

fn parse_width(word: Str) -> Width {
  number_in(word, 1, frame_bits) else fail unexpected(word, "a width from 1 to 64 bits")
}

fn parse_offset(word: Str, message: Str) -> Offset {
  number_in(word, 0, frame_bits - 1)
    else fail unexpected(word, "an offset from 0 to 63", context: " in {message}")
}

fn parse_length(word: Str) -> Length {
  number_in(word, 0, frame_bytes) else fail unexpected(word, "a length from 0 to 8 bytes")
}

fn parse_limit(word: Str) -> Limit {
  if quantity(word, "%", 2) is some(share) and Limit.of(share) is some(limit) { return limit }
  fail unexpected(word, "a limit from 0% to 100%, with at most two decimal places")
}

fn parse_period(word: Str) -> Period {
  if micros_in(word) is some(count) and Period.of(count) is some(period) { return period }
  fail unexpected(word, "a period above zero in whole microseconds, written like 12.5ms or 1s")
}

fn micros_in(word: Str) -> Int? { quantity(word, "ms", 3) else quantity(word, "s", 6) }

fn number_in(word: Str, low: Int, high: Int) -> Int? {
  claim if result is some(number) { low <= number <= high and spells(word, number) }

  number = try Int.of(try word.to_u64())
  if low <= number <= high { number } else { none }
}

// Reads a decimal that ends with a unit, and moves its point right. With 3 places, 1.5ms is 1500.
fn quantity(word: Str, unit: Str, places: u8) -> Int? {
  claim if result is some(number) { spells_quantity(word, unit, places, number) }

  (whole, after_point) = (try word.strip_suffix(unit)).cut('.')
  fraction = after_point else "0"
  if whole.is_empty() or not (1 <= fraction.size <= places) { return none }
  number_in(whole + fraction.pad_end(places, '0'), 0, Int.max_value())
}

// `context` is added to the end of the reason.
fn unexpected(word: Str, wanted: Str, context: Str = "") -> Mistake {
  Mistake { reason: "expected {wanted}, but found \"{word}\"{context}" }
}
