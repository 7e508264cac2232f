import ./test_helpers/samples { Sample, Style, Unit }

const settings = "bitrate 250000\nlimit 10%\n"

const sample = """
  bitrate 250000  # J1939
  limit 37.5%

  message EEC1 engine 20ms
    field speed 24

    field mode 0
  value speed engine 16 20ms dash +logger
  value mode engine 4 1.5s
  value oil engine 16 12.5ms dash
  """

// What's wrong with the sample once these lines follow it, starting at line 11.
fn complaint(lines: Str) -> Text {
  _ = parse_truck("{sample}\n{lines}") catch e { return "{e.line else 0}: {e.reason}" }
  "nothing"
}

fn refused_line(text: Str) -> Int? {
  _ = parse_truck(text) catch e { return e.line }
  none
}

// Whole trucks.

test "reads every kind of statement" {
  expected = Truck {
    bus: Bus { bitrate: 250_000, id_size: :extended, limit: 3750 },
    messages: [Frame { name: "EEC1", sender: "engine", period: 20_000 }],
    values: [
      Value {
        name: "speed",
        sender: "engine",
        width: 16,
        period: 20_000,
        receivers: [Receiver { name: "dash" }, Receiver { name: "logger", is_added: true }],
        in_service: Place { frame: 0, offset: 24 },
      },
      Value {
        name: "mode",
        sender: "engine",
        width: 4,
        period: 1_500_000,
        in_service: Place { frame: 0, offset: 0 },
      },
      Value {
        name: "oil",
        sender: "engine",
        width: 16,
        period: 12_500,
        receivers: [Receiver { name: "dash" }],
      },
    ],
  }

  expect parse_truck(sample) == expected

  short = Truck { ..expected, bus: Bus { ..expected.bus, id_size: :standard } }
  expect parse_truck("identifier 11\n{sample}") == short

  // Once a file has a free identifier, its message needs one too.
  with_id = sample.replace("EEC1 engine 20ms", "EEC1 engine 20ms 0x100")
  expect parse_truck("{with_id}\nfree engine 0x101") == Truck {
    ..expected,
    messages: [Frame { ..expected.messages[0], id: 0x100 }],
    free: [FreeId { sender: "engine", id: 0x101 }],
  }
}

test "a generated truck reads back, however it's written" (generated: Sample) {
  parsed = parse_truck(generated.text())
  expect parsed.bus.bitrate == generated.bitrate.bits_per_second()
  expect parsed.bus.id_size.overhead_bits == generated.id_size.overhead_bits
  expect parsed.bus.limit == generated.limit
  expect parsed.messages == List.filled_by(generated.messages.size, i => Frame {
    name: generated.message_name(i),
    sender: generated.messages[i].sender.name,
    period: generated.messages[i].period.micros(),
    length: generated.messages[i].length(),
    is_sealed: generated.messages[i].is_sealed,
  })

  expect parsed.values == generated.listed().map(entry => Value {
    name: entry.name,
    sender: entry.value.sender.name,
    width: entry.value.width,
    period: entry.value.period.micros(),
    receivers: Unit.all
      .filter(unit => entry.value.interests[Int(unit)] != :ignores)
      .map(unit => Receiver {
        name: unit.name,
        is_added: entry.value.interests[Int(unit)] == :is_added,
      }),
    in_service: entry.in_service.map(((frame, offset)) => Place { frame, offset }),
  })
}

test "a mistake is reported with its line" {
  expect complaint("limit 50%") == "11: the limit is given twice"
  expect complaint("value oil brakes 8 1s") == "11: value oil is listed twice"
  expect complaint("message EEC1 brakes 1s") == "11: message EEC1 is listed twice"
  expect complaint("value air brakes 8 1s dash +dash") == "11: receiver dash is listed twice"
  expect complaint("value air brakes 8")
    == "11: expected value NAME SENDER WIDTH PERIOD RECEIVER..."
  expect complaint("signal air")
    == "11: expected bitrate, identifier, limit, value, message, field or free"
  expect complaint("field oil 40") == "11: a field has to follow its message"
  expect complaint("value air brakes 8 1s dash, logger")
    == `11: expected a name made of ASCII letters, digits, _, - and ., but found "dash,"`
}

// Lines, and how they end.

test "reads a file that was saved on Windows" {
  expect parse_truck("\u{feff}" + sample.replace("\n", "\r\n")) == parse_truck(sample)
}

test "any line may end with LF, CR LF or CR, and each counts as one line" {
  (first, second) = (each("\n", "\r\n", "\r"), each("\n", "\r\n", "\r"))
  expect parse_truck(sample.replace("\n", first)) == parse_truck(sample)
  expect complaint("# note{first}value air brakes 8 1s{second}limit 1%")
    == "13: the limit is given twice"
}

test "an unusual line break is refused, so that it can't hide a statement" {
  start = each("# note", "value air brakes 8 1s")
  mark = each("\u{b}", "\u{c}", "\u{85}", "\u{2028}", "\u{2029}")
  expect complaint("{start}{mark}value fan engine 8 1ms")
    == "11: a line has to end with LF, CR LF or CR"
}

test "a page break may stand between lines, and a comment needn't be ASCII" {
  expect parse_truck("\u{c}\n# 90 °C\t… Å\n\u{c}{sample}") == parse_truck(sample)
}

test "any two statements on one line are refused at that line" (
  generated: Sample,
  pick: u8,
  has_ids: Bool,
) {
  style = Style { ..generated.style, line_ends: [:lf; 3] }
  lines = Sample { ..generated, style }.text(has_ids).lines().filter(line => not line.is_empty())
  last = Int(pick) % lines.size
  start = lines[..last + 1].join("\n")
  for second in lines {
    for space in ["", " "] {
      expect refused_line("{start}{space}{second.trim()}") == last + 1
    }
  }
}

test "a value or a message that's run into the line above isn't taken for receivers" {
  (rest, number) = each(
    ("value fan engine 8 1ms", "8"),
    (" message M e 1ms", "1ms"),
    (" message M e 100us", "100us"),
    (" valve fan engine 8 1ms", "1ms"),
  )
  expect complaint("value air brakes 8 1s dash{rest}")
    == `11: expected a receiver or a new line, but found "` + number + `"`
}

test "a setting or a field that's run into the line above isn't taken for receivers" {
  (statement, number) =
    each(("identifier 11", "11"), ("bitrate 125000", "125000"), ("field oil 0", "0"))
  expect complaint("value air brakes 8 1s dash{each("", " ")}{statement}")
    == `11: expected a receiver or a new line, but found "` + number + `"`
}

// Settings and numbers.

test "the bitrate and the limit have no default" {
  expect parse_truck("") fails BadInput { line: none, reason: "no bitrate is given" }
  expect parse_truck("bitrate 1") fails BadInput { line: none, reason: "no limit is given" }
}

test "a bitrate is refused at its line unless classic CAN can run at it" (drawn: Int, near: i8) {
  for bitrate in [drawn, 1_000_000 + Int(near)] {
    expect refused_line("limit 5%\nbitrate {bitrate}")
      == if 1 <= bitrate <= 1_000_000 { none } else { 2 }
  }
}

test "periods and limits are read exactly" {
  expect parse_period("0.001ms") == 1 and parse_period("0.000001s") == 1
  expect parse_period("9223372036854.775807s") == Int.max_value()
  expect parse_limit("0%") == 0 and parse_limit("0.05%") == 5 and parse_limit("100%") == 10_000
}

test "a number that's out of range or has no unit is refused" {
  expect parse_period(
    each("0ms", "10", "-1s", "+1s", ".5s", "1.s", "1.2.3s", "1.0001ms", "9223372036855s", "5m")
  ) fails Mistake { .. }
  expect parse_limit(each("40", "0.4", "100.01%", "-1%", "1.005%", "%")) fails Mistake { .. }
  expect parse_width(each("0", "65", "8.0", "99999999999999999999")) fails Mistake { .. }
  expect parse_offset(each("-1", "64"), "M") fails Mistake { .. }
  expect parse_bitrate(each("0", "250k", "99999999999999999999")) fails Mistake { .. }
  expect parse_id_size("12") fails Mistake { .. }
}

// Receivers' names.

test "a receiver may be named by a number, or like a keyword" {
  expect complaint("value air brakes 8 1s {each("23 4wd", "23 airfield", "field dash")}")
    == "nothing"
}

test "a receiver can't be named like an identifier" {
  word = each("0x1", "0xaB", "+0x1", "0x20000000", "0x10000000000000002")
  expect complaint("value air brakes 8 1s dash {word}")
    == `11: expected a receiver or a new line, but found "` + word + `"`
}

test "a receiver's name may be nearly an identifier, or begin with a digit after free" {
  expect complaint("value air brakes 8 1s {each("0x", "0X1", "0x1g", "free 4wd")}") == "nothing"
}

test "of two mistakes among a value's receivers, the earlier is reported" {
  expect complaint("value air brakes 8 1s dash dash 10ms") == "11: receiver dash is listed twice"
  expect complaint("value air brakes 8 1s dash 10ms dash")
    == `11: expected a receiver or a new line, but found "10ms"`
}

// Between them, these break every rule about a receiver's name.
fn odd_names() -> List<Text> {
  pieces: List<Text> = ["dash", "field", "0x", "1", "10", "2.5", "ms", "s", "a", "-", "%"]
  pieces + pieces.flat_map(start => pieces.map(end => start + end))
}

test "a receiver is refused with a + exactly when it's refused without" {
  earlier = each("", "dash", "field", "airfield")
  for name in odd_names() {
    for later in ["", "dash", "2nd"] {
      plain = refused_line("{settings}value a e 8 1s {earlier} {name} {later}")
      expect refused_line("{settings}value a e 8 1s {earlier} +{name} {later}") == plain
    }
  }
}

// Lengths and fields.

test "a message has 0 to 8 bytes, and 8 if it doesn't say" {
  length = each(0..=8)
  expect parse_truck("{sample}\nmessage M engine 1s {length}").messages
      .map(message => message.length)
    == [8, length]
}

test "a length that isn't 0 to 8 is refused at its line" {
  word = each("9", "-1", "+2", "2.0", "2B", "two", "99999999999999999999")
  expect complaint("message M engine 1s {word}")
    == `11: expected a length from 0 to 8 bytes, but found "` + word + `"`
  expect complaint("message M engine 1s 2 bytes")
    == "11: expected message NAME SENDER PERIOD [BYTES] [ID] [sealed]"
}

test "a layout in service that breaks a rule is refused" {
  expect complaint("message M engine 1s\nfield air 0") == "12: no value is named air"
  expect complaint("message M engine 1s\nfield mode 0") == "12: mode is in service twice"
  expect complaint("message M hoist 1s\nfield oil 0") == "12: oil is sent by engine, but M by hoist"
  expect complaint("message M engine 1s\nfield oil 49") == "12: oil runs past the end of M"

  two_fields = "value fan engine 1 1s\nmessage M engine 1s\nfield oil 48\nfield fan"
  expect complaint("{two_fields} 47") == "nothing"
  expect complaint("{two_fields} {each(48, 63)}") == "14: fan overlaps another field of M"
}

test "a field that runs past its message's length is refused, and the message is named" {
  (length, offset) = (each(0..=8), each(0..64))
  expect complaint("message M engine 1s {length}\nfield oil {offset}")
    == if offset + 16 <= 8 * length { "nothing" } else { "12: oil runs past the end of M" }
}

test "a field that starts past the end of any frame is refused, and the message is named" {
  expect complaint("message M engine 1s 2\nfield oil 64")
    == `12: expected an offset from 0 to 63, but found "64" in M`
}

// Identifiers.

test "a message's identifier follows its length, or its period if it has none" {
  (words, length) = each(("", 8), ("0", 0), ("2", 2))
  (word, id) = each(("0x0", 0), ("0xcF00400", 0xCF0_0400), ("0x0000000000001FFFFFFF", 0x1FFF_FFFF))
  expect parse_truck("{settings}message M engine 1s {words} {word}").messages
    == [Frame { name: "M", sender: "engine", period: 1_000_000, length, id }]
}

test "lines of free identifiers add up" {
  parsed = parse_truck("{settings}free struts 0x3 0x1\nfree hoist 0xa\nfree struts 0x2")
  expect parsed.free.map(free => "{free.sender} {free.id}")
    == ["struts 3", "struts 1", "hoist 10", "struts 2"]
}

test "an identifier that isn't 0x and hex digits, or is too high, is refused at its line" {
  start = each("message M engine 1s", "message M engine 1s 2", "free engine", "free engine 0x1")
  word = each(
    "0x",
    "0X10",
    "10",
    "0xG",
    "0x+1",
    "0x-1",
    "+0x1",
    "0x1_0",
    "0x0x1",
    "0x2,",
    "0x20000000",
    "0x10000000000000002",
  )
  expect refused_line("{settings}{start} {word}") == 3
}

test "a statement with too few or too many identifiers is refused" {
  expect complaint(each("free", "free struts")) == "11: expected free SENDER ID..."
  expect complaint("message M engine 1s {each("0x1 2", "2 0x1 0x2")}")
    == "11: expected message NAME SENDER PERIOD [BYTES] [ID] [sealed]"
  expect refused_line("{settings}message M engine 1s 0x1 0x2") == 3
}

test "an identifier has to fit in 11 bits, wherever the file says so" {
  start = each("message M engine 1s", "free engine 0x1")
  expect refused_line("identifier 11\n{settings}{start} 0x7FF") is none
  expect refused_line("identifier 11\n{settings}{start} 0x800") == 4
  expect parse_truck("{settings}{start} 0x800\nidentifier 11") fails BadInput {
    line: 3,
    reason: "0x800 needs more than 11 bits",
  }

  expect refused_line("{settings}{start} 0x800\nidentifier 29") is none
}

test "an identifier that's given twice is refused at the later line, however it's spelled" {
  (first, second) = (each("message A e 1s", "free e"), each("message B e 1s", "free e", "free f"))
  expect parse_truck("{settings}{first} 0xab\n{second} 0x00AB") fails BadInput {
    line: 4,
    reason: "identifier 0x00AB is already given on line 3",
  }

  expect refused_line("{settings}free e 0x1 0x01") == 3
}

test "if a file has any identifier, the first message without one is refused" {
  given = each("message M engine 1s 0x1", "free hoist 0x1")
  expect complaint("message N engine 1s\n{given}")
    == "4: message EEC1 needs an identifier, since the file gives others"
  expect refused_line("{settings}{given}\nmessage A e 1s 2\nmessage B e 1s") == 4
}

// Seals.

test "a message is sealed by the last word on its line" {
  (bytes, length) = each(("", 8), ("0", 0), ("8", 8))
  (word, id) = each(("", none), ("0xab", some(Id(0xAB))))
  (end, is_sealed) =
    each(("", false), ("sealed", true), ("sealed# ours", true), ("# sealed", false))
  expect parse_truck("{settings}message M engine 1s {bytes} {word} {end}").messages
    == [Frame { name: "M", sender: "engine", period: 1_000_000, length, id, is_sealed }]
}

test "a seal that's misspelled, repeated or out of place is refused at its line" {
  start = each("message M engine 1s", "message M engine 1s 2", "message M engine 1s 2 0x1")
  end = each("Sealed", "SEALED", "seal", "unsealed", "sealed sealed", "sealed 2", "sealed 0x2")
  expect refused_line("{settings}{start} {end}") == 3
}

test "a seal can't stand in for a period, or go on another line" {
  line = each("message M engine sealed", "message M engine sealed 1s", "sealed", "field a 0 sealed")
  expect refused_line("{settings}value a engine 8 1s\nmessage N engine 1s\n{line}") == 5
}

test "a sealed message that's too slow for one of its values is refused at that field" {
  (period, is_too_slow) = each(("12.499ms", false), ("12.5ms", false), ("12.501ms", true))
  expect complaint("message M engine {period}\nfield oil 0") == "nothing"
  expect complaint("message M engine {period} sealed\nfield oil 0")
    == if is_too_slow {
      "12: oil is needed more often than M is sent, and a sealed message can't be sped up"
    } else {
      "nothing"
    }
}

test "a value, a sender, a receiver or a message may be named sealed" {
  parsed = parse_truck("{settings}value sealed sealed 8 1s sealed\nmessage sealed sealed 1s")
  expect parsed.messages == [Frame { name: "sealed", sender: "sealed", period: 1_000_000 }]
  expect parsed.values[0].receivers == [Receiver { name: "sealed" }]
}
