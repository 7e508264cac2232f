// These tests read the printed plan as an engineer would, and judge it by the spec's rules. They
// go by the generated sample, and use none of the program's own checks.
import random
import ./pack { pack }
import ./parse { parse_truck }
import ./plan { Layout }
import ./test_helpers/plans { checked_plan, plan_for }
import ./test_helpers/samples { Hundredths, Sample, Unit, decimal, in_millis }
import ./test_helpers/small_bus { draw_bus }
import ./test_helpers/week { week_micros, week_seconds }

type PrintedField { value: Text, first: Int, last: Int, needs: Text, status: Text }

type PrintedFrame {
  name: Text,
  sender: Text,
  micros: Int,
  length: Int,
  load: Text,
  status: Text,
  fields: List<PrintedField> = [],
}

fn printed(sample: Sample) -> Text { report(plan_for(sample.text())) }

fn printed_with(sample: Sample, layout: Layout) -> Text {
  report(checked_plan(parse_truck(sample.text()), layout))
}

fn number(word: Str) -> Int { word.to_int() else panic("expected a number") }

fn read_frames(text: Str) -> List<PrintedFrame> {
  var frames = List<PrintedFrame>()
  for line in text.lines() {
    words = line.words().list()
    match words {
      [name, "from", sender, "every", period, ..] => {
        (whole, fraction) = period.trim_suffix("ms,").cut('.')
        micros = number(whole + (fraction else "").pad_end(3, '0'))
        (length, rest) = if words[5] == "load" {
          (8, words[6..])
        } else {
          (number(words[5]), words[8..])
        }

        status = rest[1..].join(" ")
        frames.push(PrintedFrame { name, sender, micros, length, load: rest[0], status })
      }
      ["bits", range, value, "needs", needs, ..] => {
        ends = range.split('-').map(end => number(end))
        status = words[5..].join(" ")
        field = PrintedField { value, first: ends[0], last: ends[1], needs, status }
        frames[frames.size - 1].fields.push(field)
      }
      else => {}
    }
  }

  frames
}

// The period of a message in service, once it's fast enough for the values that are in it.
fn needed_micros(sample: Sample, message: Int) -> Int {
  var micros = sample.messages[message].period.micros()
  for entry in sample.listed() {
    if entry.in_service?.0 == message { micros = min(micros, entry.value.period.micros()) }
  }

  micros
}

// In hundredths of a percent, with both roundings as README.md and NOTES.md give them.
fn expected_load(sample: Sample, frames: [PrintedFrame]) -> i128 {
  bits = frames.sum(frame => {
    week_micros.ceil_div(frame.micros) * (sample.id_size.overhead_bits + 10 * frame.length)
  })

  used = i128(bits) * 10_000
  available = i128(sample.bitrate.bits_per_second()) * week_seconds
  used / available + Int(used % available != 0)
}

test "each value is printed once, as it was listed, where it's allowed to be" (sample: Sample) {
  frames = read_frames(printed(sample))
  listed = sample.listed()
  expect frames.flat_map(frame => frame.fields.map(field => field.value)).sorted()
    == listed.map(entry => entry.name).sorted()
  expect Set.of(frames.map(frame => frame.name)).size == frames.size

  for frame in frames {
    var next_free = 0
    for field in frame.fields {
      entry = listed.first_where(each => each.name == field.value) else panic("it's listed")
      expect frame.sender == entry.value.sender.name
      expect frame.micros <= entry.value.period.micros()
      expect field.last - field.first + 1 == entry.value.width
      expect next_free <= field.first and field.last < 8 * frame.length
      expect field.needs == in_millis(entry.value.period.micros())
      expect field.status == if entry.in_service is none { "new" } else { "in service" }
      if entry.in_service is some((message, offset)) {
        expect frame.name == sample.message_name(message) and field.first == offset
      }

      next_free = field.last + 1
    }
  }
}

test "a message's period changes only for a value that's in service in it" (sample: Sample) {
  frames = read_frames(printed(sample))
  for index, message in sample.messages {
    frame = frames[index]
    before = message.period.micros()
    expect frame.name == sample.message_name(index) and frame.sender == message.sender.name
    expect frame.micros == needed_micros(sample, index)
    change = if frame.micros == before { "" } else { ", sped up from {in_millis(before)}" }
    seal = if message.is_sealed { ", sealed" } else { "" }
    expect frame.status == "(in service{change}{seal})"
  }
}

test "a sealed message keeps its period, and has no new value" (sample: Sample) {
  frames = read_frames(printed(sample))
  for index, message in sample.messages {
    if not message.is_sealed { continue }
    expect frames[index].micros == message.period.micros()
    expect frames[index].fields.map(field => field.value)
      == sample.listed().filter(entry => entry.in_service?.0 == index).map(entry => entry.name)
  }
}

test "a message keeps its length, and a new frame has 8 bytes" (sample: Sample) {
  for index, frame in read_frames(printed(sample)) {
    expect frame.length == (sample.messages.get(index)?.length() else 8)
  }
}

test "new frames are numbered fastest first, and are no faster than they need be" (sample: Sample) {
  frames = read_frames(printed(sample))
  (in_service, added) = (frames[..sample.messages.size], frames[sample.messages.size..])
  for unit in Unit.all {
    own = added.filter(frame => frame.sender == unit.name)
    free_names = List
      .filled_by(frames.size, i => "{unit}.{i + 1}")
      .filter(name => in_service.all(frame => frame.name != name))
    expect own.map(frame => frame.name) == free_names[..own.size]
    expect own.map(frame => frame.micros).is_sorted()
  }

  for frame in added {
    expect frame.status == "(new)"
    expect frame.fields.any(field => field.needs == in_millis(frame.micros))
  }
}

test "the loads and the verdict follow from the printed frames" (sample: Sample) {
  text = printed(sample)
  frames = read_frames(text)
  for frame in frames {
    expect frame.load == "{decimal(expected_load(sample, [frame]), 2)}%"
  }

  load = expected_load(sample, frames)
  (shown, limit) = (decimal(load, 2), decimal(sample.limit, 2))
  expect text.lines()[0]
    == if load <= sample.limit {
      "ACCEPTABLE: the bus load is {shown}%, within the limit of {limit}%."
    } else {
      "REJECTED: the bus load is {shown}%, over the limit of {limit}%. Don't install this plan."
    }
}

test "the verdict turns where the limit meets the load" (sample: Sample) {
  layout = pack(parse_truck(sample.text()))
  load = expected_load(sample, read_frames(printed_with(sample, layout)))
  limit = Hundredths(Int(min(max(load, 1), 10_000)))
  for near in [limit - 1, limit] {
    text = printed_with(Sample { ..sample, limit: near }, layout)
    expect text.starts_with("ACCEPTABLE") == (load <= near)
  }
}

test "a receiver is named exactly when it has something new to read" (sample: Sample) {
  var expected = List<Text>()
  for unit in Unit.all.sorted_by(unit => unit.name) {
    unread = sample.listed()
      .filter(entry => match entry.value.interests[Int(unit)] {
        :ignores => false
        :reads => entry.in_service is none
        :is_added => true
      })
      .map(entry => entry.name)
    if not unread.is_empty() { expected.push("\n  {unit}, to read {unread.join(" ")}") }
  }

  list = if expected.is_empty() { " (none)" } else { expected.join("") }
  expect printed(sample).contains("\nReceivers that need new software:{list}\nSenders")
}

test "a sender is named exactly when it has a new value or a faster message" (sample: Sample) {
  var senders = Set<Text>()
  for entry in sample.listed() {
    if entry.in_service is none { senders.add(entry.value.sender.name) }
  }

  for index, message in sample.messages {
    if needed_micros(sample, index) < message.period.micros() { senders.add(message.sender.name) }
  }

  list = if senders.is_empty() { "(none)" } else { senders.keys().sorted().join(" ") }
  expect printed(sample).contains("\nSenders that need new software: {list}\n")
}

test "a heading gives a length that's under 8 bytes" {
  (length, shown) = each((0, "0 bytes, "), (1, "1 byte, "), (7, "7 bytes, "), (8, ""))
  plan = plan_for("bitrate 250000\nlimit 5%\nmessage M engine 100ms {length}")
  expect report(plan).contains("\nM from engine every 100ms, {shown}load ")
}

test "a heading gives an identifier in eight upper-case digits, or three" {
  (bits, shown) = each((29, "0x000000AB"), (11, "0x0AB"))
  plan = plan_for("bitrate 250000\nlimit 5%\nidentifier {bits}\nmessage M engine 1s 2 0xab")
  expect report(plan).contains("\nM from engine every 1000ms, 2 bytes, id {shown}, ")
}

test "the delays, the late frames and the verdict follow from the printed identifiers" (seed: u64) {
  var rng = random.new(seed)
  bus = draw_bus(edit rng)
  plan = plan_for(bus.text())
  lines = report(plan).lines()
  headings = lines.filter(line => line.contains(" from ")).map(line => line.split_text(", ").list())
  ids = headings.map(parts => {
    digits = parts.filter_map(part => part.strip_prefix("id 0x"))[0]
    digits.parse_digits(16) else panic("expected hex digits")
  })

  frames = bus.frames_with(ids[bus.messages.size..])
  expect ids == frames.map(frame => frame.id)
  for index, frame in frames {
    expect headings[index][0] == "{frame.name} from {frame.sender} every {in_millis(frame.period)}"
    expect headings[index][if frame.length < 8 { 3 } else { 2 }]
      == if bus.delay(frames, frame) is some(delay) { "delay {in_millis(delay)}" } else { "late" }
  }

  late = frames.filter(frame => bus.delay(frames, frame) is none).map(frame => frame.name)
  expect lines[1]
    == "Frames that can be late: {if late.is_empty() { "(none)" } else { late.join(" ") }}"
  is_within = plan.load() <= 10_000
  expect lines[0].starts_with("ACCEPTABLE") == (is_within and late.is_empty())
  expect lines[0].contains("but a frame can be late") == (is_within and not late.is_empty())
}
