// These tests read the printed plan as an engineer would, and judge it by the spec's rules. They
// go by the generated sample, and use none of the program's own checks.
import ./pack { pack }
import ./parse { parse_truck }
import ./samples { Sample, Unit }

type PrintedField { value: Text, first: Int, last: Int }
type PrintedFrame { name: Text, sender: Text, millis: Int, fields: List<PrintedField> = [] }
type Percent = Int where 0 <= it <= 30

fn printed(sample: Sample, limit: Percent = 30) -> Text {
  parsed = parse_truck(sample.text("{limit}%"))
  report(Plan.checked(parsed, pack(parsed)) else panic("the layout breaks a rule"))
}

fn number(word: Str) -> Int { word.to_int() else panic("expected a number") }

fn read_frames(text: Str) -> List<PrintedFrame> {
  var frames = List<PrintedFrame>()
  for line in text.lines() {
    match line.words().list() {
      [name, "from", sender, "every", period, ..] => {
        frames.push(PrintedFrame { name, sender, millis: number(period.trim_suffix("ms,")) })
      }
      ["bits", range, value, ..] => {
        ends = range.split('-').map(end => number(end))
        frames[frames.size - 1].fields.push(PrintedField { value, first: ends[0], last: ends[1] })
      }
      else => {}
    }
  }

  frames
}

test "each value is printed once, where it's allowed to be" (sample: Sample) {
  frames = read_frames(printed(sample))
  listed = sample.listed()
  expect frames.flat_map(frame => frame.fields.map(field => field.value)).sorted()
    == listed.map(entry => entry.name).sorted()
  expect Set.of(frames.map(frame => frame.name)).size == frames.size

  for frame in frames {
    var next_free = 0
    for field in frame.fields {
      entry = listed.first_where(each => each.name == field.value) else panic("it's listed")
      expect frame.sender == entry.value.sender.name
      expect frame.millis <= entry.value.pace.millis
      expect field.last - field.first + 1 == entry.value.width
      expect next_free <= field.first and field.last < 64
      if entry.in_service is some(place) { expect place == (frame.name, field.first) }
      next_free = field.last + 1
    }
  }
}

test "a message's period changes only for a value that's in service in it" (sample: Sample) {
  frames = read_frames(printed(sample))
  for index, message in sample.messages {
    var expected = message.pace.millis
    for entry in sample.listed() {
      if entry.in_service is some((name, _)) and name == "m{index}" {
        expected = min(expected, entry.value.pace.millis)
      }
    }

    expect frames[index].name == "m{index}" and frames[index].millis == expected
  }
}

test "the verdict follows from the printed frames" (sample: Sample, limit: Percent) {
  text = printed(sample, limit)
  bits_per_second = read_frames(text).sum(frame => 160 * 1000 / frame.millis)
  word = if bits_per_second <= 2500 * limit { "ACCEPTABLE" } else { "REJECTED" }
  load = bits_per_second.ceil_div(25)
  expect text.starts_with("{word}: the bus load is {load / 100}.{(load % 100).zero_pad(2)}%,")
}

test "a receiver is named exactly when it has something new to read" (sample: Sample) {
  lines = printed(sample).lines().map(line => copy line)
  for unit in Unit.all {
    unread = sample.listed()
      .filter(entry => entry.value.reader == unit)
      .filter(entry => entry.in_service is none or entry.value.is_reader_added)
      .map(entry => entry.name)
    expected: List<Text> = if unread.is_empty() {
      []
    } else {
      ["  {unit}, to read {unread.join(" ")}"]
    }

    expect lines.filter(line => line.starts_with("  {unit},")) == expected
  }
}
