// Generated trucks. They have few senders, and share many of their periods, so that values often
// compete for a space.

pub type Unit = engine | brakes | dash

pub table Pace | millis: Int {
  fastest      | 10
  fast         | 20
  medium       | 25
  slow         | 100
  slowest      | 1000
}

type Positive = Int where it >= 1
type UpToMegabit = Int where 1 <= it <= 1_000_000
type SampleWidth = Int where 1 <= it <= 64
type SampleLength = Int where 0 <= it <= 8
type Spacing = Int where 0 <= it <= 20
pub type Hundredths = Int where 0 <= it <= 10_000

// A usual period, one that's a few microseconds off, or any number of microseconds.
pub type SamplePeriod = usual(Pace) | near(Pace, i8) | other(Positive)

pub fn SamplePeriod.micros(self) -> Int {
  match self {
    :usual(pace) => pace.millis * 1000
    :near(pace, off) => pace.millis * 1000 + off
    :other(micros) => micros
  }
}

pub type SampleBitrate = j1939 | megabit | thousands(u8) | other(UpToMegabit)

pub fn SampleBitrate.bits_per_second(self) -> Int {
  match self {
    :j1939 => 250_000
    :megabit => 1_000_000
    :thousands(count) => Int(count) * 1000 + 33_333
    :other(bits) => bits
  }
}

pub type Interest = ignores | reads | is_added

// `interests` has an item for each Unit.
pub data SampleValue {
  sender: Unit,
  width: SampleWidth,
  period: SamplePeriod,
  interests: [Interest; 3],
}

// Each field follows the one before it, after some spare bits.
pub data SampleMessage {
  sender: Unit,
  period: SamplePeriod,
  stated_length: SampleLength?,
  is_sealed: Bool,
  fields: List<(Spacing, SampleValue)>,
}

pub fn SampleMessage.length(self) -> SampleLength { @stated_length else 8 }

pub table SampleIdSize | statement: Str  | overhead_bits: Int {
  unstated             | ""              | 80
  short                | "identifier 11" | 55
  long                 | "identifier 29" | 80
}

pub table LineEnd | characters: Str {
  lf              | "\n"
  cr_lf           | "\r\n"
  cr              | "\r"
  comment_lf      | "# value hidden engine 8 1s\n"
  comment_cr      | "\t# a note\r"
}

// Ways to write a truck down, which mustn't change its meaning. The line ends are used in turn.
pub data Style { line_ends: [LineEnd; 3], is_in_seconds: Bool, are_values_last: Bool }

pub data Sample {
  bitrate: SampleBitrate,
  id_size: SampleIdSize,
  limit: Hundredths,
  messages: List<SampleMessage>,
  new_values: List<SampleValue>,
  style: Style,
}

// Every other message has a name that the packer might want for a new frame.
pub fn Sample.message_name(self, index: Int) -> Text {
  if index % 2 == 0 { "m{index}" } else { "{@messages[index - 1].sender}.{index / 2 + 1}" }
}

// A value as it's listed. `in_service` has its message's index and its offset.
pub data Listed { name: Text, value: SampleValue, in_service: (Int, Int)? }

// A field that doesn't fit in its message, or is too fast for a sealed one, is listed as a new
// value.
pub fn Sample.listed(self) -> List<Listed> {
  var listed = List<Listed>()
  for index, message in @messages {
    var end = 0
    for (spacing, value) in message.fields {
      offset = end + spacing
      is_too_fast = message.is_sealed and value.period.micros() < message.period.micros()
      fits = offset + value.width <= 8 * message.length() and not is_too_fast
      if fits { end = offset + value.width }
      listed.push(Listed {
        name: "v{listed.size}",
        value: SampleValue { ..value, sender: message.sender },
        in_service: if fits { (index, offset) } else { none },
      })
    }
  }

  for value in @new_values {
    listed.push(Listed { name: "v{listed.size}", value, in_service: none })
  }

  listed
}

// With identifiers, the messages have the odd ones, and each sender has enough even ones.
pub fn Sample.text(self, has_ids: Bool = false) -> Text {
  listed = @listed()
  settings: List<Text> = [
    "bitrate {@bitrate.bits_per_second()}",
    @id_size.statement,
    "limit {decimal(@limit, 2).without_trailing_zeros()}%",
  ]
  values = listed.map(entry => @style.value_line(entry))

  var messages = List<Text>()
  for index, message in @messages {
    start = "message {@message_name(index)} {message.sender} {@style.period(message.period)}"
    length = if message.stated_length is some(bytes) { " {bytes}" } else { "" }
    id = if has_ids { " 0x{(2 * index + 1).hex(1)}" } else { "" }
    seal = if message.is_sealed { " sealed" } else { "" }
    messages.push(start + length + id + seal)
    for entry in listed {
      if entry.in_service is some((frame, offset)) and frame == index {
        messages.push("  field {entry.name} {offset}")
      }
    }
  }

  if has_ids {
    messages.push("free hoist 0x0")
    for index, entry in listed {
      messages.push("free {entry.value.sender} 0x{(2 * index + 2).hex(1)}")
    }
  }

  lines = if @style.are_values_last {
    messages + settings + values
  } else {
    settings + values + messages
  }

  var text = ""
  for index, line in lines { text.add(line + @style.line_ends[index % 3].characters) }
  text
}

fn Style.value_line(self, entry: Listed) -> Text {
  value = entry.value
  var line = "value {entry.name} {value.sender} {value.width} {@period(value.period)}"
  for unit in Unit.all {
    match value.interests[Int(unit)] {
      :ignores => {}
      :reads => line.add(" {unit}")
      :is_added => line.add(" +{unit}")
    }
  }

  line
}

fn Style.period(self, period: SamplePeriod) -> Text {
  if @is_in_seconds { "{decimal(period.micros(), 6)}s" } else { in_millis(period.micros()) }
}

pub fn in_millis(micros: Int) -> Text { "{decimal(micros, 3).without_trailing_zeros()}ms" }

// Writes a number with its point moved left.
pub fn decimal(number: i128, places: Int) -> Text {
  digits = "{number}".pad_start(places + 1, '0')
  "{digits[..digits.size - places]}.{digits[digits.size - places..]}"
}
