// Generated trucks. They have few senders and periods, so that values often compete for a space.

pub type Unit = engine | brakes | dash

pub table Pace | millis: Int {
  fastest      | 10
  fast         | 20
  medium       | 25
  slow         | 100
  slowest      | 1000
}

type SampleWidth = Int where 1 <= it <= 64
type Spacing = Int where 0 <= it <= 20

pub data SampleValue {
  sender: Unit,
  width: SampleWidth,
  pace: Pace,
  reader: Unit?,
  is_reader_added: Bool,
}

// Each field follows the one before it, after some spare bits.
pub data SampleMessage { sender: Unit, pace: Pace, fields: List<(Spacing, SampleValue)> }

// A value as it's listed. `in_service` has its message's name and its offset.
pub data Listed { name: Text, value: SampleValue, in_service: (Text, Int)? }

pub data Sample { messages: List<SampleMessage>, new_values: List<SampleValue> }

// A field that doesn't fit in its message is listed as a new value.
pub fn Sample.listed(self) -> List<Listed> {
  var listed = List<Listed>()
  for index, message in @messages {
    var end = 0
    for (spacing, value) in message.fields {
      offset = end + spacing
      fits = offset + value.width <= 64
      if fits { end = offset + value.width }
      listed.push(Listed {
        name: "v{listed.size}",
        value: SampleValue { ..value, sender: message.sender },
        in_service: if fits { ("m{index}", offset) } else { none },
      })
    }
  }

  for value in @new_values {
    listed.push(Listed { name: "v{listed.size}", value, in_service: none })
  }

  listed
}

pub fn Sample.text(self, limit: Str = "40%") -> Text {
  listed = @listed()
  var text = "bitrate 250000\nlimit {limit}\n"
  for entry in listed {
    value = entry.value
    text.add("value {entry.name} {value.sender} {value.width} {value.pace.millis}ms")
    mark = if value.is_reader_added { "+" } else { "" }
    if value.reader is some(reader) { text.add(" {mark}{reader}") }
    text.add("\n")
  }

  for index, message in @messages {
    text.add("message m{index} {message.sender} {message.pace.millis}ms\n")
    for entry in listed {
      if entry.in_service is some((name, offset)) and name == "m{index}" {
        text.add("field {entry.name} {offset}\n")
      }
    }
  }

  text
}
