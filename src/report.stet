// Writes a plan out for an engineer: the verdict, who needs new software, and each frame's layout.
import unicode
import ./bus { Micros, frame_bytes }
import ./plan { Plan }
import ./timing { Delay }
import ./truck { Offset, Value }
import ./updates { receivers_to_update, senders_to_update }

pub fn report(plan: Plan) -> Text {
  claim if result.starts_with("ACCEPTABLE") { plan.stays_within_limit() and plan.is_on_time() }
  claim result.starts_with(if plan.is_acceptable() { "ACCEPTABLE" } else { "REJECTED" })

  "{verdict(plan)}\n{late_frames(plan)}\n{software(plan)}{layouts(plan)}"
}

fn verdict(plan: Plan) -> Text {
  load = percent(plan.load())
  limit = percent(plan.truck.bus.limit)
  if plan.is_acceptable() {
    "ACCEPTABLE: the bus load is {load}, within the limit of {limit}."
  } else if plan.is_load_acceptable() {
    "REJECTED: the bus load is {load}, within the limit of {limit}, but a frame can be late. "
      + "Don't install this plan."
  } else {
    "REJECTED: the bus load is {load}, over the limit of {limit}. Don't install this plan."
  }
}

fn late_frames(plan: Plan) -> Text {
  if not plan.truck.has_ids() { return "" }

  var names = List<Text>()
  for index, frame in plan.layout.frames {
    if plan.delays[index] == :late { names.push(frame.name) }
  }

  "Frames that can be late: {if names.is_empty() { "(none)" } else { names.join(" ") }}\n"
}

fn software(plan: Plan) -> Text {
  receivers = receivers_to_update(plan.truck.values).entry_list().sorted_by(entry => entry.key[..])
  var text = "Receivers that need new software:"
  text.add(if receivers.is_empty() { " (none)\n" } else { "\n" })
  for entry in receivers { text.add("  {entry.key}, to read {entry.value.join(" ")}\n") }

  senders = senders_to_update(plan)
  names = if senders.is_empty() { "(none)" } else { senders.join(" ") }
  text + "Senders that need new software: {names}\n"
}

fn layouts(plan: Plan) -> Text {
  var contents = List.filled(plan.layout.frames.size, List<Size>())
  for index, place in plan.layout.places { contents[place.frame].push(index) }

  var text = ""
  for index in 0..plan.layout.frames.size {
    text.add("\n{heading(plan, index)}\n")
    rows = contents[index]
      .sorted_by(value => plan.layout.places[value].offset)
      .map(value => field_row(plan.truck.values[value], plan.layout.places[value].offset))
    for line in unicode.format_table(rows, []).lines() { text.add("  {line}\n") }
  }

  text
}

fn heading(plan: Plan, index: Size) -> Text {
  frame = plan.layout.frames[index]
  status = match plan.truck.messages.get(index) {
    none => "new"
    some(before) if before.is_sealed => "in service, sealed"
    some(before) if before.period == frame.period => "in service"
    some(before) => "in service, sped up from {millis(before.period)}"
  }

  length = if frame.length < frame_bytes {
    ", {frame.length.with_noun("byte", "bytes")}"
  } else {
    ""
  }

  timing = if frame.id is some(id) {
    ", id {plan.truck.bus.id_size.text_of(id)}, {delay_text(plan.delays[index])}"
  } else {
    ""
  }

  load = percent(plan.truck.bus.load([frame]))
  "{frame.name} from {frame.sender} every {millis(frame.period)}{length}{timing}, load {load} ({status})"
}

fn delay_text(delay: Delay) -> Text {
  match delay {
    :micros(micros) => "delay {millis(micros)}"
    :late => "late"
  }
}

fn field_row(value: Value, offset: Offset) -> List<Text> {
  [
    "bits {offset}-{offset + value.width - 1}",
    value.name,
    "needs {millis(value.period)}",
    if value.in_service is none { "new" } else { "in service" },
  ]
}

fn percent(hundredths: i128) -> Text {
  require hundredths >= 0

  "{hundredths / 100}.{Int(hundredths % 100).zero_pad(2)}%"
}

fn millis(micros: Micros) -> Text {
  "{micros / 1000}.{(micros % 1000).zero_pad(3)}".without_trailing_zeros() + "ms"
}

expect percent(5) == "0.05%" and percent(12_340) == "123.40%"
expect millis(100_000) == "100ms" and millis(12_500) == "12.5ms" and millis(1) == "0.001ms"
