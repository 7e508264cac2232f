// Who needs new software. What's in service never moves, so a receiver only needs it to read a
// value that it doesn't read today.
import ./plan { Plan }
import ./truck { Value }

// Returns each such receiver, with the names of the values that it has to learn.
pub fn receivers_to_update(values: [Value]) -> Map<Text, List<Text>> {
  claim every name: Text {
    result.has(name) == any value in values { is_new_to(value, name) }
  }

  var updates = Map<Text, List<Text>>()
  for value in values {
    for receiver in value.receivers {
      if value.in_service is none or receiver.is_added {
        updates.get_or_insert(receiver.name, []).push(value.name)
      }
    }
  }

  updates
}

spec fn is_new_to(value: Value, name: Text) -> Bool {
  any receiver in value.receivers {
    receiver.name == name and (value.in_service is none or receiver.is_added)
  }
}

// Returns the senders that have a new value or a message that's sped up, in order of name.
pub fn senders_to_update(plan: Plan) -> List<Text> {
  var senders = Set<Text>()
  for value in plan.truck.values {
    if value.in_service is none { senders.add(value.sender) }
  }

  for index, message in plan.truck.messages {
    if plan.layout.frames[index].period != message.period { senders.add(message.sender) }
  }

  senders.keys().sorted()
}
