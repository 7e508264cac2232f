// Who needs new software. What's in service never moves, so a receiver only needs it to read a
// value that it doesn't read today.
import ./bus { Frame }
import ./plan { Plan }
import ./truck { Value }

// Returns each such receiver, with the names of the values that it has to learn.
pub fn receivers_to_update(values: [Value]) -> Map<Text, List<Text>> {
  claim every name: Text {
    result.has(name) == any value in values { is_new_to(value, name) }
  }

  // Each is told of every value that's new to it, and of no other.
  claim every name: Text {
    every wanted: Text {
      is_listed(result, name, wanted) == has_to_learn(values, name, wanted)
    }
  }

  var updates = Map<Text, List<Text>>()
  for at, value in values {
    // The lists are right for the values so far, and the inner loop adds just this one.
    invariant every name: Text {
      every wanted: Text {
        is_listed(updates, name, wanted) == has_to_learn(values[..at], name, wanted)
      }
    }

    spec earlier = updates
    for done, receiver in value.receivers {
      invariant every name: Text {
        every wanted: Text {
          is_listed(updates, name, wanted)
            == (is_listed(earlier, name, wanted)
              or (wanted == value.name and any k in 0..done {
                value.receivers[k].name == name
                  and (value.in_service is none or value.receivers[k].is_added)
              }))
        }
      }

      if value.in_service is none or receiver.is_added {
        updates.get_or_insert(receiver.name, []).push(value.name)
      }
    }
  }

  updates
}

spec fn is_listed(updates: Map<Text, List<Text>>, receiver: Text, value_name: Text) -> Bool {
  updates.get(receiver) is some(names) and names.has(value_name)
}

spec fn has_to_learn(values: [Value], receiver: Text, value_name: Text) -> Bool {
  any value in values { value.name == value_name and is_new_to(value, receiver) }
}

spec fn is_new_to(value: Value, name: Text) -> Bool {
  any receiver in value.receivers {
    receiver.name == name and (value.in_service is none or receiver.is_added)
  }
}

// Returns the senders that have a new value or a message that's sped up, in order of name.
pub fn senders_to_update(plan: Plan) -> List<Text> {
  claim every name: Text {
    result.has(name)
      == (has_new_value(plan.truck.values, name)
        or has_new_period(plan.truck.messages, plan.layout.frames, name))
  }

  // A sender that isn't listed already sends each of its values, and often enough.
  claim every value in plan.truck.values {
    result.has(value.sender)
      or value.in_service is some(place)
        and if plan.truck.messages.get(place.frame) is some(message) {
          message.period <= value.period
        }
  }

  var senders = Set<Text>()
  for at, value in plan.truck.values {
    invariant every name: Text {
      senders.has(name) == has_new_value(plan.truck.values[..at], name)
    }

    if value.in_service is none { senders.add(value.sender) }
  }

  for index, message in plan.truck.messages {
    invariant every name: Text {
      senders.has(name)
        == (has_new_value(plan.truck.values, name)
          or has_new_period(plan.truck.messages[..index], plan.layout.frames, name))
    }

    if plan.layout.frames[index].period != message.period { senders.add(message.sender) }
  }

  senders.keys().sorted()
}

spec fn has_new_value(values: [Value], sender: Text) -> Bool {
  any value in values { value.sender == sender and value.in_service is none }
}

spec fn has_new_period(messages: [Frame], frames: [Frame], sender: Text) -> Bool {
  any i, message in messages {
    message.sender == sender and frames.get(i)?.period != message.period
  }
}
