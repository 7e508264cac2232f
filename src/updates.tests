import ./parse { parse_truck }
import ./test_helpers/plans { plan_for }

const description = """
  bitrate 250000
  limit 40%
  value speed engine 16 20ms gearbox +logger
  value oil engine 8 1s dash logger
  value air brakes 8 50ms cab
  value angle hoist 8 1s cab
  message EEC1 engine 20ms
    field speed 0
  message AIR1 brakes 100ms
    field air 0
  message BODY hoist 100ms
    field angle 0
  """

// The gearbox's message gains a field, and the cab's is sped up, but both read them as before.
test "only the receivers with something new to read need software" {
  expect receivers_to_update(parse_truck(description).values)
    == Map.of_pairs([("logger", ["speed", "oil"]), ("dash", ["oil"])])
}

test "a sender needs software for a new value or a shorter period" {
  expect senders_to_update(plan_for(description)) == ["brakes", "engine"]
}
