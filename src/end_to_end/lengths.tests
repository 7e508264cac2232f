// Messages in service that have fewer than 8 bytes.
import server/scenarios { CommandResult, run_command }
import ../main { refusal, with_tool }

test "a short message in service isn't lengthened for a new value" with scenarios {
  with_tool(() => {
    truck = """
      bitrate 250000
      limit 10%
      value brake_air brakes 16 100ms dash
      value disc_temp brakes 16 500ms logger
      message AIR1 brakes 100ms 2
        field brake_air 0
      """
    expect run_command("", input: truck) == CommandResult {
      stdout: """
        ACCEPTABLE: the bus load is 0.53%, within the limit of 10.00%.

        Receivers that need new software:
          logger, to read disc_temp
        Senders that need new software: brakes

        AIR1 from brakes every 100ms, 2 bytes, load 0.40% (in service)
          bits 0-15  brake_air  needs 100ms  in service

        brakes.1 from brakes every 500ms, load 0.13% (new)
          bits 0-15  disc_temp  needs 500ms  new

        """,
    }
  })
}

test "a short message's spare bits are filled, and it's counted short when it's sped up"
    with scenarios {
  with_tool(() => {
    truck = """
      bitrate 250000
      identifier 11
      limit 0.68%
      value brake_air brakes 16 50ms dash
      value pad_wear brakes 8 500ms logger
      message AIR1 brakes 100ms 3
        field brake_air 0
      """
    expect run_command("", input: truck) == CommandResult {
      stdout: """
        ACCEPTABLE: the bus load is 0.68%, within the limit of 0.68%.

        Receivers that need new software:
          logger, to read pad_wear
        Senders that need new software: brakes

        AIR1 from brakes every 50ms, 3 bytes, load 0.68% (in service, sped up from 100ms)
          bits 0-15   brake_air  needs 50ms   in service
          bits 16-23  pad_wear   needs 500ms  new

        """,
    }
  })
}

test "messages of 0, 1 and 8 bytes each count at their own length" with scenarios {
  with_tool(() => {
    truck = """
      bitrate 250000
      limit 1.38%
      value body_up hoist 2 100ms dash
      value body_angle hoist 7 1s dash
      message BEAT hoist 100ms 0
      message BODY hoist 100ms 1
        field body_up 0
      message SPARE engine 100ms 8
      """
    expect run_command("", input: truck) == CommandResult {
      exit_code: 1,
      stdout: """
        REJECTED: the bus load is 1.39%, over the limit of 1.38%. Don't install this plan.

        Receivers that need new software:
          dash, to read body_angle
        Senders that need new software: hoist

        BEAT from hoist every 100ms, 0 bytes, load 0.32% (in service)

        BODY from hoist every 100ms, 1 byte, load 0.36% (in service)
          bits 0-1  body_up  needs 100ms  in service

        SPARE from engine every 100ms, load 0.64% (in service)

        hoist.1 from hoist every 1000ms, load 0.07% (new)
          bits 0-6  body_angle  needs 1000ms  new

        """,
    }
  })
}

test "a bad length, or a field past a message's end, gets no plan" with scenarios {
  with_tool(() => {
    settings = "bitrate 250000\nlimit 10%\n"
    expect run_command("", input: "{settings}message AIR1 brakes 100ms 9\n")
      == refusal(`line 3: expected a length from 0 to 8 bytes, but found "9"`)

    short = "value brake_air brakes 16 100ms dash\nmessage AIR1 brakes 100ms 2\n"
    expect run_command("", input: "{settings}{short}  field brake_air 1\n")
      == refusal("line 5: brake_air runs past the end of AIR1")
  })
}

test "an offset past the end of any frame gets no plan, and its message is named" with scenarios {
  with_tool(() => {
    truck = """
      bitrate 250000
      limit 10%
      value torque engine 8 20ms gearbox
      message AIR1 engine 100ms 2
        field torque 64
      """
    expect run_command("", input: truck)
      == refusal(`line 5: expected an offset from 0 to 63, but found "64" in AIR1`)
  })
}
