// Sealed messages, which no plan may alter.
import server/scenarios { CommandResult, run_command }
import ../main { refusal, with_tool }

test "a seal sends a new value to a new frame, even if that's over the limit" with scenarios {
  with_tool(() => {
    truck = """
      bitrate 250000
      limit 10%
      value engine_speed engine 16 20ms dash
      value torque engine 8 20ms gearbox
      message EEC1 engine 20ms sealed
        field torque 16
        field engine_speed 24
      value oil_pressure engine 12 100ms logger
      """
    rest_of_plan = """
      Receivers that need new software:
        logger, to read oil_pressure
      Senders that need new software: engine

      EEC1 from engine every 20ms, load 3.20% (in service, sealed)
        bits 16-23  torque        needs 20ms  in service
        bits 24-39  engine_speed  needs 20ms  in service

      engine.1 from engine every 100ms, load 0.64% (new)
        bits 0-11  oil_pressure  needs 100ms  new

      """
    (limit, exit_code, verdict) = each(
      ("10%", 0, "ACCEPTABLE: the bus load is 3.84%, within the limit of 10.00%."),
      (
        "3.5%",
        1,
        "REJECTED: the bus load is 3.84%, over the limit of 3.50%. Don't install this plan.",
      ),
    )
    expect run_command("", input: truck.replace("10%", limit))
      == CommandResult { exit_code, stdout: "{verdict}\n\n{rest_of_plan}" }
  })
}

test "a new value passes over an empty sealed message, for its sender's other one" with scenarios {
  with_tool(() => {
    truck = """
      bitrate 250000
      limit 10%
      value fan_speed engine 16 50ms dash
      message EEC1 engine 20ms sealed  # The supplier's.
      message PROP1 engine 50ms 4
        field fan_speed 0
      value oil_temp engine 16 100ms logger
      """
    expect run_command("", input: truck) == CommandResult {
      stdout: """
        ACCEPTABLE: the bus load is 4.16%, within the limit of 10.00%.

        Receivers that need new software:
          logger, to read oil_temp
        Senders that need new software: engine

        EEC1 from engine every 20ms, load 3.20% (in service, sealed)

        PROP1 from engine every 50ms, 4 bytes, load 0.96% (in service)
          bits 0-15   fan_speed  needs 50ms   in service
          bits 16-31  oil_temp   needs 100ms  new

        """,
    }
  })
}

test "a frame that's added because of a seal needs a free identifier" with scenarios {
  with_tool(() => {
    truck = """
      bitrate 250000
      limit 10%
      value brake_air brakes 8 100ms dash
      message EEC1 engine 20ms 0x0CF00400 sealed
      message AIR1 brakes 100ms 2 0x18FEAE30 sealed
        field brake_air 0
      value disc_temp brakes 8 200ms logger
      """
    expect run_command("", input: truck) == refusal("brakes needs 1 free identifier, but has 0")
    expect run_command("", input: "{truck}\nfree brakes 0x18FF0130 0x18FF0030") == CommandResult {
      stdout: """
        ACCEPTABLE: the bus load is 3.92%, within the limit of 10.00%.
        Frames that can be late: (none)

        Receivers that need new software:
          logger, to read disc_temp
        Senders that need new software: brakes

        EEC1 from engine every 20ms, id 0x0CF00400, delay 1.28ms, load 3.20% (in service, sealed)

        AIR1 from brakes every 100ms, 2 bytes, id 0x18FEAE30, delay 1.68ms, load 0.40% (in service, sealed)
          bits 0-7  brake_air  needs 100ms  in service

        brakes.1 from brakes every 200ms, id 0x18FF0130, delay 2.32ms, load 0.32% (new)
          bits 0-7  disc_temp  needs 200ms  new

        """,
    }
  })
}

test "a receiver may start to read a value in a sealed message" with scenarios {
  with_tool(() => {
    truck = """
      bitrate 250000
      limit 10%
      value engine_speed engine 16 100ms dash +logger
      message EEC1 engine 20ms 8 sealed
        field engine_speed 24
      """
    expect run_command("", input: truck) == CommandResult {
      stdout: """
        ACCEPTABLE: the bus load is 3.20%, within the limit of 10.00%.

        Receivers that need new software:
          logger, to read engine_speed
        Senders that need new software: (none)

        EEC1 from engine every 20ms, load 3.20% (in service, sealed)
          bits 24-39  engine_speed  needs 100ms  in service

        """,
    }
  })
}

// FAST waits for 160 bits that may have just begun, and for FIRST's 160, and then takes 160 itself.
test "a sealed message holds up others, and can be late" with scenarios {
  with_tool(() => {
    truck = """
      bitrate 250000
      limit 50%
      message FIRST gearbox 100ms 0x1 sealed
      message FAST engine 1.6ms 0x2 sealed
      """
    outcome = run_command("", input: truck)
    expect outcome.exit_code == 1
    expect outcome.stdout.lines()[1] == "Frames that can be late: FAST"
    expect outcome.stdout.lines()
      .has("FAST from engine every 1.6ms, id 0x00000002, late, load 40.00% (in service, sealed)")
    expect run_command("", input: truck.replace("0x1", "0x3")).exit_code == 0
  })
}

test "a sealed message that would have to be sped up gets no plan" with scenarios {
  with_tool(() => {
    truck = """
      bitrate 250000
      limit 10%
      message EEC1 engine 20ms sealed
        field engine_speed 24
      value engine_speed engine 16 10ms dash
      """
    expect run_command("", input: truck) == refusal(
      "line 4: engine_speed is needed more often than EEC1 is sent, "
        + "and a sealed message can't be sped up"
    )

    value_first = "value v e 8 10ms dash\nmessage V e 20ms sealed\nfield v 0\n"
    expect run_command("", input: "bitrate 250000\nlimit 10%\n{value_first}") == refusal(
      "line 5: v is needed more often than V is sent, and a sealed message can't be sped up"
    )
  })
}

test "a seal that isn't last on its line gets no plan" with scenarios {
  with_tool(() => {
    expect run_command("", input: "bitrate 250000\nlimit 10%\nmessage AIR1 brakes 100ms sealed 2\n")
      == refusal("line 3: expected message NAME SENDER PERIOD [BYTES] [ID] [sealed]")
  })
}

test "a message isn't sealed by having the word sealed as a name" with scenarios {
  with_tool(() => {
    truck = """
      bitrate 250000
      limit 10%
      message sealed sealed 100ms
      value sealed sealed 8 100ms sealed
      """
    expect run_command("", input: truck) == CommandResult {
      stdout: """
        ACCEPTABLE: the bus load is 0.64%, within the limit of 10.00%.

        Receivers that need new software:
          sealed, to read sealed
        Senders that need new software: sealed

        sealed from sealed every 100ms, load 0.64% (in service)
          bits 0-7  sealed  needs 100ms  new

        """,
    }
  })
}
