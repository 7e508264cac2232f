// Trucks that give identifiers: which ones the new frames get, and each frame's delay.
import server/scenarios { CommandResult, run_command }
import ../main { refusal, with_tool }

test "an identifier that's repeated or missing gets no plan" with scenarios {
  with_tool(() => {
    settings = "bitrate 250000\nlimit 10%\n"
    repeated = "free struts 0xcf00400\nmessage EEC1 engine 20ms 0x0CF00400\n"
    expect run_command("", input: settings + repeated)
      == refusal("line 4: identifier 0x0CF00400 is already given on line 3")

    missing = "message EEC1 engine 20ms 8\nmessage AIR1 brakes 100ms 2 0x18FEAE30\n"
    expect run_command("", input: settings + missing)
      == refusal("line 3: message EEC1 needs an identifier, since the file gives others")
  })
}

test "each sender with too few identifiers is named, and there's no plan" with scenarios {
  with_tool(() => {
    truck = """
      bitrate 250000
      limit 10%
      value strut_left struts 64 50ms logger
      value strut_right struts 64 50ms logger
      free struts 0x18FF0047
      free hoist 0x18FF0048
      """
    expect run_command("", input: truck) == refusal("struts needs 2 free identifiers, but has 1")
    expect run_command("", input: "{truck}\nvalue door cab 1 1s") == refusal(
      "struts needs 2 free identifiers, but has 1; cab needs 1 free identifier, but has 0"
    )
  })
}

test "a sender that has no free line is short of identifiers too" with scenarios {
  with_tool(() => {
    truck = """
      bitrate 250000
      limit 10%
      value strut_left struts 64 50ms logger
      value strut_right struts 64 50ms logger
      value door cab 1 1s dash
      free struts 0x18FF0047
      """
    expect run_command("", input: truck) == refusal(
      "struts needs 2 free identifiers, but has 1; cab needs 1 free identifier, but has 0"
    )
  })
}

test "a new frame takes its sender's highest identifier, if it's on time there" with scenarios {
  with_tool(() => {
    truck = """
      bitrate 250000
      limit 10%
      value engine_speed engine 16 20ms dash
      value brake_air brakes 16 100ms dash
      value oil_pressure engine 12 100ms dash
      value strut_left struts 16 50ms logger
      message EEC1 engine 20ms 0xcf00400
        field engine_speed 24
      message AIR1 brakes 100ms 2 0x18FEAE30
        field brake_air 0
      free struts 0x18FF0147 0x0CFF0047
      free struts 0x18FF0047
      free hoist 0x1FFFFFFF
      """
    expect run_command("", input: truck) == CommandResult {
      stdout: """
        ACCEPTABLE: the bus load is 4.88%, within the limit of 10.00%.
        Frames that can be late: (none)

        Receivers that need new software:
          dash, to read oil_pressure
          logger, to read strut_left
        Senders that need new software: engine struts

        EEC1 from engine every 20ms, id 0x0CF00400, delay 1.28ms, load 3.20% (in service)
          bits 24-39  engine_speed  needs 20ms   in service
          bits 40-51  oil_pressure  needs 100ms  new

        AIR1 from brakes every 100ms, 2 bytes, id 0x18FEAE30, delay 1.68ms, load 0.40% (in service)
          bits 0-15  brake_air  needs 100ms  in service

        struts.1 from struts every 50ms, id 0x18FF0147, delay 2.32ms, load 1.28% (new)
          bits 0-15  strut_left  needs 50ms  new

        """,
    }
  })
}

test "a new frame skips the identifiers at which it would be late" with scenarios {
  with_tool(() => {
    truck = """
      bitrate 83333
      limit 100%
      value strut_left struts 64 5ms logger
      value payload struts 24 1s dash
      value body_angle hoist 8 10ms dash
      message GEAR gearbox 20ms 0x100
      message AIR1 brakes 100ms 2 0x200
      free struts 0x7FF 0x010 0x080 0x180 0x280
      free hoist 0x020 0x190 0x290
      identifier 11
      """
    expect run_command("", input: truck) == CommandResult {
      stdout: """
        ACCEPTABLE: the bus load is 57.77%, within the limit of 100.00%.
        Frames that can be late: (none)

        Receivers that need new software:
          dash, to read payload body_angle
          logger, to read strut_left
        Senders that need new software: hoist struts

        GEAR from gearbox every 20ms, id 0x100, delay 3.241ms, load 8.11% (in service)

        AIR1 from brakes every 100ms, 2 bytes, id 0x200, delay 5.761ms, load 0.91% (in service)

        struts.1 from struts every 5ms, id 0x180, delay 4.861ms, load 32.41% (new)
          bits 0-63  strut_left  needs 5ms  new

        struts.2 from struts every 1000ms, id 0x7FF, delay 10.621ms, load 0.17% (new)
          bits 0-23  payload  needs 1000ms  new

        hoist.1 from hoist every 10ms, id 0x290, delay 9.001ms, load 16.21% (new)
          bits 0-7  body_angle  needs 10ms  new

        """,
    }
  })
}

test "a free identifier alone is enough to get the list of late frames" with scenarios {
  with_tool(() => {
    expect run_command("", input: "bitrate 1\nlimit 0%\nfree hoist 0x0").stdout.lines()[1]
      == "Frames that can be late: (none)"
  })
}

test "a frame that takes exactly its period is on time" with scenarios {
  with_tool(() => {
    truck = """
      bitrate 250000
      identifier 11
      limit 75%
      message B gearbox 2.16ms 0x1
      message A engine 1.08ms 0x0
      """
    expect run_command("", input: truck) == CommandResult {
      stdout: """
        ACCEPTABLE: the bus load is 75.00%, within the limit of 75.00%.
        Frames that can be late: (none)

        Receivers that need new software: (none)
        Senders that need new software: (none)

        B from gearbox every 2.16ms, id 0x001, delay 2.16ms, load 25.00% (in service)

        A from engine every 1.08ms, id 0x000, delay 1.08ms, load 50.00% (in service)

        """,
    }
  })
}

test "a late frame rejects a plan whose load is within the limit" with scenarios {
  with_tool(() => {
    var truck = "bitrate 250000\nlimit 10%\nmessage FAST engine 10ms 0x100\n"
    for i in 0..14 { truck.add("message M{i} gearbox 1s 0x{i}\n") }

    outcome = run_command("", input: truck)
    expect outcome.exit_code == 1
    expect outcome.stdout.lines()[..3] == [
      "REJECTED: the bus load is 7.30%, within the limit of 10.00%, but a frame can be late. "
        + "Don't install this plan.",
      "Frames that can be late: FAST",
      "",
    ]
  })
}

test "late frames are listed for a plan that's over the limit too" with scenarios {
  with_tool(() => {
    truck = """
      bitrate 250000
      limit 50%
      value service_hours struts 32 604800s fleet
      message FLOOD engine 0.64ms 0x100
      free struts 0x300 0x200
      """
    expect run_command("", input: truck) == CommandResult {
      exit_code: 1,
      stdout: """
        REJECTED: the bus load is 100.01%, over the limit of 50.00%. Don't install this plan.
        Frames that can be late: FLOOD struts.1

        Receivers that need new software:
          fleet, to read service_hours
        Senders that need new software: struts

        FLOOD from engine every 0.64ms, id 0x00000100, late, load 100.00% (in service)

        struts.1 from struts every 604800000ms, id 0x00000200, late, load 0.01% (new)
          bits 0-31  service_hours  needs 604800000ms  new

        """,
    }
  })
}

test "a message that's sped up is timed at its new period" with scenarios {
  with_tool(() => {
    truck = """
      bitrate 125000
      limit 60%
      value brake_air brakes 16 4ms dash
      value payload struts 24 1s dash
      message EEC1 engine 20ms 0x0CF00400
      message AIR1 brakes 100ms 2 0x18FEAE30
        field brake_air 0
      message ETC1 gearbox 20ms 0x0CF00203
      free struts 0x0CFF0047 0x18FF0047
      """
    expect run_command("", input: truck) == CommandResult {
      exit_code: 1,
      stdout: """
        REJECTED: the bus load is 32.93%, within the limit of 60.00%, but a frame can be late. Don't install this plan.
        Frames that can be late: AIR1

        Receivers that need new software:
          dash, to read payload
        Senders that need new software: brakes struts

        EEC1 from engine every 20ms, id 0x0CF00400, delay 3.84ms, load 6.40% (in service)

        AIR1 from brakes every 4ms, 2 bytes, id 0x18FEAE30, late, load 20.00% (in service, sped up from 100ms)
          bits 0-15  brake_air  needs 4ms  in service

        ETC1 from gearbox every 20ms, id 0x0CF00203, delay 2.56ms, load 6.40% (in service)

        struts.1 from struts every 1000ms, id 0x18FF0047, delay 6.72ms, load 0.13% (new)
          bits 0-23  payload  needs 1000ms  new

        """,
    }
  })
}
