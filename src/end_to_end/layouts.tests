// Where the new values go, and how many frames they take.
import server/scenarios { CommandResult, run_command }
import ../main { refusal, with_tool }

// These take two frames, at 50ms and 100ms, or three, at 50ms, 200ms and d's period.
fn four_values(limit: Str, d_period: Str) -> Text {
  "bitrate 250000\nlimit {limit}\n"
    + "value a e 24 50ms\nvalue b e 32 100ms\nvalue c e 28 200ms\nvalue d e 40 {d_period}\n"
}

fn headings(outcome: CommandResult) -> List<Text> {
  outcome.stdout.lines().filter(line => line.contains(" from ")).map(line => copy line)
}

test "a value isn't split over the spare bits on both sides of a field" with scenarios {
  with_tool(() => {
    truck = """
      bitrate 250000
      limit 10%
      value engine_speed engine 16 20ms dash
      message EEC1 engine 20ms
        field engine_speed 24
      value hours engine 32 1s fleet
      """
    expect run_command("", input: truck) == CommandResult {
      stdout: """
        ACCEPTABLE: the bus load is 3.27%, within the limit of 10.00%.

        Receivers that need new software:
          fleet, to read hours
        Senders that need new software: engine

        EEC1 from engine every 20ms, load 3.20% (in service)
          bits 24-39  engine_speed  needs 20ms  in service

        engine.1 from engine every 1000ms, load 0.07% (new)
          bits 0-31  hours  needs 1000ms  new

        """,
    }
  })
}

test "new values fill the runs of bits that README.md's big-endian example leaves open"
    with scenarios {
  with_tool(() => {
    truck = """
      bitrate 250000
      limit 10%
      value rpm engine 16 10ms dash
      value temp_high engine 8 100ms dash
      value temp_low engine 4 100ms dash
      message ENG1 engine 10ms
        field rpm 0
        field temp_high 16
        field temp_low 28
      value mode engine 4 100ms dash
      value hours engine 32 1s fleet
      """
    expect run_command("", input: truck) == CommandResult {
      stdout: """
        ACCEPTABLE: the bus load is 6.40%, within the limit of 10.00%.

        Receivers that need new software:
          dash, to read mode
          fleet, to read hours
        Senders that need new software: engine

        ENG1 from engine every 10ms, load 6.40% (in service)
          bits 0-15   rpm        needs 10ms    in service
          bits 16-23  temp_high  needs 100ms   in service
          bits 24-27  mode       needs 100ms   new
          bits 28-31  temp_low   needs 100ms   in service
          bits 32-63  hours      needs 1000ms  new

        """,
    }
  })
}

// The four messages take 25.6%, and each new frame takes 6.4%.
test "no frame is formed for values that fit in a message's unused bits" with scenarios {
  with_tool(() => {
    var truck = "bitrate 250000\nlimit 40%\n"
    for i, width in [12, 8, 24, 24] {
      truck.add("value o{i} e {width} 10ms\nmessage M{i} e 10ms\nfield o{i} 0\n")
    }

    for i, width in [20, 20, 16, 20, 32, 40, 40, 40, 16, 16, 24, 32] {
      truck.add("value n{i} e {width} 10ms\n")
    }

    expect run_command("", input: truck).stdout.lines()[0]
      == "ACCEPTABLE: the bus load is 38.40%, within the limit of 40.00%."
  })
}

// Two new frames take 12.8%, and the messages in service add 0.32%.
test "messages that no new value can use don't cost a frame" with scenarios {
  with_tool(() => {
    var truck = "bitrate 250000\nlimit 15%\n"
    for i, width in [28, 28, 20, 20, 16, 16] { truck.add("value v{i} engine {width} 10ms\n") }
    for i in 0..50 {
      truck.add("value a{i} engine 16 10s\nvalue b{i} engine 16 10s\n")
      truck.add("message M{i} engine 10s\nfield a{i} 8\nfield b{i} 32\n")
    }

    expect run_command("", input: truck).stdout.lines()[0]
      == "ACCEPTABLE: the bus load is 13.12%, within the limit of 15.00%."
  })
}

test "four values fill two messages, beside twenty that are too slow or too short" with scenarios {
  with_tool(() => {
    (bitrate, limit, useless, load) =
      each((250_000, 15, "1s", "14.08"), (1_000_000, 22, "10ms 1", "21.20"))
    var truck = "bitrate {bitrate}\nlimit {limit}%\nvalue a e 8 10ms\nvalue b e 16 10ms\n"
    truck.add("message A e 10ms\nfield a 0\nmessage B e 10ms\nfield b 0\n")
    for i in 1..=20 { truck.add("message S{i} e {useless}\n") }
    for i, width in [24, 28, 28, 24] { truck.add("value n{i + 1} e {width} 10ms\n") }

    lines = run_command("", input: truck).stdout.lines()
    expect lines[0] == "ACCEPTABLE: the bus load is {load}%, within the limit of {limit}.00%."
    expect lines.filter(line => line.starts_with("  bits")) == [
      "  bits 0-7    a   needs 10ms  in service",
      "  bits 8-35   n2  needs 10ms  new",
      "  bits 36-63  n3  needs 10ms  new",
      "  bits 0-15   b   needs 10ms  in service",
      "  bits 16-39  n1  needs 10ms  new",
      "  bits 40-63  n4  needs 10ms  new",
    ]
  })
}

test "two frames are chosen over three with the same load" with scenarios {
  with_tool(() => {
    expect run_command("", input: four_values("10%", "200ms") + "free e 0x100 0x101")
      == CommandResult {
        stdout: """
          ACCEPTABLE: the bus load is 1.92%, within the limit of 10.00%.
          Frames that can be late: (none)

          Receivers that need new software: (none)
          Senders that need new software: e

          e.1 from e every 50ms, id 0x00000100, delay 1.28ms, load 1.28% (new)
            bits 0-39   d  needs 200ms  new
            bits 40-63  a  needs 50ms   new

          e.2 from e every 100ms, id 0x00000101, delay 1.92ms, load 0.64% (new)
            bits 0-31   b  needs 100ms  new
            bits 32-59  c  needs 200ms  new

          """,
      }
  })
}

test "a third frame that saves no load isn't added, and so makes no message late" with scenarios {
  with_tool(() => {
    rest = "free e 0x100 0x101 0x102\nmessage M x 3ms 0x200"
    outcome = run_command("", input: four_values("50%", "200ms") + rest)
    expect outcome.exit_code == 0
    expect headings(outcome) == [
      "M from x every 3ms, id 0x00000200, delay 2.56ms, load 21.34% (in service)",
      "e.1 from e every 50ms, id 0x00000101, delay 1.28ms, load 1.28% (new)",
      "e.2 from e every 100ms, id 0x00000102, delay 1.92ms, load 0.64% (new)",
    ]
  })
}

test "three frames are chosen if their load is lower, however few identifiers are free"
    with scenarios {
  with_tool(() => {
    truck = four_values("10%", "250ms")
    outcome = run_command("", input: truck)
    expect outcome.stdout.starts_with("ACCEPTABLE: the bus load is 1.86%")
    expect headings(outcome) == [
      "e.1 from e every 50ms, load 1.28% (new)",
      "e.2 from e every 200ms, load 0.32% (new)",
      "e.3 from e every 250ms, load 0.26% (new)",
    ]

    expect run_command("", input: truck + "free e 0x100 0x101")
      == refusal("e needs 3 free identifiers, but has 2")
  })
}
