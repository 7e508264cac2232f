// These tests run the real main on a simulated machine, to try its input, output and exit codes.
// Those in end_to_end/ try one subject each in the same way, and share the helpers here.
import server/scenarios { CommandResult, run_command, start_command }

const example: [u8] = embed "../examples/haul.truck"
const example_plan: [u8] = embed "../examples/haul.plan"

pub fn with_tool(scene: fn()) {
  scenarios.run(main, autostart: false, files: [("haul.truck", example.utf8_lossy())], scene)
}

pub fn refusal(message: Str) -> CommandResult {
  CommandResult { exit_code: 2, stderr: "framepack: {message}\n" }
}

pub fn headings(outcome: CommandResult) -> List<Text> {
  outcome.stdout.lines().filter(line => line.contains(" from ")).map(line => copy line)
}

test "the example, from a file or from standard input" with scenarios {
  with_tool(() => {
    expected = CommandResult { stdout: example_plan.utf8_lossy() }
    expect run_command("haul.truck") == expected
    expect run_command("", input: example.utf8_lossy()) == expected
  })
}

test "a load that equals the limit is acceptable, and one above it is rejected" with scenarios {
  with_tool(() => {
    at_limit = run_command("", input: example.utf8_lossy().replace("10%", "5.12%"))
    expect at_limit.exit_code == 0
    expect at_limit.stdout.lines()[0]
      == "ACCEPTABLE: the bus load is 5.12%, within the limit of 5.12%."

    over = run_command("", input: example.utf8_lossy().replace("10%", "5.11%"))
    expect over.exit_code == 1
    expect over.stdout.lines()[0]
      == "REJECTED: the bus load is 5.12%, over the limit of 5.11%. Don't install this plan."
  })
}

// The example sends 80 frames a second, which at 135 bits each are 4.32% of 250,000.
test "the identifier's size can decide the verdict" with scenarios {
  with_tool(() => {
    truck = example.utf8_lossy().replace("10%", "4.32%")
    short = run_command("", input: "identifier 11\n{truck}")
    expect short.exit_code == 0 and short.stdout.starts_with("ACCEPTABLE: the bus load is 4.32%")
    expect short.stdout.lines().has("EEC1 from engine every 20ms, load 2.70% (in service)")

    long = run_command("", input: "identifier 29\n{truck}")
    expect long.exit_code == 1 and long.stdout.starts_with("REJECTED: the bus load is 5.12%")
  })
}

test "a truck with nothing on its bus" with scenarios {
  with_tool(() => {
    expect run_command("", input: "bitrate 1\nlimit 0%").stdout.lines() == [
      "ACCEPTABLE: the bus load is 0.00%, within the limit of 0.00%.",
      "",
      "Receivers that need new software: (none)",
      "Senders that need new software: (none)",
    ]
  })
}

test "a message that's sped up says so, and its new period counts" with scenarios {
  with_tool(() => {
    outcome = run_command("", input: example.utf8_lossy().replace("8      100ms", "8 12.5ms"))
    expect outcome.stdout.starts_with("ACCEPTABLE: the bus load is 9.60%")
    expect outcome.stdout.lines()
      .has("AIR1 from brakes every 12.5ms, load 5.12% (in service, sped up from 100ms)")
  })
}

test "a value after a comment that ends with a lone CR still counts" with scenarios {
  with_tool(() => {
    outcome = run_command("", input: "bitrate 250000\nlimit 50%\n# c\rvalue a e 64 0.1ms d\r")
    expect outcome.exit_code == 1
    expect outcome.stdout.starts_with("REJECTED: the bus load is 640.00%")
  })
}

test "bad input gets a message and no plan" with scenarios {
  with_tool(() => {
    expect run_command("x") == refusal(`"x": no such file or folder`)
    expect run_command("", input: "limit 5%") == refusal("no bitrate is given")
    expect run_command("", input: "\nvalue a engine 65 1s")
      == refusal(`line 2: expected a width from 1 to 64 bits, but found "65"`)

    scenarios.write_file("binary", [u8(0xff)])
    expect run_command("binary") == refusal("the input isn't UTF-8")
  })
}

test "a bitrate above 1,000,000 is refused, and 1,000,000 is allowed" with scenarios {
  with_tool(() => {
    rest = "limit 5%\nvalue strut struts 64 10ms logger\n"
    for bitrate in ["2500000", "1000001"] {
      expect run_command("", input: "bitrate {bitrate}\n{rest}") == refusal(
        "line 1: expected a bitrate such as 250000, and at most 1000000, but found \"{bitrate}\""
      )
    }

    expect run_command("", input: "bitrate 1000000\n{rest}") == CommandResult {
      stdout: """
        ACCEPTABLE: the bus load is 1.60%, within the limit of 5.00%.

        Receivers that need new software:
          logger, to read strut
        Senders that need new software: struts

        struts.1 from struts every 10ms, load 1.60% (new)
          bits 0-63  strut  needs 10ms  new

        """,
    }
  })
}

test "damaged input is refused or planned, and never panics" (position: u16, new_byte: u8?) {
  var input = copy example
  index = Int(position) % input.size
  if new_byte is some(byte) { input[index] = byte } else { input.truncate(index) }
  plan = make_plan(input.utf8_lossy()) catch :bad_input(_) { return }
  expect report(plan).starts_with("ACCEPTABLE") == plan.is_acceptable()
}

test "a plan that can't be written isn't a success" with scenarios {
  with_tool(() => {
    process = start_command("haul.truck")
    process.close_output()
    expect process.wait_for_exit(1m) == 3
  })
}

// Two new frames take 12.8%, and the messages in service add 0.32%.
test "messages that no new value can use don't cost a frame" with scenarios {
  with_tool(() => {
    var truck = "bitrate 250000\nlimit 15%\n"
    for i, width in [28, 28, 20, 20, 16, 16] { truck.add("value v{i} engine {width} 10ms\n") }
    for i in 0..50 {
      truck.add("value a{i} engine 16 10s\nvalue b{i} engine 16 10s\n")
      truck.add("message M{i} engine 10s\nfield a{i} 8\nfield b{i} 32\n")
    }

    expect run_command("", input: truck).stdout.lines()[0]
      == "ACCEPTABLE: the bus load is 13.12%, within the limit of 15.00%."
  })
}

// The four messages take 25.6%, and each new frame takes 6.4%.
test "no frame is formed for values that fit in a message's unused bits" with scenarios {
  with_tool(() => {
    var truck = "bitrate 250000\nlimit 40%\n"
    for i, width in [12, 8, 24, 24] {
      truck.add("value o{i} e {width} 10ms\nmessage M{i} e 10ms\nfield o{i} 0\n")
    }

    for i, width in [20, 20, 16, 20, 32, 40, 40, 40, 16, 16, 24, 32] {
      truck.add("value n{i} e {width} 10ms\n")
    }

    expect run_command("", input: truck).stdout.lines()[0]
      == "ACCEPTABLE: the bus load is 38.40%, within the limit of 40.00%."
  })
}

test "four values fill two messages, beside twenty that are too slow or too short" with scenarios {
  with_tool(() => {
    (bitrate, limit, useless, load) =
      each((250_000, 15, "1s", "14.08"), (1_000_000, 22, "10ms 1", "21.20"))
    var truck = "bitrate {bitrate}\nlimit {limit}%\nvalue a e 8 10ms\nvalue b e 16 10ms\n"
    truck.add("message A e 10ms\nfield a 0\nmessage B e 10ms\nfield b 0\n")
    for i in 1..=20 { truck.add("message S{i} e {useless}\n") }
    for i, width in [24, 28, 28, 24] { truck.add("value n{i + 1} e {width} 10ms\n") }

    lines = run_command("", input: truck).stdout.lines()
    expect lines[0] == "ACCEPTABLE: the bus load is {load}%, within the limit of {limit}.00%."
    expect lines.filter(line => line.starts_with("  bits")) == [
      "  bits 0-7    a   needs 10ms  in service",
      "  bits 8-35   n2  needs 10ms  new",
      "  bits 36-63  n3  needs 10ms  new",
      "  bits 0-15   b   needs 10ms  in service",
      "  bits 16-39  n1  needs 10ms  new",
      "  bits 40-63  n4  needs 10ms  new",
    ]
  })
}

// These take two frames, at 50ms and 100ms, or three, at 50ms, 200ms and d's period.
fn four_values(limit: Str, d_period: Str) -> Text {
  "bitrate 250000\nlimit {limit}\n"
    + "value a e 24 50ms\nvalue b e 32 100ms\nvalue c e 28 200ms\nvalue d e 40 {d_period}\n"
}

test "two frames are chosen over three with the same load" with scenarios {
  with_tool(() => {
    expect run_command("", input: four_values("10%", "200ms") + "free e 0x100 0x101")
      == CommandResult {
        stdout: """
          ACCEPTABLE: the bus load is 1.92%, within the limit of 10.00%.
          Frames that can be late: (none)

          Receivers that need new software: (none)
          Senders that need new software: e

          e.1 from e every 50ms, id 0x00000100, delay 1.28ms, load 1.28% (new)
            bits 0-39   d  needs 200ms  new
            bits 40-63  a  needs 50ms   new

          e.2 from e every 100ms, id 0x00000101, delay 1.92ms, load 0.64% (new)
            bits 0-31   b  needs 100ms  new
            bits 32-59  c  needs 200ms  new

          """,
      }
  })
}

test "so no third frame makes a message late" with scenarios {
  with_tool(() => {
    rest = "free e 0x100 0x101 0x102\nmessage M x 3ms 0x200"
    outcome = run_command("", input: four_values("50%", "200ms") + rest)
    expect outcome.exit_code == 0
    expect headings(outcome) == [
      "M from x every 3ms, id 0x00000200, delay 2.56ms, load 21.34% (in service)",
      "e.1 from e every 50ms, id 0x00000101, delay 1.28ms, load 1.28% (new)",
      "e.2 from e every 100ms, id 0x00000102, delay 1.92ms, load 0.64% (new)",
    ]
  })
}

test "three frames are chosen if their load is lower, however few identifiers are free"
    with scenarios {
  with_tool(() => {
    truck = four_values("10%", "250ms")
    outcome = run_command("", input: truck)
    expect outcome.stdout.starts_with("ACCEPTABLE: the bus load is 1.86%")
    expect headings(outcome) == [
      "e.1 from e every 50ms, load 1.28% (new)",
      "e.2 from e every 200ms, load 0.32% (new)",
      "e.3 from e every 250ms, load 0.26% (new)",
    ]

    expect run_command("", input: truck + "free e 0x100 0x101")
      == refusal("e needs 3 free identifiers, but has 2")
  })
}

test "a + doesn't let a bad receiver through" with scenarios {
  with_tool(() => {
    (receivers, bad) = each(("+10ms", "+10ms"), ("field +2nd", "+2nd"))
    expect run_command("", input: "bitrate 250000\nlimit 10%\nvalue a e 8 10ms {receivers}\n")
      == refusal("line 3: expected a receiver or a new line, but found \"{bad}\"")
  })
}
