// These tests run the real main on a simulated machine, to try its input, output and exit codes.
// Those in end_to_end/ try one subject each in the same way, and share the helpers here.
import server/scenarios { CommandResult, run_command, start_command }

pub const example: [u8] = embed "../examples/haul.truck"
const example_plan: [u8] = embed "../examples/haul.plan"

pub fn with_tool(scene: fn()) {
  scenarios.run(main, autostart: false, files: [("haul.truck", example.utf8_lossy())], scene)
}

pub fn refusal(message: Str) -> CommandResult {
  CommandResult { exit_code: 2, stderr: "framepack: {message}\n" }
}

test "the example gets its plan, from a file or from standard input" with scenarios {
  with_tool(() => {
    expected = CommandResult { stdout: example_plan.utf8_lossy() }
    expect run_command("haul.truck") == expected
    expect run_command("", input: example.utf8_lossy()) == expected
  })
}

test "a file whose lines end with CR LF gets its plan" with scenarios {
  with_tool(() => {
    truck = """
      bitrate 250000
      limit 10%
      message engine.1 engine 1s
      value fan engine 11 100ms dash
      value oil engine 8 100ms dash

      """
    scenarios.write_file("truck.txt", truck.replace("\n", "\r\n"))
    expect run_command("truck.txt") == CommandResult {
      stdout: """
        ACCEPTABLE: the bus load is 0.71%, within the limit of 10.00%.

        Receivers that need new software:
          dash, to read fan oil
        Senders that need new software: engine

        engine.1 from engine every 1000ms, load 0.07% (in service)

        engine.2 from engine every 100ms, load 0.64% (new)
          bits 0-7   oil  needs 100ms  new
          bits 8-18  fan  needs 100ms  new

        """,
    }
  })
}

test "a value after a comment that ends with a lone CR still counts" with scenarios {
  with_tool(() => {
    outcome = run_command("", input: "bitrate 250000\nlimit 50%\n# c\rvalue a e 64 0.1ms d\r")
    expect outcome.exit_code == 1
    expect outcome.stdout.starts_with("REJECTED: the bus load is 640.00%")
  })
}

test "a plan that can't be written isn't a success" with scenarios {
  with_tool(() => {
    process = start_command("haul.truck")
    process.close_output()
    expect process.wait_for_exit(1m) == 3
  })
}

test "bad input gets a message and no plan" with scenarios {
  with_tool(() => {
    expect run_command("x") == refusal(`"x": no such file or folder`)
    expect run_command("missing.truck") == refusal(`"missing.truck": no such file or folder`)
    expect run_command("", input: "limit 5%") == refusal("no bitrate is given")
    expect run_command("", input: "\nvalue a engine 65 1s")
      == refusal(`line 2: expected a width from 1 to 64 bits, but found "65"`)

    scenarios.write_file("binary", [u8(0xff)])
    expect run_command("binary") == refusal("the input isn't UTF-8")
  })
}

test "a bitrate above 1,000,000 is refused, and 1,000,000 is allowed" with scenarios {
  with_tool(() => {
    rest = "limit 5%\nvalue strut struts 64 10ms logger\n"
    for bitrate in ["2500000", "1000001"] {
      expect run_command("", input: "bitrate {bitrate}\n{rest}") == refusal(
        "line 1: expected a bitrate such as 250000, and at most 1000000, but found \"{bitrate}\""
      )
    }

    expect run_command("", input: "bitrate 1000000\n{rest}") == CommandResult {
      stdout: """
        ACCEPTABLE: the bus load is 1.60%, within the limit of 5.00%.

        Receivers that need new software:
          logger, to read strut
        Senders that need new software: struts

        struts.1 from struts every 10ms, load 1.60% (new)
          bits 0-63  strut  needs 10ms  new

        """,
    }
  })
}

test "fields in service that share one bit get no plan" with scenarios {
  with_tool(() => {
    truck = """
      bitrate 250000
      limit 10%
      value engine_speed engine 16 20ms dash
      value torque engine 8 20ms gearbox
      message EEC1 engine 20ms
        field engine_speed 24
        field torque 39
      """
    expect run_command("", input: truck) == refusal("line 7: torque overlaps another field of EEC1")
  })
}

test "a + doesn't let a bad receiver through" with scenarios {
  with_tool(() => {
    (receivers, bad) = each(("+10ms", "+10ms"), ("field +2nd", "+2nd"))
    expect run_command("", input: "bitrate 250000\nlimit 10%\nvalue a e 8 10ms {receivers}\n")
      == refusal("line 3: expected a receiver or a new line, but found \"{bad}\"")
  })
}

test "damaged input is refused or planned, and never panics" (position: u16, new_byte: u8?) {
  var input = copy example
  index = Int(position) % input.size
  if new_byte is some(byte) { input[index] = byte } else { input.truncate(index) }
  plan = make_plan(input.utf8_lossy()) catch :bad_input(_) { return }
  expect report(plan).starts_with("ACCEPTABLE") == plan.is_acceptable()
}
