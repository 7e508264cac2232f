// The bus load, and the verdict that follows from it.
import server/scenarios { CommandResult, run_command }
import ../main { example, with_tool }

test "a truck with nothing on its bus has no load, and needs no new software" with scenarios {
  with_tool(() => {
    expect run_command("", input: "bitrate 1\nlimit 0%").stdout.lines() == [
      "ACCEPTABLE: the bus load is 0.00%, within the limit of 0.00%.",
      "",
      "Receivers that need new software: (none)",
      "Senders that need new software: (none)",
    ]
  })
}

test "a load that equals the limit is acceptable, and one above it is rejected" with scenarios {
  with_tool(() => {
    at_limit = run_command("", input: example.utf8_lossy().replace("10%", "5.12%"))
    expect at_limit.exit_code == 0
    expect at_limit.stdout.lines()[0]
      == "ACCEPTABLE: the bus load is 5.12%, within the limit of 5.12%."

    over = run_command("", input: example.utf8_lossy().replace("10%", "5.11%"))
    expect over.exit_code == 1
    expect over.stdout.lines()[0]
      == "REJECTED: the bus load is 5.12%, over the limit of 5.11%. Don't install this plan."
  })
}

// Eleven full frames at 11ms take exactly 64%.
test "a load at the limit is rejected if it's counted high, as 11ms periods are" with scenarios {
  with_tool(() => {
    var truck = "bitrate 250000\nlimit 64%\n"
    var stdout = """
      REJECTED: the bus load is 64.01%, over the limit of 64.00%. Don't install this plan.

      Receivers that need new software: (none)
      Senders that need new software: (none)

      """
    for i in 1..=11 {
      truck.add("message M{i} engine 11ms\n")
      stdout.add("\nM{i} from engine every 11ms, load 5.82% (in service)\n")
    }

    expect run_command("", input: truck) == CommandResult { exit_code: 1, stdout }
  })
}

// The example sends 80 frames a second, which at 135 bits each are 4.32% of 250,000.
test "the identifier's size can decide the verdict" with scenarios {
  with_tool(() => {
    truck = example.utf8_lossy().replace("10%", "4.32%")
    short = run_command("", input: "identifier 11\n{truck}")
    expect short.exit_code == 0 and short.stdout.starts_with("ACCEPTABLE: the bus load is 4.32%")
    expect short.stdout.lines().has("EEC1 from engine every 20ms, load 2.70% (in service)")

    long = run_command("", input: "identifier 29\n{truck}")
    expect long.exit_code == 1 and long.stdout.starts_with("REJECTED: the bus load is 5.12%")
  })
}

test "a message that's sped up says so, and its new period counts" with scenarios {
  with_tool(() => {
    outcome = run_command("", input: example.utf8_lossy().replace("8      100ms", "8 12.5ms"))
    expect outcome.stdout.starts_with("ACCEPTABLE: the bus load is 9.60%")
    expect outcome.stdout.lines()
      .has("AIR1 from brakes every 12.5ms, load 5.12% (in service, sped up from 100ms)")
  })
}
