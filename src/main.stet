// framepack [FILE]
//
// Reads a truck's description, and prints a plan for its bus.
import cli
import io
import system
import ./ids { choose_ids, is_best_choice }
import ./pack { pack }
import ./parse { parse_truck }
import ./plan { Plan, obeys_id_rules, obeys_rules }
import ./report { report }

// Packs a truck's sensor values into periodic CAN frames. It reads FILE, or standard input. It
// exits with 0 for an acceptable plan, 1 for one that's over the load limit or has a late frame, 2
// for bad input or too few free identifiers, and 3 if the plan couldn't be written.
data Options { file: cli.File? }

Options is cli.Cli { file as "FILE" }

type Failure = bad_input(Text) | write_failed(Text)

fn read_text(file: cli.File?) -> Text {
  // The text is all that was read, so no statement is cut off.
  claim if succeeds {
    any io.Reader.read_all(_, _) returned bytes { result == bytes }
  }

  bytes = io.reader_or_stdin(file?.path()).read_all() catch e { fail Failure.bad_input("{e}") }
  bytes.into_text() else fail Failure.bad_input("the input isn't UTF-8")
}

fn make_plan(text: Str) -> Plan {
  claim if succeeds { result.truck == parse_truck(text) }
  claim if succeeds { is_best_choice(result.truck, result.layout.frames) }

  truck = parse_truck(text) catch e {
    fail Failure.bad_input(if e.line is some(line) { "line {line}: {e.reason}" } else { e.reason })
  }

  layout = choose_ids(truck, pack(truck)) catch e {
    fail Failure.bad_input(e.shortages.map(shortage => shortage.message()).join("; "))
  }

  // The layout is proved to obey the rules, so checking it is only a second line of defense.
  prove obeys_rules(truck, layout) and obeys_id_rules(truck, layout.frames)
  Plan.checked(truck, layout) else panic("the packer proposed a layout that breaks a rule")
}

// Returns the exit code.
fn present(plan: Plan) -> u8 {
  claim if succeeds and result == 0 { plan.stays_within_limit() and plan.is_on_time() }
  claim if succeeds {
    io.printed() == report(plan) and result == if plan.is_acceptable() { 0 } else { 1 }
  }

  io.write_stdout(report(plan)) catch e {
    fail Failure.write_failed("the output is incomplete: {e.text()}")
  }

  if plan.is_acceptable() { 0 } else { 1 }
}

fn report_error(exit_code: u8, message: Str) -> u8 {
  io.report(exit_code, "framepack: {system.unquoted_line(message)}")
}

fn main() -> u8 {
  // The only plan that's presented is the one for the text that was read.
  claim before present(plan) {
    any read_text(_) returned text { plan.truck == parse_truck(text) }
  }

  // No plan is printed for a bus that's faster than classic CAN can be. Bitrate's range makes
  // this true, and the claim stops that range from being widened.
  claim before present(plan) { plan.truck.bus.bitrate <= 1_000_000 }

  // No plan has a late frame that another choice of identifiers would have spared.
  claim before present(plan) { is_best_choice(plan.truck, plan.layout.frames) }

  // Once it has tried to read a truck, only `present` can make it a success.
  claim if result == 0 { read_text never called or present returned 0 }

  // A plan that's made is presented. Its verdict is the exit code, and nothing else is printed.
  claim after make_plan(_) returned _ { present called }
  claim every present(_) returned code { result == code }
  claim present.calls.size <= 1
  claim never uses Stdout except [present, cli.read, cli.report]

  options = cli.read<Options>("framepack") catch e { return cli.report(e) }
  present(make_plan(read_text(options.file))) catch failure {
    return match failure {
      :bad_input(message) => report_error(2, message)
      :write_failed(message) => report_error(3, message)
    }
  }
}
