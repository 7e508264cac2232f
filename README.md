# framepack

Groups a haul truck's sensor values into periodic classic CAN frames. It fills the spare bits of the messages in service, forms new 8-byte frames for the rest, and then moves and swaps the new values to cut the traffic. It prints the total load, the receivers that need new software, and each frame's layout.

    stet build -o tmp/framepack
    tmp/framepack examples/haul.truck

With no file, it reads standard input. It exits with 0 for an acceptable plan, 1 for a plan that's over the limit, 2 for bad input, and 3 if the plan couldn't be written. A plan that's over the limit is still printed, under a first line that begins `REJECTED`, so that you can see where the load goes.

## Input
This is examples/haul.truck:

    bitrate 250000
    limit 10%

    #     name           sender  width  period  receivers
    value engine_speed   engine  16     20ms    dash gearbox +logger
    value torque         engine  8      20ms    gearbox
    value brake_air      brakes  8      100ms   dash

    message EEC1 engine 20ms
      field torque 16
      field engine_speed 24
    message AIR1 brakes 100ms
      field brake_air 0

    # The sensors that are being added.
    value oil_pressure   engine  12     100ms   dash logger
    value disc_temp      brakes  16     500ms   logger
    value payload        struts  24     1s      dash
    value strut_left     struts  16     50ms    logger
    value strut_right    struts  16     50ms    logger

| Statement | Meaning |
|-|-|
| `bitrate BITS_PER_SECOND` | The bus's speed, up to classic CAN's 1000000. Required. |
| `limit PERCENT%` | The highest acceptable load, from 0% to 100%, with up to two decimal places. Required. |
| `identifier BITS` | The size of a CAN identifier: 11, or 29, which is the default. |
| `value NAME SENDER WIDTH PERIOD RECEIVER...` | A value of 1 to 64 bits, and the longest period at which it may be sent, such as `12.5ms` or `1s`. Put `+` before a receiver that doesn't yet read a value that's in service. |
| `message NAME SENDER PERIOD [BYTES]` | A message in service, with 0 to 8 bytes of data, or 8 if that's left out. Its `field` lines follow it. |
| `field VALUE OFFSET` | A value that's in that message, starting at a bit from 0 to 63. It has to end within the message's length. A value that's in no message is new. |

Any bit within a message's length that no field covers may be given to a new value. So list counters, checksums and reserved bits as values with no receivers. Names are made of ASCII letters, digits, `_`, `-` and `.`, and `#` begins a comment, even in the middle of a word. If you join files, see that each ends with a line break, or a comment on its last line will hide the next file's first statement.

## Output

    ACCEPTABLE: the bus load is 5.12%, within the limit of 10.00%.

    Receivers that need new software:
      dash, to read oil_pressure payload
      logger, to read engine_speed oil_pressure disc_temp strut_left strut_right
    Senders that need new software: brakes engine struts

    EEC1 from engine every 20ms, load 3.20% (in service)
      bits 0-11   oil_pressure  needs 100ms  new
      bits 16-23  torque        needs 20ms   in service
      bits 24-39  engine_speed  needs 20ms   in service

    AIR1 from brakes every 100ms, load 0.64% (in service)
      bits 0-7   brake_air  needs 100ms  in service
      bits 8-23  disc_temp  needs 500ms  new

    struts.1 from struts every 50ms, load 1.28% (new)
      bits 0-23   payload      needs 1000ms  new
      bits 24-39  strut_left   needs 50ms    new
      bits 40-55  strut_right  needs 50ms    new

The heading of a message under 8 bytes gives its length, as in `AIR1 from brakes every 100ms, 2 bytes, load 0.40% (in service)`.

The load counts each frame at its longest on the wire, which is 80 bits, or 55 with 11-bit identifiers, plus 10 for each byte.

The search is a heuristic, so a better plan may exist, even when this one is rejected. The same input always gets the same plan. The search takes up to about two milliseconds for each new value, and senders are planned in parallel: 6,000 values from 12 senders take about two seconds on four cores.

## Limits
- **A message is sped up only for a value that's already in it.** That alone puts no receiver on the list for new software, however much more often the message comes. It's never sped up for a new value, even if that would save a frame.
- **The input needn't mark its end.** So a file that's cut off is planned as if it were whole, if what's left is still good input.
- **A period that doesn't divide a week may be counted slightly high,** by less than one frame a week. So such a load may be rejected when it's exactly at the limit, or under it by less than that. Eleven full frames at 11ms take exactly 64% of 250,000 bits a second, and are counted as 64.01%.
- **The verdict goes by the average load.** The command doesn't choose identifiers or priorities, or work out how long a frame may wait for the bus.

## What's proved, and what isn't
**Proved:**
- **No statement is lost in reading.** All the text that's read is split into lines, at each LF, CR LF and lone CR. If it's accepted, each setting, value, receiver, message and field on those lines is in the truck as it's written. The truck has no more values, messages or fields than there are lines for, and no two of its values share a name.
- **The packer's layout obeys the rules,** for every truck that's accepted:
  - Each value has one place, in a frame of its own sender that's sent at least as often as the value requires.
  - Each value in service has the same message and offset.
  - Each message in service has the same name, sender and length, and isn't slowed. It's only sped up as far as a value that's in service in it requires.
  - Each new frame has 8 bytes.
  - No two fields share a bit, none runs past its frame's length, and no two frames share a name.
- **A plan that's over the limit is never presented as acceptable.** The report begins with `ACCEPTABLE`, and a run that reads a truck exits with 0, only if the plan for that truck is within the load limit, with each frame counted at its own length. Exit code 0 also means that the whole report was written, and only the report and `--help` go to standard output. A plan that's within the limit is never rejected, provided that its periods divide a week, as the usual ones do.
- **No plan is printed for a bitrate above 1,000,000.**
- **The lists for new software are exact.** A receiver is listed with just those of its values that are new, or for which it's marked with `+`, and isn't listed if there are none. A sender is listed exactly when it has a new value, or a message that's sped up.
- **Each step of the packer ends, and none panics,** unless a count overflows 64 bits. It took 15.3 million values from one sender, each with a frame of its own every microsecond, to do that. The command then exits with 101.

**Also checked on every run.** Each layout goes through a check before it can be reported, and the command panics if it fails. The check is proved to pass exactly the layouts that obey the rules above, so it's a second line of defense.

**Only tested:**
- That the input that's read is the file that you named, or else standard input.
- That good input is accepted, that two statements on one line are refused, and what's said about bad input. The proof of reading moves a decimal point just as the code does, so it's the tests that show that `12.5ms` is 12,500 microseconds.
- The size on the wire of a frame of each length, which the proofs about load take as given.
- That the printed figures, layouts and lists match the plan. Tests read every part of the report back, for generated trucks that vary their bitrate, identifier, limit, periods, message lengths, receivers and line ends. A script checks the layouts and the total load of a truck with 6,000 values.
- The numbering of new frames, that they're no faster than they need be, and that whole bytes start on byte boundaries.
- That nothing hangs or panics in the few lines of `pack` that join its steps, in the check or in writing the report.
- How low the load is. The search matches an exhaustive one on 600 small problems, half of them among 100 gaps that are no help.

NOTES.md has the open questions, and the smaller rules.
