# framepack

framepack is for engineers who add sensors to a haul truck whose classic CAN bus is already crowded. You list the truck's values and the messages in service. It puts the new values in those messages' spare bits or in new 8-byte frames, and moves nothing that's in service. It prints the bus load, who needs new software, and each frame's layout. If you give it identifiers, it also chooses those of the new frames, and checks that no frame can be late.

**If your truck has big-endian (Motorola) values, don't copy their start bits from your database.** See [How bits are numbered](#how-bits-are-numbered).

## An example
The truck in examples/haul.truck has two messages in service, and is getting five new values:

    bitrate 250000
    limit 10%

    #     name           sender  width  period  receivers
    value engine_speed   engine  16     20ms    dash gearbox +logger
    value torque         engine  8      20ms    gearbox
    value brake_air      brakes  8      100ms   dash

    message EEC1 engine 20ms
      field torque 16
      field engine_speed 24
    message AIR1 brakes 100ms
      field brake_air 0

    # The sensors that are being added.
    value oil_pressure   engine  12     100ms   dash logger
    value disc_temp      brakes  16     500ms   logger
    value payload        struts  24     1s      dash
    value strut_left     struts  16     50ms    logger
    value strut_right    struts  16     50ms    logger

Build the command and run it, from the top of this project:

    stet build -o tmp/framepack
    tmp/framepack examples/haul.truck

Two of the new values fit in spare bits, and the other three share a new frame:

    ACCEPTABLE: the bus load is 5.12%, within the limit of 10.00%.

    Receivers that need new software:
      dash, to read oil_pressure payload
      logger, to read engine_speed oil_pressure disc_temp strut_left strut_right
    Senders that need new software: brakes engine struts

    EEC1 from engine every 20ms, load 3.20% (in service)
      bits 0-11   oil_pressure  needs 100ms  new
      bits 16-23  torque        needs 20ms   in service
      bits 24-39  engine_speed  needs 20ms   in service

    AIR1 from brakes every 100ms, load 0.64% (in service)
      bits 0-7   brake_air  needs 100ms  in service
      bits 8-23  disc_temp  needs 500ms  new

    struts.1 from struts every 50ms, load 1.28% (new)
      bits 0-23   payload      needs 1000ms  new
      bits 24-39  strut_left   needs 50ms    new
      bits 40-55  strut_right  needs 50ms    new

With no file, the command reads standard input. It exits with 0 for an acceptable plan, 1 for a plan that's over the limit or has a late frame, 2 for bad input or too few free identifiers, and 3 if the plan couldn't be written. A rejected plan is still printed, under a first line that begins `REJECTED`.

## Input
| Statement | Meaning |
|-|-|
| `bitrate BITS_PER_SECOND` | The bus's speed, up to 1000000. Required. |
| `limit PERCENT%` | The highest acceptable load, from 0% to 100%, with up to two decimal places. Required. |
| `identifier BITS` | The size of a CAN identifier: 11, or 29, which is the default. |
| `value NAME SENDER WIDTH PERIOD RECEIVER...` | A value of 1 to 64 bits, and the longest period at which it may be sent, such as `12.5ms` or `1s`. Put `+` before a receiver that doesn't yet read a value that's in service. |
| `message NAME SENDER PERIOD [BYTES] [ID] [sealed]` | A message in service, with 0 to 8 bytes of data, or 8 if that's left out. Its `field` lines follow it. |
| `field VALUE OFFSET` | A value that's in that message, and the lowest bit that it covers, from 0 to 63. A value that's in no message is new. |
| `free SENDER ID...` | Identifiers that this sender's new frames may take, in any order. Several lines add up. |

Names are made of ASCII letters, digits, `_`, `-` and `.`. A `#` begins a comment, even in the middle of a word.

An ID is `0x` and hex digits of either case, up to 0x1FFFFFFF, or 0x7FF if the file says `identifier 11` anywhere. No identifier may be given twice. If a file has any ID, every message needs one.

Any bit of a message that no field covers may be given to a new value. So list counters, checksums and reserved bits as values with no receivers, or seal the message.

## How bits are numbered
Bit 0 is the least significant bit of the first byte, and bit 8 is that of the second. A field runs up from its offset. New values are little-endian, as in J1939, so one at `bits 8-23` has its least significant bit at 8.

**Don't copy a big-endian (Motorola) value's start bit from your database.** A DBC file gives such a value's most significant bit, which is 7 for a 16-bit `rpm` in the first two bytes. But `field rpm 7` means bits 7-22, and an acceptable plan may put a new value at bits 0-6, on top of the real `rpm`.

List the bits that the value really covers instead. Its byte order then doesn't matter, since it never moves.
- If they're one run, give the lowest, as in `field rpm 0`.
- If they aren't, list each run as a value of its own, with the same sender, period and receivers. A big-endian 12-bit `temp` with a start bit of 23 covers bits 16-23 and 28-31, and not 16-27.

This lists both safely, and leaves bits 24-27 and 32-63 open:

    value rpm        engine  16  10ms   dash
    value temp_high  engine  8   100ms  dash
    value temp_low   engine  4   100ms  dash

    message ENG1 engine 10ms
      field rpm 0
      field temp_high 16
      field temp_low 28

If you aren't sure which bits a message uses, seal it.

## Sealing a message
Seal a message that a standard or a supplier defines, by ending its line with `sealed`, in lower case. It then goes out exactly as it does today, takes no new value, and is printed as `(in service, sealed)`. You needn't list its fields. It still counts toward the load, holds up other frames and can be late, and a receiver marked with `+` may start to read its values.

A sealed message is never sped up. If one of its values is needed more often than it's sent, that `field` line is refused as bad input.

## Load and layout
The load counts each frame at its longest on the wire, which is 80 bits, or 55 with 11-bit identifiers, plus 10 for each byte. The heading of a message under 8 bytes gives its length.

A search looks for the lowest load, and then for the fewest new frames at that load. It's a heuristic, so a better plan may exist, even when this one is rejected. The same input always gets the same plan.

## Identifiers and delays
For a file with IDs, the plan's second line lists the frames that can be late, or says `(none)`. Any late frame rejects the plan. Each heading gives the frame's identifier, and its delay or `late`:

    EEC1 from engine every 20ms, id 0x0CF00400, delay 3.84ms, load 6.40% (in service)

The lowest identifier wins the bus. A frame's wait, in bit times, is the least W that equals the sum of:
- one 8-byte frame, since anything may have just begun;
- each frame with a lower identifier, at its own length, once for each of its periods, or part of one, in W + 1 bit times.

Its delay is that wait plus its own time on the wire, rounded up to a microsecond. It's late if the delay exceeds its period or 10 seconds, or if there's no such W. A message that's sped up counts at its new period. **Delays assume no bus errors, and senders that queue frames punctually and send their lowest identifier first.**

A sender's new frames take its free identifiers in rising order, and may skip some. Of the choices that leave no new frame late, the command takes the highest, which holds up the messages in service least. If there's no such choice, each sender uses its lowest. If a sender has too few, there's no plan, and the error names it.

## Limits
- **A file has one size of identifier, so delays can be understated on a bus that mixes 11-bit and 29-bit ones.** A short ID among long ones is taken for a very low 29-bit one, which would win the bus when the real frame may not.
- **A frame that's on time can still arrive nearly two periods after its last copy,** if that copy went at once and this one waits for nearly a period.
- **Without identifiers, the verdict goes by the average load alone,** however long a frame may wait.
- **Identifiers don't affect the layout,** so it's never changed to mend a late frame.
- **A message is sped up only for a value that's already in it,** even if a new value would then save a frame. Speeding it up puts no receiver on the list for new software.
- **The input needn't mark its end,** so a file that's cut off may be planned as if it were whole. If you join files, end each with a line break, or a comment on its last line will hide the next statement.
- **A period that doesn't divide a week is counted high,** by less than one frame a week. So eleven full frames at 11ms, which take exactly 64% of 250,000 bits a second, are rejected at `limit 64%`.

## How long it takes
The search usually takes up to about two milliseconds for each new value, and senders are planned in parallel. Values of mixed widths and periods can take about five each, and many thousands of messages with usable spare bits add to that. The work on identifiers and delays grows with the frames times the number of different periods.

| Input | Time on four cores |
|-|-|
| 6,000 values from 12 senders | 2 s |
| 6,000 flags from one sender | 6 s |
| 6,000 values of mixed widths and periods from one sender | 30 s |
| 20,000 such values | 75 s |
| 1,000 new values among 500,000 messages with usable spare bits | 25 s |
| Identifiers for 6,000 frames, on the worst overloaded buses that were tried | under 3 s |
| Delays for 500,000 messages at one period | 2 s |
| Delays for 100,000 messages that each have their own period | 30 s |

## What's proved, and what's only tested
`stet prove` runs the proofs, and `stet test --scripts` runs the tests. The proofs cover the plan that the command works out, the report's first word and the exit code.

### Proved
- **No statement is lost in reading.** If the input is accepted, each statement is taken as it's written, and no value, message, field, seal or free identifier is made up. No two values share a name.
- **Each value has one place,** in a frame of its own sender that's sent often enough. No two fields share a bit, none runs past its frame's length, and each new frame has 8 bytes.
- **What's in service stays put.** A value keeps its message and offset. A message keeps its name, sender, length and identifier, is never slowed, and is sped up only as far as a value that's already in it requires. A sealed one doesn't change at all, and takes no new value.
- **No two frames share a name or an identifier,** and a new frame's identifier is one of its sender's free ones.
- **The search is offered just the runs of spare bits that one of the sender's new values could use,** in all of its messages that aren't sealed.
- **No new frame is needless.** Once a sender's values are shared out, no new frame's values would all fit in the room that's left in another of its new frames, or in one of those runs, that's sent often enough.
- **A plan that's over the limit, or has identifiers and a late frame, gets neither `ACCEPTABLE` nor exit code 0.** Any other plan is accepted, even one that's exactly at the limit, if its periods divide a week, as the usual ones do.
- **Each delay, and whether a frame is late, is exactly what the formula above gives.**
- **A plan is never rejected for lateness if another choice of free identifiers would put all its frames on time.** That covers the layout that was found, and the choices in which each sender's identifiers rise with its frames' numbering.
- **The lists for new software are exact.** A receiver is listed for just those of its values that are new, or for which it's marked with `+`. A sender is listed exactly when it has a new value, or a message that's sped up.
- **No plan is printed for a bitrate above 1,000,000.**
- **Exit code 0 means that the whole report was written,** unless you asked for `--help`. Nothing else goes to standard output.
- **The search for a layout ends, and doesn't crash,** unless a count overflows 64 bits. That took 15.3 million values from one sender, each in a frame of its own every microsecond. The command then exits with 101.

The rules for places, names, identifiers and what's in service are also checked on every run. If a plan broke one, the command would crash and print no plan.

### Only tested
- **Reading.** The command reads the file that you named, accepts good input, and refuses bad input with the right message. That includes two statements on a line, an identifier that's too long for 11 bits, and a bad receiver's name with a `+` or without. Decimals such as `12.5ms` are read correctly.
- **The rest of the report.** Its figures, layouts and lists match the plan. Tests read them back for generated trucks, and scripts do so for 6,000 values and 6,000 frames.
- **The model of the bus.** Each frame's size on the wire is right, and on a simulated bus the formula never understates a delay.
- **How good the layout is.** The search matches an exhaustive one, in load and in frames, on 900 small problems. No frame is needless once each value has its offset.
- **The layout's details.** New frames are numbered fastest first and are no faster than they need be, and whole bytes start on byte boundaries where they can. Sealing a message is the same as filling it with dummy values, and moves no value if no new value could use it.
- **The choice of identifiers.** It's the highest or else the lowest, and no choice in another order would spare a late frame. A sender is only refused if it has too few for the layout that was found, though another layout may need fewer.
- **Speed and crashes.** Scripts time flags and overloaded buses. The command doesn't hang or crash as it reads, starts each sender's search, chooses identifiers, works out delays, checks the plan or writes the report.

NOTES.md has the rules that must always hold, and the smaller ones that aren't given here.
