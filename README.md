# framepack

Groups a haul truck's sensor values into periodic classic CAN frames. It fills the spare bits of the messages in service, unless they're sealed, forms new 8-byte frames for the rest, and then moves and swaps the new values to cut the traffic. It prints the total load, the receivers that need new software, and each frame's layout. If you give it identifiers, it also chooses those of the new frames, and checks that no frame can be late.

    stet build -o tmp/framepack
    tmp/framepack examples/haul.truck

With no file, it reads standard input. It exits with 0 for an acceptable plan, 1 for a plan that's over the limit or has a late frame, 2 for bad input or too few free identifiers, and 3 if the plan couldn't be written. A rejected plan is still printed, under a first line that begins `REJECTED`, so that you can see where the trouble is.

## Input
This is examples/haul.truck:

    bitrate 250000
    limit 10%

    #     name           sender  width  period  receivers
    value engine_speed   engine  16     20ms    dash gearbox +logger
    value torque         engine  8      20ms    gearbox
    value brake_air      brakes  8      100ms   dash

    message EEC1 engine 20ms
      field torque 16
      field engine_speed 24
    message AIR1 brakes 100ms
      field brake_air 0

    # The sensors that are being added.
    value oil_pressure   engine  12     100ms   dash logger
    value disc_temp      brakes  16     500ms   logger
    value payload        struts  24     1s      dash
    value strut_left     struts  16     50ms    logger
    value strut_right    struts  16     50ms    logger

| Statement | Meaning |
|-|-|
| `bitrate BITS_PER_SECOND` | The bus's speed, up to classic CAN's 1000000. Required. |
| `limit PERCENT%` | The highest acceptable load, from 0% to 100%, with up to two decimal places. Required. |
| `identifier BITS` | The size of a CAN identifier: 11, or 29, which is the default. |
| `value NAME SENDER WIDTH PERIOD RECEIVER...` | A value of 1 to 64 bits, and the longest period at which it may be sent, such as `12.5ms` or `1s`. Put `+` before a receiver that doesn't yet read a value that's in service. |
| `message NAME SENDER PERIOD [BYTES] [ID] [sealed]` | A message in service, with 0 to 8 bytes of data, or 8 if that's left out, and the identifier that it keeps. If it's `sealed`, no plan may alter it. Its `field` lines follow it. |
| `field VALUE OFFSET` | A value that's in that message. OFFSET, from 0 to 63, is the lowest bit that it covers, and not a big-endian start bit (see below). It has to end within the message's length. A value that's in no message is new. |
| `free SENDER ID...` | One or more identifiers that this sender's new frames may take, in any order. Several lines add up. |

An ID is `0x` and hex digits of either case, up to 0x1FFFFFFF, or 0x7FF if the file says `identifier 11` anywhere. No identifier may be given twice. If a file has any ID, every message needs one.

Any bit within a message's length that no field covers may be given to a new value, unless the message is sealed. So list counters, checksums and reserved bits as values with no receivers. Names are made of ASCII letters, digits, `_`, `-` and `.`, and `#` begins a comment, even in the middle of a word. If you join files, see that each ends with a line break, or a comment on its last line will hide the next file's first statement.

## How bits are numbered
Bit 0 is the least significant bit of the first byte, and bit 8 is that of the second. A field's offset is the lowest bit that it covers, and it runs up from there for its width. New values are little-endian, as in J1939: a new value at `bits 8-23` has its least significant bit at 8.

**Don't copy a big-endian (Motorola) value's start bit from your database.** A DBC file gives such a value's most significant bit, which is 7 for a 16-bit `rpm` in the first two bytes. The input can't show byte order, so `field rpm 7` means bits 7-22, and an acceptable plan may put a new value at bits 0-6, on top of the real `rpm`.

List the bits that the value really covers instead. Its byte order then doesn't matter, since a value in service never moves:
- **If they're one run,** as they are for whole bytes or within one byte, give the lowest. That's `field rpm 0`.
- **If they aren't,** list each run as a value of its own, with the same sender, period and receivers. A big-endian 12-bit `temp` with a start bit of 23 has all of the third byte, and the *top* half of the fourth. Those are bits 16-23 and 28-31, and not 16-27.

This lists both safely, and leaves bits 24-27 and 32-63 open to new values:

    value rpm        engine  16  10ms   dash
    value temp_high  engine  8   100ms  dash
    value temp_low   engine  4   100ms  dash

    message ENG1 engine 10ms
      field rpm 0
      field temp_high 16
      field temp_low 28

If you aren't sure which bits a message uses, seal it.

## Output

    ACCEPTABLE: the bus load is 5.12%, within the limit of 10.00%.

    Receivers that need new software:
      dash, to read oil_pressure payload
      logger, to read engine_speed oil_pressure disc_temp strut_left strut_right
    Senders that need new software: brakes engine struts

    EEC1 from engine every 20ms, load 3.20% (in service)
      bits 0-11   oil_pressure  needs 100ms  new
      bits 16-23  torque        needs 20ms   in service
      bits 24-39  engine_speed  needs 20ms   in service

    AIR1 from brakes every 100ms, load 0.64% (in service)
      bits 0-7   brake_air  needs 100ms  in service
      bits 8-23  disc_temp  needs 500ms  new

    struts.1 from struts every 50ms, load 1.28% (new)
      bits 0-23   payload      needs 1000ms  new
      bits 24-39  strut_left   needs 50ms    new
      bits 40-55  strut_right  needs 50ms    new

The heading of a message under 8 bytes gives its length, as in `AIR1 from brakes every 100ms, 2 bytes, load 0.40% (in service)`.

The load counts each frame at its longest on the wire, which is 80 bits, or 55 with 11-bit identifiers, plus 10 for each byte.

The search looks for the lowest load, and of layouts with equal load, the one with the fewest new frames. It's a heuristic, so a better plan may exist, even when this one is rejected. But no plan has a new frame whose values would all fit in one run of bits that it leaves spare, in another frame of that sender that isn't sealed and is sent often enough. A message that no new value could use has no effect on where they go. The same input always gets the same plan.

The search usually takes up to about two milliseconds for each new value, and senders are planned in parallel. 6,000 values from 12 senders take about two seconds on four cores, and 6,000 flags from one sender take about six. Two kinds of sender are slower:
- **Many values of mixed widths can take up to about five milliseconds each,** above all if their periods differ. 6,000 of those took half a minute, and 20,000 took 75 seconds.
- **Many thousands of messages with usable spare bits add to that.** 1,000 new values among 500,000 such messages took 25 milliseconds each.

## Sealing a message
Seal a message that isn't yours to alter, because a standard or a supplier defines it. Otherwise a new value may land in its spare bits, where a dealer's service tool would read it as something else. End its line with `sealed`, in lower case:

    message EEC1 engine 20ms sealed
      field torque 16
      field engine_speed 24

It then goes out exactly as it does today, and takes no new value. Those go in the sender's other messages, or in new frames, which add to the load. You needn't list its fields, or fill its gaps with dummy values. It's printed in its usual place:

    EEC1 from engine every 20ms, load 3.20% (in service, sealed)

A sealed message counts toward the load, holds up other frames and can be late, like any other. A receiver marked with `+` may start to read one of its values.

It's never sped up. So if one of its values is needed more often than it's sent, there's no plan, and that `field` line is refused as bad input. Ask for the value less often, or unseal the message.

## Identifiers and delays
For a file with IDs, the second line lists the frames that can be late, or says `(none)`. Each heading gives the frame's identifier, and its delay or `late`. Any late frame rejects the plan:

    REJECTED: the bus load is 32.93%, within the limit of 60.00%, but a frame can be late. Don't install this plan.
    Frames that can be late: AIR1
    ...
    EEC1 from engine every 20ms, id 0x0CF00400, delay 3.84ms, load 6.40% (in service)

    AIR1 from brakes every 4ms, 2 bytes, id 0x18FEAE30, late, load 20.00% (in service, sped up from 100ms)

The lowest identifier wins the bus. A frame's wait, in bit times, is the least W that equals the sum of:
- one 8-byte frame, since anything may have just begun;
- each frame with a lower identifier, at its own length, once for each of its periods, or part of one, in W + 1 bit times.

Its delay is that wait plus its own time on the wire, rounded up to a microsecond. It's late if the delay exceeds its period or 10 seconds, or if there's no such W. A message that's sped up counts at its new period.

**Delays assume no bus errors, and senders that queue frames punctually and send their lowest identifier first.**

Layouts and loads are as they'd be without identifiers. A sender's new frames take its free ones in rising order of their numbering, and may skip some. Of the choices that leave no new frame late, the command takes the highest, which holds up the messages in service least. If every choice leaves a new frame late, each sender uses its lowest identifiers. If a sender has too few, there's no plan, and the error names it: `struts needs 2 free identifiers, but has 1`.

For 6,000 frames, this work takes under three seconds on the worst overloaded buses that were tried. It grows with the frames times the number of different periods: 500,000 messages at one period take two seconds, and 100,000 that each have their own take half a minute.

## Limits
- **A message is sped up only for a value that's already in it.** That alone puts no receiver on the list for new software, however much more often the message comes. It's never sped up for a new value, even if that would save a frame.
- **The input needn't mark its end.** So a file that's cut off is planned as if it were whole, if what's left is still good input.
- **A period that doesn't divide a week may be counted slightly high,** by less than one frame a week. So such a load may be rejected when it's exactly at the limit, or under it by less than that. Eleven full frames at 11ms take exactly 64% of 250,000 bits a second, and are counted as 64.01%.
- **Without identifiers, the verdict goes by the average load alone.** The command then can't tell how long a frame may wait for the bus.
- **A layout isn't changed to mend a late frame.** Only the new frames' identifiers are chosen for timing.

## What's proved, and what isn't
The proofs cover the plan that the command works out, the report's first word and the exit code. That the rest of the report shows that plan faithfully is only tested.

**Proved:**
- **No statement is lost in reading.** If the input is accepted, each setting, value, receiver, message, field and identifier in it is taken as it's written, and no value, message, field or free identifier is made up. A message is sealed exactly when its line says so. No two values share a name, no identifier is given twice, and if there are any, every message has one.
- **Every plan's layout obeys these rules:**
  - Each value has one place, in a frame of its own sender that's sent at least as often as the value requires.
  - Each value in service keeps its message and offset.
  - Each message in service keeps its name, sender and length, and isn't slowed. It's only sped up as far as a value that's already in it requires.
  - A sealed message doesn't change in any way, and takes no new value.
  - Each new frame has 8 bytes.
  - No two fields share a bit, none runs past its frame's length, and no two frames share a name.
- **Sealing one message leaves the others open.** The search is offered every run of spare bits that one of the sender's new values could use, in its messages that aren't sealed, and no other run. That it makes good use of them is only tested.
- **No new frame is needless.** Once a sender's values are shared out, no new frame's values would all fit in the room that's left in another of its new frames, or in one of those runs, that's sent often enough. That this still holds once each value has its offset is only tested.
- **A plan that's over the limit is never presented as acceptable,** with each frame counted at its own length. It gets neither `ACCEPTABLE` nor exit code 0.
- **Given identifiers, a plan with a late frame is never presented as acceptable.** Each delay, and whether a frame is late, is exactly what the formula above gives. So in an acceptable plan, no value's delay is above its period. That the formula never understates a delay is only tested, on a simulated bus.
- **Any other plan is accepted,** provided that its periods divide a week, as the usual ones do.
- **Exit code 0 means that the whole report was written,** unless you asked for `--help`. Nothing else goes to standard output.
- **No two frames share an identifier.** A message keeps its own, and a new frame has one of its sender's free ones.
- **A plan is never rejected for lateness if another choice of free identifiers would put all its frames on time.** That's proved for the choices in which each sender's identifiers rise with its frames' numbering, and only tested for other orders. It covers just the layout that was found, and another layout may be on time.
- **No plan is printed for a bitrate above 1,000,000.**
- **The lists for new software are exact.** A receiver is listed for just those of its values that are new, or for which it's marked with `+`. A sender is listed exactly when it has a new value, or a message that's sped up.
- **The search for a layout ends, and doesn't crash,** unless a count overflows 64 bits. It took 15.3 million values from one sender, each with a frame of its own every microsecond, to do that. The command then exits with 101.

**Also checked on every run.** As a second line of defense, each plan is checked against the rules above for layouts and identifiers. If it broke one, the command would crash and print no plan.

**Only tested:**
- That the input that's read is the file that you named, or else standard input.
- That good input is accepted, that two statements on one line are refused, and what's said about bad input. That a receiver's name is refused with a `+` exactly when it's refused without.
- That decimals are read correctly, so that `12.5ms` is 12,500 microseconds.
- That an identifier fits in 11 bits when it has to.
- That a sender is only refused if it has fewer free identifiers than the layout has new frames for it. Another layout may need fewer, at a higher load, or at the same load if the search missed it.
- The size on the wire of a frame of each length, which the proofs about load and delay take as given.
- That the printed identifiers are the highest choice, or else the lowest. Tests compare them with every choice, on small buses.
- That the printed figures, layouts and lists match the plan. Tests read every part of the report back, for generated trucks that vary their bitrate, identifier, limit, periods, message lengths, seals, receivers and line ends. A script checks the layouts and the total load of a truck with 6,000 values. Identifiers, delays and late frames are read back for small, busy buses, and by a script for 6,000 frames on an overloaded one.
- The numbering of new frames, that they're no faster than they need be, and that whole bytes start on byte boundaries.
- That the rest of the command never hangs or crashes: reading the input, starting each sender's search, choosing identifiers, working out delays, checking the plan and writing the report.
- How low the load is, and how few the new frames are at that load. The search matches an exhaustive one in both on 900 small problems, a third of them among 100 gaps that are no help.
- That sealing a message gives the same layout as filling its gaps with dummy values, and moves no value if no new value could use it. Both are tried on generated trucks.
- How long the search takes. A script times 6,000 flags, and checks that narrow values take no longer than ordinary ones.

NOTES.md has the open questions, and the smaller rules.
