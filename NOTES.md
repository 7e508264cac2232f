# Notes

## Open questions
None.

## Rules that must always hold
1. Every value is sent, in one place, at least as often as I asked.
2. A value travels in a frame of its own sender.
3. A value in service stays in its message at its exact offset, and no message in service is dropped, slowed or given to another sender.
4. No two fields share a bit, and none runs past the end of its frame.
5. A plan that exceeds my load limit, with each frame counted at its own length, is never presented as acceptable.
6. I'm told of every receiver that needs new software, and of no other.
7. A message in service is sped up only as far as a value that's in service in it requires.
8. No two frames share a name.
9. No plan is printed for a bitrate above 1,000,000.
10. A message in service keeps its length, and no value, old or new, lies past its end.
11. Given identifiers, a plan with a late frame is never presented as acceptable, and no delay is understated.
12. No two frames share an identifier. A message keeps its own, and a new frame has one of its sender's free ones.
13. A plan is never rejected for lateness if another choice of free identifiers would put all its frames on time.
14. No plan changes a sealed message, or puts a new value in it.
15. Sealing one message leaves the spare bits of the others open to new values.
16. A sealed message that's too slow for one of its values is bad input, at that value's `field` line.
17. No plan has a new frame whose values would all fit together in one run of bits that it leaves spare, in another frame of that sender that isn't sealed and is sent often enough.
18. A message with no run of spare bits that's wide enough and sent often enough for any of its sender's new values doesn't affect where they go. So sealing it moves no value.
19. A receiver's name is refused with a `+` exactly when it's refused without.

## Other rules
- A load that equals the limit is acceptable, if its periods divide a week.
- Layouts are compared by their loads before those are rounded for printing. So a layout with more frames can win by less than 0.01%.
- Printed loads are rounded up to 0.01%, so the frames' figures may add up to a little more than the total.
- A line ends with LF, CR LF or a lone CR. A vertical tab, U+0085, U+2028 or U+2029 is refused, even in a comment, since some editors show it as a line break. So is a form feed that has text on both sides.
- Two statements on one line are refused. So that this can be told, a receiver can't be named like a period, such as `10ms`, or like an ID, or begin with a digit if an earlier one ends with `bitrate`, `identifier`, `value`, `message` or `field`.
- A name is like an ID if it's `0x` and hex digits, however many.
- A `free` line may name a sender that has no new frame, or no value at all. Its identifiers still count as given.
- If several senders have too few free identifiers, they're named on one line, in the order in which their frames would be printed.
- A layout in service is refused as bad input if its fields overlap, run past the end of their message or belong to another sender, or if a value is in it twice.
- A field is one run of bits. A value is never split, and spare bits on either side of a field in service aren't joined.
- New values of whole bytes start on byte boundaries, unless their run of spare bits has neither end on one.
- New frames are named `SENDER.1`, `SENDER.2` and so on, fastest first, skipping the names of messages in service. They're printed after those messages.
- A sender is listed as needing new software if it has a new value, or a message that's sped up.
