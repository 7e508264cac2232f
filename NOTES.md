# Notes

## Rules that must always hold
1. Every value is sent in one place, in a frame of its own sender, and at least as often as I asked.
2. What's in service stays put. A value keeps its message and its exact offset. A message keeps its sender and its length, is never dropped or slowed, and is sped up only as far as a value that's in service in it requires. No two fields, old or new, share a bit, and none runs past the end of its frame.
3. No plan changes a sealed message or puts a new value in it, and the spare bits of the other messages stay open to new values. A sealed message that's too slow for one of its values is bad input, at that value's `field` line.
4. No two frames share a name or an identifier. A message keeps its own identifier, and a new frame has one of its sender's free ones.
5. A plan is never presented as acceptable if it exceeds my load limit, with each frame counted at its own length, or if it has identifiers and a late frame. No delay is understated.
6. A plan is never rejected for lateness if another choice of free identifiers would put all its frames on time.
7. I'm told of every receiver that needs new software, and of no other.
8. No plan is printed for a bitrate above 1,000,000.
9. No plan has a new frame whose values would all fit together in one run of bits that it leaves spare, in another frame of that sender that isn't sealed and is sent often enough.
10. A message with no run of spare bits that's wide enough and sent often enough for any of its sender's new values doesn't affect where they go. So sealing it moves no value.
11. A receiver's name is refused with a `+` exactly when it's refused without.

## Other rules
- A line ends with LF, CR LF or a lone CR. A vertical tab, U+0085, U+2028 or U+2029 is refused, even in a comment, since some editors show it as a line break. So is a form feed that has text on both sides.
- Two statements on one line are refused. So that this can be told, a receiver can't be named like a period, such as `10ms`, or like an ID, which is `0x` and any number of hex digits. Nor can it begin with a digit if an earlier one ends with `bitrate`, `identifier`, `value`, `message` or `field`.
- A layout in service is refused as bad input if its fields overlap, run past the end of their message or belong to another sender, or if a value is in it twice.
- A `free` line may name a sender that has no new frame, or no value at all. Its identifiers still count as given.
- If several senders have too few free identifiers, they're named on one line, in the order in which their frames would be printed.
- A value is never split, so spare bits on either side of a field in service aren't joined.
- New values of whole bytes start on byte boundaries, unless their run of spare bits has neither end on one.
- New frames are named `SENDER.1`, `SENDER.2` and so on, fastest first, skipping the names of messages in service. They're printed after those messages.
- Printed loads are rounded up to 0.01%, so the frames' figures may add up to a little more than the total. Layouts are compared before that rounding, so one with more frames can win by less than 0.01%.
