# Reviews

## 2027-01-07, after "Seal a message"
No wrong plan, panic or lost statement was found. There are two minor bugs, and neither changes a plan.

### What was tried
- 20,000 generated trucks, with seals, short messages, identifiers, shuffled statements, every line end, and names such as `sealed` and `a.1`. 819 were refused for too few identifiers. For the rest, a separate model agreed with every layout, total load, delay, software list and exit code, and each had the least load possible, for up to 11 new values.
- 1,800 trucks built from a known perfect packing, of up to 30 frames. The worst large one was 1% above it.
- Misplaced and misspelled seals, the extreme periods and identifiers, control characters, and two statements on a line.
- A folder, a link, a slow pipe, a full or closed output, a file given twice, a file cut short, and the plan piped back in.
- 20,000 new values from one sender (62 s), 200,000 sealed messages, and 6,000 frames with different periods on nearly full buses (each under a second).

### Bugs
1. **Many narrow values take nearly three times as long as README.md allows.**
   - Input: `bitrate 250000`, `limit 100%`, 6,000 lines `value fN e 1 1s`, and five lines `value wN e 22 100ms`.
   - Right: about 12 s at most, since "the search takes up to about two milliseconds for each new value".
   - Seen: 35 s, for a plan with a load of 7.88%. With 1,000 of those flags, it's 5 s.
2. **A receiver can be named like a period, if it has a `+`.**
   - Input: `bitrate 250000`, `limit 10%`, `value a e 8 10ms +10ms`.
   - Right: bad input at line 3, as it is without the `+`. NOTES.md says that "a receiver can't be named like a period, such as `10ms`".
   - Seen: exit 0, and `10ms, to read a`. Its rule about digits is skipped too, in `value a e 8 10ms field +2nd`.

### For the owner to decide
These follow the tickets or README.md, but could hurt a user. Each was tried.

1. **Should a tie in load go to the layout with fewer frames?** At 250,000 bits a second, these values get three frames and a load of 1.28%:

       value a e 40 100ms
       value b e 16 100ms
       value c e 48 200ms
       value d e 20 200ms

   Two frames at 100ms, `a d` and `b c`, have the same load. With `free e 0x100 0x101`, there's no plan: `e needs 3 free identifiers, but has 2`. With `limit 50%`, `free e 0x100 0x101 0x102` and `message M x 3ms 0x200`, the plan is rejected because M can be late. Both are accepted if you ask for `d` *more* often, at 100ms. Of 15,000 small random senders, 64 got such an extra frame.
2. **Should a file have to mark its end?** One that's cut off just before `sealed` gets an acceptable plan with a new value in that message. Cutting `field rpm 24` to `field rpm 2` prints `rpm` at bits 2-17, as "in service". And if a file ends in a comment with no line break, joining another to it hides that one's first message from the load.
3. **Does any truck mix 11-bit and 29-bit identifiers?** A file has just one size, so a short ID among long ones is taken for a very low 29-bit one. With `limit 100%`, `message A e 1.5ms 0x700` and `message B f 20ms 0x0CF00400`, A gets a delay of 1.28ms, and the plan is acceptable. If A is really an 11-bit frame, B wins the bus, and A can take 1.82ms, which is late.
4. **Should the receivers of a message that's sped up be listed?** A message that goes from 10s to 10ms lists none.
5. **Should a plan without identifiers say that its timing wasn't checked?** A 10ms message among fourteen 1s ones is plainly `ACCEPTABLE`, though it can be late.
6. **Must a load that's exactly at the limit pass?** Eleven messages at 11ms take 64%, and are rejected at `limit 64%`, as 64.01%. This errs on the safe side.
7. **Should a sealed message that's too slow for one of its values be bad input?** It is now, with a clear error. NOTES.md asks this too.

## 2027-01-07, a second look
There's one more bug: a plan can have a new frame that it plainly doesn't need, and be rejected for it. No unsafe plan, panic or lost statement was found. The code hasn't changed since the review above, so its two bugs still stand.

### What was tried
- 75,000 senders whose new values were cut from the spare bits of messages in service, so that a good plan was known. 15,000 were run again beside 20, 100 and 1,000 messages too slow to be of use.
- 100,000 random senders, looking in each printed plan for a new frame whose values fit in the bits that it leaves spare. This found the bug.
- 6,000 trucks with no seals, which got the same answers from the builds before the last two tickets, on one core, and (for layouts) with identifiers added. For 1,406 with a late frame, every choice of free identifiers was tried, in every order, and none was on time.
- 6,000 free identifiers between those of 6,000 messages, on nearly full buses (about a second at most), and 3,000 new values among 50,000 open messages (4 s).
- Odd spellings of numbers and identifiers, invisible characters, very long names, 3,000 senders short of identifiers, odd arguments, pipes that don't block, and a file replaced during a run.

### Bugs
1. **A new frame is formed for values that fit in a message's unused bits, and the plan is rejected for its load.**
   - Input:

         bitrate 250000
         limit 40%
         value o1 e 12 10ms
         message M1 e 10ms
         field o1 0
         value o2 e 8 10ms
         message M2 e 10ms
         field o2 0
         value o3 e 24 10ms
         message M3 e 10ms
         field o3 0
         value o4 e 24 10ms
         message M4 e 10ms
         field o4 0

     Then `value nN e WIDTH 10ms` for N from 1 to 12, with the widths 20, 20, 16, 20, 32, 40, 40, 40, 16, 16, 24 and 32.
   - Seen: exit 1, `REJECTED: the bus load is 44.80%`. M2 has no new value, and bits 8-63 are spare. The new frame `e.3` has the same period, and holds just `n8` and `n3`, which are 56 bits.
   - Right: `ACCEPTABLE` at 38.40%, with those two in M2 and no `e.3`. Nothing else has to move, and the command accepts that layout if they're given as M2's fields. README.md allows that "a better plan may exist", but it also says that the command fills spare bits and forms new frames "for the rest", and SPEC.md says that it "fills spare space".
   - Four new values are enough, if the sender has other messages. With `bitrate 250000` and `limit 15%`, give `e` two 10ms messages, A with an 8-bit field at 0 and B with a 16-bit one, both needed at 10ms. Add 20 lines `message SN e 1s`, and then 10ms values of 24, 28, 28 and 24 bits. It's rejected at 20.48%, with both 24-bit values in `e.1`, and B's 48 bits spare. Seal the 20, which no new value can use, and it's accepted at 14.08%.
   - It's rare: 13 of 20,000 random senders with 4 to 80 new values had such a frame, and 7 of 80,000 with 4 to 12.

### For the owner to decide
1. **How far from the best may the search be?** README.md calls it a heuristic, but messages that no new value can use make it worse. Of 15,000 small senders, it missed the known plan for 8. Beside 20 such messages that was 23, beside 100 it was 58, and beside 1,000 it was 128, one with just three new values. Where several messages and their values share one pattern, it missed for 395 of 6,000, by up to an eighth of the load.
2. **How are a frame's bits numbered?** No page says, or mentions byte order. A DBC file gives a big-endian 16-bit value in the first two bytes a start bit of 7. Copied as `field rpm 7`, it's taken for bits 7-22, and an acceptable plan puts a new 4-bit value at bits 0-3, which `rpm` really uses. Does any truck have big-endian values?
3. **Is a value's period also the longest that its receiver can wait?** A 10ms value behind thirteen 1s messages, at 250,000 bits a second, gets a delay of 9.6ms, and is on time. If one copy goes at once and the next takes that long, they arrive about 19ms apart. This follows the identifiers ticket.
