# Reviews

## 2027-01-07, after "Seal a message"
No wrong plan, panic or lost statement was found. There are two minor bugs, and neither changes a plan.

### What was tried
- 20,000 generated trucks, with seals, short messages, identifiers, shuffled statements, every line end, and names such as `sealed` and `a.1`. 819 were refused for too few identifiers. For the rest, a separate model agreed with every layout, total load, delay, software list and exit code, and each had the least load possible, for up to 11 new values.
- 1,800 trucks built from a known perfect packing, of up to 30 frames. The worst large one was 1% above it.
- Misplaced and misspelled seals, the extreme periods and identifiers, control characters, and two statements on a line.
- A folder, a link, a slow pipe, a full or closed output, a file given twice, a file cut short, and the plan piped back in.
- 20,000 new values from one sender (62 s), 200,000 sealed messages, and 6,000 frames with different periods on nearly full buses (each under a second).

### Bugs
1. **Many narrow values take nearly three times as long as README.md allows.**
   - Input: `bitrate 250000`, `limit 100%`, 6,000 lines `value fN e 1 1s`, and five lines `value wN e 22 100ms`.
   - Right: about 12 s at most, since "the search takes up to about two milliseconds for each new value".
   - Seen: 35 s, for a plan with a load of 7.88%. With 1,000 of those flags, it's 5 s.
2. **A receiver can be named like a period, if it has a `+`.**
   - Input: `bitrate 250000`, `limit 10%`, `value a e 8 10ms +10ms`.
   - Right: bad input at line 3, as it is without the `+`. NOTES.md says that "a receiver can't be named like a period, such as `10ms`".
   - Seen: exit 0, and `10ms, to read a`. Its rule about digits is skipped too, in `value a e 8 10ms field +2nd`.

### For the owner to decide
These follow the tickets or README.md, but could hurt a user. Each was tried.

1. **Should a tie in load go to the layout with fewer frames?** At 250,000 bits a second, these values get three frames and a load of 1.28%:

       value a e 40 100ms
       value b e 16 100ms
       value c e 48 200ms
       value d e 20 200ms

   Two frames at 100ms, `a d` and `b c`, have the same load. With `free e 0x100 0x101`, there's no plan: `e needs 3 free identifiers, but has 2`. With `limit 50%`, `free e 0x100 0x101 0x102` and `message M x 3ms 0x200`, the plan is rejected because M can be late. Both are accepted if you ask for `d` *more* often, at 100ms. Of 15,000 small random senders, 64 got such an extra frame.
2. **Should a file have to mark its end?** One that's cut off just before `sealed` gets an acceptable plan with a new value in that message. Cutting `field rpm 24` to `field rpm 2` prints `rpm` at bits 2-17, as "in service". And if a file ends in a comment with no line break, joining another to it hides that one's first message from the load.
3. **Does any truck mix 11-bit and 29-bit identifiers?** A file has just one size, so a short ID among long ones is taken for a very low 29-bit one. With `limit 100%`, `message A e 1.5ms 0x700` and `message B f 20ms 0x0CF00400`, A gets a delay of 1.28ms, and the plan is acceptable. If A is really an 11-bit frame, B wins the bus, and A can take 1.82ms, which is late.
4. **Should the receivers of a message that's sped up be listed?** A message that goes from 10s to 10ms lists none.
5. **Should a plan without identifiers say that its timing wasn't checked?** A 10ms message among fourteen 1s ones is plainly `ACCEPTABLE`, though it can be late.
6. **Must a load that's exactly at the limit pass?** Eleven messages at 11ms take 64%, and are rejected at `limit 64%`, as 64.01%. This errs on the safe side.
7. **Should a sealed message that's too slow for one of its values be bad input?** It is now, with a clear error. NOTES.md asks this too.
