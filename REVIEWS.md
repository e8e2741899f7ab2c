# Reviews

## 2027-01-09, of f8539ed
**No bug was found.**

### For the owner to decide
README.md or NOTES.md allows each of these, but a student could be hurt by it. The likeliest harm is first. Each bank was set by `puzzle examples/samples.txt BANK --answer FORMULA --inputs 'x=0..999 y=1..20'`, unless other ranges are given.

1. **Pasting a replacement can make a right program wrong.** For the formula `2 * x / (y * y * y + 7)`, the right attempt `x * 2 * 1 / (y * y * y + 7)` is told that `x * 2 * 1` "can be written as" `x + x`. Doing just that gives `x + x / (y * y * y + 7)`, which is 3 at x = 3, y = 5, where the output is 0. Rule 10 says that no replacement makes a program wrong. README.md says that parentheses may be needed, but the student's message doesn't. Should the message show them, or the whole attempt as rewritten?
2. **A blank from the teacher's formula may not lead to a right answer** (open question 1). For `x * (x + 1) * (2 * x + 1) / 6 % 1000000`, the attempt `x * (x + 1) * (2 * x + 1)` is told to fill in `(x * (x + 1) * (2 * x + 1)) / ?`. It reads like any other last step, but a student who puts in the teacher's 6 is told that it's wrong at x = 144. The next hint does go on to `% ?`. Should the first say that more is to come?
3. **A piece can be a whole passing program,** if a sample lies outside the ranges. For `((x * x * x * y + x + 7) % 10 + 10) % 10` with `x=0..99 y=1..20`, the attempt `x * x * x * y + x + 7` gets the piece `(x * x * x * y + x + 7) % 10`. That's right on all 2000 inputs that students' programs are run on, and only wrong on the sample x = -6. Does that count as giving the answer away (rule 4)?
4. **A student who types each piece as the next attempt goes in a circle.** For the ticket's `x * (x + 1) * (2 * x + 1) / 6`, the attempt `x + 1` gets `x * (x + 1)`, that gets `2 * x`, and that gets `x + 1` again. Hints only move on if the attempt keeps the earlier pieces, and no message says so.
5. **Pieces that look alike on the samples are skipped.** For `x * (x + 1) * (2 * x + 1) / 6 + (x / 100 - x / 400)`, the attempt `x * (x + 1) * (2 * x + 1) / 6` gets the piece `x / 100`, which "gives 0, 0, 0, 0, 0, 0, 0, 0". Adding it counts as having `x / 400` and the difference too, so the next hint is `… / 6 + ?`, and none shows the 400. Samples aren't added once a puzzle is out of reach. Should an attempt's parts be compared on the inputs too?
6. **An attempt that's right in Java can be called wrong.** For `x + x`, the attempt `x << 33` "divides by zero or shifts out of range". Java takes the count modulo 32, so the student's own program is right (rule 8).

### What was tried
- **Lookups,** against a separate plain search: about 2300 random languages, with 1 to 33 samples, extreme values, no constants or no operators, and sizes up to 150. Every size's count matched, and so did about 135,000 lookups.
- **Large banks:** 52 more, with up to 270 million behaviors, 100000 samples, 20000 constants or 300 variables. Random expressions always got a right answer that was no longer, and arithmetic won ties.
- **Puzzles:** about 28,000 random ones, with 1 to 3 variables and ranges at the ends of the 32-bit integers, and 228,000 hints on them, checked by a separate evaluator. Every verdict, offer and list of results was right, and no piece held an answer that `hint` would call right.
- **Time:** of 3900 more puzzles at size 9, the slowest to set took 59 builds and 7.5 s. Hints for attempts of nearly size 1000 took under a second, with 100000 inputs or a bank of size 255.
- **Files:** 3000 banks that were cut short, partly zeroed or had a bit flipped were each refused, or gave the same hint. Hints were right while two `puzzle` commands kept replacing the bank. Builds that were killed, or ran into a limit on file size, left a whole bank and no stray file. Links, pipes and swapped arguments lost nothing, and 1 to 4 cores wrote the same bytes.
- **Odd text** in attempts, samples, ranges and options, such as Java comments, `>>>`, `--help` as an attempt, bad UTF-8, a byte order mark and CR LF.
