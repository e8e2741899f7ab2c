# Reviews

## 2027-01-09, of f8539ed
**No bug was found.**

### For the owner to decide
README.md or NOTES.md allows each of these, but a student could be hurt by it. The likeliest harm is first. Each bank was set by `puzzle examples/samples.txt BANK --answer FORMULA --inputs 'x=0..999 y=1..20'`, unless other ranges are given.

1. **Pasting a replacement can make a right program wrong.** For the formula `2 * x / (y * y * y + 7)`, the right attempt `x * 2 * 1 / (y * y * y + 7)` is told that `x * 2 * 1` "can be written as" `x + x`. Doing just that gives `x + x / (y * y * y + 7)`, which is 3 at x = 3, y = 5, where the output is 0. Rule 10 says that no replacement makes a program wrong. README.md says that parentheses may be needed, but the student's message doesn't. Should the message show them, or the whole attempt as rewritten?
2. **A blank from the teacher's formula may not lead to a right answer** (open question 1). For `x * (x + 1) * (2 * x + 1) / 6 % 1000000`, the attempt `x * (x + 1) * (2 * x + 1)` is told to fill in `(x * (x + 1) * (2 * x + 1)) / ?`. It reads like any other last step, but a student who puts in the teacher's 6 is told that it's wrong at x = 144. The next hint does go on to `% ?`. Should the first say that more is to come?
3. **A piece can be a whole passing program,** if a sample lies outside the ranges. For `((x * x * x * y + x + 7) % 10 + 10) % 10` with `x=0..99 y=1..20`, the attempt `x * x * x * y + x + 7` gets the piece `(x * x * x * y + x + 7) % 10`. That's right on all 2000 inputs that students' programs are run on, and only wrong on the sample x = -6. Does that count as giving the answer away (rule 4)?
4. **A student who types each piece as the next attempt goes in a circle.** For the ticket's `x * (x + 1) * (2 * x + 1) / 6`, the attempt `x + 1` gets `x * (x + 1)`, that gets `2 * x`, and that gets `x + 1` again. Hints only move on if the attempt keeps the earlier pieces, and no message says so.
5. **Pieces that look alike on the samples are skipped.** For `x * (x + 1) * (2 * x + 1) / 6 + (x / 100 - x / 400)`, the attempt `x * (x + 1) * (2 * x + 1) / 6` gets the piece `x / 100`, which "gives 0, 0, 0, 0, 0, 0, 0, 0". Adding it counts as having `x / 400` and the difference too, so the next hint is `… / 6 + ?`, and none shows the 400. Samples aren't added once a puzzle is out of reach. Should an attempt's parts be compared on the inputs too?
6. **An attempt that's right in Java can be called wrong.** For `x + x`, the attempt `x << 33` "divides by zero or shifts out of range". Java takes the count modulo 32, so the student's own program is right (rule 8).

### What was tried
- **Lookups,** against a separate plain search: about 2300 random languages, with 1 to 33 samples, extreme values, no constants or no operators, and sizes up to 150. Every size's count matched, and so did about 135,000 lookups.
- **Large banks:** 52 more, with up to 270 million behaviors, 100000 samples, 20000 constants or 300 variables. Random expressions always got a right answer that was no longer, and arithmetic won ties.
- **Puzzles:** about 28,000 random ones, with 1 to 3 variables and ranges at the ends of the 32-bit integers, and 228,000 hints on them, checked by a separate evaluator. Every verdict, offer and list of results was right, and no piece held an answer that `hint` would call right.
- **Time:** of 3900 more puzzles at size 9, the slowest to set took 59 builds and 7.5 s. Hints for attempts of nearly size 1000 took under a second, with 100000 inputs or a bank of size 255.
- **Files:** 3000 banks that were cut short, partly zeroed or had a bit flipped were each refused, or gave the same hint. Hints were right while two `puzzle` commands kept replacing the bank. Builds that were killed, or ran into a limit on file size, left a whole bank and no stray file. Links, pipes and swapped arguments lost nothing, and 1 to 4 cores wrote the same bytes.
- **Odd text** in attempts, samples, ranges and options, such as Java comments, `>>>`, `--help` as an attempt, bad UTF-8, a byte order mark and CR LF.

## 2027-01-09, of 2b760e7
**No bug was found.** This review looked where the one above didn't. The code hasn't changed since, so those six questions are still open.

### For the owner to decide
README.md allows each of these. Every option that isn't shown has its default.

1. **A student who is one step from the teacher's formula can be sent to a trick.** With examples/samples.txt, `--answer '(x + y) / 1000' --inputs 'x=0..999 y=1..20'` is within reach, and the bank's answer is `x / (1000 - y)`. That's no shorter, and is only right because the ranges are small. The attempts `x + y` and `(x + y) / 100` both get the piece `1000 - y`. Now that harder puzzles get the teacher's pieces, should this one too, at least when the teacher's formula is a shortest one?
2. **A puzzle with three variables and a bit operator can take minutes and gigabytes.** Each number in the answer joins the language, so README.md's 0.03 s and 4 MB for size 9 are no guide. Both puzzles here have `--inputs 'r=0..31 g=0..31 b=0..31'`, and the samples `r g b`, `0 0 0`, `31 31 31`, `12 4 20`, `7 25 9`, `18 0 1`, `9 15 0`, `1 1 1` and `13 20 30`. Both turn out to be out of reach. Should `puzzle` warn of the cost, or choose a smaller size?
   - "Is this pixel bright?", `(r * 299 + g * 587 + b * 114 + 500) / 1000 >> 4`, took 3 minutes and 22 builds on four cores. With `--size 8` it took 7.5 s, and found the same first 14 of the 21 added samples.
   - A sepia filter, `(r * 393 + g * 769 + b * 189) / 1000 << 16 | (r * 349 + g * 686 + b * 168) / 1000 << 8 | (r * 272 + g * 534 + b * 131) / 1000`, took 34 s and 8 GB of memory, and wrote a bank of 3.9 GB.
   - A mistyped folder for the bank is only reported once the search is over, so that wait is lost.

### What was tried
- **Real Java,** in place of a model of it: about 12,500 random attempts with loose spacing, few parentheses and stray characters. All 6000 that were accepted compiled with javac 17, and gave the same results there. Their offers and replacements did too.
- **Older versions,** built from the history. For 889 puzzles, the program from before the last ticket wrote the same bytes, and 12,258 hints on its banks differed only by the teacher's pieces. For 307 languages, `build` wrote the same bytes as the versions from before puzzles and before the tuning.
- **The limit of 2^30 behaviors.** A bank of 1,050,362,943 behaviors and 4.5 GB, so with positions past 2^32, and two of over 900 million, found an answer for each of 60,000 random expressions. Three builds that passed the limit exited with 2, and wrote nothing.
- **A language that runs out of behaviors:** `& | ~` on the truth table of four variables, at size 255. All 65,536 functions got a right answer, of the size that a separate search found.
- **Fingerprints that collide,** from samples made to defeat the first seed, both among the variables and at a later size. The build started again, and 4000 lookups all found an answer.
- **Over 30 school puzzles,** for their time and memory, such as weekdays, leap years, coins, clocks, parity and colors. Some had a dozen constants, and some had outputs that are nearly all 0.
- **The command's surroundings:** closed or full standard streams, a replaced bank's permissions, hard links, long or non-UTF-8 file names, and options that are repeated, empty or before the bank. `-h` works as an attempt and as an answer. A build under valgrind wrote the same bytes. Deeply nested attempts of up to 131,000 characters were answered or refused within 2 s.
