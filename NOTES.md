# Notes

## Rules that must always hold
1. An answer that I'm offered gives exactly the outputs that I asked for, on every sample.
2. No smaller expression in the bank's language gives those outputs.
3. If the bank says that nothing up to its size limit gives my outputs, nothing does.
4. A piece really leads to an answer, and doesn't give the whole answer away.
5. I'm never told that two expressions agree anywhere but on the samples.
6. A damaged or half-written bank never gives me a wrong answer.
7. Apart from one copy of the samples, and of a puzzle's answer and ranges, a bank takes a few bytes for each behavior, however many samples there are.
8. An attempt that's accepted is read as my own program would read it.
9. Every expression that I'm shown without a blank is accepted when I type it back as an attempt.
10. No offer makes my program wrong, whether I use an answer or a shorter equivalent, or paste a replacement over its part exactly as shown. On a puzzle's bank without `--outputs`, that holds on every one of the puzzle's inputs too.
11. On a puzzle's bank without `--outputs`, an attempt that's wrong on one of the puzzle's inputs is never called right.
12. Making a bank never destroys the contents of a file that isn't a bank.
13. If I type each piece as my next attempt, I never get the same piece twice.

## Other rules

### Attempts and offers
- An attempt may use any operator, and any number up to 2147483647, even if the bank's language doesn't. What's offered keeps to that language, so `x * 3 + 0` only becomes `x * 3` if 3 is one of its constants.
- An attempt that shifts by a count outside 0 to 31, such as 33, is wrong, though Java takes the count modulo 32.
- If the bank has nothing shorter for a right attempt, it offers a replacement for the largest part that it can shorten without breaking rule 10. The replacement is in parentheses, unless it's one variable or number.
- A right attempt with no such part is called shortest if it's at most one larger than the size limit, since every smaller size has been ruled out.
- Among the shortest expressions, one that's all arithmetic is preferred to one with bit operators. The same samples and options always give the same bank.

### Pieces
- An attempt has a piece if any part of it gives that piece's results, however it's written. On a puzzle's bank without `--outputs`, that's on every input as well as on the samples, so `x / 100` doesn't pass for `x / 400`.
- The order of the pieces is the one that a student gets who starts with nothing, keeps every piece, and fills in each blank as the answer does. An attempt that as a whole gives a piece's results has the earlier pieces too, with all of their parts.
- That order may skip some parts, such as those of a factor that's multiplied by 0. If typing each piece would lead from one of those back to itself, an attempt that's written as that part gets the order's next piece instead, or its first (rule 13).
- A piece of the teacher's formula keeps the teacher's order of operands, and the teacher's operators, even one that the bank's language lacks.
- A part of the teacher's formula may be an answer by itself, and is then kept back:
  - If a piece, or the text beside a blank, would contain a right answer, the hint is taken from that shorter answer. So for `x % 10 * y + 0`, the student sees `(x % 10) * ?`.
  - A piece that gives the outputs on the samples gets a blank for its last operand, even if it's wrong on one of the puzzle's inputs. So a blank needn't be the last step.
  - A part that's wrong on a sample isn't an answer, and can be shown even if it's right on every input.

### Commands and files
- In samples and lists, commas or spaces separate the items. In a file of samples, `#` starts a comment.
- A range is written with no spaces, as in `x=-5..5`, and its ends are decimal.
- `--operators` is used as it's given, even if it lacks an operator of the puzzle's answer.
- If a puzzle's answer has no value on both a sample and an input, the sample is the one that's named.
- `build` shows each size's count on standard error as it goes, and `puzzle` does so each time that it starts again.
- A file that's named as the bank is refused if it can't be read, since it may not be a bank.
- A bank holds at most 2^30 behaviors, and a build that would pass that fails.
- A bank whose variables' names repeat, or couldn't be typed in an attempt, is refused as damaged. `build` never writes one.
- A lookup only reads a bank's first page and the others that it needs, so damage elsewhere in a bank isn't reported until a lookup reaches it.
