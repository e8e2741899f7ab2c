# bank

`bank` gives hints for a coding school's puzzles, in which a student has to find a formula that turns some sample inputs into given outputs. A teacher sets a puzzle from a formula of their own. A student whose attempt is wrong then gets a next step, and one whose attempt is right but long gets a shorter way to write it.

The searching is all done when the puzzle is set. The command tries every small formula, and saves the shortest one for each list of results in a file called a *bank*. A hint only has to look things up there.

This page and the command's messages use a few words in a particular way.
- A *sample* gives a value to each variable, such as x = 3, y = 5. A puzzle's *outputs* are what its formula gives on the samples.
- A formula's *size* is how many variables, numbers and operators it has. So `x / 10` has size 3, and `-1` has size 2.
- *The bank's language* is the variables, numbers and operators that the search may use. A bank covers the formulas that can be made of those, up to a size limit, which is 9 by default.
- A *behavior* is the list of results that a formula gives on the samples. A bank keeps one formula for each, in 3 or 4 bytes.
- A *piece* is a part of an answer for the student to work out next, such as `x / 10` in `x / 10 % 10`.

## Setting a puzzle and giving hints
First run `stet build`, which writes the command to tmp/main. You also need a file of samples, which has a line of variable names and then a line of values for each sample. These examples use examples/samples.txt.

This puzzle asks for the tens digit of x. `--answer` is your formula, and `--inputs` gives each variable's range, with its ends included. Every combination from those ranges is one of the puzzle's *inputs*, and a student's formula has to match yours on all of them. While it searches, the command also shows its progress on standard error, which is left out here.

    $ tmp/main puzzle examples/samples.txt tmp/tens.bank --answer 'x / 10 % 10' --inputs 'x=0..999 y=1..20'
    x = 3, y = 5 gives 0
    x = 12, y = 4 gives 1
    x = 7, y = 7 gives 0
    x = 0, y = 9 gives 0
    x = -6, y = 2 gives 0
    x = 40, y = 3 gives 4
    x = 21, y = -8 gives 2
    x = 1, y = 1 gives 0
    x = 100, y = 1 gives 0   (added)
    (x / 10) % 10   (size 5)
    It gives these outputs on the 9 samples, and nothing shorter in the bank's language does.
    Other inputs may give other results.

The first nine lines are the puzzle to give your students, and after them comes a shortest answer. The command added the ninth sample to the bank, because the eight in the file would have let `x / 10` pass.

A student who has nothing yet gets the first piece.

    $ tmp/main hint tmp/tens.bank
    A shortest answer for the 9 samples has size 5. Here's a piece of it:
      x / 10
    That piece gives 0, 1, 0, 0, 0, 4, 2, 0, 10.

A student with a wrong attempt is told where it first goes wrong, and gets the first piece that it lacks. It's enough to type each piece as the next attempt. This attempt has every piece already, so it gets the last step with a blank.

    $ tmp/main hint tmp/tens.bank --attempt 'x / 10 % 5'
    For x = 50, y = 1, your attempt gives 0, but the output is 5.
    A shortest answer for the 9 samples has size 5. Fill in the blank:
      (x / 10) % ?

A student with a right attempt gets a shorter equivalent, if the bank has one. Otherwise it may offer a shorter *replacement* for one part of the attempt.

    $ tmp/main hint tmp/tens.bank --attempt '(x % 100 - x % 10) / 10'
    Your attempt gives the outputs on the 9 samples.
    Your attempt has size 9, and this is shorter:
      (x / 10) % 10   (size 5)
    It gives the same results on the 9 samples, and nothing shorter in the bank's language does.
    Other inputs may give other results.

You can see the whole answer again with `solve`. `info` shows the puzzle, and then the bank's language, samples and contents.

    $ tmp/main solve tmp/tens.bank
    (x / 10) % 10   (size 5)
    It gives these outputs on the 9 samples, and nothing shorter in the bank's language does.
    Other inputs may give other results.

    $ tmp/main info tmp/tens.bank | head -3
    answer: (x / 10) % 10
    inputs: x=0..999 y=1..20
    outputs: 0,1,0,0,0,4,2,0,0

## Harder puzzles
**A puzzle with three variables, a bit operator and several numbers can cost minutes and gigabytes,** since each number in your formula joins the bank's language. With the default options, a pixel's brightness took 3 minutes, and a sepia filter took 8 GB of memory and wrote a bank of 3.9 GB. Try such a puzzle with a smaller `--size` first.

Setting a puzzle takes one search, and one more for each sample that's added. As long as the bank's answer is wrong on an input, the first such input is added as a sample, and the search starts again. Your file of samples isn't changed.

A puzzle is *out of reach* if nothing up to the size limit gives its outputs. Then `puzzle` exits with 1, but it still writes the bank. `hint` takes its pieces from your formula, and exits with 0.

    $ tmp/main puzzle examples/samples.txt tmp/squares.bank --answer 'x * (x + 1) * (2 * x + 1) / 6' --inputs 'x=0..999 y=1..20' | tail -1
    Nothing of size 9 or less in the bank's language gives these outputs.

    $ tmp/main hint tmp/squares.bank --attempt 'x * x + x'
    For x = 3, y = 5, your attempt gives 12, but the output is 14.
    Nothing of size 9 or less in the bank's language gives these outputs.
    Here's a piece of the teacher's formula:
      2 * x
    That piece gives 6, 24, 14, 0, -12, 80, 42, 2.

Within reach, the pieces still come from your formula if it's in the bank's language and is as short as the bank's answer. So for `(x + y) / 1000`, the attempt `x + y` gets `(x + y) / ?`, though `solve`, `puzzle` and shorter equivalents show `x / (1000 - y)`. A longer formula isn't used, so its students can be led to a trick that only fits the ranges.

## A bank without a puzzle
`build` makes a bank from the samples alone, which then serves any outputs.

    $ tmp/main build examples/samples.txt tmp/lesson.bank
    1,321,507 behaviors up to size 9, in 4,164,140 bytes (3.15 each)

Give the outputs to `hint` or `solve` with `--outputs`. Attempts are then only tried on the samples. A puzzle's bank acts in the same way when it's given `--outputs`.

    $ tmp/main hint tmp/lesson.bank --outputs 6,78,28,0,15,820,231,1 --attempt 'x * 2'
    For x = 12, y = 4, your attempt gives 24, but the output is 78.
    A shortest answer for the 8 samples has size 7. Here's a piece of it:
      x * x
    That piece gives 9, 144, 49, 0, 36, 1600, 441, 1.

Without `--outputs`, `hint` looks for a shorter formula that has the attempt's own results.

    $ tmp/main hint tmp/lesson.bank --attempt '(x | y) - (x & y)'
    Your attempt has size 7, and this is shorter:
      x ^ y   (size 3)
    It gives the same results on the 8 samples, and nothing shorter in the bank's language does.
    Other inputs weren't tried, and may give other results.

## Formulas, options and limits
Values are 32-bit integers that wrap, and operators work and bind as Java's do. A formula has no value where it divides by zero, or shifts by a count outside 0 to 31. A puzzle may have up to 100000 inputs, and its answer needs a value on every sample and input.

An attempt or a puzzle's answer is refused in these cases:
- It has a number of two or more digits that begins with 0, such as `010`, which Java reads as octal. Numbers in the samples, `--outputs` and `--constants` are decimal, with or without leading zeros.
- It has two minus signs with nothing between them, as in `--x` or `x--y`, which Java reads as a decrement. `x - -y`, `- -x` and `-(-x)` are fine.
- Its size is over 1000. Parentheses and spaces don't count.

These options choose the bank's size limit and language. `puzzle` adds its answer's numbers to the constants. Without `--operators`, an answer with no bit operator gets just `+ - * / % neg`.

| Option of `build` and `puzzle` | Default |
|-|-|
| `--size`, from 1 to 255 | 9 |
| `--constants`, none of them negative | `'1 2'` |
| `--operators`, where `neg` is a unary minus | `'+ - * / % neg & \| ^ << >> ~'` |

Each size takes about five times as much as the last, and a build has to fit in memory, so raise `--size` a step at a time. These figures are for `build` with the example's samples, on four cores.

| Size | Behaviors | Bank | Build time | Build memory |
|-:|-:|-:|-:|-:|
| 9 | 1.3 million | 4 MB | 0.03 s | 0.03 GB |
| 10 | 7.1 million | 24 MB | 0.15 s | 0.1 GB |
| 11 | 41 million | 155 MB | 0.8 s | 0.5 GB |
| 12 | 225 million | 908 MB | 5 s | 2.6 GB |

A lookup takes about half a millisecond in any of them, and most of that is starting the program. On a puzzle with 100000 inputs, a hint takes about 10 ms, or up to about 2 s if the answer and the attempt have size 1000.

A new bank may replace an empty file or another bank, even a damaged one. Any other file, a folder or a name in a missing folder is refused before the search starts.

The exit code is 1 if the bank has nothing to offer, and 2 for a mistake or a file that can't be used. It's 101 if standard output can't be written.

## What's proved, and what's only tested
Something is *proved* if the compiler has shown that it holds for every input, and *tested* if it has only been tried on examples. A *right* formula gives the outputs on every sample. On a puzzle's bank without `--outputs`, it also matches the teacher's formula on every input.

- **What's offered is right.** `solve` and `hint` try each answer and shorter equivalent before they show it, and it's proved that this check is never skipped.
- **An attempt is only called right if it is.** That's proved. It's only tested that the attempt is read as Java would read it.
- **"Nothing shorter" is proved, but for one step.** The search is proved to miss nothing. It's only tested that a lookup gets back from the file what the search put there.
- **A piece is proved to be less than the whole answer that it's from.** Which piece is chosen is only tested, and so is that following the pieces ends in a right answer.
- **`hint`, `solve` and `info` are proved never to change a file.**

The proofs are about runs that finish, so they don't rule out a crash or running out of memory. The rest of this section gives the details, for a programmer.

### That nothing shorter exists
It's proved that the search misses nothing, by a claim on `search.find_levels` that covers the tuned code itself. For any samples, language and size limit, every formula up to the limit that has a behavior shares it with a kept one that's in the language and is no larger.

It's only tested that a lookup gets back the formula that the search kept, which the claims call `banks.nothing_was_lost`. That depends on the fingerprint, the perfect hash and the file's layout, and the only step that's proved is that a build and a lookup read a stored code in the same way. The tests compare banks up to size 7 with a plain model, and look up every entry of one again. They compare small banks byte for byte with src/plain.tests, check the digests of eight others, and try 500 random formulas at size 10 with a separate evaluator.

If the lookup does lose nothing, these are proved:
- Nothing smaller in the bank's language gives the results of an answer, a shorter equivalent, a replacement or an attempt that's called shortest.
- If a lookup finds nothing, nothing up to the size limit gives those outputs.
- A right attempt only gets no offer if the bank can't shorten any part of it. In a puzzle, a part may also be passed over if something shorter fits it on the samples but not on the inputs.
- If a piece is said to be from a shortest answer, nothing smaller gives the outputs, and nor does the piece by itself.

### What else is proved
- `solve` and `hint` look up the outputs that were read from `--outputs`, or else the puzzle's. What they find is in the bank's language and within its size limit.
- What's offered as shorter is shorter. A replacement is for a part of the attempt, and has that part's results on the samples. On a puzzle's bank without `--outputs` it has them on every input too, so a right program stays right.
- A replacement's text is read as one operand whatever operator is beside it, so it can be pasted over its part.
- A piece is a part of an answer and less than all of it, or else that answer's last step with a blank for its last operand.
- If the lookup finds an answer, the piece is from a right one in the bank's language. On a puzzle's bank without `--outputs`, it leads to the teacher's formula, unless that's outside the language or longer.
- A hint only says that it's from the teacher's formula if there's no `--outputs` and the lookup finds nothing. Such a piece leads to that formula, or to a part of it that gives the outputs on the samples but may be wrong on an input. The results that are listed for it are its own, and aren't the outputs. Neither it nor the operand beside its blank contains a right formula.
- When parts are compared, one that has an operator matches another exactly when both give the same results, on the samples and on any ranges that they're compared on.
- Once `solve` or `hint` has chosen an offer or a piece, it only prints the message for that choice. Unless there's a blank, the message has that formula's text, which means that formula by Java's grammar.
- The evaluator gives each operator's exact result, wrapped to 32 bits, and has none only for a division by zero or a shift out of range.
- An attempt that's read as having a size over 1000 is refused before it's evaluated, and one of 1000 or less passes that check.
- `puzzle` only accepts an answer that has a value on every sample and input. It saves at most once, and prints nothing on standard output until it has.

### What's checked on every run
It's proved that no run skips these checks.
- An answer, a shorter equivalent or a replacement is evaluated on every sample, and is only offered if it gives exactly the wanted results. So is the bank's answer, before a piece is chosen.
- On a puzzle's bank without `--outputs`, the answer that `solve` prints, a shorter equivalent and the bank's answer for a piece are also compared with the teacher's formula on every input. If one differs, the bank is refused as damaged.
- Each formula that `solve` or `hint` shows without a blank is read again as an attempt, and has to come back the same.
- Every byte of content that's read from a bank comes from the right place in a page that passed its checksum, as long as the file doesn't change while it's open.
- `build` and `puzzle` check the bank's name before they search. Just before they save, an ordinary file that's there has to be empty, or to open as a bank or a damaged one. They change files in no other way, but a file that another program puts there during the save itself can still be lost.
- A build only drops a candidate as a repeat after comparing all its results.

### What else is only tested
- Tests alone cover the reading of the command line, the samples, the outputs, the ranges and an attempt. Short and random attempts are compared with src/java.tests, a model of how Java reads them.
- They cover the rest of what's printed. That includes where an attempt is wrong, a blank, the results listed for a piece of a shortest answer, how any list of results is written, all of `info`, and that agreement is only claimed on the samples.
- They cover which of several shortest formulas is kept, that no behavior is kept twice, and that each takes only a few bytes.
- They cover which parts and ranges are compared, which piece or part is then chosen, and that a student who types each piece as the next attempt never gets one twice.
- They cover a puzzle's constants and operators, the order of its inputs, which samples are added and that they're enough, and that its answer and ranges come back from the file. test/random_puzzles.py compares 440 random puzzles and their hints with a plain model.
- They check that a file is taken for a bank just when `info` takes it for one, and that a missing folder is found before the search.
- They check that a crash during a build leaves the old bank or the new one, and that the checksums catch damage. Checksums only catch accidents, so someone who forges a bank can make it miss an answer or offer a longer one.

## Where things are in the code
- src/search.stet applies each operator to the kept formulas of smaller sizes, which it calls entries, and keeps the first candidate for each new behavior.
  - src/identities.stet rules out candidates such as `(a - b) - c` when `a - (b + c)` comes earlier.
  - src/candidates.stet fingerprints the rest, and src/parcels.stet sorts them into buckets, in three bytes each.
  - src/groups.stet evaluates each bucket again, within a core's cache. Behaviors with equal fingerprints are compared in full.
- src/numbering.stet packs an operator and two earlier entry numbers into one code, and src/candidate_numbers.stet puts the arithmetic candidates first.
- src/perfect_hash.stet gives each behavior of a size its own slot, which is also its entry number. No results are saved.
- src/layout.stet and src/pages.stet describe the file. src/banks.stet tries one slot for each size, smallest first, and evaluates the formula that it finds there.
- src/puzzles.stet compares a formula with a puzzle's answer, on the inputs that src/inputs.stet numbers. src/setter.stet adds samples, and tries each bank in memory.
- src/hints.stet judges an attempt. It passes a right one to src/shortening.stet, and any other to src/pieces.stet.
  - src/kinds.stet finds which parts of an answer and an attempt give the same results.
  - src/progress.stet decides from that what the student has, and src/routes.stet chooses the next part.
- src/expressions.stet, src/grammar.stet and src/catalogs.stet define the words that the claims use, and src/proofs/ has the longer proofs. None of that runs.
- Each module's tests are beside it. src/commands/ has the tests of whole commands, in a file for each subject, and the scripts in test/ run the built program.
