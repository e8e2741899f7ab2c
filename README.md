# bank

A command that stores the shortest small expression for each distinct behavior, in 3 or 4 bytes each, so that a coding lesson can offer hints without searching. A behavior is the list of results that an expression gives on a puzzle's sample inputs.

## Try it
`stet build` writes the command to tmp/main. A file of samples has a line of variable names, and then a line of values for each sample.

    $ tmp/main build examples/samples.txt tmp/lesson.bank
    1,321,507 behaviors up to size 9, in 4,164,140 bytes (3.15 each)

The bank may replace an empty file or another bank, even a damaged one. Any other file, a folder or a name in a missing folder is refused before the search starts.

An attempt that's right but long gets a shorter equivalent.

    $ tmp/main hint tmp/lesson.bank --attempt '(x | y) - (x & y)'
    Your attempt has size 7, and this is shorter:
      x ^ y   (size 3)
    It gives the same results on the 8 samples, and nothing shorter in the bank's language does.
    Other inputs weren't tried, and may give other results.

Given a puzzle's outputs, an attempt that's wrong or missing gets the first piece that it lacks.

    $ tmp/main hint tmp/lesson.bank --outputs 6,78,28,0,15,820,231,1 --attempt 'x * 2'
    For x = 12, y = 4, your attempt gives 24, but the output is 78.
    A shortest answer for the 8 samples has size 7. Here's a piece of it:
      x * x
    That piece gives 9, 144, 49, 0, 36, 1600, 441, 1.

    $ tmp/main hint tmp/lesson.bank --outputs 6,78,28,0,15,820,231,1 --attempt 'x * x + x'
    For x = 3, y = 5, your attempt gives 12, but the output is 6.
    A shortest answer for the 8 samples has size 7. Fill in the blank:
      (x * x + x) / ?

A student who starts with nothing and keeps every piece gets the pieces in a certain order. An attempt that as a whole gives one piece's results counts as having the earlier ones too, so it's enough to type each piece as the next attempt.

A teacher can ask for the whole answer, and `info BANK` shows a bank's language and samples.

    $ tmp/main solve tmp/lesson.bank --outputs 6,78,28,0,15,820,231,1
    (x * x + x) / 2   (size 7)
    It gives these outputs on the 8 samples, and nothing shorter in the bank's language does.
    Other inputs weren't tried, and may give other results.

The exit code is 1 if the bank has nothing to offer, and 2 for a mistake or a file that can't be used. It's 101 if standard output can't be written.

## Setting a puzzle
`puzzle` works out the outputs and constants from a teacher's own formula. `--inputs` gives each variable's range, ends included, and students' programs will be run on every combination, of which there may be up to 100000.

    $ tmp/main puzzle examples/samples.txt tmp/tens.bank --answer 'x / 10 % 10' --inputs 'x=0..999 y=1..20'
    x = 3, y = 5 gives 0
    x = 12, y = 4 gives 1
    x = 7, y = 7 gives 0
    x = 0, y = 9 gives 0
    x = -6, y = 2 gives 0
    x = 40, y = 3 gives 4
    x = 21, y = -8 gives 2
    x = 1, y = 1 gives 0
    x = 100, y = 1 gives 0   (added)
    (x / 10) % 10   (size 5)
    It gives these outputs on the 9 samples, and nothing shorter in the bank's language does.
    Other inputs may give other results.

The first eight samples would have let `x / 10` pass. As long as the bank's offer is wrong on an input, the first such input is added as a sample, and the bank is built again. The file of samples isn't changed. The bank is written even if the outputs are out of reach, and then the exit code is 1.

`puzzle` also takes `build`'s options. The answer's numbers are added to the constants, and without `--operators`, an answer with no bit operator gets just `+ - * / % neg`. The answer is refused as an attempt would be, or if it has no value on a sample or an input.

On this bank, `solve` and `hint` don't need `--outputs`. A student can start with nothing,

    $ tmp/main hint tmp/tens.bank
    A shortest answer for the 9 samples has size 5. Here's a piece of it:
      x / 10
    That piece gives 0, 1, 0, 0, 0, 4, 2, 0, 10.

is told of the first input on which an attempt is wrong, even if it's right on the samples,

    $ tmp/main hint tmp/tens.bank --attempt 'x / 10 % 5'
    For x = 50, y = 1, your attempt gives 0, but the output is 5.
    A shortest answer for the 9 samples has size 5. Fill in the blank:
      (x / 10) % ?

and is only offered what's right on every input.

    $ tmp/main hint tmp/tens.bank --attempt '(x % 100 - x % 10) / 10'
    Your attempt gives the outputs on the 9 samples.
    Your attempt has size 9, and this is shorter:
      (x / 10) % 10   (size 5)
    It gives the same results on the 9 samples, and nothing shorter in the bank's language does.
    Other inputs may give other results.

With `--outputs`, it's an ordinary bank of the nine samples. `info` begins with the puzzle.

    $ tmp/main info tmp/tens.bank | head -3
    answer: (x / 10) % 10
    inputs: x=0..999 y=1..20
    outputs: 0,1,0,0,0,4,2,0,0

Without `--outputs`, pieces and blanks come from the teacher's formula if it's in the bank's language and is as short as the bank's answer. So for `(x + y) / 1000`, the attempt `x + y` gets `(x + y) / ?`, though `solve`, `puzzle` and shorter equivalents show `x / (1000 - y)`. A longer formula isn't used, so its students can still be led to a trick that only fits the ranges.

If a puzzle is out of the bank's reach, `hint` without `--outputs` takes its piece or its blank from the teacher's formula, and exits with 0. The piece keeps the teacher's operators, even one that `--operators` left out.

    $ tmp/main puzzle examples/samples.txt tmp/squares.bank --answer 'x * (x + 1) * (2 * x + 1) / 6' --inputs 'x=0..999 y=1..20' | tail -1
    Nothing of size 9 or less in the bank's language gives these outputs.

    $ tmp/main hint tmp/squares.bank --attempt 'x * x + x'
    For x = 3, y = 5, your attempt gives 12, but the output is 14.
    Nothing of size 9 or less in the bank's language gives these outputs.
    Here's a piece of the teacher's formula:
      2 * x
    That piece gives 6, 24, 14, 0, -12, 80, 42, 2.

On a puzzle's bank without `--outputs`, an attempt only has a piece if some part of it gives that piece's results on every input too. So `x / 100` doesn't pass for `x / 400`, even if both are 0 on every sample.

A part of the formula may be a whole answer, as in `x % 10 * y + 0`. That part isn't shown in full, and the student gets `(x % 10) * ?`. A part that's wrong on a sample can be shown, even if it's right on every input.

Setting a puzzle takes one build, and one more for each sample that's added. **A puzzle with three variables, a bit operator and several numbers can cost minutes and gigabytes,** since each number joins the language. With the default options, a pixel's brightness took 3 minutes, and a sepia filter took 8 GB of memory and wrote a bank of 3.9 GB. Try such a puzzle with a smaller `--size` first.

With 100000 inputs, a hint takes about 10 ms, or up to about 2 s if the answer and the attempt have size 1000.

## The language
Values are 32-bit integers that wrap, and operators work and bind as Java's do. An expression that divides by zero, or shifts by a count outside 0 to 31, on any sample has no behavior. Each variable, constant and operator counts 1 toward the size, so `-1` has size 2.

An attempt is refused, with exit code 2, if it has:
- a number of two or more digits that begins with 0, such as `010`, which Java reads as octal. Numbers in the samples, `--outputs` and `--constants` are decimal, with or without leading zeros.
- two minus signs with nothing between them, as in `--x` or `x--y`, which Java reads as a decrement. `x - -y`, `- -x` and `-(-x)` are fine.
- a size over 1000. Parentheses and spaces don't count.

| Option of `build` | Default |
|-|-|
| `--size`, from 1 to 255 | 9 |
| `--constants`, none of them negative | `'1 2'` |
| `--operators`, where `neg` is a unary minus | `'+ - * / % neg & \| ^ << >> ~'` |

Each size takes about five times as much as the last, and a build has to fit in memory, so raise `--size` a step at a time. These are for the example's samples, on four cores. A lookup takes about half a millisecond in any of them, and most of that is starting the program.

| Size | Behaviors | Bank | Build time | Build memory |
|-:|-:|-:|-:|-:|
| 9 | 1.3 million | 4 MB | 0.03 s | 0.03 GB |
| 10 | 7.1 million | 24 MB | 0.15 s | 0.1 GB |
| 11 | 41 million | 155 MB | 0.8 s | 0.5 GB |
| 12 | 225 million | 908 MB | 5 s | 2.6 GB |

## How it works
- src/search.stet applies each operator to the entries of smaller sizes, and keeps the first expression for each new behavior.
  - src/identities.stet rules out candidates such as `(a - b) - c` when `a - (b + c)` comes earlier.
  - src/candidates.stet fingerprints the rest, and src/parcels.stet sorts them into buckets, in three bytes each.
  - src/groups.stet evaluates each bucket again, within a core's cache. Behaviors with equal fingerprints are compared in full.
- src/numbering.stet packs an operator and two earlier entry numbers into one code.
- src/perfect_hash.stet gives each behavior of a size its own slot, which is also its entry number. No results are saved.
- src/banks.stet tries one slot for each size, smallest first, and evaluates the expression that it finds there.
- src/puzzles.stet compares a formula with a puzzle's answer, on the inputs that src/inputs.stet numbers. src/setter.stet adds samples, and tries each bank in memory.
- src/kinds.stet finds which parts of an answer and an attempt give the same results, and src/routes.stet chooses the next piece from that.
- src/layout.stet and src/pages.stet describe the file.
- src/expressions.stet, src/grammar.stet and src/catalogs.stet define the words that the claims use, and src/proofs/ has the longer proofs. None of that runs.

## What's proved, checked and tested
The proofs are about runs that finish. They don't rule out a panic, or running out of memory. Below, a *right* formula is one that gives the outputs on every sample. On a puzzle's bank without `--outputs`, it also has to match the teacher's formula on every input.

**That nothing shorter exists** has three links. The first and the last are proved.

1. *Proved: the search misses nothing.* For any samples, language and size limit, every expression up to the limit that has a behavior shares it with an entry that's no larger. Every entry is an expression in the language. This is a claim on `search.find_levels`, and so covers the tuned code itself.
2. *Only tested: a lookup gets back the entry that the search kept.* That takes the fingerprint, finding a slot in the perfect hash, and writing and reading the file's layout. The claims call it `banks.nothing_was_lost`. One step of it is proved: a build and a lookup read a stored code as the same operator and operands.
   - Banks up to size 7 are compared with a plain model, and every entry of one is looked up again.
   - Small banks are compared byte for byte with src/plain.tests, and test/bank_digests.py checks the digests of eight others, of up to 41 million behaviors.
   - At size 10, a script checks the counts and 500 random expressions with an evaluator of its own.
3. *Proved, given link 2: what's called shortest is.*
   - Nothing smaller in the bank's language gives the results of an answer, a shorter equivalent, a part's replacement or an attempt that's called shortest.
   - If a lookup finds nothing, nothing up to the size limit gives those outputs.
   - A right attempt only gets no offer if the bank can't shorten any part of it. In a puzzle, a part may also be passed over if something shorter fits it on the samples but not on the inputs.
   - If a piece is said to be from a shortest answer, nothing smaller gives the outputs, and nor does the piece by itself.

**Also proved, of attempts and offers:**
- `solve` and `hint` look up the outputs that were read from `--outputs`, or else the puzzle's.
- An attempt is only called right if it is.
- What a lookup finds is in the bank's language, and within its size limit.
- An equivalent that's offered as shorter is shorter. A shortened part is in the attempt, and its replacement is smaller and has its results on the samples.
- On a puzzle's bank without `--outputs`, a replacement also has its part's results on every input. So a right program stays right when it takes the part's place.
- A replacement's text, as it's shown, is read as one operand whatever operator is beside it. So it can be pasted over its part.
- An attempt that's read as having a size over 1000 is refused before it's evaluated, and one of 1000 or less passes that check.

**Of pieces:**
- A piece is a part of an answer and less than all of it, or else that answer's last step with a blank for its last operand.
- When parts are compared, one that has an operator matches another exactly when both give the same results, on the samples and on any ranges that they're compared on. That the right parts and ranges are compared, and how a piece is chosen from the matches, is only tested.
- If the lookup finds an answer, the piece is from one that's in the bank's language and is right. On a puzzle's bank without `--outputs`, it leads to the teacher's formula, unless that's outside the language or longer.
- A hint only says that it's from the teacher's formula if there's no `--outputs` and the lookup finds nothing.
- Such a *teacher's piece* leads to the teacher's formula, or to a part of it that gives the outputs on the samples. That part may be wrong on an input, so filling in a blank doesn't always finish the puzzle.
- The results that are listed for a teacher's piece are the ones that it gives on the samples, and they aren't the outputs.
- Neither a teacher's piece nor the operand beside its blank contains a right formula.

**Of the rest:**
- The evaluator gives each operator's exact result, wrapped to 32 bits. There's no result only for a division by zero or a shift out of range.
- An expression's text means that expression by Java's grammar.
- Once `solve` or `hint` has chosen an offer or a piece, it only prints the message for that choice. The message has that expression's text, unless it's a blank, which is only tested.
- `puzzle` only accepts an answer that has a value on every sample and input. It saves at most once, and prints nothing on standard output until it has.
- `hint`, `solve` and `info` never change a file.

**Checked on every run,** and it's proved that none skips the check:
- An answer, a shorter equivalent or a replacement is evaluated on every sample, and is only offered if it gives exactly the requested outputs, or its part's results. So is the bank's answer, before a piece is chosen.
- On a puzzle's bank without `--outputs`, the answer that `solve` prints, a shorter equivalent and the bank's answer for a piece are also compared with the teacher's on every input. If one differs, the bank is refused as damaged.
- Each expression that `solve` or `hint` shows without a blank is read again as an attempt, and has to be accepted as the same one.
- Every byte of content that's read from a bank comes from the right place in a page that passed its checksum, as long as the file doesn't change while it's open.
- `build` and `puzzle` check the bank's name before they search. Just before they save, an ordinary file that's there has to be empty, or to open as a bank or a damaged one. They change files in no other way. A file that another program puts there during the save itself can still be lost.
- A build only drops a candidate as a repeat after comparing all its results.

**Only tested:**
- Reading the command line, the samples, the outputs, the ranges and an attempt. Short and random attempts are compared with src/java.tests, a model of how Java reads them.
- The rest of what's printed. That includes the line that says where an attempt is wrong, a blank, the results listed for a piece of a shortest answer, how any list of results is written, all of `info`, and that agreement is only claimed on the samples.
- Which of several shortest expressions is kept, and that no behavior is kept twice.
- Which piece or part is chosen, that following the pieces ends in a right answer, and that a student who types each piece as the next attempt never gets one twice.
- A puzzle's constants and operators, the order of its inputs, which samples are added and that they're enough, and that its answer and ranges come back from the file. test/random_puzzles.py compares 440 random puzzles and their hints with a plain model.
- That a file is taken for a bank just when `info` takes it for one, and that the first check finds a missing folder.
- That the checksums catch damage, and that a crash during a build leaves the old bank or the new one. They only catch accidents. Someone who forges a bank can make it miss an answer or offer a longer one.
- That a behavior takes only a few bytes.
