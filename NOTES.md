# Notes

## Open questions
- SPEC.md doesn't say what an expression is. Here it's arithmetic on 32-bit integers that wrap, and its size is its number of variables, constants and operators. Is that what the lessons teach?
- A first piece can't give the requested outputs by itself, though SPEC.md asks that of every offered expression. Here a piece is only offered as part of a whole expression that was evaluated and gives them.

## Rules that must always hold
1. An answer that I'm offered gives exactly the outputs that I asked for, on every sample.
2. No smaller expression in the bank's language gives those outputs.
3. If the bank says that nothing up to its size limit gives my outputs, nothing does.
4. A first piece really leads to an answer, and doesn't give the whole answer away.
5. I'm never told that two expressions agree anywhere but on the samples.
6. A damaged or half-written bank never gives me a wrong answer.
7. A bank takes a few bytes for each behavior, however many samples there are.
