# Notes

## Open questions about the spec
- **Should a function that falls be inverted?** The spec inverts "those that only rise", but its one
  reason to refuse is that two inputs share an output. We refuse for that reason alone, so a
  function that falls, or jumps down, is inverted too if no output repeats.
- **What does an inverse give for an output that a jump skipped?** Nothing. Any answer would be an
  input that doesn't give that output. So a function may have gaps, where it has no value.
- **What are the sum, minimum and maximum where only one function has a value?** They have none
  there, and a comparison leaves those inputs out. A missing price is neither free nor infinite.
- **Should "the offending stretch" be the whole run of repeated outputs?** We name what two pieces
  share. For `[0, 1]: x; (1, 2]: 2 x - 1; (2, 5]: 5 - x` that's the outputs `[0, 1]`, though all of
  `[0, 3)` repeat. Naming the whole run could save a user a second refusal.
- **Should text accept more spellings?** `x/2`, `x * 2`, `1 / 2` and `2 x + -3` are refused, though
  each has one meaning. So is a piece with a byte order mark or a no-break space in it, and then the
  text that the refusal quotes looks right.

## Rules that must always hold
1. No number is ever rounded, and none is too large.
2. A function gives the values that I described, and each jump belongs to the side that I said.
3. Functions that agree everywhere have identical pieces.
4. A sum, minimum or maximum is, at every input, the sum, minimum or maximum of the two values.
5. A composition gives exactly the value of applying its two functions in turn, even at jumps.
6. An inverse takes each output back to its input. It's refused exactly when two inputs share an
   output, and then I'm shown a stretch where they do.
7. The stretches where one function is lower than another hold every input where it is, and no other.
8. What's printed or saved reads back the same.
9. Every call ends, with an answer or a refusal. Only `Fraction(n, 0)` panics.

## Other rules that a user would notice
- An input that fits both of its neighbors' lines, as a corner does, goes to the left piece.
- An input that fits neither neighbor is a piece by itself, with a flat line.
- Two pieces that hold the same input are refused even if they agree on its value.
- A stretch with no numbers in it, such as `[3, 3)`, is refused.
- Blank text is the function that has no values.
- A line break is LF or CR LF. A CR by itself is read as a space.
- If text has several mistakes, the first piece that can't be read is named, ahead of any overlap.
- `1/2 x` means half of x. A square bracket beside `inf` is read as a round one.
- If outputs repeat in several places, a refused inverse names one: the output of the leftmost flat
  piece that holds more than one input, and if there's none, the lowest outputs that two pieces
  share. It lists every input that gives them, from left to right.
- In JSON a fraction is a string, such as `"0.1"`. A bare number is refused.
