# Notes

## Open questions about the spec
None.

## Rules that must always hold
1. No number is ever rounded, and none is too large.
2. A function gives the values that I described, and each jump belongs to the side that I said.
3. Functions that agree everywhere have identical pieces.
4. A sum, minimum or maximum is, at every input, the sum, minimum or maximum of the two values.
5. A composition gives exactly the value of applying its two functions in turn, even at jumps.
6. An inverse takes each output back to its input. It's refused exactly when two inputs share an
   output, and then I'm shown a stretch where they do.
7. The stretches where one function is lower than another hold every input where it is, and no other.
8. What's printed or saved reads back the same.
9. Every call ends, with an answer or a refusal. Only `Fraction(n, 0)` panics.
10. Least to reach, most within, lowest from here on and highest so far never refuse. Each gives
    every number its one true outcome, even at a jump: reached, approached, unbounded or nothing.
11. A reached answer can really be had, and no input that qualifies does better. A limit that can't
    be had is never given as reached.
12. For a function that only rises, least to reach and most within both give just what its inverse
    does, wherever the inverse has a value.
13. A price that I typed as a decimal prints with the digits that I typed, apart from needless zeros.
14. Text and JSON that were saved when numbers printed as fractions still give the same functions.
15. A filled function gives the first function's value wherever that has one, and the second's
    everywhere else, even at jumps and lone inputs. Filling is never refused.
16. Speed changes no answer. A shortcut gives the same exact pieces as the long way.

## Other rules that a user would notice
- A number whose decimal ends prints as that decimal, in full, however long it is and however it was
  typed or worked out. Any other prints as a fraction in lowest terms, even beside decimals, as in
  `[20/3, 7.5): 1/3 x + 0.5`.
- A decimal has a digit before its point, no zeros at its end, no exponent and no separators. A whole
  number has no point. A refusal that quotes my text still quotes it as I typed it.
- Rule 13 is about each number that a function keeps. Rule 3 still adds up like terms, and gives a
  lone input a flat line, so `[2, 2]: 12.99 x` prints as `[2, 2]: 25.98`.
- Any function whose outputs never repeat is inverted, even one that falls or jumps down.
- An inverse has no value for an output that a jump skipped.
- Sums, minimums, maximums and comparisons cover only the inputs where both functions have a value.
- A refused inverse names what two pieces share, and not the whole run of repeated outputs. For
  `[0, 1]: x; (1, 2]: 2 x - 1; (2, 5]: 5 - x` that's `[0, 1]`, though all of `[0, 3)` repeat.
- Text takes no more spellings. `x/2`, `x * 2`, `1 / 2` and `2 x + -3` are refused, and so is a
  piece with a byte order mark or a no-break space in it.
- If the text that a refusal quotes holds any character beyond ASCII, the message ends by naming the
  first one, as in ` (it holds U+FEFF)`, with at least four hex digits, in capitals.
- An input that fits both of its neighbors' lines, as a corner does, goes to the left piece.
- An input that fits neither neighbor is a piece by itself, with a flat line.
- Two pieces that hold the same input are refused even if they agree on its value.
- A stretch with no numbers in it, such as `[3, 3)`, is refused.
- Blank text is the function that has no values.
- A line break is LF or CR LF. A CR by itself is read as a space.
- If text has several mistakes, the first piece that can't be read is named, ahead of any overlap.
- `1/2 x` means half of x. A square bracket beside `inf` is read as a round one.
- If outputs repeat in several places, a refused inverse names one: the output of the leftmost flat
  piece that holds more than one input, and if there's none, the lowest outputs that two pieces
  share. It lists every input that gives them, from left to right.
- In JSON a fraction is a string, such as `"0.1"`. A bare number is refused.
