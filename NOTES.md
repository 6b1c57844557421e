# Notes

## Open questions about the spec
None.

## Rules that must always hold
1. No number is ever rounded, and none is too large.
2. A function gives the values that I described, and each jump belongs to the side that I said.
3. Functions that agree everywhere have identical pieces. So a shortcut that's taken for speed gives
   the same exact pieces as the plain way.
4. A sum, minimum or maximum is, at every input, the sum, minimum or maximum of the two values.
5. A composition gives exactly the value of applying its two functions in turn, even at jumps.
6. An inverse takes each output back to its input. It's refused exactly when two inputs share an
   output, and then I'm shown a stretch where they do. So a function that falls or jumps down is
   inverted too, if its outputs never repeat.
7. The stretches where one function is lower than another hold every input where it is, and no other.
8. What's printed or saved reads back the same. So do saved text and JSON that spell a decimal as a
   fraction, such as `5/2`.
9. Every call ends, with an answer or a refusal. Only `Fraction(n, 0)` panics.
10. Least to reach, most within, lowest from here on and highest so far never refuse. Each gives
    every number its one true outcome, even at a jump: reached, approached, unbounded or nothing.
    An answer is reached only if it can really be had, and no input that qualifies does better.
11. For a function that only rises, least to reach and most within both give just what its inverse
    does, wherever the inverse has a value.
12. A number whose decimal ends prints as that decimal, in full, so a price keeps the digits that I
    typed. It has a digit before its point, no needless zeros, no exponent and no separators, and a
    whole number has no point. Any other number prints as a fraction in lowest terms, even beside
    decimals, as in `[20/3, 7.5): 1/3 x + 0.5`. This is about the numbers that a function keeps once
    like terms are added up and lone inputs are made flat, so `[2, 2]: 12.99 x` prints as
    `[2, 2]: 25.98`.
13. A filled function gives the first function's value wherever that has one, and the second's
    everywhere else, even at jumps and lone inputs. Filling is never refused.

## Other rules that a user would notice
- An input that fits both of its neighbors' lines, as a corner does, goes to the left piece. One that
  fits neither is a piece by itself, with a flat line.
- Two pieces that hold the same input are refused even if they agree on its value.
- A stretch with no numbers in it, such as `[3, 3)`, is refused. A square bracket beside `inf` is read
  as a round one.
- A line is written as a sum of numbers and multiples of x. A multiple has its number first, so
  `1/2 x` means half of x, and `x/2`, `x * 2`, `1 / 2` and `2 x + -3` are refused.
- A line break is LF or CR LF, and a CR by itself is read as a space. A piece with a byte order mark
  or a no-break space in it is refused.
- Blank text is the function that has no values.
- If text has several mistakes, the first piece that can't be read is named, ahead of any overlap.
- A refusal quotes my text as I typed it. If the quote holds any character beyond ASCII, the message
  ends by naming the first one, as in ` (it holds U+FEFF)`, with at least four hex digits, in capitals.
- A refused inverse names one stretch of outputs, and lists every input that gives them, from left to
  right. It picks the output of the leftmost flat piece that holds more than one input, or else the
  lowest outputs that two pieces share. That needn't be the whole run of repeated outputs. For
  `[0, 1]: x; (1, 2]: 2 x - 1; (2, 5]: 5 - x` it's `[0, 1]`, though all of `[0, 3)` repeat.
- In JSON a fraction is a string, such as `"0.1"`. A bare number is refused.
