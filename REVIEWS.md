# Reviews

## 2027-01-07, after "Print numbers as decimals"

I found no wrong answer, lost data or panic. I found one case that takes minutes where seconds
would do.

### What I tried
All of it was through a caller that isn't committed, checked against Python's exact fractions.
- 60,000 pairs of numbers, many at the edges of 31, 64 and 128 bits or of 18 places: arithmetic,
  printing and `to_float`. A decimal of 100,000 random places printed as it was typed.
- 3,000 pairs of small functions with jumps, gaps, lone inputs and many ties: `add`, `sub`, `min`,
  `max`, `compose`, `compare`, `inverse` and its refusals, the four questions, and JSON. The spelling
  of each printed number was checked too.
- Some 50 odd texts, such as `1,000`, `1 1/2 x`, `1e3`, `5%`, `−x` and a lone CR, and JSON with
  old fractions, escapes, nulls and bad pieces. Each was read as NOTES.md says, or refused.
- README.md's three examples, from a new project after `stet add`. They print what it shows. A caller
  can't edit `pieces`, or put fractions in the wrong order by using `<` or `sorted`.
- Functions of 100,000 pieces, and long chains of compositions in either order.

### Bugs
1. **Comparing a compounded balance with a table of tiers takes nearly four minutes.**
   - Input: `decade` is `(-inf, inf): 1.0003 x - 2` applied 3,650 times by `compose`, which is ten
     years of daily interest and a fee. It's one piece, and is quick to make. `tiers` has the 1,000
     pieces `[100 i, 100 i + 100): 3 x - i`, for i from 0 to 999. Call `decade.compare(tiers)`.
   - Right answer: lower on `[0, 100000)`, in seconds. A plain loop over the pieces with Python's
     fractions finds that in 9 s on the same machine.
   - What it did: it gave that answer after 225 s. `decade.min(tiers)` took 208 s, for an answer of
     one piece, and `decade.add(tiers)` took 49 s.
   - README.md does warn about arithmetic on two long numbers. But a user wouldn't see that here,
     since every number in `tiers` is short, and so is the answer.

### For the owner to decide
README.md or NOTES.md names each of these, so I haven't counted them as bugs.
- **A tiered rate is slow to compound.** With `day` as
  `[0, 10000]: 1.0001 x; (10000, inf): 1.0002 x - 1`, repeating `total = day.compose(total)` takes
  20 s for 365 days and 253 s for 730. Python takes 9 s and 91 s. Doubling by `total.compose(total)`
  gives the same 730 days in 2.4 s, but nothing tells a user so.
- **README.md's times are low for random numbers.** On two functions of 100,000 pieces, `min`, `max`
  and `compare` took up to 1.8 s with 2 places, 3.9 s with 4 and 13 s with 17. It says about a second,
  and two to four with 17. On this machine test/large.stet's `min` takes 0.8 s.
- **Many worked-out numbers still print as fractions.** Any whose decimal never ends does, such as the
  slope `100/1299` in the inverse of `12.99 x`, and the ticket's complaint was that nobody can check
  those. This is the open question in NOTES.md.
- **A refused inverse can name just part of what repeats.** For NOTES.md's example it names the
  outputs `[0, 1]`, though all of `[0, 3)` repeat. A user who mends that stretch is refused again.
- **A byte order mark gives a baffling refusal.** Some Windows editors start a file with one.
  `[0,5]: x` is then refused with `"[0,5]" isn't a stretch that holds some numbers`, where the mark is
  inside the quotes but can't be seen.
- **A typed price can vanish from a piece of one input.** `[2, 2]: 12.99 x` prints as `[2, 2]: 25.98`.
  The value is right.
