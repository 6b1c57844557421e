# Reviews

## 2027-01-07, after "Print numbers as decimals"

I found no wrong answer, lost data or panic. I found one case that takes minutes where seconds
would do.

### What I tried
All of it was through a caller that isn't committed, checked against Python's exact fractions.
- 60,000 pairs of numbers, many at the edges of 31, 64 and 128 bits or of 18 places: arithmetic,
  printing and `to_float`. A decimal of 100,000 random places printed as it was typed.
- 3,000 pairs of small functions with jumps, gaps, lone inputs and many ties: `add`, `sub`, `min`,
  `max`, `compose`, `compare`, `inverse` and its refusals, the four questions, and JSON. The spelling
  of each printed number was checked too.
- Some 50 odd texts, such as `1,000`, `1 1/2 x`, `1e3`, `5%`, `−x` and a lone CR, and JSON with
  old fractions, escapes, nulls and bad pieces. Each was read as NOTES.md says, or refused.
- README.md's three examples, from a new project after `stet add`. They print what it shows. A caller
  can't edit `pieces`, or put fractions in the wrong order by using `<` or `sorted`.
- Functions of 100,000 pieces, and long chains of compositions in either order.

### Bugs
1. **Comparing a compounded balance with a table of tiers takes nearly four minutes.**
   - Input: `decade` is `(-inf, inf): 1.0003 x - 2` applied 3,650 times by `compose`, which is ten
     years of daily interest and a fee. It's one piece, and is quick to make. `tiers` has the 1,000
     pieces `[100 i, 100 i + 100): 3 x - i`, for i from 0 to 999. Call `decade.compare(tiers)`.
   - Right answer: lower on `[0, 100000)`, in seconds. A plain loop over the pieces with Python's
     fractions finds that in 9 s on the same machine.
   - What it did: it gave that answer after 225 s. `decade.min(tiers)` took 208 s, for an answer of
     one piece, and `decade.add(tiers)` took 49 s.
   - README.md does warn about arithmetic on two long numbers. But a user wouldn't see that here,
     since every number in `tiers` is short, and so is the answer.

### For the owner to decide
README.md or NOTES.md names each of these, so I haven't counted them as bugs.
- **A tiered rate is slow to compound.** With `day` as
  `[0, 10000]: 1.0001 x; (10000, inf): 1.0002 x - 1`, repeating `total = day.compose(total)` takes
  20 s for 365 days and 253 s for 730. Python takes 9 s and 91 s. Doubling by `total.compose(total)`
  gives the same 730 days in 2.4 s, but nothing tells a user so.
- **README.md's times are low for random numbers.** On two functions of 100,000 pieces, `min`, `max`
  and `compare` took up to 1.8 s with 2 places, 3.9 s with 4 and 13 s with 17. It says about a second,
  and two to four with 17. On this machine test/large.stet's `min` takes 0.8 s.
- **Many worked-out numbers still print as fractions.** Any whose decimal never ends does, such as the
  slope `100/1299` in the inverse of `12.99 x`, and the ticket's complaint was that nobody can check
  those. This is the open question in NOTES.md.
- **A refused inverse can name just part of what repeats.** For NOTES.md's example it names the
  outputs `[0, 1]`, though all of `[0, 3)` repeat. A user who mends that stretch is refused again.
- **A byte order mark gives a baffling refusal.** Some Windows editors start a file with one.
  `[0,5]: x` is then refused with `"[0,5]" isn't a stretch that holds some numbers`, where the mark is
  inside the quotes but can't be seen.
- **A typed price can vanish from a piece of one input.** `[2, 2]: 12.99 x` prints as `[2, 2]: 25.98`.
  The value is right.

## 2027-01-07, a second look at the same code

I found no wrong answer, lost data or panic. I found one more case that takes minutes where seconds
would do.

### What I tried
I looked where the review above didn't, through callers that aren't committed.
- 500 pairs of functions of up to 30 shuffled pieces, with numbers of up to 192 bits, against
  Python's exact fractions: `scale`, `within`, `inputs_giving`, `of_tiers`, `Piecewise(pieces)`, `at`,
  `add`, `min`, `max` and `compose`. Built for JavaScript and WebAssembly, they printed the same.
- 5,146 functions printed by the package as it was before decimals, and read by today's. All were
  unchanged, and so were those that went the other way.
- Functions and fractions in Stet's binary format and in CSV, fractions as the keys of a JSON map,
  44 MB of JSON, and eight tasks sharing one function. TOML and YAML aren't on this machine.
- A million pieces, in order and out of it, which are read in 2 to 4 s, and 200,000 copies of one.
- The time to combine many different functions in turn: the best and the total of 1,000 price lists,
  routes of up to 200 roads whose travel times change through the day, and totals of supply curves.

### Bugs
1. **Adding up 1,500 supply curves of two pieces each takes nearly six minutes.**
   - Input: for i from 1 to 1,500, a supplier's price is `[0, inf): s x + i`, where s is
     1 + i/10000, as in `[0, inf): 1.0007 x + 7`. Its `supply` is `Piecewise(pieces)` of `[0, i): 0`
     and the piece of that price's `inverse()`. Start with `total` as `[0, inf): 0`, and repeat
     `total = total.add(supply)`.
   - Right answer: 1,501 pieces, worth about 1770650.5 at 2000, in seconds. A plain Python loop that
     adds the same functions in the same order, with exact fractions, takes 11 s on the same machine.
   - What it did: it gave those pieces after 347 s. The first 500 suppliers take 11 s, and the first
     1,000 take 93 s, where Python takes 4 s.
   - README.md warns about arithmetic on two long numbers. The total's denominators do grow to 2,325
     digits, but in every call the other function's numbers have at most eight. README.md says that a
     long number is tested to combine with a short one in linear work, and doesn't name `add` among
     the calls that can take minutes.

### For the owner to decide
README.md or NOTES.md names each of these, or is silent on it, so I haven't counted them as bugs.
- **A best price or a total silently drops the inputs that only one function covers.** The `min` of
  `[0, inf): 12 x` and a supplier with a least order, `[10, inf): 8 x`, is `[10, inf): 8 x`. So 5 kilos
  have no best price, though they're for sale. Adding the bonus `[100, inf): 25` to the pay
  `[0, inf): 12 x` likewise leaves no pay below 100. No call takes whichever function has a value.
- **A blank or cut-off price list loads without complaint.** An empty CSV cell is the function with
  no values, and one of those empties any `min` or sum that it's in.
  `[0, 10): 12.99 x; [10, inf): 8.49 x`, cut three characters short, charges a flat 8.4 from 10 on.
- **`at` is slow on a compounded balance,** though README.md calls it a binary search. With
  `(-inf, inf): 1.000137 x - 35.28` composed for 30 years of days, which takes 1.4 s, 100 calls on
  whole numbers take 41 s. Python takes 6 s.
- **A long route is slow to compose.** 100 roads of 192 pieces each, composed in turn, give 9,500
  pieces in about 35 s, and 200 roads take three to five minutes. Python takes 27 s and 150 s.
- **A bad function in JSON is refused with no reason,** as `"f": isn't valid`, where `parse` would
  name the piece or the overlap.
- **Only a function or a fraction can be saved as JSON.** A record that holds a `Stretch`, `Line`,
  `Piece`, `Comparison` or `Answers` doesn't compile with `is Json`.
