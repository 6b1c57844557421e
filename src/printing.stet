// Writes the decimals that end. src/fraction.stet writes whole numbers and all other fractions.

must not panic

import big { Integer, Nat, power }
import ./decimals
import ./notation

// Prices and rates have no more places than this, so their digits need no big arithmetic.
const short_places = 18
const short_scale = 1_000_000_000_000_000_000

// Returns top / bottom as a decimal, or none if that would never end.
//
// Each place takes a 2 or a 5 out of the denominator. So a decimal that ends does so within as many
// places as its denominator has bits.
pub fn decimal_text(top: Integer, bottom: Nat) -> Text? {
  proved require bottom.value() > 0
  claim (result is not none) == decimals.ends(bottom.value())
  claim if result is some(text) { text == decimals.text(top.value(), bottom.value()) }

  sign = if top.negative { "-" } else { "" }
  if top.magnitude.to_u64() is some(size) and bottom.to_u64() is some(parts) {
    proof decimals.ending_within(parts, short_places)
    if short_scale % parts == 0 {
      var text = "{sign}{size / parts}."
      add_short_places(edit text, size % parts, parts)
      return text
    }

    if parts <= 1 << short_places { return none }
  }

  count = bottom.bit_length()
  proof decimals.ending_within(bottom.value(), count)
  factor = Nat.from_u64(10).pow(count).div_rem(bottom) else never
  if not factor.remainder.is_zero() { return none }

  units = top.magnitude.div_rem(bottom) else never
  places = units.remainder.mul(factor.quotient).decimal().pad_start(count, '0')
  proof decimals.scaling(units.remainder.value(), bottom.value(), count)
  proof decimals.places_are_unique(
    places.trim_end_chars("0"),
    units.remainder.value(),
    bottom.value(),
  )
  "{sign}{units.quotient}.{places.trim_end_chars("0")}"
}

// Adds the digits that follow the point in top / bottom, by long division.
fn add_short_places(edit text: Text, top: u64, bottom: u64) {
  proved require top < bottom <= short_scale, decimals.ends(bottom)
  claim text == old text + decimals.places_text(top, bottom)

  spec all = decimals.places_text(top, bottom)
  spec var done = 0
  var rest = top
  while rest > 0 {
    invariant 0 <= done <= all.size and text == old text + all[..done]

    // The places that are left to write are those of rest / bottom.
    invariant rest < bottom and decimals.are_places(all[done..], rest, bottom)
    decreases all.size - done

    proof decimals.division_step(all[done..], rest, bottom)
    text.push('0' + u8(rest * 10 / bottom))
    rest = rest * 10 % bottom
    spec done += 1
  }

  proof decimals.division_step(all[done..], rest, bottom)
}
