// Turns tiers, which only say where they start, into pieces.

must not panic

import ./line { Line }
import ./piece { Piece }
import ./pieces { are_standard, push, value_in }
import ./rational { Rational }
import ./stretch { Cut, Stretch }

// A line that applies from a breakpoint on. `:just_below(x)` puts x in this tier, and
// `:just_above(x)` leaves it in the one before.
pub data Tier { from: Cut, line: Line }

// The tier at this position, counting from 0, is the first that doesn't start before the next does.
pub data EmptyTier { index: Size }

pub EmptyTier is Shown {
  fn text(self) -> Text {
    "tier {@index}, counting from 0, ends before it holds any input"
  }
}

pub fn pieces_of(tiers: [Tier]) -> List<Piece> fails EmptyTier {
  claim fails == any i in 0..tiers.size { not tiers[i].from.precedes(tier_end(tiers, i)) }
  claim if fails EmptyTier { index } {
    index < tiers.size
      and not tiers[index].from.precedes(tier_end(tiers, index))
      and every i in 0..index { tiers[i].from.precedes(tier_end(tiers, i)) }
  }

  claim if succeeds { are_standard(result) }
  claim if succeeds {
    every x: Rational {
      (value_in(result, x) is not none) == (tiers.size > 0 and tiers[0].from.is_left_of(x))
    }
  }

  claim if succeeds {
    every i in 0..tiers.size { follows_tier(result, tiers, i) }
  }

  var pieces = List<Piece>()
  for index, tier in tiers {
    invariant every i in 0..index {
      tiers[i].from.precedes(tier_end(tiers, i)) and follows_tier(pieces, tiers, i)
    }

    invariant index == 0 or tiers[0].from.precedes(tier_end(tiers, index - 1))
    invariant every x: Rational {
      (value_in(pieces, x) is not none)
        == (index > 0
          and tiers[0].from.is_left_of(x)
          and not tier_end(tiers, index - 1).is_left_of(x))
    }

    end = tiers.get(index + 1)?.from else :plus_infinity
    stretch = Stretch.between(tier.from, end) else fail EmptyTier { index }
    push(edit pieces, Piece { stretch, line: tier.line })
  }

  pieces
}

pub spec fn tier_end(tiers: [Tier], index: Int) -> Cut {
  if 0 <= index + 1 < tiers.size { tiers[index + 1].from } else { :plus_infinity }
}

// The pieces give what a tier's line does, from its start to the next tier's.
pub spec fn follows_tier(pieces: [Piece], tiers: [Tier], index: Int) -> Bool {
  require 0 <= index < tiers.size

  every x: Rational {
    if tiers[index].from.is_left_of(x) and not tier_end(tiers, index).is_left_of(x) {
      value_in(pieces, x) == some(tiers[index].line.value_at(x))
    }
  }
}
