// Functions made of straight pieces and jumps, as exact values.

pub module

import ./src/fraction
import ./src/line
import ./src/rational
import ./src/stretch

pub type Fraction = fraction.Fraction
pub type Line = line.Line
pub type Cut = stretch.Cut
pub type Stretch = stretch.Stretch

// The numbers that claims are written in. Code can't make one.
pub type Rational = rational.Rational
