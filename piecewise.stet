// Functions made of straight pieces and jumps, as exact values.

pub module

import ./src/fraction
import ./src/line
import ./src/rational

pub type Rational = rational.Rational

pub type Fraction = fraction.Fraction
pub type Line = line.Line
