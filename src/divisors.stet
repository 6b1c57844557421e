// Finds greatest common divisors. `Nat.gcd` has no claims, and `==` on fractions depends on the
// answer.

must not panic

import big { Nat }
import ./rational { bezout, gcd, gcd_divides }

// This is Euclid's algorithm, which takes a pass over both numbers for every bit or two. While
// they're long, Lehmer's shortcut does about 30 bits at a time.
pub fn common_divisor(first: Nat, second: Nat) -> Nat {
  claim result.value() == gcd(first.value(), second.value())
  claim terminates

  var a = copy first, b = copy second
  while not b.is_zero() {
    invariant gcd(a.value(), b.value()) == gcd(first.value(), second.value())
    decreases b.value()

    if b.to_u64() == 1 { return b }
    if a.to_u64() is some(x) and b.to_u64() is some(y) { return Nat.from_u64(short_divisor(x, y)) }
    (a, b) = shortcut(a, b) else (b, (a.div_rem(b) else never).remainder)
  }

  a
}

pub fn short_divisor(first: u64, second: u64) -> u64 {
  claim result == gcd(first, second)

  var a = first, b = second
  while b > 0 {
    decreases b

    (a, b) = (b, a % b)
  }

  a
}

// Takes the steps that the leading bits of two numbers call for, all at once. Those are only a
// guess, but any steps keep the divisor. Returns none if they don't make b smaller.
fn shortcut(a: Nat, b: Nat) -> (Nat, Nat)? {
  claim if result is some((c, d)) {
    d.value() < b.value() and gcd(c.value(), d.value()) == gcd(a.value(), b.value())
  }

  shift = try Size.of(max(a.bit_length(), b.bit_length()) - 64)
  Steps { p, q, r, s } = try steps_for(try a.shr(shift).to_u64(), try b.shr(shift).to_u64())

  // The steps take a = p c + q d and b = r c + s d to c and d. In a s - b q the multiples of d
  // cancel, and in a r - b p those of c do. What's left is c or d, times p s - q r or its opposite.
  // That's 1 or -1, so only the sign is unknown, and a distance drops it.
  (c, d) = (distance(a, s, b, q), distance(a, r, b, p))
  proof keeps_divisor(a.value(), b.value(), c.value(), d.value(), p, q, r, s)
  if d.compare(b) < 0 { (c, d) } else { none }
}

// Some of Euclid's steps, which take (p c + q d, r c + s d) to (c, d).
data Steps { p: u64, q: u64, r: u64, s: u64 }

// The steps that use up the upper halves of two numbers, or none if there are none. Later ones
// would depend on the bits that were left off.
fn steps_for(first: u64, second: u64) -> Steps? {
  claim if result is some(Steps { p, q, r, s }) { p * s - q * r == 1 or p * s - q * r == -1 }

  if second < 1 << 32 { return none }
  var c = first, d = second, p: u64 = 1, q: u64 = 0, r: u64 = 0, s: u64 = 1
  while d >= 1 << 32 {
    invariant first == p * c + q * d and second == r * c + s * d
    invariant p * s - q * r == 1 or p * s - q * r == -1
    decreases d

    times = c / d
    prove first == (p * times + q) * d + p * (c % d) and second == (r * times + s) * d + r * (c % d)
    (p, q, r, s) = (p * times + q, p, r * times + s, r)
    (c, d) = (d, c % d)
  }

  Steps { p, q, r, s }
}

// How far a m is from b n.
fn distance(a: Nat, m: u64, b: Nat, n: u64) -> Nat {
  claim result.value() == max(a.value() * m - b.value() * n, b.value() * n - a.value() * m)

  a.mul(Nat.from_u64(m)).to_integer().sub(b.mul(Nat.from_u64(n)).to_integer()).magnitude
}

// Steps that can be undone in whole numbers keep the greatest common divisor.
proof fn keeps_divisor(a: Int, b: Int, c: Int, d: Int, p: Int, q: Int, r: Int, s: Int) {
  require a >= 0, b >= 0, p * s - q * r == 1 or p * s - q * r == -1
  require c == max(a * s - b * q, b * q - a * s), d == max(a * r - b * p, b * p - a * r)
  claim gcd(c, d) == gcd(a, b)

  (i, j, k) =
    (if a * s < b * q { -1 } else { 1 }, if b * p < a * r { -1 } else { 1 }, p * s - q * r)
  prove c == i * s * a + -i * q * b and d == -j * r * a + j * p * b
  prove a == k * i * p * c + k * j * q * d and b == k * i * r * c + k * j * s * d
  divides_multiples(a, b, c, d, i * s, -i * q, -j * r, j * p)
  divides_multiples(c, d, a, b, k * i * p, k * j * q, k * i * r, k * j * s)
}

// Whatever divides a and b divides each sum of their multiples, and so the divisor of two such.
proof fn divides_multiples(a: Int, b: Int, c: Int, d: Int, p: Int, q: Int, r: Int, s: Int) {
  require a >= 0, b >= 0, c >= 0, d >= 0, c == p * a + q * b, d == r * a + s * b
  claim gcd(c, d) == 0 or gcd(a, b) <= gcd(c, d)

  if a > 0 or b > 0 {
    common = gcd(a, b)
    gcd_divides(a, b)
    (u, v) = bezout(c, d)
    prove gcd(c, d) == common * ((u * p + v * r) * (a / common) + (u * q + v * s) * (b / common))
  }
}
