// How far sums and products of rounded numbers can be from the true ones. Nothing here is ever
// compiled.

import ./rational { Rational, of }

// x is from low / scale to high / scale.
pub spec fn is_between(x: Rational, low: Int, high: Int, scale: Int) -> Bool {
  low * x.bottom <= x.top * scale <= high * x.bottom
}

// x times the scale is from n to n + 1.
pub spec fn is_floor(x: Rational, n: Int, scale: Int) -> Bool { is_between(x, n, n + 1, scale) }

// x times the scale is within 1 of n.
pub spec fn is_near(x: Rational, n: Int, scale: Int) -> Bool { is_between(x, n - 1, n + 1, scale) }

proof fn of_between(top: Int, bottom: Int, low: Int, high: Int, scale: Int) {
  require bottom > 0, low * bottom <= top * scale <= high * bottom
  claim is_between(of(top, bottom), low, high, scale)
}

proof fn sum(x: Rational, y: Rational, a: Int, b: Int, c: Int, d: Int, scale: Int) {
  require is_between(x, a, b, scale), is_between(y, c, d, scale)
  claim is_between(x.plus(y), a + c, b + d, scale)

  of_between(x.top * y.bottom + y.top * x.bottom, x.bottom * y.bottom, a + c, b + d, scale)
}

proof fn product(x: Rational, y: Rational, m: Int, n: Int, scale: Int) {
  spec error = max(m, -m) + max(n, -n) + 1

  require is_near(x, m, scale), is_near(y, n, scale)

  claim is_between(x.times(y), m * n - error, m * n + error, scale * scale)

  // What rounding took off x and y, in units of their denominators.
  (u, v) = (x.top * scale - m * x.bottom, y.top * scale - n * y.bottom)

  // The product is off by m v, n u and u v, in the same units. The last needs no help.
  sizes_multiply(m * x.bottom, v, max(m, -m) * x.bottom, y.bottom)
  sizes_multiply(n * y.bottom, u, max(n, -n) * y.bottom, x.bottom)
  of_between(x.top * y.top, x.bottom * y.bottom, m * n - error, m * n + error, scale * scale)
}

pub proof fn difference(x: Rational, y: Rational, m: Int, n: Int, scale: Int) {
  require is_floor(x, m, scale), is_floor(y, n, scale)
  claim is_near(x.minus(y), m - n, scale)

  sum(x, y.negated(), m, m + 1, -n - 1, -n, scale)
}

// Bounds on a x + b, if those three are near m, n and k.
pub proof fn line(x: Rational, m: Int, n: Int, k: Int, scale: Int) {
  spec middle = m * n + k * scale
  spec error = max(m, -m) + max(n, -n) + 1

  require scale > 0, is_near(x, n, scale)

  claim every a: Rational {
    every b: Rational {
      if is_near(a, m, scale) and is_near(b, k, scale) {
        is_between(
          a.times(x).plus(b),
          middle - error - scale,
          middle + error + scale,
          scale * scale,
        )
      }
    }
  } by {
    product(a, x, m, n, scale)
    sum(
      a.times(x),
      b,
      m * n - error,
      m * n + error,
      (k - 1) * scale,
      (k + 1) * scale,
      scale * scale,
    )
  }
}

proof fn sizes_multiply(a: Int, b: Int, a_size: Int, b_size: Int) {
  require -a_size <= a <= a_size, -b_size <= b <= b_size
  claim -(a_size * b_size) <= a * b <= a_size * b_size
}

// The bounds, as numbers, are on either side of x.
pub proof fn in_order(x: Rational, low: Int, high: Int, scale: Int) {
  require scale > 0, is_between(x, low, high, scale)
  claim not x.is_less(of(low, scale)) and not of(high, scale).is_less(x)
}
