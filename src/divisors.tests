// `Nat.gcd` shares no code with `common_divisor`.
fn expect_as_in_big(a: Nat, b: Nat) {
  expect common_divisor(a, b) == a.gcd(b) and common_divisor(b, a) == a.gcd(b)
}

test "numbers of any length give the divisor that big does" (a: [u64], b: [u64], factor: [u64]) {
  (first, second, shared) = (Nat.from_limbs(a), Nat.from_limbs(b), Nat.from_limbs(factor))
  expect_as_in_big(first, second)
  expect_as_in_big(first.mul(shared), second.mul(shared))

  // Leading bits can't tell these two apart.
  expect_as_in_big(first.shl(200).add(second), first.shl(200).add(shared))
}

// Neighbors in this series take the most steps for their length.
test "Fibonacci numbers give the divisor that big does" {
  var a = Nat.zero(), b = Nat.from_u64(each(1, 6))
  for _ in 0..400 {
    expect_as_in_big(a, b)
    (a, b) = (b, a.add(b))
  }
}
