test "agrees with Nat.gcd" (first: List<u64>, second: List<u64>, shared: List<u64>) {
  factor = Nat.from_limbs(shared).add(Nat.from_u64(1))
  (a, b) = (Nat.from_limbs(first).mul(factor), Nat.from_limbs(second).mul(factor))
  expect gcd(a, b) == a.gcd(b)
}

// These take the most steps for their size.
test "neighboring Fibonacci numbers have no common factor" {
  var a = Nat.from_u64(1), b = Nat.from_u64(1)
  for _ in 0..600 {
    (a, b) = (a.add(b), a)
    expect gcd(a, b) == Nat.from_u64(1) and gcd(a.mul(b), b.mul(b)) == b
  }
}
