// The greatest common divisor of large numbers. Nat.gcd has no claim about its result, and a match
// would be missed if a common factor were left in a signature.
import big { Integer, Nat }
import ./ratio { greatest_divisor }

pub fn gcd(take first: Nat, take second: Nat) -> Nat {
  spec greatest = greatest_divisor((old first).value(), (old second).value())
  claim result.value() == greatest

  var a = first, b = second
  loop {
    invariant greatest_divisor(a.value(), b.value()) == greatest
    decreases b.value()

    division = a.div_rem(b) else return a
    prove division.remainder.value() == a.value() % b.value()
    (a, b) = shortened(b, take division.remainder)
  }
}

// Lehmer's shortcut: works out many of Euclid's steps on the leading bits, and takes them at once.
// Even a wrong guess keeps the common divisors, since each step can be undone.
fn shortened(take a: Nat, take b: Nat) -> (Nat, Nat) {
  claim greatest_divisor(result.0.value(), result.1.value())
    == greatest_divisor((old a).value(), (old b).value())
  claim result.1.value() <= (old b).value()

  if b.limbs.size < 2 { return (a, b) }
  dropped = max(a.bit_length(), b.bit_length()) - 62
  var x = leading_bits(a, dropped), y = leading_bits(b, dropped)
  var upper = (1, 0), lower = (0, 1)
  while y >= 1 << 32 {
    invariant ratio.can_be_undone(upper, lower)

    (upper, lower) = (lower, (upper.0 - x / y * lower.0, upper.1 - x / y * lower.1))
    (x, y) = (y, x % y)
  }

  (new_a, new_b) = (combined(a, b, upper), combined(a, b, lower))
  proof ratio.combining_keeps_divisors(a.value(), b.value(), upper, lower)
  if new_b.compare(b) < 0 { (new_a, new_b) } else { (a, b) }
}

fn leading_bits(number: Nat, dropped: Size) -> Int {
  Int(number.shr(dropped).to_u64() else panic("at most 62 bits are left"))
}

fn combined(a: Nat, b: Nat, weights: (Int, Int)) -> Nat {
  claim result.value() == ratio.combination(a.value(), b.value(), weights)

  of_a = a.to_integer().mul(Integer.from_int(weights.0))
  of_a.add(b.to_integer().mul(Integer.from_int(weights.1))).magnitude
}
