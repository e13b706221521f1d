// The greatest common divisor of large numbers. Nat.gcd has no claim about its result, and a match
// would be missed if a common factor were left in a signature.
import big { Integer, Nat }
import ./ratio { greatest_divisor }

type Leading = Int where 0 <= it < 1 << 62

pub fn gcd(take first: Nat, take second: Nat) -> Nat {
  spec greatest = greatest_divisor((old first).value(), (old second).value())
  claim result.value() == greatest

  var a = first, b = second
  loop {
    invariant greatest_divisor(a.value(), b.value()) == greatest
    decreases b.value()

    division = a.div_rem(b) else return a
    (a, b) = shortened(b, take division.remainder)
  }
}

// Lehmer's shortcut: works out many of Euclid's steps on the leading bits, and takes them at once.
// Even a wrong guess keeps the common divisors, since each step can be undone.
fn shortened(take a: Nat, take b: Nat) -> (Nat, Nat) {
  claim greatest_divisor(result.0.value(), result.1.value())
    == greatest_divisor((old a).value(), (old b).value())
  claim result.1.value() <= (old b).value()

  if b.limbs.size < 2 { return (a, b) }
  dropped = Size.of(max(a.bit_length(), b.bit_length()) - 62) else return (a, b)
  x = leading_bits(a, dropped) else return (a, b)
  y = leading_bits(b, dropped) else return (a, b)
  (upper, lower) = first_steps(x, y)
  (new_a, new_b) = (combined(a, b, upper), combined(a, b, lower))
  proof ratio.combining_keeps_divisors(a.value(), b.value(), upper, lower)
  if new_b.compare(b) < 0 { (new_a, new_b) } else { (a, b) }
}

fn leading_bits(number: Nat, dropped: Size) -> Leading? {
  Leading.of(try number.shr(dropped).to_u64())
}

// Follows Euclid's algorithm halfway, and returns the weights that give its two numbers there.
fn first_steps(first: Leading, second: Leading) -> ((Int, Int), (Int, Int)) {
  claim ratio.can_be_undone(result.0, result.1)

  var x: Int = first, y: Int = second, upper = (1, 0), lower = (0, 1)
  while y >= 1 << 32 {
    // The weights also lead back to the first two numbers, so none is larger than those.
    invariant lower.1 * x + upper.1 * y == first and lower.0 * x + upper.0 * y == second

    (upper, lower) =
      (lower, (next_weight(upper.0, lower.0, x, y), next_weight(upper.1, lower.1, x, y)))
    (x, y) = (y, x % y)
  }

  ((upper.0, -upper.1), (lower.0, -lower.1))
}

fn next_weight(upper: Int, lower: Int, x: Int, y: Int) -> Int {
  proved require min(upper, lower) >= 0 and x >= 0 and y > 0 and lower * x + upper * y < 1 << 62
  claim result == upper + x / y * lower and result >= 0
  claim result * y + lower * (x % y) == lower * x + upper * y

  upper + x / y * lower
}

fn combined(a: Nat, b: Nat, weights: (Int, Int)) -> Nat {
  claim result.value() == ratio.combination(a.value(), b.value(), weights)

  of_a = a.to_integer().mul(Integer.from_int(weights.0))
  of_a.add(b.to_integer().mul(Integer.from_int(weights.1))).magnitude
}
