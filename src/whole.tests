import big { Integer }

fn whole(number: Integer) -> Whole { Whole.parse(number.decimal()) else panic("it's decimal") }

fn expect_same_arithmetic(a: Integer, b: Integer) {
  expect "{whole(a)}" == a.decimal()
  expect whole(a).sign() == a.sign()
  expect whole(a).is_less(whole(b)) == (a.sub(b).sign() < 0)
  expect whole(a).abs() == whole(a.abs())
  expect whole(a).plus(whole(b)) == whole(a.add(b))
  expect whole(a).minus(whole(b)) == whole(a.sub(b))
  expect whole(a).times(whole(b)) == whole(a.mul(b))
  expect whole(a).gcd(whole(b)) == whole(a.magnitude.gcd(b.magnitude).to_integer())
  expect whole(a).ratio(whole(b)) == a.divide_to_float(b)
  if b.sign() > 0 { expect whole(a.mul(b)).divided_exactly(whole(b)) == whole(a) }
}

test "agrees with big.Integer" (a: i128, b: i128) {
  expect_same_arithmetic(Integer.from_i128(a), Integer.from_i128(b))
}

test "agrees with big.Integer around the ends of an Int" {
  a = Integer.from_int(each(Int.min_value(), 0, Int.max_value())).add_int(each(-1..=1))
  b = Integer.from_int(each(Int.min_value(), 0, Int.max_value())).add_int(each(-1..=1))
  expect_same_arithmetic(a, b)
}

test "agrees with big.Integer around the last whole numbers that a float holds" {
  a = Integer.from_int(each(-(1 << 53), 0, 1 << 53)).add_int(each(-1..=1))
  b = Integer.from_int(each(-(1 << 53), 4, 1 << 53)).add_int(each(-1..=1))
  expect_same_arithmetic(a, b)
}

test "a division that isn't exact has no result" {
  huge = Whole(Int.max_value()).times(Whole(4))
  expect Whole(7).divided_exactly(Whole(2)) is none
  expect Whole(7).divided_exactly(Whole(0)) is none
  expect huge.divided_exactly(Whole(8)) is none
  expect Whole(7).divided_exactly(huge) is none
}

test "a signed root is rounded down, on both sides of zero" {
  root = whole(Integer.from_int(each(-7, -1, 0, 2, 7)).pow(each(1, 25, 401)))
  divisor = Whole(each(1, 3, Int.max_value()))
  square = root.signed_square().times(divisor)
  expect square.signed_root_over(divisor) == root
  expect square.plus(divisor).minus(Whole(1)).signed_root_over(divisor) == root
  expect square.minus(Whole(1)).signed_root_over(divisor) == root.minus(Whole(1))
}

test "only whole numbers are read" {
  expect Whole.parse(each("", "-", "1.5", "1e3", "1_000", "0x10", " 1", "--1")) is none
  expect Whole.parse("+007") == Whole(7)
  expect Whole.parse("-0") == Whole(0)
  expect Whole.parse("9".repeat(6000)) is some(long) and "{long}".size == 6000
}
