test "the greatest common divisor is the one that an Int's own gcd finds" (a: u32, b: u32) {
  shared = each(1, 12, 1 << 30)
  (one, other) = ((Int(a) + 1) * shared, Int(b) * shared)
  expect gcd(one, other) == one.gcd(other)
}

test "the greatest common divisor works at the ends of an Int" {
  (one, other) = (each(1, 1 << 62, Int.max_value()), each(0, 1, 1 << 62, Int.max_value()))
  expect gcd(one, other) == one.gcd(other)
}
