// Why the crossing of two lines is still by both of them once it's rounded.
part of geometry

proof fn rounding_stays_close(one: Line, other: Line, line: Line, x: Int, y: Int) {
  require line == one or line == other, one.a * other.b != other.a * one.b
  require x == (one.b * other.c - other.b * one.c) / (one.a * other.b - other.a * one.b)
  require y == (other.a * one.c - one.a * other.c) / (one.a * other.b - other.a * one.b)
  claim (line.a * x + line.b * y + line.c).abs() <= line.a.abs() + line.b.abs()

  // The exact crossing is on the line, so the offset comes from the two remainders alone.
  determinant = one.a * other.b - other.a * one.b
  rest_x = one.b * other.c - other.b * one.c - x * determinant
  rest_y = other.a * one.c - one.a * other.c - y * determinant
  small_remainders(line.a, line.b, line.a * x + line.b * y + line.c, determinant, rest_x, rest_y)
}

proof fn small_remainders(a: Int, b: Int, offset: Int, divisor: Int, rest_x: Int, rest_y: Int) {
  require rest_x.abs() < divisor.abs(), rest_y.abs() < divisor.abs()
  require offset * divisor + a * rest_x + b * rest_y == 0
  claim offset.abs() <= a.abs() + b.abs()

  // The remainders bound the offset times the divisor, which then cancels.
  prove offset.abs() * divisor.abs() <= (a.abs() + b.abs()) * divisor.abs()
}
