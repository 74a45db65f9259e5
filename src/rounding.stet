// Division for the fixed-point arithmetic.

// Halves round up.
pub fn rounded_div(number: Int, divisor: Int) -> Int {
  require divisor > 0

  number.floor_div(divisor) + Int(2 * number.floor_mod(divisor) >= divisor)
}
