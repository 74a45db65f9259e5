// The cli library blames the decimal places for any figure that it can't read, even a huge one.
// This mends that one message, and knows it by its words "decimal places".
import cli
import ./settings { Volts }

pub fn reworded(take error: cli.Error) -> cli.Error {
  position = error.position else return error
  args = Env.args()
  figure = "{args[position]}".trim_prefix("{error.name.unquoted()}=")
  if not "{error}".contains("decimal places") or not is_beyond_volts(figure) { return error }

  if figure.starts_with("-") {
    cli.invalid("threephase", "{error.name}: can't be negative")
  } else {
    cli.invalid("threephase", "{error.name} is too large")
  }
}

// Whether this is a number that's at or past the end of the range of Volts, on either side of zero.
fn is_beyond_volts(text: Str) -> Bool {
  number = text.parse_float() catch e { return e == :too_large }
  number.abs() >= F64(Volts.units(Int.max_value()))
}
