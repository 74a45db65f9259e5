// What the supply is meant to be, and the limits that it has to keep to.
import cli
import ./settings { Settings, VoltageError, Volts }

// Volts or hertz, as the user writes them. Both have the same places.
pub type Figure = Volts
pub type Positive = Figure where it > 0, "must be above zero"

// Volts or hertz with two more places than a Figure, so that a percentage of one is exact.
pub type Fine = i128
pub const fine_per_whole = 100_000_000_000_000

pub fn fine(figure: Figure, percent: u8 = 100) -> Fine { i128(figure.units) * percent }

// These are options of `events`, and the comments beside them are its help.
pub data Supply {
  volts: Positive,               // the RMS voltage that each wire should have
  hz: Positive,                  // the speed that the generator should have
  low: Positive? = none,         // a dip is under this, or else under 90% of --volts
  high: Positive? = none,        // a swell is over this, or else over 110% of --volts
  slow: Positive? = none,        // a slow second is under this, or else under 95% of --hz
  fast: Positive? = none,        // a fast second is over this, or else over 105% of --hz
  margin: VoltageError? = none,  // judge readings by this, or by the file's error if that's larger
}

pub Supply is cli.Cli {
  volts as "--volts VOLTS",
  hz as "--hz HZ",
  low as "--low VOLTS",
  high as "--high VOLTS",
  slow as "--slow HZ",
  fast as "--fast HZ",
  margin as "--margin VOLTS"
}

pub fn Supply.outage_limit(self) -> Fine { fine(@volts, 10) }
pub fn Supply.low_limit(self) -> Fine { limit(@low, @volts, 90) }
pub fn Supply.high_limit(self) -> Fine { limit(@high, @volts, 110) }
pub fn Supply.slow_limit(self) -> Fine { limit(@slow, @hz, 95) }
pub fn Supply.fast_limit(self) -> Fine { limit(@fast, @hz, 105) }

// Returns how far a file's readings are taken to be off. Any less than the file's own error could
// hide harm in the original, or be sure of harm that never happened.
pub fn Supply.margin_for(self, settings: Settings) -> Volts {
  if @margin is some(given) { max(given, settings.error()) } else { settings.error() }
}

pub fn Supply.has_volts_in_order(self) -> Bool { @low_limit() < @high_limit() }
pub fn Supply.has_speeds_in_order(self) -> Bool { @slow_limit() < @fast_limit() }

fn limit(given: Positive?, nominal: Positive, percent: u8) -> Fine {
  if given is some(figure) { fine(figure) } else { fine(nominal, percent) }
}

test "the limits default to percentages, which are never rounded" {
  usual = Supply { volts: 230, hz: 50 }
  expect (usual.outage_limit(), usual.low_limit(), usual.high_limit())
    == (fine(23), fine(207), fine(253))
  expect (usual.slow_limit(), usual.fast_limit()) == (fine(47.5), fine(52.5))
  expect Supply { ..usual, low: 195.5 }.low_limit() == fine(195.5)

  extreme = Supply { volts: 9_000_000, hz: 0.000000000001 }
  expect extreme.high_limit() == i128(9_900_000) * fine_per_whole
  expect (extreme.slow_limit(), extreme.fast_limit()) == (95, 105)
}
