// The command line.
import cli
import ./terrain { Filter }
import ./units { Percent, centimeter }

type Distance = Decimal(2) where 0 < it <= 100_000_000
type Roughness = Decimal(2) where 0 <= it <= 9500

// Finds the bare ground in an airstrip's height survey. SURVEY is an ESRI ASCII grid in meters, or
// - for standard input.
pub data Options {
  window: Distance = 40,       // the largest window: make it wider than any clump of growth
  allowance: Percent = 30,     // ridges this steep, or less, are kept as ground
  roughness: Roughness = 0.3,  // bumps this high, or less, are kept as ground
  command: Command,
}

pub type Command =
  | ground(survey: cli.FileOrDash)  // print the estimated bare ground, as a grid

pub Options is cli.Cli {
  window as "--window METERS",
  allowance as "--allowance PERCENT",
  roughness as "--roughness METERS",
  command as "COMMAND"
}

pub fn Options.filter(self) -> Filter {
  Filter { window: @window.units * centimeter, allowance: @allowance, roughness: @roughness.units }
}
