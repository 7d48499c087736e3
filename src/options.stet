// The command line.
import cli
import ./approach { Approach, Point }
import ./terrain { Filter }
import ./units { Percent, centimeter }

type Distance = Decimal(2) where 0 < it <= 100_000_000
type Elevation = Decimal(2) where -500 <= it <= 9000
type Roughness = Decimal(2) where 0 <= it <= 9500
type Leeway = Decimal(2) where 0 <= it <= 100
type SquareMeters = Int where 0 <= it <= 1_000_000

// Finds the growth that rises into an airstrip's approach path. SURVEY is an ESRI ASCII grid of
// surface heights in meters, or - for standard input.
pub data Options {
  window: Distance = 40,       // the largest window: make it wider than any clump of growth
  allowance: Percent = 30,     // on bare land with no gaps, ridges up to this steep are kept
  roughness: Roughness = 0.3,  // bumps this high, or less, are kept as ground
  command: Command,
}

pub type Command =
  | obstacles(survey: cli.FileOrDash, Request, Listing)  // list what rises into the approach slope
  // list the work to do, for a party in the field
  | jobs(survey: cli.FileOrDash, Request, Planning)
  | ground(survey: cli.FileOrDash)  // print the estimated bare ground, as a grid

pub data Request {
  from: Point,        // the middle of the slope's low edge, at the end of the strip
  to: Point,          // the middle of its far edge
  height: Elevation,  // the height of its low edge, on the survey's datum
  width: Distance,    // the width of its low edge
  slope: Percent,     // how fast it climbs
  splay: Percent,     // how fast each side spreads
} where from != to, "--from and --to are the same point"

pub data Listing {
  cells: Bool,  // list every cell as CSV, in place of the report
}

pub data Planning {
  margin: Leeway = 2,          // the growth expected before the next survey
  join: Leeway = 2,            // cells this far apart, or less, are one job
  min_area: SquareMeters = 0,  // leave smaller "survey" jobs off the table
}

pub Listing is cli.Cli

pub Planning is cli.Cli {
  margin as "--margin METERS", join as "--join METERS", min_area as "--min-area SQ_METERS"
}

pub Request is cli.Cli {
  from as "--from EAST,NORTH",
  to as "--to EAST,NORTH",
  height as "--height METERS",
  width as "--width METERS",
  slope as "--slope PERCENT",
  splay as "--splay PERCENT"
}

pub Options is cli.Cli {
  window as "--window METERS",
  allowance as "--allowance PERCENT",
  roughness as "--roughness METERS",
  command as "COMMAND"
}

pub fn Options.filter(self) -> Filter {
  Filter { window: @window.units * centimeter, allowance: @allowance, roughness: @roughness.units }
}

pub fn Request.approach(self) -> Approach {
  Approach {
    from: @from,
    to: @to,
    height: @height.units,
    slope: @slope,
    half_width: @width.units * centimeter / 2,
    splay: @splay,
  }
}
