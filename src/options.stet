// The command line. The comments on Options and its fields are what --help prints.
import cli
import mosaic/period { Minutes }
import mosaic/rain { Coefficient }
import picture/painter { Zoom }
import ./loading { ScanFiles }

// Merges one time slot's radar scans into a map of rain rates, or adds up the rain over a period.
pub data Options {
  scans: ScanFiles,       // the scan files, one or more
  grid: cli.File,         // the map grid
  scale: cli.File,        // the color scale
  out: cli.File,          // where to save the picture, as a PPM
  gauges: cli.File?,      // the gauges to print rain rates or totals for
  from: Text?,            // the first slot of a period to add up, such as 2027-01-07T06:00:00Z
  to: Text?,              // the end of that period, which isn't a slot
  step: Minutes?,         // the minutes from one of its slots to the next
  catchments: cli.File?,  // the catchments to print that period's totals for
  hide_under: Text?,      // leave out the rows that had less rain, in mm/h or a period's mm
  blend: Bool,            // shade each band toward the next one's color
  bare: Bool,             // draw only the cells, with no legend or gauges
  zoom: Zoom?,            // how many pixels wide a cell is (by default, as many as fit in 800)
  a: Coefficient = 200,   // the multiplier in Z = a R^b
  b: Coefficient = 1.6,   // the exponent in Z = a R^b
}

pub Options is cli.Cli {
  scans as "SCAN",
  out as "-o --out",
  a as "-a NUMBER",
  b as "-b NUMBER",
  from as "--from TIME",
  to as "--to TIME",
  step as "--every MINUTES",
  hide_under as "--hide-under AMOUNT"
}
