// Reads the input files, and sorts the scans into their slots. src/input has their formats.
import cli
import io
import input/lines { BadInput }
import input/scan_file { Scan }
import mosaic/period { Period }
import mosaic/ray { Ray }
import ./failure { Failure }
import ./report

pub type ScanFiles = List<cli.File> where it.size > 0

pub fn load<T: Owned>(file: cli.File, parse: fn(Str) -> T fails BadInput) -> T {
  text = io.read_text(file.path()) catch e { fail Failure.bad_input(e.unquoted()) }
  parse(text) catch e {
    place = if e.line is some(number) { "{file}:{number}" } else { "{file}" }
    fail Failure.bad_input("{place}: {e.message}")
  }
}

// Returns the rays of all the files. They have to share a slot, or old rain would pass for new.
pub fn load_scans(files: ScanFiles) -> Scan {
  var all = load(files[0], scan_file.parse)
  for file in files[1..] {
    scan = load(file, scan_file.parse)
    if scan.slot != all.slot {
      found = report.slot_name(scan.slot)
      wanted = report.slot_name(all.slot)
      fail Failure.bad_input("{file} is for {found}, but {files[0]} is for {wanted}")
    }

    all.rays.append(scan.rays)
  }

  all
}

// Where to get a scan again when its slot's turn comes. A pipe can be read only once.
pub type Source = file(file: cli.File, slot: Moment) | held(List<Ray>)

// The scans of each slot that has any, and how many others were outside the period.
pub data Grouping { slots: Map<Size, List<Source>>, outside: Size }

// Checks every file, and groups those in the period by their slot. Their rays aren't kept, so that
// only one slot's are in memory at a time.
pub fn group_by_slot(files: ScanFiles, period: Period) -> Grouping {
  // No scan is dropped without being counted.
  claim if succeeds {
    result.slots.values().sum(sources => sources.size) + result.outside == files.size
  }

  var slots = Map<Size, List<Source>>(), outside = 0
  for file in files {
    scan = load(file, scan_file.parse)
    index = match period.timing(scan.slot) {
      :slot(index) => index
      :outside => {
        outside += 1
        continue
      }
      :between_slots => fail Failure.bad_input(
        "{file} is for {report.slot_name(scan.slot)}, which is between two of the period's slots"
      )
    }

    found = io.stat(file.path()) catch e { fail Failure.bad_input(e.unquoted()) }
    source: Source = if found?.kind == :file { :file(file, scan.slot) } else { :held(scan.rays) }
    slots.get_or_insert(index, []).push(source)
  }

  Grouping { slots, outside }
}

pub fn load_rays(source: Source) -> List<Ray> {
  match source {
    :held(rays) => rays
    :file(file, slot) => {
      scan = load(file, scan_file.parse)
      if scan.slot != slot {
        fail Failure.bad_input("{file} changed its slot during the run")
      }

      scan.rays
    }
  }
}
