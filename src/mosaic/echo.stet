// What a radar measures at a gate, and what a map cell makes of the gates that cover it.
pub module

pub type Decibels = Decimal(2)

// Reflectivity in dBZ. The range holds all that a weather radar measures, and leaves out the
// numbers that stand for "missing" in other formats, such as -99 and -999, which would read as dry.
pub type Dbz = Decibels where -50 <= it <= 100

// Dry air is a valid gate with a low reflectivity.
pub type Gate = valid(Dbz) | missing | blocked

pub type Cell = no_data | seen(Dbz)

// Whether the cell was seen, with an echo at least this strong.
pub spec fn reaches(cell: Cell, dbz: Dbz) -> Bool { cell is :seen(value) and value >= dbz }

// Returns what the cell holds once these gates cover it too.
pub fn strongest(cell: Cell, gates: [Gate]) -> Cell {
  // No echo is lost, whether the cell had it or a gate brings it.
  claim if cell is :seen(had) { reaches(result, had) }
  claim every gate in gates {
    if gate is :valid(dbz) { reaches(result, dbz) }
  }

  // Only a valid gate changes the cell, and then to that gate's own value.
  claim result == cell or (result is :seen(dbz) and gates.has(:valid(dbz)))

  var best = cell
  for gate in gates {
    :valid(dbz) = gate else continue
    if best is :seen(value) and value >= dbz { continue }
    best = :seen(dbz)
  }

  best
}
