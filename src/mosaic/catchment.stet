// The land that drains to a river, and which of a grid's cells it holds.
//
// It's worked out in half meters from the grid's southwest corner. There every corner and every
// cell's middle is a whole number, so a middle that's on the outline is found exactly.
pub module

import ./crossing { Edge, Point, any_two_cross }
import ./grid { Grid, Place, Position }

// The columns from `first` up to, but not including, `end`.
data Run { first: Int, end: Int }

pub type Catchment { pub readonly name: Text, pub readonly grid: Grid, edges: List<Edge> }

pub table CatchmentError | message: Str {
  too_few_corners        | "has fewer than three corners"
  beyond_grid            | "has a corner beyond the grid's edges"
  sides_cross            | "has two sides that cross"
  no_cell                | "holds no cell's middle"
}

// The last corner is joined to the first.
pub fn Catchment.new(name: Str, corners: [Place], grid: Grid) -> Catchment fails CatchmentError {
  if corners.size < 3 { fail CatchmentError.too_few_corners }

  size = 2 * grid.cell_size.units
  points = corners.map(corner => Point {
    x: 2 * (corner.east.units - grid.southwest.east.units),
    y: 2 * (corner.north.units - grid.southwest.north.units),
  })

  if not points.all(
    point => 0 <= point.x <= grid.columns * size and 0 <= point.y <= grid.rows * size
  ) {
    fail CatchmentError.beyond_grid
  }

  edges = List.filled_by(points.size, at => {
    (from, to) = (points[at], points[(at + 1) % points.size])
    if from <= to { Edge { south: from, north: to } } else { Edge { south: to, north: from } }
  })

  if any_two_cross(edges) { fail CatchmentError.sides_cross }

  catchment = Catchment { name, grid, edges }
  for row in 0..grid.rows {
    if not catchment.columns_in(row).is_empty() { return catchment }
  }

  fail CatchmentError.no_cell
}

// The cells of a row whose middles are on the outline, or inside it by the even-odd rule.
pub fn Catchment.columns_in(self, row: Size) -> List<Size> {
  // No cell counts twice.
  claim is_rising(result)

  half_cell = @grid.cell_size.units
  y = (2 * row + 1) * half_cell
  var runs = List<Run>(), crossings = List<Int>()
  for edge in @edges {
    if not (edge.south.y <= y <= edge.north.y) { continue }
    on_edge = middles_on(edge, y, half_cell)
    runs.push(on_edge)

    // An edge's north end is left out, so that a corner on this line counts once if the outline
    // passes through there, and twice or not at all if it turns back.
    if y < edge.north.y { crossings.push(on_edge.first) }
  }

  crossings.sort()
  for pair in crossings.chunks(2) { runs.push(Run { first: pair[0], end: pair[1] }) }

  // Runs may overlap.
  runs.sort_by(run => run.first)
  var columns = List<Size>(), done = 0
  for run in runs {
    invariant is_rising(columns) and every earlier in columns { earlier < done }

    for column in max(run.first, done)..run.end {
      invariant is_rising(columns) and every earlier in columns { earlier < column }

      columns.push(column)
    }

    done = max(done, run.end)
  }

  columns
}

spec fn is_rising(columns: [Size]) -> Bool {
  every at in 1..columns.size { columns[at - 1] < columns[at] }
}

// The columns whose middles at `y` are on the edge. If there are none, the run is empty, and starts
// at the first middle to the east.
fn middles_on(edge: Edge, y: Int, half_cell: Int) -> Run {
  Edge { south, north } = edge
  rise = north.y - south.y
  if rise == 0 {
    return middles_between(min(south.x, north.x), max(south.x, north.x), half_cell)
  }

  // This is the crossing's x, times `rise` to keep it whole.
  crossing = south.x * rise + (north.x - south.x) * (y - south.y)
  middles_between(crossing, crossing, half_cell * rise)
}

// The columns whose middles are from `west` to `east`, both included.
fn middles_between(west: Int, east: Int, half_cell: Int) -> Run {
  Run {
    first: (west - half_cell).ceil_div(2 * half_cell),
    end: (east - half_cell).floor_div(2 * half_cell) + 1,
  }
}
