// The land that drains to a river, and which of a grid's cells it holds.
//
// It's worked out in half meters from the grid's southwest corner. There every corner and every
// cell's middle is a whole number, so a middle that's on the outline is found exactly.
pub module

import ./grid { Grid, Place, Position }

// Points are ordered from south to north, and then from west to east.
data Point { y: Int, x: Int }
Point is Ordered

// `south` never comes after `north` in that order.
data Edge { south: Point, north: Point }

// The columns from `first` up to, but not including, `end`.
data Run { first: Int, end: Int }

pub type Catchment { pub readonly name: Text, pub readonly grid: Grid, edges: List<Edge> }

pub table CatchmentError | message: Str {
  too_few_corners        | "has fewer than three corners"
  beyond_grid            | "has a corner beyond the grid's edges"
  sides_cross            | "has two sides that cross"
  no_cell                | "holds no cell's middle"
}

// The last corner is joined to the first.
pub fn Catchment.new(name: Str, corners: [Place], grid: Grid) -> Catchment fails CatchmentError {
  if corners.size < 3 { fail CatchmentError.too_few_corners }

  size = 2 * grid.cell_size.units
  points = corners.map(corner => Point {
    x: 2 * (corner.east.units - grid.southwest.east.units),
    y: 2 * (corner.north.units - grid.southwest.north.units),
  })

  if not points.all(
    point => 0 <= point.x <= grid.columns * size and 0 <= point.y <= grid.rows * size
  ) {
    fail CatchmentError.beyond_grid
  }

  edges = List.filled_by(points.size, at => {
    (from, to) = (points[at], points[(at + 1) % points.size])
    if from <= to { Edge { south: from, north: to } } else { Edge { south: to, north: from } }
  })

  if any_two_cross(edges) { fail CatchmentError.sides_cross }

  catchment = Catchment { name, grid, edges }
  for row in 0..grid.rows {
    if not catchment.columns_in(row).is_empty() { return catchment }
  }

  fail CatchmentError.no_cell
}

// The cells of a row whose middles are on the outline, or inside it by the even-odd rule.
pub fn Catchment.columns_in(self, row: Size) -> List<Size> {
  // No cell counts twice.
  claim is_rising(result)

  half_cell = @grid.cell_size.units
  y = (2 * row + 1) * half_cell
  var runs = List<Run>(), crossings = List<Int>()
  for edge in @edges {
    if not (edge.south.y <= y <= edge.north.y) { continue }
    on_edge = edge.middles_at(y, half_cell)
    runs.push(on_edge)

    // An edge's north end is left out, so that a corner on this line counts once if the outline
    // passes through there, and twice or not at all if it turns back.
    if y < edge.north.y { crossings.push(on_edge.first) }
  }

  crossings.sort()
  for pair in crossings.chunks(2) { runs.push(Run { first: pair[0], end: pair[1] }) }

  // Runs may overlap.
  runs.sort_by(run => run.first)
  var columns = List<Size>(), done = 0
  for run in runs {
    invariant is_rising(columns) and every earlier in columns { earlier < done }

    for column in max(run.first, done)..run.end {
      invariant is_rising(columns) and every earlier in columns { earlier < column }

      columns.push(column)
    }

    done = max(done, run.end)
  }

  columns
}

spec fn is_rising(columns: [Size]) -> Bool {
  every at in 1..columns.size { columns[at - 1] < columns[at] }
}

// The columns whose middles at `y` are on the edge. If there are none, the run is empty, and starts
// at the first middle to the east.
fn Edge.middles_at(self, y: Int, half_cell: Int) -> Run {
  rise = @north.y - @south.y
  if rise == 0 {
    return middles_between(min(@south.x, @north.x), max(@south.x, @north.x), half_cell)
  }

  // This is the crossing's x, times `rise` to keep it whole.
  crossing = @south.x * rise + (@north.x - @south.x) * (y - @south.y)
  middles_between(crossing, crossing, half_cell * rise)
}

// The columns whose middles are from `west` to `east`, both included.
fn middles_between(west: Int, east: Int, half_cell: Int) -> Run {
  Run {
    first: (west - half_cell).ceil_div(2 * half_cell),
    end: (east - half_cell).floor_div(2 * half_cell) + 1,
  }
}

// Trying every pair would take too long, so this is Shamos and Hoey's sweep. A line moves north,
// and `met` lists the edges that it meets, from west to east. That order holds until two of them
// cross, and two that cross are neighbors in it by then. So only new neighbors have to be tried.
fn any_two_cross(outline: [Edge]) -> Bool {
  edges = outline.filter(edge => edge.south != edge.north).sorted_by(edge => edge.south)
  endings = List.filled_by(edges.size, index => index).sorted_by(index => edges[index].north)
  var met = List<Int>(), next = 0
  for ending in endings {
    // The edges that end at a point leave before any start there, or they could keep two apart
    // that cross at that very point.
    while next < edges.size and edges[next].south < edges[ending].north {
      at = place_among(met, next, edges)
      met.insert(at, next)
      if neighbors_cross(met, at, edges) or neighbors_cross(met, at + 1, edges) { return true }
      next += 1
    }

    at = place_among(met, ending, edges)
    _ = met.remove(at)
    if neighbors_cross(met, at, edges) { return true }
  }

  false
}

// Where an edge belongs among those that are met. `edges` is in the order that they start in, and
// of two that run along each other, the later one counts as further east.
fn place_among(met: [Int], index: Int, edges: [Edge]) -> Size {
  met.partition_point(other => if other < index {
    not edges[index].starts_west_of(edges[other])
  } else {
    edges[other].starts_west_of(edges[index])
  })
}

// Whether the edge at this place in `met` crosses the one before it.
fn neighbors_cross(met: [Int], at: Size, edges: [Edge]) -> Bool {
  0 < at < met.size and edges[met[at - 1]].crosses(edges[met[at]])
}

// If it starts on the earlier edge, what counts is where it goes from there.
fn Edge.starts_west_of(self, earlier: Edge) -> Bool {
  side = earlier.side_of(@south)
  (if side == 0 { earlier.side_of(@north) } else { side }) < 0
}

// Whether they meet at just one point, which is an end of neither.
fn Edge.crosses(self, other: Edge) -> Bool { @separates_ends(other) and other.separates_ends(self) }

fn Edge.separates_ends(self, other: Edge) -> Bool {
  @side_of(other.south) * @side_of(other.north) < 0
}

// Looking along the edge to its north end, this is -1 for the left, 1 for the right and 0 for ahead
// or behind.
fn Edge.side_of(self, point: Point) -> Int {
  (run, rise) = (@north.x - @south.x, @north.y - @south.y)
  ((point.x - @south.x) * rise - (point.y - @south.y) * run).sign()
}
