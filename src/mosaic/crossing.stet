// The edges of an outline, and whether any two of them cross. Its points are whole numbers, so the
// answer is exact.

// Points are ordered from south to north, and then from west to east.
internal data Point { y: Int, x: Int }
pub Point is Ordered

// `south` never comes after `north` in that order.
internal data Edge { south: Point, north: Point }

// Trying every pair would take too long, so this is Shamos and Hoey's sweep. A line moves north,
// and `met` lists the edges that it meets, from west to east. That order holds until two of them
// cross, and two that cross are neighbors in it by then. So only new neighbors have to be tried.
internal fn any_two_cross(outline: [Edge]) -> Bool {
  edges = outline.filter(edge => edge.south != edge.north).sorted_by(edge => edge.south)
  endings = List.filled_by(edges.size, index => index).sorted_by(index => edges[index].north)
  var met = List<Int>(), next = 0
  for ending in endings {
    // The edges that end at a point leave before any start there, or they could keep two apart
    // that cross at that very point.
    while next < edges.size and edges[next].south < edges[ending].north {
      at = place_among(met, next, edges)
      met.insert(at, next)
      if neighbors_cross(met, at, edges) or neighbors_cross(met, at + 1, edges) { return true }
      next += 1
    }

    at = place_among(met, ending, edges)
    _ = met.remove(at)
    if neighbors_cross(met, at, edges) { return true }
  }

  false
}

// Where an edge belongs among those that are met. `edges` is in the order that they start in, and
// of two that run along each other, the later one counts as further east.
fn place_among(met: [Int], index: Int, edges: [Edge]) -> Size {
  met.partition_point(other => if other < index {
    not edges[index].starts_west_of(edges[other])
  } else {
    edges[other].starts_west_of(edges[index])
  })
}

// Whether the edge at this place in `met` crosses the one before it.
fn neighbors_cross(met: [Int], at: Size, edges: [Edge]) -> Bool {
  0 < at < met.size and edges[met[at - 1]].crosses(edges[met[at]])
}

// If it starts on the earlier edge, what counts is where it goes from there.
fn Edge.starts_west_of(self, earlier: Edge) -> Bool {
  side = earlier.side_of(@south)
  (if side == 0 { earlier.side_of(@north) } else { side }) < 0
}

// Whether they meet at just one point, which is an end of neither.
fn Edge.crosses(self, other: Edge) -> Bool { @separates_ends(other) and other.separates_ends(self) }

fn Edge.separates_ends(self, other: Edge) -> Bool {
  @side_of(other.south) * @side_of(other.north) < 0
}

// Looking along the edge to its north end, this is -1 for the left, 1 for the right and 0 for ahead
// or behind.
fn Edge.side_of(self, point: Point) -> Int {
  (run, rise) = (@north.x - @south.x, @north.y - @south.y)
  ((point.x - @south.x) * rise - (point.y - @south.y) * run).sign()
}
