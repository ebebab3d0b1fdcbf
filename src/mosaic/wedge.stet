// Plane geometry around a radar, in meters east and north of it.

internal data Point { x: F64, y: F64 }

// The numbers from `low` to `high`.
internal data Extent { low: F64, high: F64 }
internal data Rectangle { x: Extent, y: Extent }

// All that lies clockwise from one direction as far as another, at any distance from the origin.
internal type Wedge { first_edge: Point, last_edge: Point }
pub Wedge is Equal

// The angles are degrees, and the azimuth is clockwise from north to the middle of the wedge.
internal fn Wedge.new(azimuth: F64, width: F64) -> Wedge {
  require 0 < width < 180  // A wider one isn't convex.

  Wedge { first_edge: direction(azimuth - width / 2), last_edge: direction(azimuth + width / 2) }
}

fn direction(azimuth: F64) -> Point {
  Point { x: azimuth.to_radians().sin(), y: azimuth.to_radians().cos() }
}

// How near to the origin and how far from it the overlap reaches, or none if there's no overlap.
internal fn Wedge.distances_in(self, rectangle: Rectangle) -> Extent? {
  @measure_overlap(rectangle, point => (point.x * point.x + point.y * point.y).sqrt())
}

// How far west and east the overlap reaches, or none if there's no overlap.
internal fn Wedge.eastings_in(self, rectangle: Rectangle) -> Extent? {
  @measure_overlap(rectangle, point => point.x)
}

// The overlap is a convex polygon, so a coordinate or a distance is least and greatest at one of
// its vertices, or else at the rectangle's nearest point to the origin. A vertex is a corner of the
// rectangle, or a place where an edge of the wedge enters or leaves it.
fn Wedge.measure_overlap(self, rectangle: Rectangle, measure: fn(Point) -> F64) -> Extent? {
  Rectangle { x, y } = rectangle
  var found = Extent { low: F64.infinity(), high: -F64.infinity() }
  for point in [
    Point { x: x.low, y: y.low },
    Point { x: x.low, y: y.high },
    Point { x: x.high, y: y.low },
    Point { x: x.high, y: y.high },
    Point { x: x.nearest_to_zero(), y: y.nearest_to_zero() },
  ] {
    if @has(point) { found.include(measure(point)) }
  }

  for edge in [@first_edge, @last_edge] {
    inside = rectangle.distances_along(edge) else continue
    found.include(measure(Point { x: edge.x * inside.low, y: edge.y * inside.low }))
    found.include(measure(Point { x: edge.x * inside.high, y: edge.y * inside.high }))
  }

  if found.low <= found.high { found } else { none }
}

fn Wedge.has(self, point: Point) -> Bool {
  is_clockwise(@first_edge, point) and is_clockwise(point, @last_edge)
}

fn is_clockwise(from: Point, to: Point) -> Bool { from.x * to.y <= from.y * to.x }

// The distances at which a line from the origin in this direction is inside the rectangle.
fn Rectangle.distances_along(self, heading: Point) -> Extent? {
  by_x = try @x.distances_along(heading.x)
  by_y = try @y.distances_along(heading.y)
  low = max(0.0, max(by_x.low, by_y.low))
  high = min(by_x.high, by_y.high)
  if low <= high { Extent { low, high } } else { none }
}

// The same for one axis, along which the line moves by `step` for each meter of its length.
fn Extent.distances_along(self, step: F64) -> Extent? {
  if step > 0 { return Extent { low: @low / step, high: @high / step } }
  if step < 0 { return Extent { low: @high / step, high: @low / step } }
  if @low <= 0 <= @high { Extent { low: 0, high: F64.infinity() } } else { none }
}

fn Extent.nearest_to_zero(self) -> F64 { max(@low, min(@high, 0.0)) }

fn Extent.include(edit self, value: F64) {
  if value < @low { @low = value }
  if value > @high { @high = value }
}
