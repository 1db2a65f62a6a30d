// Meshes that several modules' tests use.
import random
import ./mesh { Mesh, Point }

// Returns a grid of squares, two triangles each. `place` is given two fractions from 0 to 1.
pub fn sheet(cells: Int, place: fn(F64, F64) -> Point) -> Mesh {
  var grid = Mesh {}
  for row in 0..=cells {
    for column in 0..=cells {
      grid.points.push(place(F64(column) / F64(cells), F64(row) / F64(cells)))
    }
  }

  for row in 0..cells {
    for column in 0..cells {
      at = u32(row * (cells + 1) + column)
      above = at + u32(cells + 1)
      grid.add_polygon([at, at + 1, above + 1, above])
    }
  }

  grid
}

// Returns a square of ground that faces up, with x and y from `low` to `high`.
pub fn ground(cells: Int, low: F64, high: F64, height: fn(F64, F64) -> F64) -> Mesh {
  sheet(cells, (across, up) => {
    (x, y) = (low + (high - low) * across, low + (high - low) * up)
    mesh.point(x, y, height(x, y))
  })
}

pub fn flat(cells: Int, low: F64, high: F64, height: F64 = 0.0) -> Mesh {
  ground(cells, low, high, (_, _) => height)
}

// Returns a sheet that faces up, with this section of (x, z), and vertices only at its two ends.
pub fn extruded(section: [(F64, F64)], low_y: F64, high_y: F64) -> Mesh {
  var strip = Mesh {}
  for at, (x, z) in section {
    strip.points.extend([mesh.point(x, low_y, z), mesh.point(x, high_y, z)])
    last = u32(2 * at)
    if at > 0 { strip.add_polygon([last - 2, last, last + 1, last - 1]) }
  }

  strip
}

// Returns the corners of a level square, counterclockwise as seen from above.
pub fn square(middle: Point, half_side: F64) -> List<Point> {
  [(-1.0, -1.0), (1.0, -1.0), (1.0, 1.0), (-1.0, 1.0)].map(((x, y)) => {
    middle + mesh.point(x, y, 0.0) * half_side
  })
}

// Joins each square to the next, as in the walls of a pit or a tunnel.
pub fn tube(squares: [List<Point>]) -> Mesh {
  var shape = Mesh { points: squares.flat_map(corners => corners) }
  for at in 4..u32(shape.points.size) {
    next = at / 4 * 4 + (at + 1) % 4
    shape.add_polygon([at - 4, next - 4, next, at])
  }

  shape.welded()
}

pub fn joined(take first: Mesh, second: Mesh) -> Mesh {
  first.append(second)
  first
}

pub fn inside_out(take shape: Mesh) -> Mesh {
  shape.turn_inside_out()
  shape
}

// Returns the same triangles, each with three points of its own.
pub fn separated(shape: Mesh) -> Mesh {
  var loose = Mesh {}
  for at in 0..shape.triangles.size {
    loose.append(Mesh { points: shape.corners(at).list(), triangles: [[0, 1, 2]] })
  }

  loose
}

// Returns a closed mesh around the origin. `radius` is given a unit vector. `cells` has to be a
// power of two, so that the six sheets meet exactly.
pub fn ball(cells: Int, radius: fn(Point) -> F64) -> Mesh {
  var cube = Mesh {}
  for axis in 0..3 {
    for sign in [1.0, -1.0] {
      cube = joined(cube, sheet(cells, (across, up) => {
        parts = [(2.0 * across - 1.0) * sign, 2.0 * up - 1.0, sign]
        mesh.point(parts[axis], parts[(axis + 1) % 3], parts[(axis + 2) % 3])
      }))
    }
  }

  var round = cube.welded()
  for edit position in round.points {
    direction = position.normalize_or_zero()
    position = direction * radius(direction)
  }

  round
}

// Whether each edge is used once in each direction.
pub fn is_watertight(shape: Mesh) -> Bool {
  var edges = Set<(u32, u32)>()
  for [a, b, c] in shape.triangles { edges.extend([(a, b), (b, c), (c, a)]) }
  edges.size == 3 * shape.triangles.size and edges.all(((from, to)) => edges.has((to, from)))
}

// Returns a grid of points in a triangle, which cuts each side into `cells` parts.
pub fn points_in(corners: [Point; 3], cells: Int) -> List<Point> {
  (across, up) = ((corners[1] - corners[0]) / F64(cells), (corners[2] - corners[0]) / F64(cells))
  var points = List<Point>()
  for row in 0..=cells {
    for column in 0..=cells - row {
      points.push(corners[0] + across * F64(column) + up * F64(row))
    }
  }

  points
}

// Returns triangles on a small grid, many of which are flattened, repeated or crossing.
pub fn tangle(edit rng: random.Rng) -> Mesh {
  points = List.filled_by(3 + rng.below(20), _ => {
    mesh.point(F64(rng.below(5)), F64(rng.below(5)), F64(rng.below(2)))
  })

  triangles = List.filled_by(1 + rng.below(30), _ => {
    [u32(rng.below(points.size)), u32(rng.below(points.size)), u32(rng.below(points.size))]
  })

  Mesh { points, triangles }.without_loose_points()
}
