// Closes the seams of a scan, so that its cage can run across them.
import ./mesh { Mesh, Point, PointKey }
import ./sides
import ./statistics { percentile, spread }

// Points at the rim are joined by cells that are this much of the usual side wide.
const cell_width = 0.01

// Joins the points that a file repeats, and those that only rounding has parted.
pub fn closed(scan: Mesh) -> Mesh {
  var shape = scan.welded()
  lengths = spread(shape.triangles.size).map(at => {
    [a, b, _] = shape.corners(at)
    (b - a).max_abs_component()
  })

  cell = cell_width * percentile(lengths, 50)
  var moved_to = List.filled_by(shape.points.size, at => u32(at)), firsts = Map<PointKey, u32>()
  for side in sides.lone_sides(shape) {
    place = shape.points[side.from] / cell
    if not place.is_finite() { continue }
    moved_to[side.from] = first_near(place, firsts)
      else firsts.get_or_insert(mesh.key(place.map(part => part.round())), side.from)
  }

  shape.triangles = mesh.renumbered(shape.triangles, moved_to)
  shape
}

// Looks in the eight cells around a place, since two points may lie on each side of a cell's wall.
fn first_near(place: Point, firsts: Map<PointKey, u32>) -> u32? {
  low = place.map(part => part.floor())
  for at in 0..8 {
    cell = low + mesh.point(F64(at % 2), F64(at / 2 % 2), F64(at / 4))
    if firsts.get(mesh.key(cell)) is some(first) { return first }
  }

  none
}
