// The part of a scan that one corner of a thinned mesh stands for.
import ./mesh { Point }

// Moving along the surface counts this much, next to moving off it. That keeps faces even where the
// scan is flat.
const slide_weight = 1e-4

// The squared distance to the planes of its triangles, added up by area, is a quadratic in the
// offset from the corner (Garland and Heckbert's quadric). `rows`, `linear` and `constant` are its
// terms.
pub type Region {
  rows: [Point; 3] = [Point.zero(); 3],
  linear: Point = Point.zero(),
  constant: F64 = 0.0,
  pub readonly area: F64 = 0.0,
  // The sum of its triangles' normals.
  pub readonly out: Point = Point.zero(),
}

pub fn Region.new() -> Region { Region {} }

// Adds a triangle that touches the corner, given its `mesh.normal`.
pub fn Region.add_triangle(edit self, out: Point) {
  (area, unit) = (out.length(), out.normalize_or_zero())
  slide = slide_weight * area
  @rows[0] += out * unit.x + mesh.point(slide, 0.0, 0.0)
  @rows[1] += out * unit.y + mesh.point(0.0, slide, 0.0)
  @rows[2] += out * unit.z + mesh.point(0.0, 0.0, slide)
  @area += area
  @out += out
}

// Takes in the region of another corner, which moves by `offset` to get to this one.
pub fn Region.absorb(edit self, other: Region, offset: Point) {
  for axis in 0..3 { @rows[axis] += other.rows[axis] }
  @linear += other.linear + other.times(offset)
  @constant += other.error_at(offset)
  @area += other.area
  @out += other.out
}

pub inline fn Region.error_at(self, offset: Point) -> F64 {
  offset.dot(@times(offset) + @linear * 2.0) + @constant
}

inline fn Region.times(self, offset: Point) -> Point {
  mesh.point(@rows[0].dot(offset), @rows[1].dot(offset), @rows[2].dot(offset))
}
