import random

// Its points are in the order that its triangles first use them, as they are after reading STL.
fn square() -> Mesh {
  obj.read("v 0 0 0.5\nv 2 0 0.5\nv 2 2 0.5\nv 0 2 -1.25\nf 1 2 3 4")
}

fn binary_stl(shape: Mesh) -> List<u8> {
  var bytes = copy "solid, but binary".pad_end(80).bytes
  bytes.put_le32(u32(shape.triangles.size))
  for triangle in 0..shape.triangles.size {
    bytes.grow_by(12, 0)
    for at in shape.corners(triangle) {
      for part in [at.x, at.y, at.z] { bytes.put_le32(F32(part).bits()) }
    }

    bytes.put_le16(0)
  }

  bytes
}

fn text_stl(shape: Mesh) -> Text {
  var text = "solid square\n"
  for triangle in 0..shape.triangles.size {
    text.add("facet normal 0 0 1\n  outer loop\n")
    for at in shape.corners(triangle) { text.add("    vertex {at.x} {at.y} {at.z}\n") }
    text.add("  endloop\nendfacet\n")
  }

  text + "endsolid square\n"
}

test "every format gives the same mesh" {
  shape = square()
  bytes = each(obj.write(shape), ply.write(shape), binary_stl(shape), text_stl(shape).into_bytes())
  expect read(bytes) == shape
}

test "an STL file that's cut short is refused" {
  bytes = binary_stl(square())
  for size in 0..bytes.size { expect read(bytes[..size]) fails Malformed { .. } }
  text = text_stl(square())
  for size in 0..text.size - 8 { expect read(text[..size]) fails Malformed { .. } }
}

test "a facet needs three vertices" {
  expect read(text_stl(square()).replace("vertex 2 0 0.5", "")) fails Malformed {
    flaw: :bad_facet,
    line: 7,
  }
}

expect read("v 0 0 0\n") fails Malformed { flaw: :no_triangles, .. }
expect read("v 9 9 9\nv 0 0 0\nv 1 0 0\nv 0 1 0\nf 2 3 4").points.size == 3

// Returns a file of one polygon, as OBJ, as PLY, and as PLY with its face before its vertices.
fn polygon_files(corners: [mesh.Point]) -> [Text; 3] {
  rows = corners.map(at => "{at.x} {at.y} {at.z}\n")
  numbers = List.filled_by(corners.size, at => at)
  face = "{corners.size} {numbers.map(at => "{at}").join(" ")}\n"
  vertices =
    "element vertex {corners.size}\nproperty double x\nproperty double y\nproperty double z\n"
  faces = "element face 1\nproperty list uchar int vertex_indices\n"
  [
    "v {rows.join("v ")}f {numbers.map(at => "{at + 1}").join(" ")}\n",
    "ply\nformat ascii 1.0\n{vertices}{faces}end_header\n{rows.join("")}{face}",
    "ply\nformat ascii 1.0\n{faces}{vertices}end_header\n{face}{rows.join("")}",
  ]
}

// The corners are on a small grid, so that many are in line, and their areas are exact. The grid is
// then tilted, moved and scaled, which rounds them.
test "a polygon is refused just if its fan would cover some place from both sides" (seed: u16) {
  var rng = random.new(seed)
  grid = List.filled_by(3 + rng.below(4), _ => (rng.below(4), rng.below(4)))
  areas = List.filled_by(grid.size - 2, at => {
    ((x, y), one, other) = (grid[0], grid[at + 1], grid[at + 2])
    (one.0 - x) * (other.1 - y) - (one.1 - y) * (other.0 - x)
  })

  (scale, shift) = each((1.0, 0.0), (1e-200, 0.7), (1e200, 0.7), (1.0, 2e11))
  corners = grid.map(((x, y)) => {
    mesh.point(0.1 * F64(x) + shift, 0.3 * F64(y), 0.7 * F64(x - y)) * scale
  })

  for file in polygon_files(corners) {
    if areas.any(area => area > 0) and areas.any(area => area < 0) {
      expect read(file) fails Malformed { .. }
    } else {
      expect read(file).triangles.size == areas.size
    }
  }
}

test "a polygon that's bent, or has a corner on a side to six places, is accepted" {
  corners =
    each("v 0 0 0\nv 1 0 0.6\nv 1 1 0\nv 0 1 0.6\n", "v 0 0 0\nv 1 0.333334 0\nv 3 1 0\nv 0 2 0\n")

  expect read("{corners}f 1 2 3 4").triangles.size == 2
}
