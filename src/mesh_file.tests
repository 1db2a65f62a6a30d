// Its points are in the order that its triangles first use them, as they are after reading STL.
fn square() -> Mesh {
  obj.read("v 0 0 0.5\nv 2 0 0.5\nv 2 2 0.5\nv 0 2 -1.25\nf 1 2 3 4")
}

fn binary_stl(shape: Mesh) -> List<u8> {
  var bytes = copy "solid, but binary".pad_end(80).bytes
  bytes.put_le32(u32(shape.triangles.size))
  for triangle in 0..shape.triangles.size {
    bytes.grow_by(12, 0)
    for at in shape.corners(triangle) {
      for part in [at.x, at.y, at.z] { bytes.put_le32(F32(part).bits()) }
    }

    bytes.put_le16(0)
  }

  bytes
}

fn text_stl(shape: Mesh) -> Text {
  var text = "solid square\n"
  for triangle in 0..shape.triangles.size {
    text.add("facet normal 0 0 1\n  outer loop\n")
    for at in shape.corners(triangle) { text.add("    vertex {at.x} {at.y} {at.z}\n") }
    text.add("  endloop\nendfacet\n")
  }

  text + "endsolid square\n"
}

test "every format gives the same mesh" {
  shape = square()
  bytes = each(obj.write(shape), ply.write(shape), binary_stl(shape), text_stl(shape).into_bytes())
  expect read(bytes) == shape
}

test "an STL file that's cut short is refused" {
  bytes = binary_stl(square())
  for size in 0..bytes.size { expect read(bytes[..size]) fails Malformed { .. } }
  text = text_stl(square())
  for size in 0..text.size - 8 { expect read(text[..size]) fails Malformed { .. } }
}

test "a facet needs three vertices" {
  expect read(text_stl(square()).replace("vertex 2 0 0.5", "")) fails Malformed {
    flaw: :bad_facet,
    line: 7,
  }
}

expect read("v 0 0 0\n") fails Malformed { flaw: :no_triangles, .. }
expect read("v 9 9 9\nv 0 0 0\nv 1 0 0\nv 0 1 0\nf 2 3 4").points.size == 3
