const square = "v 0 0 0\nv 1 0 0\nv 1 1 0\nv 0 1 0\n"

test "reads polygons, every form of corner, comments and CR LF" {
  found = read("# a square\r\n{square}vn 0 0 1\r\n\r\nf 1 2/1 3/1/1 -1 # the only face\r\n")
  expect found.points.size == 4 and found.points[2] == mesh.point(1.0, 1.0, 0.0)
  expect found.triangles == [[0, 1, 2], [0, 2, 3]]
}

test "a byte order mark doesn't hide the first vertex" {
  expect read(concat([byte_order_mark, square])).points.size == 4
}

test "a flaw is reported with its line" {
  expect read("v 1 2") fails Malformed { flaw: :bad_number, line: 1 }
  expect read("v 1 2 {each("nan", "1e999", "x")}") fails Malformed { flaw: :bad_number, line: 1 }
  expect read("{square}f 1 2") fails Malformed { flaw: :short_face, line: 5 }
  expect read("{square}f 1 2 {each(0, 5, -5)}") fails Malformed { flaw: :bad_corner, line: 5 }
}

test "what's written reads back exactly" (x: F64, y: F64) {
  if not (x.is_finite() and y.is_finite()) { return }
  points = [mesh.point(x, y, 0.1), mesh.point(y, 1e-300, x), mesh.point(1e300, x, y)]
  shape = Mesh { points: points.list(), triangles: [[2, 0, 1]] }
  expect read(write(shape)) == shape
}
