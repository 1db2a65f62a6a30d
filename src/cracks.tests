import ./samples

// One face with a side from (0, 0) to (1, 0), and another that has a corner at (x, y).
fn two_faces(x: F64, y: F64, unit: F64) -> Mesh {
  places = [(x, y), (3.0, -5.0), (4.0, -5.0), (0.0, 0.0), (1.0, 0.0), (0.5, 1.0)]
  points = places.map(at => mesh.point(at.0, at.1, 0.0) * unit)
  Mesh { points, triangles: [[0, 1, 2], [3, 4, 5]] }
}

test "a corner is on a side within a thousandth of its length, but not that near an end" {
  unit = each(1e-200, 1.0, 1e200)
  for (x, y) in [(0.5, 0.0), (0.5, -0.00099), (0.5, 0.00099), (0.0011, 0.0), (0.9989, 0.0)] {
    expect first_cracked_face(two_faces(x, y, unit)) == 1
  }

  for (x, y) in [(0.5, -0.0011), (0.0009, 0.0), (0.9991, 0.0), (1.5, 0.0)] {
    expect first_cracked_face(two_faces(x, y, unit)) is none
  }
}

test "a closed cage is never cracked, even if it's flattened and wound any way" (
  places: [(u8, u8); 8],
  is_turned: [Bool; 12],
) {
  var cube = samples.ball(1, _ => 1.0)
  cube.points = places.map(((x, y)) => mesh.point(F64(x % 5), F64(y % 2), 0.0))
  for at, edit triangle in cube.triangles {
    if is_turned[at] { triangle.swap(0, 1) }
  }

  expect first_cracked_face(cube) is none
}

test "a cracked face is cut at each corner along its side, or else is dropped" {
  places = [(0.0, 0.0), (3.0, 0.0), (1.0, 2.0), (2.0, 0.0), (1.0, 0.0), (1.0, -2.0)]
  cage_mesh = Mesh {
    points: places.map(((x, y)) => mesh.point(x, y, 0.0)),
    triangles: [[0, 1, 2], [1, 3, 5], [3, 4, 5], [4, 0, 5]],
  }

  mended = split(cage_mesh) else panic("it's cracked")
  expect mended.triangles == [[0, 4, 2], [1, 3, 5], [3, 4, 5], [4, 0, 5], [4, 3, 2], [3, 1, 2]]
  expect split(mended) is none and without_cracked_faces(mended) == mended
  expect without_cracked_faces(cage_mesh) == cage_mesh.part([1, 2, 3])
}
