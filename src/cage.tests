import ./samples

test "a cube has 18 edges, and each corner points along its diagonal" {
  cube = Cage(samples.ball(1, _ => 1.0))
  expect cube.face_count() == 12 and cube.edges.size == 18
  for at, direction in cube.directions {
    expect (direction - cube.mesh.points[at]).length() < 1e-12
  }

  for face, [a, b, _] in cube.mesh.triangles {
    expect cube.edges[cube.face_edges[face][0]] == (min(a, b), max(a, b))
  }
}

expect Cage(samples.flat(1, 0.0, 1.0)).neighbors() == [[0, 0, 1], [0, 1, 1]]

test "a face with no area gives its corners no direction" {
  line = Mesh { points: [Point.zero(), mesh.point(1.0, 0.0, 0.0)], triangles: [[0, 1, 1]] }
  expect Cage(line).directions == [Point.zero(), Point.zero()]
}
