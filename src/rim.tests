import ./samples

fn length_of(edges: Mesh) -> F64 {
  edges.triangles.sum(([from, to, _]) => (edges.points[to] - edges.points[from]).length())
}

fn loose(shape: Mesh) -> Mesh {
  var found = Mesh {}
  for at in 0..shape.triangles.size {
    found.append(Mesh { points: shape.corners(at).list(), triangles: [[0, 1, 2]] })
  }

  found
}

test "a ball has no rim, even in separate triangles" {
  ball = samples.ball(4, _ => 1.0)
  expect of(each(ball, loose(ball))) == Mesh {}
}

test "the rim of a plate is its outline and its holes" {
  var plate = samples.ground(8, 0.0, 8.0, (_, _) => 0.0)
  plate.triangles.remove_range(54, 56)

  // This flattened triangle lies along the outline.
  plate.triangles.push([0, 1, 1])
  expect length_of(of(each(plate, loose(plate)))) == 32.0 + 4.0
}
