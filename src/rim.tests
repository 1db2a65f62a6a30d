import ./samples

fn length_of(edges: Mesh) -> F64 {
  edges.triangles.sum(([from, to, _]) => (edges.points[to] - edges.points[from]).length())
}

test "a ball has no rim, even in separate triangles" {
  ball = samples.ball(4, _ => 1.0)
  expect of(each(ball, samples.separated(ball))) == Mesh {}
}

test "the rim of a plate is its outline and its holes" {
  var plate = samples.flat(8, 0.0, 8.0)
  plate.triangles.remove_range(54, 56)

  // This flattened triangle lies along the outline.
  plate.triangles.push([0, 1, 1])
  expect length_of(of(each(plate, samples.separated(plate)))) == 32.0 + 4.0
}
