import ./samples

fn edges_of(shape: Mesh) -> List<RimEdge> {
  found = Rim(shape)
  List.filled_by(found.flattened.mesh.triangles.size, number => found.edge(number))
}

test "a ball has no rim, even in separate triangles" {
  ball = samples.ball(4, _ => 1.0)
  expect Rim(each(ball, samples.separated(ball))).flattened.mesh == Mesh {}
}

test "the rim of a plate is its outline and its holes" {
  var plate = samples.flat(8, 0.0, 8.0)
  plate.triangles.remove_range(54, 56)

  // This flattened triangle lies along the outline.
  plate.triangles.push([0, 1, 1])
  edges = edges_of(each(plate, samples.separated(plate)))
  expect edges.sum(edge => (edge.to - edge.from).length()) == 32.0 + 4.0
}

test "a seam has lone sides but no rim, and a change of winding has a rim but no lone side" {
  var ball = samples.ball(1, _ => 1.0)
  seamed = samples.separated(ball)
  expect sides.lone_sides(seamed).size == 36 and edges_of(seamed) == []

  ball.triangles[0].swap(0, 1)
  expect sides.lone_sides(ball) == [] and edges_of(ball).size == 3
}
