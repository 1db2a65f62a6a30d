import ./samples

type Small = Level where it <= 4

fn cube() -> Cage { Cage(samples.ball(1, _ => 100.0)) }

fn bumpy(cage: Cage, take levels: List<Level?>) -> Relief {
  Relief { heights: List.filled_by(Layout(cage, levels).vertex_count, at => at * 7 % 5), levels }
}

expect rounded(2.24) == 4 and rounded(2.26) == 5 and rounded(-2.26) == -5

test "a closed cage gives a watertight mesh, whatever its faces' levels" (levels: [Small; 12]) {
  shape = bumpy(cube(), List<Level?>.filled_by(12, face => levels[face])).to_mesh(cube())
  expect samples.is_watertight(shape)
  expect shape.points.size - shape.triangles.size / 2 == 2  // Euler's formula, for a sphere.
}

test "no height is stored for a face that uses the fallback" (levels: [Small?; 12]) {
  shape = bumpy(cube(), List<Level?>.filled_by(12, face => levels[face])).to_mesh(cube())
  expect shape.without_loose_points() == shape
}

test "a height moves its vertex along the cage's direction" {
  cage = Cage(samples.flat(1, 0.0, 8.0, 1.0))
  shape = Relief { levels: [1, none], heights: [20, 40, 60, -2, -4, -6] }.to_mesh(cage)
  expect shape.triangles.size == 4
  expect shape.points.map(at => (at.x, at.y, at.z)) == [
    (0.0, 0.0, 11.0),
    (8.0, 0.0, 21.0),
    (8.0, 8.0, 31.0),
    (4.0, 0.0, 0.0),
    (8.0, 4.0, -1.0),
    (4.0, 4.0, -2.0),
  ]
}
