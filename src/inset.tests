import ./encoder
import ./samples

// Its rim waves in and out between the corners of the square.
fn ragged_bowl() -> Mesh {
  samples.sheet(40, (across, up) => {
    (x, y) = (10.0 * across + 0.1 * (25.0 * up).sin(), 10.0 * up + 0.1 * (25.0 * across).sin())
    mesh.point(x, y, (x * x + y * y) / 50.0)
  })
}

test "faces at a ragged rim get heights, and only a strip of triangles is kept" {
  (scan, cage_mesh) =
    (ragged_bowl(), samples.ground(2, 0.0, 10.0, (x, y) => (x * x + y * y) / 50.0))
  expect encoder.encode(scan, cage_mesh, 0.02).fit.fallbacks.size >= 6

  found = encoder.encode(scan, drawn_in(cage_mesh, Specimen(scan, 0.02)), 0.02)
  expect found.fit.fallbacks == [] and found.fit.kept.triangles.size < scan.triangles.size / 5
}

test "a cage on a straight rim only moves if rounding would put it outside" {
  (width, should_move) = each((8.0, false), (8.2, true))
  (scan, cage_mesh) = (samples.flat(8, 0.0, width), samples.flat(1, 0.0, width))
  drawn = drawn_in(cage_mesh, Specimen(scan, 1.0))
  expect (drawn != cage_mesh) == should_move
  expect encoder.encode(scan, drawn, 1.0, compares_sizes: false).fit.fallbacks == []
}

test "a cage at the very limit of the tolerance stays within it" {
  far = F64(packed_mesh.max_coordinate)
  scan = Mesh {
    ..ragged_bowl(),
    points: ragged_bowl().points.map(at => mesh.point(far, far, far) - at.abs() * 50.0),
  }

  cage_mesh = drawn_in(scan.part([0, 1, 2, 3, 80, 81]), Specimen(scan, 1.0))
  encoder.check_range(cage_mesh, 1.0)
}

test "a cage doesn't shrink from a pinhole, or from a deep notch" {
  plate = samples.flat(32, 0.0, 32.0)
  low = each(4.0, 0.0)
  high = if low == 0.0 { 15.0 } else { 5.0 }
  left = plate.triangles.filter(triangle => {
    not triangle.all(at => 16.0 <= plate.points[at].x <= 17.0 and low <= plate.points[at].y <= high)
  })

  cage_mesh = samples.flat(1, 0.0, 32.0)
  scan = Mesh { ..plate, triangles: left }.without_loose_points()
  expect drawn_in(cage_mesh, Specimen(scan, 0.125)) == cage_mesh
}
