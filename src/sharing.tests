import ./remainder { Remainder }
import ./samples

fn length_of(from: Pin, to: Pin) -> F64 { (to.position - from.position).length() }

test "each edge is shared out once, among the faces that it runs through" {
  cage = Cage(samples.ball(4, _ => 200.0))
  scan = samples.ball(each(1, 2, 16), direction => 150.0 + 9.0 * direction.x * direction.y)
  var shared_length = 0.0
  for face, share in shares(Owners(RayIndex(cage, 150.0), scan), cage, scan) {
    for (from, to) in share.edges { shared_length += length_of(share.pins[from], share.pins[to]) }
    for (from, to) in share.cut_edges {
      shared_length += length_of(from, to)
      middle = cage.prism(face).locate(from.position.mix(to.position, 0.5))
      expect middle is some(place) and place.weights.all(weight => weight > -0.02)
    }
  }

  var outlines = 0.0
  for at in 0..scan.triangles.size {
    [a, b, c] = scan.corners(at)
    outlines += (b - a).length() + (c - b).length() + (a - c).length()
  }

  expect 0.999 * outlines / 2.0 <= shared_length <= outlines / 2.0 + 1e-6
}

test "thin faces across long edges don't cut them into parts without limit" {
  strips = samples.extruded(List.filled_by(301, at => (F64(at), 0.0)), 0.0, 300.0)
  slats = Mesh { ..strips, points: strips.points.map(at => mesh.point(300.0 - at.y, at.x, 1.0)) }
  cage = Cage(slats)
  owners = Owners(RayIndex(cage, 5.0), strips)
  expect shares(owners, cage, strips).sum(share => share.cut_edges.size) > 300_000
  expect shares(owners, cage, strips, spare: 0).sum(share => share.cut_edges.size) <= 2 * 3 * 1200

  // None of their triangles is left to the surveys.
  expect Remainder(owners, strips, List.filled(600, true)).unsurveyed.size == 600
}
