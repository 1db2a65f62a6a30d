import random
import ./samples { flat }
import ./surface

test "an enclosing cage answers for every vertex, on the ray that passes through it" {
  cage = Cage(samples.ball(each(1, 4), _ => 200.0))
  scan = samples.ball(8, direction => 100.0 + 9.0 * direction.x * direction.y)
  found = Coverage(RayIndex(cage, 150.0), scan)
  expect found.stray_count() == 0
  expect found.remainder(scan, List.filled(cage.face_count(), true)).uncovered == Mesh {}
  expect found.shares(cage, scan).sum(share => share.pins.size) == scan.points.size
  for face, share in found.shares(cage, scan) {
    for pin in share.pins {
      spot = lattice.Spot { u: pin.u.to_int_clamped(), v: pin.v.to_int_clamped() }
      ray = cage.prism(face).ray(spot)
      expect (pin.position - ray.origin).cross(ray.direction).length() < 0.5
    }
  }
}

fn length_of(from: Pin, to: Pin) -> F64 { (to.position - from.position).length() }

test "each edge is shared out once, among the faces that it runs through" {
  cage = Cage(samples.ball(4, _ => 200.0))
  scan = samples.ball(each(1, 2, 16), direction => 150.0 + 9.0 * direction.x * direction.y)
  var shared_length = 0.0
  for face, share in Coverage(RayIndex(cage, 150.0), scan).shares(cage, scan) {
    for (from, to) in share.edges { shared_length += length_of(share.pins[from], share.pins[to]) }
    for (from, to) in share.cut_edges {
      shared_length += length_of(from, to)
      middle = cage.prism(face).locate(from.position.mix(to.position, 0.5))
      expect middle is some(place) and place.weights.all(weight => weight > -0.02)
    }
  }

  var outlines = 0.0
  for at in 0..scan.triangles.size {
    [a, b, c] = scan.corners(at)
    outlines += (b - a).length() + (c - b).length() + (a - c).length()
  }

  expect 0.999 * outlines / 2.0 <= shared_length <= outlines / 2.0 + 1e-6
}

test "thin faces across long edges don't cut them into parts without limit" {
  strips = samples.extruded(List.filled_by(301, at => (F64(at), 0.0)), 0.0, 300.0)
  slats = Mesh { ..strips, points: strips.points.map(at => mesh.point(300.0 - at.y, at.x, 1.0)) }
  cage = Cage(slats)
  found = Coverage(RayIndex(cage, 5.0), strips)
  expect found.shares(cage, strips).sum(share => share.cut_edges.size) > 300_000
  expect found.shares(cage, strips, spare: 0).sum(share => share.cut_edges.size) <= 2 * 3 * 1200

  // None of their triangles is left to the surveys.
  expect found.remainder(strips, List.filled(600, true)).unsurveyed.size == 600
}

test "each side of a thin bone goes to the face that sees it, even if the other is nearer" {
  cage = Cage(samples.joined(flat(1, 0.0, 10.0, 2.0), samples.inside_out(flat(1, 0.0, 10.0, -9.0))))
  scan = samples.joined(flat(2, 1.0, 9.0, 1.0), samples.inside_out(flat(2, 1.0, 9.0)))
  for face, share in Coverage(RayIndex(cage, 20.0), scan).shares(cage, scan) {
    expect share.pins.all(pin => (pin.position.z == 1.0) == (face < 2))
  }
}

test "what no face reaches is kept" {
  island = each(flat(1, 20.0, 30.0), flat(1, 1.0, 9.0, 6.0))
  scan = samples.joined(flat(2, 1.0, 9.0), island)
  found = Coverage(RayIndex(Cage(flat(1, 0.0, 10.0)), 5.0), scan)
  expect found.stray_count() == 4 and found.remainder(scan, [true, true]).uncovered == island
}

test "what's kept fills a fallback face, even if the scan has no vertex in it" {
  cage = Cage(flat(4, 0.0, 40.0, 1.0))
  scan = flat(each(1, 3, 20), 0.5, 39.5)
  face = each(10, 13, 19)
  is_coded = List.filled_by(32, other => other != face)
  kept = Coverage(RayIndex(cage, 5.0), scan).remainder(scan, is_coded).uncovered
  kept_surface = surface.Surface(kept)
  lattice.each_spot(4, spot => {
    expect kept_surface.sample(cage.prism(face).ray(spot), 5.0) is :hit(_)
  })

  expect kept.triangles.size <= 8 + scan.triangles.size / 12
}

test "a triangle is left to be measured if it spans two faces, or faces away from the rays" {
  points = [(6.0, 1.0), (9.0, 1.0), (9.0, 4.0), (1.0, 8.0)].map(((x, y)) => mesh.point(x, y, 0.0))
  scan = Mesh { points, triangles: [[0, 1, 2], [0, 2, 3], [0, 2, 1]] }
  found = Coverage(RayIndex(Cage(flat(1, 0.0, 10.0, 1.0)), 5.0), scan).remainder(scan, [true, true])
  expect found == Remainder { uncovered: Mesh {}, unsurveyed: [1, 2] }
}

test "a fallback face keeps what its rays hit and only what's around that, at any reach" (
  seed: u16,
) {
  var rng = random.new(seed)
  cage = Cage(samples.ball(8, _ => 120.0 + 2.0 * rng.float()))
  scan = samples.ball(16, _ => 100.0 + rng.float())
  (face, reach) = (rng.below(cage.face_count()), 40.0 + 400.0 * rng.float())
  is_coded = List.filled_by(cage.face_count(), other => other != face)
  kept = Coverage(RayIndex(cage, reach), scan).remainder(scan, is_coded).uncovered

  var kept_surface = surface.Surface(kept), hits = List<Point>()
  lattice.each_spot(3, spot => {
    ray = cage.prism(face).ray(spot)
    :hit(height) = kept_surface.sample(ray, reach) else panic("a ray missed what was kept")
    hits.push(ray.at(height))
  })

  // A triangle that's beside the rays is kept if there's doubt. A face is up to 42 across.
  expect kept.points.all(position => hits.any(hit => (hit - position).length() < 2.0 * 42.0))
}
