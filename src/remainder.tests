import random
import ./cage { Cage }
import ./lattice
import ./ray_index { RayIndex }
import ./samples { flat }
import ./surface

test "what no face reaches is kept" {
  island = each(flat(1, 20.0, 30.0), flat(1, 1.0, 9.0, 6.0))
  scan = samples.joined(flat(2, 1.0, 9.0), island)
  owners = Owners(RayIndex(Cage(flat(1, 0.0, 10.0)), 5.0), scan)
  expect owners.stray_count() == 4 and Remainder(owners, scan, [true, true]).kept == island
}

test "what's kept fills a fallback face, even if the scan has no vertex in it" {
  cage = Cage(flat(4, 0.0, 40.0, 1.0))
  scan = flat(each(1, 3, 20), 0.5, 39.5)
  face = each(10, 13, 19)
  is_coded = List.filled_by(32, other => other != face)
  kept = Remainder(Owners(RayIndex(cage, 5.0), scan), scan, is_coded).kept
  kept_surface = surface.Surface(kept)
  lattice.each_spot(4, spot => {
    expect kept_surface.sample(cage.prism(face).ray(spot), 5.0) is :hit(_)
  })

  expect kept.triangles.size <= 8 + scan.triangles.size / 12
}

test "a triangle is left to be measured if it spans two faces, or faces away from the rays" {
  points = [(6.0, 1.0), (9.0, 1.0), (9.0, 4.0), (1.0, 8.0)].map(((x, y)) => mesh.point(x, y, 0.0))
  scan = Mesh { points, triangles: [[0, 1, 2], [0, 2, 3], [0, 2, 1]] }
  owners = Owners(RayIndex(Cage(flat(1, 0.0, 10.0, 1.0)), 5.0), scan)
  expect Remainder(owners, scan, [true, true]) == Remainder { kept: Mesh {}, unsurveyed: [1, 2] }
}

test "a fallback face keeps what its rays hit and only what's around that, at any reach" (
  seed: u16,
) {
  var rng = random.new(seed)
  cage = Cage(samples.ball(8, _ => 120.0 + 2.0 * rng.float()))
  scan = samples.ball(16, _ => 100.0 + rng.float())
  (face, reach) = (rng.below(cage.face_count()), 40.0 + 400.0 * rng.float())
  is_coded = List.filled_by(cage.face_count(), other => other != face)
  kept = Remainder(Owners(RayIndex(cage, reach), scan), scan, is_coded).kept

  var kept_surface = surface.Surface(kept), hits = List<Point>()
  lattice.each_spot(3, spot => {
    ray = cage.prism(face).ray(spot)
    :hit(height) = kept_surface.sample(ray, reach) else panic("a ray missed what was kept")
    hits.push(ray.at(height))
  })

  // A triangle that's beside the rays is kept if there's doubt. A face is up to 42 across.
  expect kept.points.all(position => hits.any(hit => (hit - position).length() < 2.0 * 42.0))
}
