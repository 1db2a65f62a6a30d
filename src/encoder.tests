import random
import ./samples { square, tube }
import ./surface

type Corner = u32 where it < 8

fn ridged_ball() -> Mesh {
  samples.ball(8, at => 10.0 + 0.4 * (6.0 * at.x).sin() * at.z)
}

fn ball_cage() -> Mesh { samples.ball(2, _ => 13.0) }

fn decoded(found: Encoded) -> Mesh { model.read(found.bytes).to_mesh() }

// Returns the model with heights, even where the scan's own triangles are smaller.
fn with_heights(scan: Mesh, cage_mesh: Mesh, tolerance: Tolerance) -> Encoded {
  encode(scan, cage_mesh, tolerance, compares_sizes: false)
}

// Tries every triangle.
fn plain_distance(from: Point, to: Mesh) -> F64 {
  var least = F64.infinity()
  for at in 0..to.triangles.size {
    least = min(least, (surface.closest_point(to.corners(at), from) - from).length())
  }

  least
}

// Whether `shape` is near all of `other`. It tries a grid of points in each triangle of that.
fn has_every_point(shape: Mesh, other: Mesh, limit: F64) -> Bool {
  shape_surface = Surface(shape)
  List.filled_by(other.triangles.size, at => other.corners(at)).all(corners => {
    samples.points_in(corners, 12).all(at => shape_surface.nearest(at, limit) is not none)
  })
}

test "a ridged ball decodes to a watertight mesh, with the errors that were measured" {
  scan = ridged_ball()
  found = encode(scan, ball_cage(), 0.2)
  shape = decoded(found)
  expect found.fit.fallbacks == [] and samples.is_watertight(shape)
  for at in 0..scan.points.size by 7 {
    distance = plain_distance(scan.points[at], shape)
    expect distance <= 0.2
      and distance.is_near(0.2 * found.deviations[at].distance_in_tolerances, 1e-9)
  }

  // Nor does the model have a surface where the scan has none.
  for at in 0..shape.points.size by 7 { expect plain_distance(shape.points[at], scan) <= 0.2 }
}

// The ridge runs between the first rays, and its only vertices are at the sheet's two ends.
test "a thin ridge is followed all the way, though most of its faces have no vertex of it" {
  scan = samples.extruded([(0.0, 0.0), (3.2, 0.0), (3.3, 0.2), (3.4, 0.0), (10.0, 0.0)], 0.0, 10.0)
  found = with_heights(scan, samples.flat(5, 0.0, 10.0, 0.5), 0.01)
  expect found.fit.fallbacks == [] and found.fit.kept == Mesh {}

  model_surface = Surface(decoded(found))
  for step in 0..=200 {
    for (x, z) in [(3.2, 0.0), (3.25, 0.1), (3.3, 0.2), (3.4, 0.0)] {
      expect model_surface.nearest(mesh.point(x, F64(step) / 20.0, z), 0.01) is not none
    }
  }
}

// Rays ignore a triangle that faces away, and all this one's edges lie on flat ground.
test "the underside of a blister is kept, though only its middle is far from the top" {
  ground = samples.ground(8, 0.0, 8.0, (x, y) => if x == 6.0 and y == 2.0 { 0.4 } else { 0.0 })
  points = [mesh.point(2.0, 0.5, 0.0), mesh.point(7.5, 7.0, 0.0), mesh.point(7.5, 0.5, 0.0)]
  scan = samples.joined(ground, Mesh { points: points.list(), triangles: [[0, 1, 2]] })
  found = encode(scan, samples.flat(each(1, 2), 0.0, 8.0, 1.0), 0.1)
  expect has_every_point(decoded(found), scan, 0.1)
  expect found.fit.fallbacks == [] and found.fit.kept.triangles.size == 1
}

// A run only measures the triangles that a survey can't answer for. This measures them all.
test "every triangle of a lumpy scan is covered, whether it's larger or smaller than a face" (
  seed: u16,
) {
  set_time_limit(120s)
  var rng = random.new(seed)
  (lumps, drift) = (8.0 * rng.float(), 4.0 * rng.float())
  var scan = samples.ball(1 << rng.below(4), _ => 40.0 + lumps * rng.float().powi(4))
  for edit position in scan.points { position.x += drift * rng.float() }

  shape = Surface(decoded(with_heights(scan, samples.ball(1 << rng.below(3), _ => 55.0), 1.0)))
  for at in 0..scan.triangles.size { expect covering.is_covered(scan.corners(at), shape) }
}

test "a scan of just a crown, in a closed cage, only keeps triangles around its rim" {
  whole = samples.ball(32, _ => 10.0)
  upper = whole.triangles.filter(corners => corners.all(at => whole.points[at].z > 0.0))
  crown = Mesh { ..whole, triangles: upper }.without_loose_points()
  found = encode(crown, samples.ball(8, _ => 11.0), 0.05)
  expect found.fit.kept.points.all(at => 0.05 * at.z < 3.0)
}

test "a looser tolerance gives a smaller model" {
  sizes = [0.05, 0.2, 0.8].map(tolerance => {
    with_heights(ridged_ball(), ball_cage(), Tolerance(tolerance)).bytes.size
  })

  expect sizes[0] > sizes[1] > sizes[2]
}

test "a cage that's inside out, or in separate triangles, does as well" {
  cage_mesh = each(samples.separated(ball_cage()), samples.inside_out(ball_cage()))
  found = encode(ridged_ball(), cage_mesh, 0.2)
  expect found.fit.fallbacks == [] and samples.is_watertight(decoded(found))
}

test "the scan's units and place don't matter" {
  (scale, shift) = each((1e-200, 0.0), (1e200, 0.0), (1.0, 2e11))
  [scan, cage_mesh] = [ridged_ball(), ball_cage()].map(shape => {
    Mesh { ..shape, points: shape.points.map(at => (at + mesh.point(shift, 0.0, 0.0)) * scale) }
  }) else panic("there are two")

  expect encode(scan, cage_mesh, Tolerance(0.2 * scale)).fit.fallbacks == []
}

test "an endless reach is as good as one that spans the scene" {
  expect encode(ridged_ball(), ball_cage(), 0.2, 1e308).fit.fallbacks == []
}

test "a sliver that's billions of tolerances long is encoded" {
  far = mesh.point(7422844795.0, 2930549411.0, 3798570523.0)
  middle = mesh.point(2969138118.1, 1172219764.1, 1519428209.1)
  sliver = Mesh { points: [Point.zero(), far, middle], triangles: [[0, 1, 2]] }
  expect with_heights(sliver, sliver, 1.0).deviations
    .all(deviation => deviation.distance_in_tolerances < 0.22)
}

expect encode(ridged_ball(), ball_cage(), 1e-12) fails ToleranceTooFine {}

fn soup(edit rng: random.Rng, corners: [[Corner; 3]]) -> Mesh {
  points =
    List.filled_by(8, _ => mesh.point(F64(rng.below(4)), F64(rng.below(4)), F64(rng.below(3))))
  triangles = corners.map(([a, b, c]) => [u32(a), u32(b), u32(c)])
  Mesh { points, triangles: triangles + [[0, 1, 2]] }.without_loose_points()
}

// These are full of flattened, repeated and crossing triangles.
test "no point of the scan is lost and no surface is added, whatever the scan and the cage" (
  seed: u16,
  scan_corners: List<[Corner; 3]>,
  cage_corners: List<[Corner; 3]>,
) {
  var rng = random.new(seed)
  scan = soup(edit rng, scan_corners.first_items(12))
  tolerance = Tolerance([0.05, 0.5, 50.0][rng.below(3)])
  cage_mesh = soup(edit rng, cage_corners.first_items(6))
  shape = decoded(encode(scan, cage_mesh, tolerance, compares_sizes: each(false, true)))
  expect scan.points.all(position => plain_distance(position, shape) <= tolerance)
  expect has_every_point(shape, scan, tolerance)
  expect has_every_point(scan, shape, 2.0 * tolerance)
}

// Returns a scan that's anything from far smaller as heights to far larger, and a cage for it. Some
// have a hole, and some go on past the cage.
fn lumpy_ground(edit rng: random.Rng) -> (Mesh, Mesh) {
  (lumps, border) = (6.0 * rng.float().powi(3), 5.0 * F64(rng.below(2)))
  var scan = samples.ground(1 + rng.below(8), -border, 40.0 + border, (_, _) => lumps * rng.float())
  if rng.below(3) == 0 { _ = scan.triangles.remove(rng.below(scan.triangles.size)) }
  (scan.without_loose_points(), samples.flat(1 + rng.below(2), 0.0, 40.0, 9.0))
}

// Its rays are too short to reach the ground.
fn all_kept(scan: Mesh, cage_mesh: Mesh) -> Encoded { encode(scan, cage_mesh, 0.5, 1e-9) }

test "a model is never larger than it would be with every triangle kept" (seed: u16) {
  var rng = random.new(seed)
  (scan, cage_mesh) = lumpy_ground(edit rng)
  expect all_kept(scan, cage_mesh).fit.relief.heights == []
  expect encode(scan, cage_mesh, 0.5).bytes.size <= all_kept(scan, cage_mesh).bytes.size
}

test "size changes a model only if keeping every triangle is smaller, and not in a tie" {
  var orders = Set<Int>()
  for seed in 0..200 {
    var rng = random.new(seed)
    (scan, cage_mesh) = lumpy_ground(edit rng)
    (found, coded, kept) =
      (encode(scan, cage_mesh, 0.5), with_heights(scan, cage_mesh, 0.5), all_kept(scan, cage_mesh))
    if not coded.fit.relief.heights.is_empty() {
      orders.add((kept.bytes.size - coded.bytes.size).sign())
    }

    if kept.bytes.size >= coded.bytes.size {
      expect found.bytes == coded.bytes and found.fit == coded.fit
      continue
    }

    expect found.bytes == kept.bytes and found.deviations == kept.deviations
    expect found.reach_in_units == coded.reach_in_units
      and found.fit.stray_count == coded.fit.stray_count
    expect found.fit.fallbacks.size == cage_mesh.triangles.size
    for listed in found.fit.fallbacks {
      earlier = coded.fit.fallbacks.first_where(other => other.face == listed.face)
      expect listed.reason == (earlier?.reason else :heights_larger)
    }
  }

  expect orders == Set.of([-1, 0, 1])
}

type Opening = pit | shaft | tunnel | hole | open_base

// Returns a scan whose top is 200 square, and the middle of the opening in that.
fn with_opening(kind: Opening, edit rng: random.Rng) -> (Mesh, Point) {
  center = mesh.point(100.0, 100.0, 0.0)
  middle = mesh.point(20.0 + 160.0 * rng.float(), 20.0 + 160.0 * rng.float(), 0.0)
  (width, depth) = (2.1 + 8.0 * rng.float(), 10.0 + 300.0 * rng.float())
  down = mesh.point(0.0, 0.0, -depth)
  end = middle + down + mesh.point(rng.float() - 0.5, rng.float() - 0.5, 0.0) * 18.0
  (top, mouth) = (square(center, 100.0), square(middle, width))
  scan = match kind {
    :pit => tube([top, mouth, square(end, 0.0)])
    :shaft => tube([top, mouth, square(end, width), square(end, 0.0)])
    :tunnel => tube([top, mouth, square(end, width), square(center + down, 100.0), top])
    :hole => tube([top, mouth])
    :open_base => tube([top, square(middle - down / 10.0, 0.0)])
  }

  (scan, middle)
}

// It lies on the scan's top or over it, and may have a second layer that competes with the first.
fn any_roof(edit rng: random.Rng) -> Mesh {
  var cage_mesh = Mesh {}
  for _ in 0..1 + rng.below(2) {
    (inset, height) = (0.5 * F64(rng.below(3)), 20.0 * rng.float() * F64(rng.below(2)))
    cage_mesh.append(samples.flat(1 + rng.below(3), inset, 200.0 - inset, height))
  }

  cage_mesh
}

test "no opening gets a lid, whatever the cage and the reach" (seed: u16) {
  set_time_limit(120s)
  var rng = random.new(seed)
  (scan, middle) = with_opening(Opening.all[rng.below(Opening.all.size)], edit rng)
  reach = if rng.below(4) == 0 { none } else { (9.0 * rng.float()).exp2() }
  shape = decoded(encode(scan, any_roof(edit rng), 1.0, reach, compares_sizes: false))

  // A lid would be nearer to the middle than the scan is.
  expect plain_distance(middle, shape) > plain_distance(middle, scan) - 2.0
  expect has_every_point(scan, shape, 2.0)
}
