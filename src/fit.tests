import random
import ./mesh { Point }
import ./samples
import ./surface { Ray }

// Four squares of 100 each way, so eight faces, a little above the ground.
fn roof() -> Cage { Cage(samples.flat(2, 0.0, 200.0, 30.0)) }

fn ground(height: fn(F64, F64) -> F64) -> Mesh { samples.ground(44, -10.0, 210.0, height) }

fn pit(x: F64, y: F64) -> F64 {
  -12.0 * (-((x - 70.0).powi(2) + (y - 25.0).powi(2)) / 90.0).exp()
}

test "only the face with the pit is divided" {
  found = fit(roof(), Surface(ground(pit)), 60.0)
  expect found.relief.levels == [5, 0, 0, 0, 0, 0, 0, 0] and found.fallbacks == []
}

test "only the face under a ledge uses the fallback, and the ledge is kept" {
  ledge =
    samples.sheet(2, (across, up) => mesh.point(160.0 + 20.0 * across, 110.0 + 20.0 * up, 9.0))
  found = fit(roof(), Surface(samples.joined(ground((_, _) => 0.0), ledge)), 60.0)
  expect found.fallbacks == [Fallback { face: 6, reason: :ambiguous }]
  expect found.relief.levels == [0, 0, 0, 0, 0, 0, none, 0]
  expect ledge.points.all(at => found.kept.points.has(at))
}

test "every face falls back if the scan is out of reach" {
  scan = ground((_, _) => 0.0)
  found = fit(roof(), Surface(scan), 20.0)
  expect found.fallbacks == List.filled_by(8, face => Fallback { face, reason: :missed })
  expect found.relief.heights == [] and found.kept == scan
}

test "a cage whose rays are too crowded to try keeps every triangle, and lists every face" {
  var rng = random.new(1)
  scan = samples.ball(4, _ => 100.0)
  crumpled = Cage(samples.ball(32, _ => rng.float()))
  found = fit(crumpled, Surface(scan), 200.0)
  expect found.relief.heights == [] and found.kept == scan
  expect found.fallbacks
    == List.filled_by(crumpled.face_count(), face => Fallback { face, reason: :given_up })
}

test "a cage that needs too many heights keeps every triangle, and a face keeps its own reason" {
  // The ridge needs hundreds of heights, and the ground ends under the four faces on the right.
  section = [(0.0, 0.0), (30.0, 0.0), (37.0, 5.0), (44.0, 0.0), (150.0, 0.0)]
  scan = samples.extruded(section, 0.0, 200.0)
  whole = fit(roof(), Surface(scan), 60.0)
  expect whole.relief.heights.size > 300 and whole.fallbacks.size == 4

  found = fit(roof(), Surface(scan), 60.0, spare: 0)
  expect found.relief.heights == [] and found.kept == scan
  expect found.fallbacks.size == 8 and whole.fallbacks.all(listed => found.fallbacks.has(listed))
  expect found.fallbacks.count(listed => listed.reason == :given_up) == 4
}

test "a ridged ball is watertight, and each stored height is within rounding of its ray's hit" (
  seed: u8,
) {
  var rng = random.new(seed)
  (depth, frequency) = (6.0 * rng.float(), 7.0 * rng.float())
  scan = Surface(samples.ball(8, at => 60.0 + depth * max(at.z, 0.0) * (frequency * at.x).sin()))
  cage = Cage(samples.ball(2, _ => 80.0))
  found = fit(cage, scan, 40.0)
  expect found.fallbacks == [] and found.kept == Mesh {}
  expect samples.is_watertight(found.relief.to_mesh(cage))
  for patch in Layout(cage, found.relief.levels).patches {
    patch.pattern().each_vertex(spot => {
      stored = F64(found.relief.heights[patch.vertex(spot)]) / 2.0
      sample = scan.sample(cage.prism(patch.face).ray(spot), 40.0)
      expect sample is :hit(height) and height.is_near(stored, 0.25)
    })
  }
}

test "the rays between the stored heights hit within the tolerance of the model too" {
  scan = Surface(samples.ball(8, at => 60.0 + 5.0 * (6.0 * at.x).sin() * at.z))
  cage = Cage(samples.ball(1, _ => 110.0))
  found = fit(cage, scan, 70.0)
  rebuilt = Surface(found.relief.to_mesh(cage))
  for face, coded in found.relief.levels {
    level = coded else panic("a ball has no overhangs")
    lattice.each_spot(level + 1, spot => {
      ray = cage.prism(face).ray(spot)
      expect scan.sample(ray, 70.0) is :hit(height)
        and rebuilt.nearest(ray.at(height), 1.0) is not none
    })
  }
}

// The ways in which a file may give the ground around a gap.
type Plate = welded | separate_triangles | pinwheel | overlapping_strips | solid

data Rectangle { left: F64, right: F64, near: F64, far: F64 }

fn Rectangle.at(self, across: F64, up: F64) -> Point {
  mesh.point(@left + (@right - @left) * across, @near + (@far - @near) * up, 0.0)
}

fn tiles(rectangles: [(F64, F64, F64, F64)]) -> Mesh {
  var shape = Mesh {}
  for (left, right, near, far) in rectangles {
    if left == right or near == far { continue }
    shape.append(
      samples.sheet(1, (across, up) => Rectangle { left, right, near, far }.at(across, up))
    )
  }

  shape
}

// Returns ground from 0 to 200 each way, which is just where the roof ends, without the gap.
fn plate(kind: Plate, gap: Rectangle) -> Mesh {
  Rectangle { left, right, near, far } = gap
  match kind {
    :welded => plate(:separate_triangles, gap).welded()
    :separate_triangles => {
      (xs, ys) = ([0.0, left, right, 200.0], [0.0, near, far, 200.0])
      cells = [0, 1, 2, 3, 5, 6, 7, 8]
      tiles(cells.map(at => (xs[at % 3], xs[at % 3 + 1], ys[at / 3], ys[at / 3 + 1])))
    }
    :pinwheel => tiles([
      (0.0, right, 0.0, near),
      (right, 200.0, 0.0, far),
      (left, 200.0, far, 200.0),
      (0.0, left, near, 200.0),
    ])
    :overlapping_strips => tiles([
      (0.0, 200.0, 0.0, near),
      (right, 200.0, 0.0, 200.0),
      (0.0, 200.0, far, 200.0),
      (0.0, left, 0.0, 200.0),
    ])
    :solid => thickened(plate(:welded, gap))
  }
}

// Returns a closed mesh. The points of its underside come first, so that a face above it doesn't
// answer for the edges of its walls.
fn thickened(top: Mesh) -> Mesh {
  under = Mesh { ..top, points: top.points.map(at => at - mesh.point(0.0, 0.0, 50.0)) }
  var solid = samples.joined(samples.inside_out(under), top)
  count = u32(top.points.size)
  edges = top.triangles.flat_map(([a, b, c]) => [(a, b), (b, c), (c, a)].list())
  for (from, to) in edges {
    if not edges.has((to, from)) { solid.add_polygon([from, to, to + count, from + count]) }
  }

  solid
}

// It's a hole, a notch in the rim, or a slit from one rim to the other.
fn wide_gap(edit rng: random.Rng) -> Rectangle {
  (left, near) = (5.0 + 170.0 * rng.float(), 5.0 + 170.0 * rng.float())
  (right, far) = (left + 4.1 + 15.0 * rng.float().powi(2), near + 4.1 + 15.0 * rng.float().powi(2))
  match rng.below(4) {
    0 => Rectangle { left, right, near: 0.0, far }
    1 => Rectangle { left, right, near: 0.0, far: 200.0 }
    else => Rectangle { left, right, near, far }
  }
}

fn has_heights_at(position: Point, found: Fit) -> Bool {
  ray = Ray { origin: position, direction: mesh.point(0.0, 0.0, 1.0) }
  Surface(found.relief.to_mesh(roof())).sample(ray, 60.0) is not :missed
}

test "a wide gap is left open, and the faces that are clear of it keep their heights" (seed: u16) {
  var rng = random.new(seed)
  gap = wide_gap(edit rng)
  found = fit(roof(), Surface(plate(each(Plate.all), gap)), 60.0)
  expect not has_heights_at(gap.at(0.5, 0.5), found)
  for fallback in found.fallbacks {
    corners = roof().mesh.corners(fallback.face)
    expect corners.any(at => at.x <= gap.right) and corners.any(at => at.x >= gap.left)
    expect corners.any(at => at.y <= gap.far) and corners.any(at => at.y >= gap.near)
  }
}

test "no seam is a gap, and nor is a rim where the faces end" (seed: u16) {
  var rng = random.new(seed)
  gap = wide_gap(edit rng)
  patch = tiles([(gap.left, gap.right, gap.near, gap.far)])
  kind = each(Plate.welded, :separate_triangles, :pinwheel, :overlapping_strips)
  found = fit(roof(), Surface(samples.joined(plate(kind, gap), patch)), 60.0)
  expect found.fallbacks == [] and found.kept == Mesh {}
}

test "a step whose wall wasn't scanned is a gap, though every ray hits" {
  var upper = tiles([(69.9, 200.0, 0.0, 200.0)])
  for edit position in upper.points { position.z = 4.5 }
  found = fit(roof(), Surface(samples.joined(tiles([(0.0, 69.9, 0.0, 200.0)]), upper)), 60.0)
  expect found.fallbacks.map(fallback => (fallback.face, fallback.reason.description))
    == [0, 1, 4, 5].map(face => (face, "the scan has a hole"))
}

fn holed_faces(found: Fit) -> List<Int> {
  found.fallbacks.filter_map(fallback => if fallback.reason == :hole {
    fallback.face
  } else {
    none
  })
}

test "the narrow end of a wide gap is left open too, though it's in another face" {
  // The hole is in face 0, and a slit that's 0.6 wide runs from it through face 3.
  keyhole = tiles([
    (0.0, 200.0, 0.0, 10.0),
    (0.0, 80.0, 10.0, 20.0),
    (90.0, 200.0, 10.0, 15.0),
    (110.0, 200.0, 15.0, 15.6),
    (90.0, 200.0, 15.6, 20.0),
    (0.0, 200.0, 20.0, 200.0),
  ])

  expect holed_faces(fit(roof(), Surface(keyhole), 60.0)) == [0, 3]
}

test "a face that has a hole and a bad ray keeps the ray's reason" {
  // A ray goes through the first gap, and none through the second, which is under a ledge.
  (gap, reason) = each(
    (Rectangle { left: 95.0, right: 105.0, near: 45.0, far: 55.0 }, Reason.missed),
    (Rectangle { left: 80.0, right: 90.0, near: 10.0, far: 20.0 }, Reason.ambiguous),
  )

  ledge = samples.sheet(1, (across, up) => mesh.point(60.0 + 9.0 * across, 9.0 + 9.0 * up, 9.0))
  scan = plate(:welded, gap)
  found =
    fit(roof(), Surface(if reason == :missed { scan } else { samples.joined(scan, ledge) }), 60.0)
  expect found.fallbacks[0] == Fallback { face: 0, reason } and holed_faces(found) == []
}

test "a pit that's out of reach is a hole, whether or not it has a bottom" {
  gap = Rectangle { left: 80.0, right: 90.0, near: 10.0, far: 20.0 }
  rings = [(5.0, 0.0), (4.0, 100.0), (each(2.5, 0.0), 200.0)].map(((half_side, depth)) => {
    samples.square(gap.at(0.5, 0.5) - mesh.point(0.0, 0.0, depth), half_side)
  })

  scan = samples.joined(plate(:welded, gap), samples.tube(rings))
  expect holed_faces(fit(roof(), Surface(scan.welded()), 60.0)).has(0)
}

test "a hole in one side of a bone doesn't count against the faces on the other" {
  gap = Rectangle { left: 80.0, right: 90.0, near: 10.0, far: 20.0 }
  var under = samples.inside_out(plate(:welded, gap))
  for edit position in under.points { position.z = -10.0 }
  floor = samples.inside_out(samples.flat(2, 0.0, 200.0, -30.0))
  bone = samples.joined(tiles([(0.0, 200.0, 0.0, 200.0)]), under)
  found = fit(Cage(samples.joined(roof().mesh, floor)), Surface(bone), 60.0)
  expect found.fallbacks == [Fallback { face: 8, reason: :hole }]
}

test "a triangle that's wound the wrong way is no hole" {
  gap = Rectangle { left: 80.0, right: 90.0, near: 10.0, far: 20.0 }
  patch = samples.inside_out(tiles([(gap.left, gap.right, gap.near, gap.far)]))
  expect fit(roof(), Surface(samples.joined(plate(:welded, gap), patch).welded()), 60.0).fallbacks
    == []
}

test "a lumpy ball has a hole just where a triangle is missing" (seed: u16) {
  var rng = random.new(seed)
  lumps = 12.0 * rng.float()
  var ball = samples.ball(4, _ => 60.0 + lumps * rng.float().powi(4))
  cage = Cage(samples.ball(1 << rng.below(3), _ => 80.0))
  expect holed_faces(fit(cage, Surface(ball), 50.0)) == []

  missing = rng.below(ball.triangles.size)
  middle = mesh.center(ball.corners(missing))
  _ = ball.triangles.remove(missing)
  heights = Surface(fit(cage, Surface(ball), 50.0).relief.to_mesh(cage))
  expect heights.nearest(middle, 2.0) is none
}
