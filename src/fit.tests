import random
import ./samples

// Four squares of 100 each way, so eight faces, a little above the ground.
fn roof() -> Cage { Cage(samples.ground(2, 0.0, 200.0, (_, _) => 30.0)) }

fn ground(height: fn(F64, F64) -> F64) -> Mesh { samples.ground(44, -10.0, 210.0, height) }

fn pit(x: F64, y: F64) -> F64 {
  -12.0 * (-((x - 70.0).powi(2) + (y - 25.0).powi(2)) / 90.0).exp()
}

test "only the face with the pit is divided" {
  found = fit(roof(), Surface(ground(pit)), 60.0)
  expect found.relief.levels == [5, 0, 0, 0, 0, 0, 0, 0] and found.fallbacks == []
}

test "only the face under a ledge uses the fallback, and the ledge is kept" {
  ledge =
    samples.sheet(2, (across, up) => mesh.point(160.0 + 20.0 * across, 110.0 + 20.0 * up, 9.0))
  found = fit(roof(), Surface(samples.joined(ground((_, _) => 0.0), ledge)), 60.0)
  expect found.fallbacks == [Fallback { face: 6, reason: :ambiguous }]
  expect found.relief.levels == [0, 0, 0, 0, 0, 0, none, 0]
  expect ledge.points.all(at => found.kept.points.has(at))
}

test "every face falls back if the scan is out of reach" {
  scan = ground((_, _) => 0.0)
  found = fit(roof(), Surface(scan), 20.0)
  expect found.fallbacks == List.filled_by(8, face => Fallback { face, reason: :missed })
  expect found.relief.heights == [] and found.kept == scan
}

test "a ridged ball is watertight, and each stored height is within rounding of its ray's hit" (
  seed: u8,
) {
  var rng = random.new(seed)
  (depth, frequency) = (6.0 * rng.float(), 7.0 * rng.float())
  scan = Surface(samples.ball(8, at => 60.0 + depth * max(at.z, 0.0) * (frequency * at.x).sin()))
  frame = Cage(samples.ball(2, _ => 80.0))
  found = fit(frame, scan, 40.0)
  expect found.fallbacks == [] and found.kept == Mesh {}
  expect samples.is_watertight(found.relief.to_mesh(frame))
  for patch in Layout(frame, found.relief.levels).patches {
    patch.pattern().each_vertex(spot => {
      stored = F64(found.relief.heights[patch.vertex(spot)]) / 2.0
      sample = scan.sample(frame.prism(patch.face).ray(spot), 40.0)
      expect sample is :hit(height) and height.is_near(stored, 0.25)
    })
  }
}

test "the rays between the stored heights hit within the tolerance of the model too" {
  scan = Surface(samples.ball(8, at => 60.0 + 5.0 * (6.0 * at.x).sin() * at.z))
  frame = Cage(samples.ball(1, _ => 110.0))
  found = fit(frame, scan, 70.0)
  rebuilt = Surface(found.relief.to_mesh(frame))
  for face, coded in found.relief.levels {
    level = coded else panic("a ball has no overhangs")
    lattice.each_spot(level + 1, spot => {
      ray = frame.prism(face).ray(spot)
      expect scan.sample(ray, 70.0) is :hit(height)
        and rebuilt.nearest(ray.at(height), 1.0) is not none
    })
  }
}
