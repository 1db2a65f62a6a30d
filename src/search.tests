import random
import ./caging { FaceCount }
import ./model { Tolerance }
import ./samples

fn size_in(scan: Mesh, tolerance: Tolerance, max_faces: FaceCount?) -> Int {
  encoder.encode(scan, caging.make(scan, tolerance, max_faces), tolerance).bytes.size
}

test "the chosen cage does about as well as any number of faces, and decodes watertight" {
  set_time_limit(120s)
  scan = samples.ball(32, at => 10.0 + 0.4 * (6.0 * at.x).sin() * at.z)
  tolerance = Tolerance(each(0.03, 0.3))
  found = encoder.encode(scan, caging.make(scan, tolerance), tolerance)
  expect samples.is_watertight(model.read(found.bytes).to_mesh())
  for count in [30, 100, 300, 1000, 3000] {
    expect 10 * found.bytes.size <= 11 * size_in(scan, tolerance, FaceCount(count))
  }
}

test "a scan that's all noise gets a cage of four faces or fewer" {
  set_time_limit(120s)
  var rng = random.new(1)
  scan = samples.ground(30, 0.0, 30.0, (_, _) => rng.float())
  expect caging.make(scan, Tolerance(each(0.01, 1e-7))).triangles.size <= 4
}

test "a cage earns its bytes" (seed: u16) {
  set_time_limit(120s)
  var rng = random.new(seed)
  (lumps, curve) = (3.0 * rng.float().powi(4), rng.float() / 40.0)
  scan = samples.ground(2 + rng.below(8), 0.0, 20.0, (x, y) => curve * x * y + lumps * rng.float())
  cage_mesh = caging.make(scan, 0.1)

  // So short a reach keeps every triangle, or all but the cage's own.
  size = encoder.encode(scan, cage_mesh, 0.1).bytes.size
  expect cage_mesh.triangles.size <= 4
    or size <= encoder.encode(scan, scan.part([0]), 0.1, 1e-9).bytes.size
}

test "a flat plate gets a few faces, even at a fine tolerance" {
  scan = samples.flat(30, 0.0, 30.0)
  expect size_in(scan, Tolerance(each(0.25, 1.0 / 16384.0)), none) < 80
}
