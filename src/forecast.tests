import random
import ./encoder
import ./samples

// Returns the forecast, and the size of the draft.
fn sizes(scan: Surface, cage_mesh: mesh.Mesh) -> (Int, Int) {
  placed = Placement(cage_mesh, scan, 1.0)
  (size(placed, scan), encoder.draft(placed, scan, 1.0).1.bytes.size)
}

test "the forecast is low, but not far out, whether the scan is smooth or noisy" {
  var rng = random.new(1)
  noise = each(0.0, 10.0)
  scan = samples.ball(32, at => 1000.0 + 40.0 * (6.0 * at.x).sin() + noise * rng.float())
  (guess, actual) = sizes(Surface(scan), samples.ball(4, _ => 1000.0))
  expect guess <= actual <= 4 * guess
}
