import random
import ./samples

fn ball(cells: Int, radius: F64) -> Mesh { samples.ball(cells, _ => radius) }

test "a cage is inside out if it turns the other way to the scan" {
  expect not is_inside_out(ball(2, 120.0), Surface(ball(4, 100.0)))
  expect is_inside_out(samples.inside_out(ball(2, 120.0)), Surface(ball(4, 100.0)))
  expect is_inside_out(ball(2, 120.0), Surface(samples.inside_out(ball(4, 100.0))))
}

test "the reach is three times the gap, and a speck of dust doesn't stretch it" {
  dust = samples.flat(1, 0.0, 1.0, 9000.0)
  scan = Surface(samples.joined(ball(16, 100.0), dust))
  expect default_reach(Surface(ball(8, 130.0)), scan).is_near(90.0, 0.1)
}

test "a cage that lies on the scan still reaches half a side" {
  plate = Surface(samples.flat(1, 0.0, 100.0))
  expect default_reach(plate, plate) >= 50.0
}

fn hump(cells: Int, lift: F64) -> Mesh {
  samples.ground(cells, -100.0, 100.0, (x, y) => {
    lift + 120.0 * (1.0 - x * x / 1e4) * (1.0 - y * y / 1e4)
  })
}

fn base(cells: Int, height: F64) -> Mesh {
  samples.inside_out(samples.flat(cells, -100.0, 100.0, height))
}

test "a cage isn't inside out just because its base has more faces than its top" {
  expect not is_inside_out(samples.joined(hump(10, 8.0), base(11, -6.0)), Surface(hump(20, 0.0)))
}

// Each is wound properly to begin with.
fn scan_and_cage(edit rng: random.Rng) -> (Mesh, Mesh) {
  (top, bottom, lift) = (4 + rng.below(8), 1 + rng.below(24), 2.0 + 8.0 * rng.float())
  floor = base(bottom, -2.0 - 40.0 * rng.float())
  match rng.below(4) {
    0 => (hump(16, 0.0), samples.joined(hump(top, lift), floor))
    1 => (bowl(16, 0.0), samples.joined(bowl(top, lift), base(bottom, -130.0 - lift)))

    // The cage covers only a patch of the scan, or is far larger than it.
    2 => (ball(8, 100.0), samples.flat(top, -40.0, 40.0, 100.0 + lift))
    else => (hump(16, 0.0), samples.flat(1, -5000.0, 5000.0, 120.0 + lift))
  }
}

fn bowl(cells: Int, lift: F64) -> Mesh {
  var shape = hump(cells, -lift)
  for edit position in shape.points { position.z = -position.z }
  shape
}

test "the part of a cage that follows the scan decides, however the rest is divided" (seed: u16) {
  var rng = random.new(seed)
  (scan, cage_mesh) = scan_and_cage(edit rng)
  expect not is_inside_out(cage_mesh, Surface(scan))
  expect is_inside_out(samples.inside_out(cage_mesh), Surface(scan))
}
