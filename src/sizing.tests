import ./samples

fn ball(cells: Int, radius: F64) -> Mesh { samples.ball(cells, _ => radius) }

test "a cage is inside out if it turns the other way to the scan" {
  expect not is_inside_out(ball(2, 120.0), Surface(ball(4, 100.0)))
  expect is_inside_out(samples.inside_out(ball(2, 120.0)), Surface(ball(4, 100.0)))
  expect is_inside_out(ball(2, 120.0), Surface(samples.inside_out(ball(4, 100.0))))
}

test "the reach is three times the gap, and a speck of dust doesn't stretch it" {
  dust = samples.ground(1, 0.0, 1.0, (_, _) => 9000.0)
  scan = Surface(samples.joined(ball(16, 100.0), dust))
  expect default_reach(Surface(ball(8, 130.0)), scan).is_near(90.0, 0.1)
}

test "a cage that lies on the scan still reaches half a side" {
  flat = Surface(samples.ground(1, 0.0, 100.0, (_, _) => 0.0))
  expect default_reach(flat, flat) >= 50.0
}

fn hump(cells: Int, lift: F64) -> Mesh {
  samples.ground(cells, -100.0, 100.0, (x, y) => {
    lift + 120.0 * (1.0 - x * x / 1e4) * (1.0 - y * y / 1e4)
  })
}

fn base(cells: Int, height: F64) -> Mesh {
  samples.inside_out(samples.ground(cells, -100.0, 100.0, (_, _) => height))
}

test "a cage isn't inside out just because its base has more faces than its top" {
  expect not is_inside_out(samples.joined(hump(10, 8.0), base(11, -6.0)), Surface(hump(20, 0.0)))
}
