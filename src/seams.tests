import random
import ./samples
import ./thinning

test "a scan whose every triangle is parted by a hairline is thinned as one surface" {
  var rng = random.new(1), loose = Mesh {}
  ball = samples.ball(16, _ => 10.0)
  for at in 0..ball.triangles.size {
    points = ball.corners(at).map(corner => corner.map(part => part + 1e-4 * rng.float()))
    loose.append(Mesh { points, triangles: [[0, 1, 2]] })
  }

  expect samples.is_watertight(thinning.thinned(loose, 100))
}

test "a closed scan is left alone, however near its points are" {
  var ball = samples.ball(4, _ => 10.0)
  ball.points[1] = ball.points[0] * (1.0 + 1e-9)
  expect closed(ball) == ball
}
