import random
import ./samples
import ./thinning

test "a scan whose every triangle is parted by a hairline is thinned as one surface" {
  var rng = random.new(1), loose = samples.separated(samples.ball(16, _ => 10.0))
  for edit position in loose.points { position = position.map(part => part + 1e-4 * rng.float()) }
  expect samples.is_watertight(thinning.thinned(loose, 100))
}

test "a closed scan is left alone, however near its points are" {
  var ball = samples.ball(4, _ => 10.0)
  ball.points[1] = ball.points[0] * (1.0 + 1e-9)
  expect closed(ball) == ball
}
