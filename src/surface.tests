import random
import ./samples { flat }

fn upward(x: F64, y: F64) -> Ray {
  Ray { origin: mesh.point(x, y, 0.0), direction: mesh.point(0.0, 0.0, 1.0) }
}

test "a ray finds the surface above or below, even through an edge or a vertex" {
  height = each(-3.0, 0.0, 5.0)
  ray = each(upward(0.5, 1.0), upward(1.0, 1.0), upward(2.0, 4.0))
  expect Surface(flat(4, 0.0, 8.0, height)).sample(ray, 8.0) == :hit(height)
}

test "a ray misses what's beside it, out of reach or facing away" {
  expect Surface(flat(4, 0.0, 8.0, 1.0)).sample(upward(9.0, 1.0), 8.0) == :missed
  expect Surface(flat(4, 0.0, 8.0, each(-8.5, 8.5))).sample(upward(1.0, 1.0), 8.0) == :missed
  expect Surface(samples.inside_out(flat(4, 0.0, 8.0, 1.0))).sample(upward(1.0, 1.0), 8.0)
    == :missed
}

test "a ray with no direction misses" {
  ray = Ray { ..upward(1.0, 1.0), direction: Point.zero() }
  expect Surface(flat(4, 0.0, 8.0)).sample(ray, 8.0) == :missed
}

fn sample_layers(take lower: Mesh) -> Sample {
  Surface(samples.joined(flat(4, 0.0, 8.0), lower)).sample(upward(1.0, 1.0), 8.0)
}

expect sample_layers(flat(4, 0.0, 8.0, -0.75)) == :ambiguous
expect sample_layers(flat(4, 0.0, 8.0, -0.5)) == :hit(-0.25)
expect sample_layers(samples.inside_out(flat(4, 0.0, 8.0, -2.0))) == :hit(0.0)

fn random_point(edit rng: random.Rng, size: F64) -> Point {
  mesh.point(rng.float() - 0.5, rng.float() - 0.5, rng.float() - 0.5) * size
}

fn scattered_triangles(edit rng: random.Rng, count: u8) -> Mesh {
  var shape = Mesh {}
  for at in 0..u32(count) {
    middle = random_point(edit rng, 20.0)
    for _ in 0..3 { shape.points.push(middle + random_point(edit rng, 12.0)) }
    shape.triangles.push([3 * at, 3 * at + 1, 3 * at + 2])
  }

  shape
}

// Tries every triangle, by finding where the ray meets its plane.
fn plain_heights(shape: Mesh, ray: Ray, reach: F64) -> List<F64> {
  var heights = List<F64>()
  for triangle in 0..shape.triangles.size {
    corners = shape.corners(triangle)
    out = mesh.normal(corners)
    height = out.dot(corners[0] - ray.origin) / out.dot(ray.direction)
    is_inside = [0, 1, 2].all(at => {
      mesh.normal([corners[at], corners[(at + 1) % 3], ray.at(height)]).dot(out) >= 0.0
    })

    if is_inside and out.dot(ray.direction) > 0.0 and height.abs() <= reach { heights.push(height) }
  }

  heights.sorted_by(height => height)
}

test "sampling agrees with trying every triangle" (seed: u32, count: u8) {
  var rng = random.new(seed)
  shape = scattered_triangles(edit rng, count)
  direction = random_point(edit rng, 1.0).normalize_or_zero()
  ray = Ray { origin: random_point(edit rng, 10.0), direction }
  heights = plain_heights(shape, ray, 9.0)
  found = Surface(shape).sample(ray, 9.0)
  if heights.is_empty() {
    expect found == :missed
  } else if heights[heights.size - 1] - heights[0] > 0.5 {
    expect found == :ambiguous
  } else {
    expect found is :hit(height) and heights.all(other => height.is_near(other, 0.25))
    expect heights.size > 1 or (found is :hit(only) and only.is_near(heights[0], 1e-9))
  }
}

test "the nearest triangle is the one that trying them all finds" (seed: u32, count: u8) {
  var rng = random.new(seed)
  shape = scattered_triangles(edit rng, count)
  to = random_point(edit rng, 40.0)
  distances = List.filled_by(count, at => (closest_point(shape.corners(at), to) - to).length())
  found = Surface(shape).nearest(to)
  expect found?.triangle == distances.find_min_by(distance => distance)
  if found is some(nearest) {
    expect nearest.distance.is_near(distances[nearest.triangle], 1e-9)
  }
}

test "nothing is nearest beyond the radius" {
  floor = Surface(flat(4, 0.0, 8.0))
  expect floor.nearest(mesh.point(1.0, 3.0, 1.0), 1.0)?.distance == 1.0
  expect floor.nearest(mesh.point(1.0, 3.0, 1.0000001), 1.0) is none
}

// A point is the closest of a triangle just if it's in it, and no corner lies beyond it. Each case
// starts from such a point, so that the answer is known without measuring.
test "the closest point is right, however long and thin the triangle is" (seed: u32) {
  var rng = random.new(seed)
  length = (40.0 * rng.float()).exp2()
  width = if rng.below(8) == 0 { 0.0 } else { length * (-40.0 * rng.float()).exp2() }
  along = random_point(edit rng, 1.0).normalize_or_zero()
  out = along.cross(random_point(edit rng, 1.0)).normalize_or_zero()
  (start, across) = (random_point(edit rng, length), out.cross(along))
  apex = start + along * (length * (2.0 * rng.float() - 0.5)) + across * width
  var corners = [start, start + along * length, apex]

  // It's inside, on the first side or at the apex.
  on_side = start.mix(corners[1], rng.float())
  (foot, away) = match rng.below(3) {
    0 => (on_side.mix(apex, rng.float()), Point.zero())
    1 => (on_side, -across)
    else => (apex, across)
  }

  gap = away * rng.float() + out * (rng.float() - 0.5)
  rng.shuffle(edit corners)
  found = closest_point(corners, foot + gap)
  expect (foot + gap - found).length().is_near(gap.length(), 0.002)
}

test "on ordinary triangles, the closest point is the library's" (seed: u32) {
  var rng = random.new(seed)
  [a, b, c] = scattered_triangles(edit rng, 1).corners(0)
  to = random_point(edit rng, 40.0)
  expect (closest_point([a, b, c], to) - shapes.closest_point_on_triangle(to, a, b, c)).length()
    < 1e-6
}
