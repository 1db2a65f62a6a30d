import random
import ./mesh { Mesh }
import ./samples { flat }

// Its corners are near three corners of the grounds below.
fn level_triangle(height: F64) -> [Point; 3] {
  [mesh.point(1.0, 1.0, height), mesh.point(99.0, 2.0, height), mesh.point(3.0, 99.0, height)]
}

test "a triangle is covered if it's within the limit, however fine the surface is" {
  ground = Surface(flat(each(1, 7, 50), 0.0, 100.0))
  expect is_covered(level_triangle(each(-0.99, 0.0, 0.99)), ground)
  expect not is_covered(level_triangle(each(-1.001, 1.001)), ground)
}

test "a triangle isn't covered if one corner leaves no room for rounding to STL" {
  var corners = level_triangle(0.0)
  corners[each(0..3)].z = each(-0.994, 0.994)
  expect not is_covered(corners, Surface(flat(1, 0.0, 100.0)))
}

test "a pit or a hole under the middle of a triangle is found, wherever it is" {
  at = u32(each(5, 12, 21) * 51 + each(4, 17, 25))
  var ground = flat(50, 0.0, 100.0)
  if each(true, false) {
    ground.points[at].z = -9.0
  } else {
    ground.triangles.retain(corners => not corners.has(at))
  }

  expect not is_covered(level_triangle(0.0), Surface(ground))
}

test "a triangle with no area is covered just if its line is" {
  line = [mesh.point(1.0, 50.0, 0.0), mesh.point(99.0, 50.0, 0.0), mesh.point(99.0, 50.0, 0.0)]
  groove = samples.ground(10, 0.0, 100.0, (x, _) => if x.is_near(30.0, 1.0) { -2.0 } else { 0.0 })
  expect is_covered(line, Surface(flat(10, 0.0, 100.0))) and not is_covered(line, Surface(groove))
}

test "it agrees with measuring a fine grid of points" (seed: u16) {
  var rng = random.new(seed)
  roughness = 1.0 + 2.0 * rng.float()
  ground = Surface(samples.ground(6, 0.0, 12.0, (_, _) => roughness * (rng.float() - 0.5)))
  var corners = [Point.zero(); 3]
  for edit corner in corners {
    corner = mesh.point(12.0 * rng.float(), 12.0 * rng.float(), rng.float() - 0.5)
  }

  // No point of the triangle is as far as 0.35 from the grid.
  distances = samples.points_in(corners, 32).map(at => ground.nearest(at)?.distance else 9.0)
  if is_covered(corners, ground) {
    expect distances.all(distance => distance <= 1.0)
  } else {
    expect distances.any(distance => distance > 0.65)
  }
}
