import random
import ./covering
import ./mesh { Mesh }
import ./samples { flat }

const level_triangle = [
  mesh.point(1.0, 1.3, 0.0),
  mesh.point(99.0, 2.0, 0.0),
  mesh.point(3.1, 99.0, 0.0),
]

fn lines(shape: Mesh, triangle: [Point; 3] = level_triangle) -> Bool {
  is_lined(triangle, Surface(shape), Rim(shape), 2.0)
}

test "ground lines a triangle just if it's within the limit, however fine it is" {
  cells = each(1, 7, 50)
  expect lines(flat(cells, 0.0, 100.0, each(-1.99, 0.0, 1.99)))
  expect not lines(flat(cells, 0.0, 100.0, each(-2.01, 2.01)))
}

test "a pit, a spike or a hole only counts if it's under the triangle" {
  (row, column, is_under) = each((5, 4, true), (21, 25, true), (30, 30, false))
  at = u32(row * 51 + column)
  var ground = flat(50, 0.0, 100.0)
  if each(-9.0, 9.0, none) is some(height) {
    ground.points[at].z = height
  } else {
    ground.triangles.retain(corners => not corners.has(at))
  }

  expect lines(ground) != is_under
}

test "a knife's edge doesn't line a triangle that goes past it, though it has no rim there" {
  blade = samples.extruded([(-50.0, 1.0), (60.0, 0.0), (-50.0, -1.0)], -50.0, 150.0)
  expect not lines(blade)
}

fn rough_ground(edit rng: random.Rng) -> Mesh {
  (lumps, drift) = (12.0 * rng.float().powi(2), 9.0 * rng.float().powi(4))
  var shape = samples.ground(2 + rng.below(8), 0.0, 40.0, (_, _) => lumps * (rng.float() - 0.5))
  for edit position in shape.points { position.x += drift * rng.float() }
  for _ in 0..rng.below(3) { _ = shape.triangles.remove(rng.below(shape.triangles.size)) }
  shape
}

test "it never passes a triangle that has a point beyond the limit, and passes most others" {
  var lined = 0, within = 0
  for seed in 0..3000 {
    var rng = random.new(seed)
    shape = rough_ground(edit rng)
    corners = [(0.0, 0.0), (20.0, 0.0), (10.0, 20.0)].map(((x, y)) => {
      mesh.point(x + 20.0 * rng.float(), y + 20.0 * rng.float(), 4.0 * rng.float() - 2.0)
    })

    triangle = [corners[0], corners[1], corners[2]]
    is_within = covering.is_within(triangle, Surface(shape), 2.02)
    within += Int(is_within)
    if lines(shape, triangle) {
      expect is_within
      lined += 1
    }
  }

  expect lined > within / 2 > 100
}
