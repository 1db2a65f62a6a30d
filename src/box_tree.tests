import random
import ./samples

expect spread_bits(0b1011) == 0b1_000_001_001
expect spread_bits((1 << key_bits) - 1).count_ones() == key_bits

fn along(tree: BoxTree, start: Point, direction: Point, length: F64) -> List<u32> {
  var found = List<u32>()
  tree.each_along(start, direction, length, triangle => found.push(triangle))
  found
}

fn near(tree: BoxTree, center: Point, radius: F64) -> List<u32> {
  var found = List<u32>()
  tree.each_near(center, radius, triangle => {
    found.push(triangle)
    radius
  })

  found
}

// A corner is on the very edge of its triangle's box, so this is where rounding would lose it.
test "a search that only touches a corner finds its triangles, however far off they are" (
  seed: u8,
) {
  var rng = random.new(seed)
  shift = mesh.point(0.3, -0.7, 0.9) * F64(1 << rng.below(40))
  ball = samples.ball(2, _ => 9.7)
  shape = samples.joined(Mesh { ..ball, points: ball.points.map(at => at + shift) }, ball)
  tree = BoxTree(shape)
  slant = mesh.point(rng.float() - 0.5, rng.float() - 0.5, F64(rng.below(2))).normalize_or_zero()
  for triangle in 0..u32(shape.triangles.size) {
    corner = shape.corners(triangle)[rng.below(3)]
    for direction in [slant, mesh.point(0.0, -1.0, 0.0)] {
      expect along(tree, corner - direction * 5.0, direction, 5.001).has(triangle)
      expect near(tree, corner + direction * 0.5, 0.501).has(triangle)
    }
  }
}

test "a search visits only a few triangles" {
  tree = BoxTree(samples.flat(40, 0.0, 40.0))
  expect 1 <= along(tree, mesh.point(7.3, 9.6, -1.0), mesh.point(0.0, 0.0, 1.0), 2.0).size <= 12
  expect 1 <= near(tree, mesh.point(7.3, 9.6, 0.1), 0.2).size <= 12
}

test "triangles that all have one center are each visited once, but their repeats aren't" {
  count = each(0, 1, 5, 1000)
  var lines = Mesh {}
  for at in 0..count {
    end = mesh.point(F64(at), 0.0, 0.0)
    lines.append(Mesh { points: [-end, Point.zero(), end], triangles: [[0, 1, 2]] })
  }

  tree = BoxTree(samples.joined(lines, lines))
  expect near(tree, Point.zero(), 1.0).sorted() == List.filled_by(count, at => u32(at))
}

test "a far-off vertex doesn't slow the search, wherever it is in the file" {
  var shape = samples.flat(40, 0.0, 40.0), rng = random.new(1)
  rng.shuffle(edit shape.triangles)
  shape.points[each(0, shape.points.size / 2)].z = 1e11
  expect 1 <= near(BoxTree(shape), mesh.point(7.3, 9.6, 0.1), 0.2).size <= 12
}

test "a search visits only a few triangles, however many of them are rounded to the same ones" {
  var shape = samples.ball(each(16, 64), _ => 10.0)
  step = each(8.0, 15.0, 100.0)
  for edit position in shape.points {
    position = position.map(part => (part / step).round() * step)
  }

  tree = BoxTree(shape)
  for at in 0..shape.points.size by 97 { expect 1 <= near(tree, shape.points[at], 0.1).size <= 100 }
}
