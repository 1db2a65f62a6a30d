import random
import ./samples

fn lumpy_ball() -> Mesh { samples.ball(8, at => 10.0 + (3.0 * at.x).sin() * at.z) }

test "a closed mesh stays closed and faces out, with the most faces that it can have" {
  goal = each(8, 9, 50, 301, 767)
  thin = thinned(lumpy_ball(), goal)
  expect thin.triangles.size == goal - goal % 2 and samples.is_watertight(thin)
  expect thin.points.all(position => lumpy_ball().points.has(position))
  for at in 0..thin.triangles.size {
    expect mesh.normal(thin.corners(at)).dot(mesh.center(thin.corners(at))) > 0.0
  }
}

test "a ball can have as few as one face" {
  goal = each(1..=4)
  expect thinned(lumpy_ball(), goal).triangles.size == goal
}

test "a plate has just the faces that were asked for, and keeps its outline" {
  goal = each(2..=18)
  thin = thinned(samples.flat(3, 0.0, 9.0), goal)
  expect thin.triangles.size == goal and thin.area() == 81.0
}

test "a seam of repeated vertices, or a repeated triangle, doesn't split the mesh" {
  ball = lumpy_ball()
  twice = Mesh { ..ball, triangles: ball.triangles.flat_map(corners => [corners, corners].list()) }
  expect samples.is_watertight(thinned(samples.separated(twice), 60))
}

test "specks, pinholes and fins go before the broad shape does" {
  var scan = samples.ball(32, _ => 10.0)
  for at in reverse 0..scan.triangles.size by 41 {
    [a, b, _] = scan.triangles[at]
    above = scan.points[a] * 1.02
    match at % 3 {
      0 => _ = scan.triangles.remove(at)
      1 => {
        scan.triangles.push([a, b, u32(scan.points.size)])
        scan.points.push(above)
      }
      else => {
        speck = samples.ball(1, _ => 0.3)
        scan.append(Mesh { ..speck, points: speck.points.map(position => position + above) })
      }
    }
  }

  thin = thinned(scan.without_loose_points(), 100)
  expect thin.triangles.size == 100 and samples.is_watertight(thin) and thin.area() > 1100.0
}

test "the hub of a large fan, or the spine of a large book, takes no long time" {
  is_book = each(false, true)
  var scan = Mesh { points: [Point.zero(), mesh.point(0.0, 0.0, 1.0)] }
  for at in 0..20_000 {
    scan.points.push(mesh.point((F64(at) / 3200.0).cos(), (F64(at) / 3200.0).sin(), 0.0))
    scan.triangles.push([0, u32(if is_book { 1 } else { at + 1 }), u32(at + 2)])
  }

  expect thinned(scan, 10).triangles.size == 10
}

test "the units don't matter" {
  scale = 1.0.ldexp(each(-900, 900))
  scaled = Mesh { ..lumpy_ball(), points: lumpy_ball().points.map(at => at * scale) }
  expect thinned(scaled, 40).triangles == thinned(lumpy_ball(), 40).triangles
}

test "any triangles at all are thinned to the goal, or one below it" (seed: u32) {
  var rng = random.new(seed)
  scan = samples.tangle(edit rng)
  goal = 1 + rng.below(Thinning(scan).face_count())
  thin = thinned(scan, goal)
  expect max(goal - 1, 1) <= thin.triangles.size <= goal and not thin.used_points().has(false)
}

test "a mesh that's tiny, for how far out it is, keeps its place" {
  scan = samples.sheet(3, (across, up) => mesh.point(across * 1e-200, up * 1e-200, 1e200))
  expect thinned(scan, 4).points.all(position => position.z == 1e200)
}
