import ./mesh { Mesh }
import ./samples

// A flat face with sides of 256, so that 8 steps make a length of 1.
fn flat_face() -> Prism {
  Prism {
    corners: [Point.zero(), mesh.point(256.0, 0.0, 0.0), mesh.point(0.0, 256.0, 0.0)],
    directions: [mesh.point(0.0, 0.0, 1.0); 3],
  }
}

// The scan has a vertex at each multiple of 10.
fn scan_of(height: fn(F64, F64) -> F64) -> Mesh { samples.ground(28, -10.0, 270.0, height) }

fn pin_at(position: Point) -> Pin { Pin { position, u: position.x * 8.0, v: position.y * 8.0 } }

fn surveyed(scan: Mesh, sides: [Level; 3] = [0, 0, 0]) -> Survey {
  inside = scan.points.filter(at => at.x >= 0.0 and at.y >= 0.0 and at.x + at.y <= 256.0)
  var found = Survey(flat_face(), Share { pins: inside.map(at => pin_at(at)) })
  found.settle(sides, Surface(scan), 100.0)
  found
}

fn bump(x: F64, y: F64, height: F64) -> F64 {
  if x.is_near(90.0, 1.0) and y.is_near(40.0, 1.0) { height } else { 0.0 }
}

test "a plane needs only its corners" {
  found = surveyed(scan_of((x, y) => 5.2 + x / 16.0 - y / 8.0))
  expect found.pattern.level == 0 and found.heights == [10, 42, -54]
}

test "a finer neighbor adds heights along the shared side alone" {
  found = surveyed(scan_of((x, _) => x / 16.0), [2, 0, 0])
  expect found.pattern == Pattern { level: 0, sides: [2, 0, 0] }
  expect found.heights == [0, 8, 16, 24, 32, 0]
}

test "each level allows four times the curvature" {
  // The middle of a side sags by 0.6 * 4^level.
  level = each(0..4)
  sag = 0.6 * F64(1 << (2 * level))
  expect surveyed(scan_of((x, _) => sag * x * (256.0 - x) / 16384.0)).pattern.level == level
}

test "a bump between the first rays is found, unless it's within the tolerance" {
  expect surveyed(scan_of((x, y) => bump(x, y, 0.9))).pattern.level == 0
  expect surveyed(scan_of((x, y) => bump(x, y, 3.0))).pattern.level >= 4
}

test "a crease is found though the scan has no vertex in the face" {
  roof = samples.ground(2, -172.0, 428.0, (x, _) => -(x - 128.0).abs() / 8.0)
  moved = Mesh { ..roof, points: roof.points.map(at => mesh.point(at.x, at.y + 100.0, at.z)) }
  expect surveyed(moved).pattern.level == 1
}

test "a ridge between the first rays is found by the edge along its crest" {
  section = [(-10.0, 0.0), (82.0, 0.0), (90.0, 3.0), (98.0, 0.0), (270.0, 0.0)]
  scan = Surface(samples.extruded(section, -10.0, 270.0))
  (start, end) = (pin_at(mesh.point(90.0, 0.0, 3.0)), pin_at(mesh.point(90.0, 166.0, 3.0)))
  var found = Survey(flat_face(), Share { pins: [], cut_edges: [(start, end)] })
  found.settle([0, 0, 0], scan, 100.0)
  expect found.pattern.level == 5
}

test "an edge is close only if both of its ends are" {
  (whole, corners) = (Pattern { level: 0, sides: [0, 0, 0] }, flat_face().corners)
  low = pin_at(mesh.point(10.0, 10.0, 0.0))
  height = each(0.98, 1.0)
  high = pin_at(mesh.point(90.0, 40.0, height))
  expect is_path_close(whole, corners, low, high) == (height < 0.99)
  expect is_path_close(whole, corners, high, low) == (height < 0.99)
}

test "an edge on a plane passes, though the rays bend its path across the face" {
  leaning = [mesh.point(-0.6, 0.0, 0.8), mesh.point(0.6, 0.0, 0.8), mesh.point(0.0, 0.6, 0.8)]
  rays = Prism { ..flat_face(), directions: leaning }
  ends = [mesh.point(20.0, 30.0, 8.0), mesh.point(200.0, 60.0, 98.0)].map(position => {
    Pin(position, rays.locate(position) else panic("it's over the face"))
  })

  slope = Surface(samples.ground(1, -500.0, 900.0, (x, _) => x / 2.0 - 2.0))
  var found = Survey(rays, Share { pins: ends, edges: [(0, 1)] })
  found.settle([4, 4, 4], slope, 400.0)

  // The small triangles' own edges take bent paths too, until they're this short.
  expect found.pattern.level == 2
  points = found.place_vertices(slope, 400.0)
  expect not is_path_close(found.pattern, points, ends[0], ends[1])
}

test "a hole in flat ground isn't paved over" {
  var holed = scan_of((_, _) => 0.0)
  hole = mesh.point(90.0, 40.0, 0.0)
  holed.triangles.retain(corners => corners.all(at => holed.points[at] != hole))
  expect surveyed(holed.without_loose_points()) fails :missed
}

test "an overhang is ambiguous" {
  ledge = samples.flat(2, 70.0, 90.0, 8.0)
  expect surveyed(samples.joined(scan_of((_, _) => 0.0), ledge)) fails :ambiguous
}

test "a needle that no level can follow is too rough" {
  expect surveyed(scan_of((x, y) => bump(x, y, 95.0))) fails :too_rough
}

fn highest_level_with(pin_count: Size) -> Level {
  Survey(flat_face(), Share { pins: List.filled(pin_count, pin_at(Point.zero())) }).highest_level()
}

expect [0, 1023, 1024, 16_384, 70_000].map(count => highest_level_with(count)) == [7, 7, 8, 10, 10]
