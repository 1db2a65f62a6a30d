import random
import ./samples

// Flat ground that stops short of the cage's far side, with a ledge above it.
fn scan() -> Mesh {
  floor = samples.sheet(20, (across, up) => mesh.point(40.0 * across, 35.0 * up, 0.0))
  ledge = samples.sheet(1, (across, up) => mesh.point(32.0 + 6.0 * across, 2.0 + 6.0 * up, 1.0))
  samples.joined(floor, ledge)
}

test "the report lists each fallback face by its number in the cage's file" {
  cage_mesh = samples.flat(2, 0.0, 40.0, 3.0)
  printed = text(scan(), encoder.encode(scan(), cage_mesh, 0.5, 5.0)).lines().map(line => copy line)
  expect printed[..3] == [
    "scan       445 vertices, 802 triangles",
    "cage       8 faces: 3 height-coded, 5 fallback",
    "levels     3 at 0",
  ]

  expect printed[5..] == [
    "tolerance  0.5",
    "error      largest 0.000, mean 0.000",
    "reach      5.000",
    "unreached  0 vertices of the scan",
    "fallback   face 3 at (33.333, 6.667, 3.000): a ray hit more than one layer",
    "fallback   face 5 at (13.333, 26.667, 3.000): a ray missed the scan",
    "fallback   face 6 at (6.667, 33.333, 3.000): a ray missed the scan",
    "fallback   face 7 at (33.333, 26.667, 3.000): a ray missed the scan",
    "fallback   face 8 at (26.667, 33.333, 3.000): a ray missed the scan",
  ]
}

// The model stores the cage's faces in another order than the file does.
test "a face with a bad ray is listed by its number, however the cage is ordered" (seed: u16) {
  var cage_mesh = samples.flat(2, 0.0, 40.0, 3.0), rng = random.new(seed)
  rng.shuffle(edit cage_mesh.triangles)
  if rng.below(2) == 0 { cage_mesh.turn_inside_out() }

  var wanted = List<Text>()
  for face in 0..8 {
    at = mesh.center(cage_mesh.corners(face))
    start = "fallback   face {face + 1} at ({at.x.to_fixed(3)}, {at.y.to_fixed(3)}, 3.000)"
    if at.y > 20.0 { wanted.push("{start}: a ray missed the scan") }
    if at.x > 30.0 and at.y < 10.0 { wanted.push("{start}: a ray hit more than one layer") }
  }

  expect lines(scan(), encoder.encode(scan(), cage_mesh, 0.5, 5.0))[9..] == wanted
}
