import random
import ./obj
import ./samples

fn nearest(shape: Mesh) -> List<FloatPoint> { shape.points.map(at => at.to_f32()) }

// Returns 1 for each triangle that faces as it did, -1 if it's turned over and 0 if it's flattened.
fn facings(shape: Mesh, points: [FloatPoint]) -> List<F64> {
  rounded = Mesh { ..shape, points: points.map(at => at.to_f64()) }
  List.filled_by(shape.triangles.size, at => {
    mesh.normal(shape.corners(at)).dot(mesh.normal(rounded.corners(at))).sign()
  })
}

test "a mesh without slivers gets the nearest floats" {
  shape = samples.ball(8, direction => 10.0 + direction.x)
  expect narrow(shape, 0.00025) == nearest(shape)
}

// Floats are 1 apart here.
const far = mesh.point(1e7, 1e7, 0.0)

fn far_off(text: Str) -> Mesh {
  var shape = obj.read(text)
  for edit position in shape.points { position += far }
  shape
}

test "a sliver that the nearest floats would turn over or flatten keeps facing its way" {
  (corners, facing) = each(
    ("v 0 0 0\nv 100 0 0\nv 50 0.1 0", 0.0),
    ("v 0 0 0\nv 0.4 0.3 0\nv 0.2 0.2 0", 0.0),
    ("v 0 0.4 0\nv 100 1.4 0\nv 5 0.49 0", -1.0),
  )

  shape = far_off("{corners}\nf 1 2 3")
  expect facings(shape, nearest(shape)) == [facing]
  expect facings(shape, narrow(shape, 5.0) else panic("it's refused")) == [1.0]
}

test "a sliver is refused if it can only face its way by moving too far" {
  shape = far_off("v 0 0 0\nv 100 0 0\nv 50 0.1 0\nf 1 2 3")
  expect are_near(shape, nearest(shape), 0.25) and narrow(shape, 0.25) is none
}

test "corners that are in line on the model's grid get the nearest floats" (seed: u16) {
  var rng = random.new(seed)
  (start, stride) = (
    mesh.point(F64(rng.below(9000)), F64(rng.below(9000)), F64(rng.below(9000))),
    mesh.point(F64(rng.below(9)), F64(rng.below(9)), F64(rng.below(9))),
  )

  points = List.filled_by(3, _ => (start + stride * F64(rng.below(50))) * 0.0025)
  shape = Mesh { points, triangles: [[0, 1, 2]] }
  expect narrow(shape, 0.0025) == nearest(shape)
}

fn check_sheet_of_slivers(seed: u16) {
  var rng = random.new(seed)
  (along, across) = (
    mesh.point(1.0, rng.float() - 0.5, rng.float() - 0.5),
    mesh.point(rng.float() - 0.5, 1.0, rng.float() - 0.5),
  )

  // Every other row is about a tenth as wide as the gap between floats.
  shape = samples.sheet(8, (u, v) => {
    row = 8.0 * v
    mesh.point(300.0, 200.0, 100.0) + along * u + across * ((row / 2.0).floor() + row * 3e-6)
  })

  points = narrow(shape, 0.0025) else panic("it's refused")
  expect facings(shape, points).all(facing => facing == 1.0)
  for at, position in points {
    expect (position.to_f64() - shape.points[at]).length() < 3e-4
  }
}

test "a tilted sheet with rows of slivers keeps every triangle facing its way" (seed: u16) {
  check_sheet_of_slivers(seed)
}

test "neighboring slivers don't undo each other's widening" { check_sheet_of_slivers(30591) }
