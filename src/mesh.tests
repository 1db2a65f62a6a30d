const origin = point(0.0, 0.0, 0.0)
const east = point(1.0, 0.0, 0.0)
const north = point(0.0, 1.0, 0.0)

expect normal([origin, east, north]) == point(0.0, 0.0, 1.0)

test "loose points are dropped" {
  loose = Mesh { points: [origin, point(9.0, 9.0, 9.0), east, north], triangles: [[3, 0, 2]] }
  expect loose.without_loose_points()
    == Mesh { points: [origin, east, north], triangles: [[2, 0, 1]] }
}

test "welding joins equal points, even if one has a negative zero" {
  apart = Mesh { points: [origin, east, north, -origin, east], triangles: [[0, 1, 2], [4, 3, 2]] }
  expect apart.welded() == Mesh { points: [origin, east, north], triangles: [[0, 1, 2], [1, 0, 2]] }
}
