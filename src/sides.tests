type Corner = u32 where it < 5

test "it agrees with trying every side" (corners: List<[Corner; 3]>, from: Corner, to: Corner) {
  triangles = corners.map(([a, b, c]) => [u32(a), u32(b), u32(c)])
  var wanted = List<Side>()
  for at, triangle in triangles {
    for side in 0..3 {
      if triangle[side] == from and triangle[(side + 1) % 3] == to {
        wanted.push(Side { to, triangle: u32(at) })
      }
    }
  }

  shape = Mesh { points: List.filled(5, mesh.Point.zero()), triangles }
  expect Sides(shape).between(from, to) == wanted
}
