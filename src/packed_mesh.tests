import ./samples

type Corner = u32 where it < 6

// Checks that each triangle comes back once, turning the same way, with its corners barely moved.
fn expect_round_trip(shape: Mesh) {
  packed = pack(shape)
  found = unpack(packed.bytes)
  expect packed.sources.sorted() == List.filled_by(shape.triangles.size, at => at)
  expect found.triangles.size == shape.triangles.size
  expect found.points.size == shape.without_loose_points().points.size
  for at, source in packed.sources {
    (got, wanted) = (found.corners(at), shape.corners(source))
    expect [0, 1, 2].any(turn => {
      [0, 1, 2].all(corner => (got[corner] - wanted[(corner + turn) % 3]).length() < 0.22)
    })
  }
}

// With only six points, these are often repeated, flattened, or three to an edge.
test "any triangles read back" (corners: List<[Corner; 3]>, coordinates: [[i16; 3]; 6]) {
  points = coordinates.map(at => mesh.point(F64(at[0]), F64(at[1]), F64(at[2])) / 7.0)
  expect_round_trip(Mesh {
    points,
    triangles: corners.map(([a, b, c]) => [u32(a), u32(b), u32(c)]),
  })
}

test "the furthest coordinates read back" {
  far = F64(max_coordinate)
  expect_round_trip(samples.ground(1, -far, far, (x, y) => if x == y { far } else { -far }))
}

test "a smooth ball takes under 3 bytes a vertex" {
  shape = samples.ball(16, _ => 200.0)
  expect_round_trip(shape)
  expect pack(shape).bytes.size < 3 * shape.points.size
}

test "any numbers give a mesh or are refused" (count: Corner, numbers: List<Corner>) {
  var writer = Writer(), walk = Walk {}
  writer.put(edit walk.number_odds, count)
  for number in numbers { writer.put(edit walk.step_odds[Int(number) % 5], number) }
  found = unpack(writer.finish()) catch _ { return }
  expect found.triangles.all(corners => corners.all(corner => corner < found.points.size))
}

test "packing gives up just if the bytes would be too many" {
  shape = samples.ball(each(1, 4), _ => 200.0)
  packed = pack(shape)
  for max_size in 0..packed.bytes.size { expect pack_within(shape, max_size) is none }
  expect pack_within(shape, packed.bytes.size) == packed
}
