import codec
import random
import ./mesh { Point }
import ./samples

fn normal_in(bytes: [u8], triangle: Int) -> Point {
  at = 84 + 50 * triangle
  mesh.point(float_at(bytes, at), float_at(bytes, at + 4), float_at(bytes, at + 8))
}

test "a triangle's file, byte for byte" {
  bytes = write_binary(obj.read("v 0 0 -2\nv 0 1 -2\nv 0.1 0 -2\nf 1 2 3"), 0.0025)
  expect bytes[..80] == "Binary STL, decoded from a relief model".pad_end(80).bytes
  expect codec.hex(bytes[80..])
    == "01000000"
      + "0000000000000000000080bf"
      + "0000000000000000000000c0"
      + "000000000000803f000000c0"
      + "cdcccc3d00000000000000c0"
      + "0000"
}

// The corners are on a small grid, so that many are in line, and their areas are exact.
test "each triangle has its own corners, and a unit normal or zeros, in any units" (seed: u16) {
  var rng = random.new(seed)
  grid = samples.tangle(edit rng)
  unit = 1.0.ldexp(each(-140, 0, 120))
  shape = Mesh { ..grid, points: grid.points.map(at => at * unit) }
  bytes = write_binary(shape, unit / 4.0)
  back = read_binary(bytes)
  expect back.triangles.size == shape.triangles.size
  for at in 0..shape.triangles.size {
    expect back.corners(at) == shape.corners(at) and bytes.le16(84 + 50 * at + 48) == 0
    [a, b, c] = grid.corners(at)
    out = a.cross(b) + b.cross(c) + c.cross(a)
    if out == Point.zero() {
      expect bytes[84 + 50 * at..][..12].all(byte => byte == 0)
    } else {
      expect (normal_in(bytes, at) - out / out.length()).length() < 1e-7
    }
  }
}

// Floats are 1 apart here.
const far = 1e7

test "a point may move by just under the limit" {
  shape = Mesh {
    points: [mesh.point(far + 0.25, 0.0, 0.0), mesh.point(0.0, 1.0, 0.0), Point.zero()],
    triangles: [[0, 1, 2]],
  }

  expect read_binary(write_binary(shape, 0.25025)).points[0].x == far
  expect write_binary(shape, 0.25) fails :too_coarse
}

test "a mesh that floats hold exactly is written, however far off it is" {
  shape = samples.flat(2, far, far + 2.0, -far)
  expect read_binary(write_binary(shape, 2.5e-6)).corners(7) == shape.corners(7)
}

test "a mesh beyond the range of floats is refused" {
  unit = each(1e-200, 1e-46, 1e39, 1e200)
  shape = samples.flat(1, 0.0, unit)
  expect write_binary(shape, unit / 4.0) fails :too_coarse
}
