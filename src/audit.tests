import ./packed_mesh
import ./samples

fn hill() -> Mesh { samples.ground(3, 0.1, 30.0, (x, y) => x * y / 70.0) }

test "triangles that were packed pass, unless one is lost, added, moved or turned over" {
  packed = packed_mesh.pack(hill())
  var decoded = packed_mesh.unpack(packed.bytes), sources = copy packed.sources
  expect has_same_triangles(decoded, hill(), sources)

  match each(0..6) {
    0 => _ = decoded.triangles.pop()
    1 => decoded.triangles.push([0, 1, 2])
    2 => decoded.points[7].z += 0.26
    3 => decoded.triangles[5].swap(0, 1)
    4 => sources.swap(3, 4)
    else => (decoded.triangles[3], sources[3]) = (decoded.triangles[4], sources[4])
  }

  expect not has_same_triangles(decoded, hill(), sources)
}
