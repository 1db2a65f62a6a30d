import ./packed_mesh
import ./relief { Relief }
import ./samples { flat }

fn hill() -> Mesh { samples.ground(3, 0.1, 30.0, (x, y) => x * y / 70.0) }

test "triangles that were packed pass, unless one is lost, added, moved or turned over" {
  packed = packed_mesh.pack(hill())
  var decoded = packed_mesh.unpack(packed.bytes), sources = copy packed.sources
  expect has_same_triangles(decoded, hill(), sources)

  match each(0..6) {
    0 => _ = decoded.triangles.pop()
    1 => decoded.triangles.push([0, 1, 2])
    2 => decoded.points[7].z += 0.26
    3 => decoded.triangles[5].swap(0, 1)
    4 => sources.swap(3, 4)
    else => (decoded.triangles[3], sources[3]) = (decoded.triangles[4], sources[4])
  }

  expect not has_same_triangles(decoded, hill(), sources)
}

// Two faces at different levels, whose 16 heights put them on the ground at 0.
fn passes(scan: Mesh, change: fn(edit List<Point>)) -> Bool {
  cage = Cage(flat(1, 0.0, 64.0, 5.0))
  coded = Relief { levels: [2, 0], heights: List.filled(16, -10) }
  var points = coded.to_mesh(cage).points
  change(edit points)
  are_on_their_rays(points, cage, coded.levels, Surface(scan), 20.0)
}

test "each decoded vertex has to be within the tolerance of its own ray's hit" {
  (ground, vertex) = (flat(1, 0.0, 64.0), each(0..16))
  expect passes(ground, (edit points) => points[vertex].z = 1.0)
  expect not passes(ground, (edit points) => points[vertex].z = each(-1.01, 1.01))

  // These are still on the scan, but not where their rays are.
  expect not passes(ground, (edit points) => points.swap(vertex, (vertex + 1) % 16))
}

test "a height doesn't pass if its ray misses or is ambiguous" {
  out_of_reach = flat(1, 0.0, 64.0, -16.0)
  with_ledge = samples.joined(flat(1, 0.0, 64.0), flat(1, 15.0, 17.0, 0.75))
  expect not passes(each(out_of_reach, with_ledge), (edit _points) => {})
}
