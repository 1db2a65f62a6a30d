import random
import ./mesh_file
import ./samples

// Two sheets that meet along x = 10, where they have only their end vertices in common.
fn mismatched_halves() -> Mesh {
  samples.joined(
    samples.sheet(7, (across, up) => bowl(10.0 * across, 10.0 * up)),
    samples.sheet(11, (across, up) => bowl(10.0 + 10.0 * across, 10.0 * up)),
  )
}

fn bowl(x: F64, y: F64) -> mesh.Point { mesh.point(x, y, (x - 10.0) * y * y / 200.0) }

test "corners in the middle of sides cost a cage none of its faces" {
  goal = each(20, 100, 340)
  cage_mesh = make(mismatched_halves(), 0.01, goal)
  expect cage_mesh.triangles.size == goal and cracks.first_cracked_face(cage_mesh) is none
}

test "any scan gets a cage that reads back the same, and is accepted" (seed: u32) {
  var rng = random.new(seed)
  scan = samples.tangle(edit rng)
  max_faces = if rng.below(2) == 0 { FaceCount(1 + rng.below(40)) } else { none }
  tolerance = Tolerance([0.03, 0.3, 1.0][rng.below(3)])
  cage_mesh = make(scan, tolerance, max_faces)
  if max_faces is some(count) { expect cage_mesh.triangles.size <= count }
  expect cracks.first_cracked_face(cage_mesh) is none
  for format in mesh_file.Format.all {
    expect mesh_file.read(mesh_file.write(cage_mesh, format)) == cage_mesh
  }

  _ = encoder.encode(scan, cage_mesh, tolerance)
}

test "a scan of four triangles is its own cage, unless it would be refused" {
  plate = samples.extruded([(0.0, 0.0), (1.0, 0.0), (2.0, 0.0)], 0.0, 1.0)
  expect make(plate, 0.01) == plate

  points = [(0.0, 0.0), (2.0, 0.0), (1.0, 1.0), (1.0, 0.0), (1.0, -1.0)]
  cracked = Mesh {
    points: points.map(((x, y)) => mesh.point(x, y, 0.0)),
    triangles: [[0, 1, 2], [1, 3, 4], [3, 0, 4]],
  }

  expect cracks.first_cracked_face(cracked) == 0
  expect cracks.first_cracked_face(make(cracked, 0.01, each(none, 3, 4))) is none
}
