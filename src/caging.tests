import random
import ./mesh_file
import ./samples

// Two sheets that meet along x = 10, where they have only their end vertices in common.
fn mismatched_halves() -> Mesh {
  samples.joined(
    samples.sheet(7, (across, up) => bowl(10.0 * across, 10.0 * up)),
    samples.sheet(11, (across, up) => bowl(10.0 + 10.0 * across, 10.0 * up)),
  )
}

fn bowl(x: F64, y: F64) -> mesh.Point { mesh.point(x, y, (x - 10.0) * y * y / 200.0) }

test "corners in the middle of sides cost a cage none of its faces" {
  goal = each(20, 100, 340)
  rough = make(mismatched_halves(), 0.01, goal)
  expect rough.triangles.size == goal and cracks.first_cracked_face(rough) is none
}

test "any scan gets a cage that reads back the same, and is accepted" (seed: u32) {
  var rng = random.new(seed)
  (scan, max_faces) = (samples.tangle(edit rng), FaceCount(1 + rng.below(40)))
  tolerance = Tolerance([0.03, 0.3, 1.0][rng.below(3)])
  rough = make(scan, tolerance, max_faces)
  expect rough.triangles.size <= max_faces and cracks.first_cracked_face(rough) is none
  for format in mesh_file.Format.all {
    expect mesh_file.read(mesh_file.write(rough, format)) == rough
  }

  _ = encoder.encode(scan, rough, tolerance)
}
