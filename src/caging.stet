// Makes a cage for a scan.
import ./cracks
import ./encoder
import ./mesh { Mesh }
import ./model { Tolerance }
import ./thinning

pub type FaceCount = Int where it >= 1, "must be at least 1"

// Closing one crack can open another, so after this many tries their faces are dropped.
const max_mendings = 4

// The scan needs a triangle, and no loose points. It fails if `encoder.encode` would.
pub fn make(scan: Mesh, tolerance: Tolerance, max_faces: FaceCount) -> Mesh {
  claim if succeeds { cracks.first_cracked_face(result) is none }

  encoder.check_range(scan, tolerance)
  if scan.triangles.size <= max_faces and cracks.first_cracked_face(scan) is none { return scan }
  cracks.without_cracked_faces(mended(thinning.thinned(scan, max_faces), max_faces))
}

// Joins the two sides of each crack.
fn mended(take thin: Mesh, max_faces: FaceCount) -> Mesh {
  var shape = thin
  for _ in 0..max_mendings {
    shape = thinning.thinned(cracks.split(shape) else break, max_faces)
  }

  shape
}
