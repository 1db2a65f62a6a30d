// Makes a cage for a scan.
import ./cracks
import ./encoder
import ./finishing
import ./mesh { Mesh }
import ./model { Tolerance }
import ./search
import ./specimen { Specimen }
import ./thinning

pub type FaceCount = Int where it >= 1, "must be at least 1"

// The scan needs a triangle, and no loose points. It fails if `encoder.encode` would.
pub fn make(scan: Mesh, tolerance: Tolerance, max_faces: FaceCount? = none) -> Mesh {
  claim if succeeds { cracks.first_cracked_face(result) is none }

  encoder.check_range(scan, tolerance)
  is_small = scan.triangles.size <= (max_faces else search.few_faces)
  if is_small and cracks.first_cracked_face(scan) is none { return scan }

  if max_faces is some(count) {
    finishing.finished(thinning.thinned(scan, count), count, Specimen(scan, tolerance))
  } else {
    search.best_cage(scan, Specimen(scan, tolerance))
  }
}
