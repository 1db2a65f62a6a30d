// A scan that cages are being fitted to.
import ./encoder
import ./mesh { Mesh }
import ./model { Tolerance }
import ./rim
import ./surface { Surface }

// `target` is the scan, and `rim` is where it ends. Both are in tolerances. Edges of the rim
// that are joined to each other have the same item in `loops`.
pub data Specimen { target: Surface, rim: Surface, loops: List<Size>, tolerance: Tolerance }

pub fn Specimen.new(scan: Mesh, tolerance: Tolerance) -> Specimen {
  target = Surface(encoder.in_tolerances(scan, tolerance))
  edges = rim.of(target.mesh)
  labels = edges.piece_labels()
  Specimen {
    loops: edges.triangles.map(edge => labels[edge[0]]),
    rim: Surface(edges),
    target,
    tolerance,
  }
}
