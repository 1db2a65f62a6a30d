// A scan that cages are being fitted to.
import ./encoder
import ./mesh { Mesh }
import ./model { Tolerance }
import ./rim
import ./surface { Surface }

// `rim` is where the scan ends. Both are in tolerances. Edges of the rim
// that are joined to each other have the same item in `loops`.
pub data Specimen { scan: Surface, rim: Surface, loops: List<Size>, tolerance: Tolerance }

pub fn Specimen.new(scan_in_units: Mesh, tolerance: Tolerance) -> Specimen {
  scan = Surface(encoder.in_tolerances(scan_in_units, tolerance))
  edges = rim.of(scan.mesh)
  labels = edges.piece_labels()
  Specimen {
    loops: edges.triangles.map(edge => labels[edge[0]]),
    rim: Surface(edges),
    scan,
    tolerance,
  }
}
