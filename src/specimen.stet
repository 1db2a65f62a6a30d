// A scan that cages are being fitted to.
import ./encoder
import ./mesh { Mesh }
import ./model { Tolerance }
import ./rim { Rim }
import ./surface { Surface }

// The scan and its rim are in tolerances. `loops` is `rim.loops()`, which is only worked out once.
pub data Specimen { scan: Surface, rim: Rim, loops: List<Size>, tolerance: Tolerance }

pub fn Specimen.new(scan_in_units: Mesh, tolerance: Tolerance) -> Specimen {
  scan = Surface(encoder.in_tolerances(scan_in_units, tolerance))
  rim = Rim(scan.mesh)
  Specimen { loops: rim.loops(), scan, rim, tolerance }
}
