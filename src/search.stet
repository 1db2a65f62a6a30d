// Chooses the cage that makes a scan's model small.
//
// The scan is thinned to a ladder of ever coarser cages. Fine ones cost more themselves, and coarse
// ones need more heights. Models are drafted from a likely rung, up and down until they grow.
//
// A cage is made in the scan's units, and tried in tolerances. Names tell those apart as they do in
// encoder.stet. A size is always in bytes.
import ./cracks
import ./encoder { Placement }
import ./finishing
import ./forecast
import ./mesh { Mesh }
import ./packed_mesh
import ./specimen { Specimen }
import ./thinning { Thinning }

// A cage that only serves to keep every triangle has at most this many faces.
pub const few_faces = 4

const rung_ratio = 1.4

// A face takes about two bytes, and the best cage is seldom over half of its model.
const min_bytes_per_face = 4

// The best cage is usually about this far from the scan.
const likely_error_in_tolerances = 3.0

// A walk ends at a rung that's this much worse than the best, or after this many that each gain
// less than `min_gain`.
const max_loss = 1.08
const patience = 3
const min_gain = 0.01

// It goes on to finer rungs regardless, while their cages take under this much of the best model.
// One fallback in a coarse cage can make a rung look far worse than its neighbors.
const cheap_share = 0.25

// A model with no kept triangles can be watertight, which is worth this many more bytes.
const watertight_worth = 1.05

// The scan thinned to some number of faces, and its usual distance from the scan.
data Rung { thin_in_units: Mesh, error_in_units: F64 }

// `size` is that of its model with heights, or none if that wasn't worth drafting.
data Trial { cage_in_units: Mesh, cage_size: Int, size: Int?, score: F64 }

pub fn best_cage(scan_in_units: Mesh, specimen: Specimen) -> Mesh {
  claim if succeeds { cracks.first_cracked_face(result) is none }

  Specimen { scan, tolerance, .. } = specimen

  // Rounding would ruin faces that are much smaller than the tolerance.
  packed_scan = packed_mesh.pack(scan.mesh)
  affordable = packed_scan.bytes.size.ceil_div(min_bytes_per_face)
  max_faces = (scan.mesh.area() + 16.0).to_int_clamped(1, affordable)
  rungs = ladder(scan_in_units, max_faces)

  // A single triangle of the scan is usually the cheapest cage in which to keep them all.
  var bare_cage_in_units = cracks.without_cracked_faces(scan_in_units.part([0]))
  var size_to_beat =
    Placement(bare_cage_in_units, scan, tolerance).all_kept_size(packed_scan, tolerance)
  for rung in rungs {
    if rung.thin_in_units.triangles.size > few_faces { continue }
    cage_in_units = finishing.finished(rung.thin_in_units, few_faces, specimen)
    size = Placement(cage_in_units, scan, tolerance).all_kept_size(packed_scan, tolerance)
    if size <= size_to_beat { (bare_cage_in_units, size_to_beat) = (cage_in_units, size) }
  }

  best = walk(rungs, specimen, size_to_beat)
  if best.size is some(size) and size <= size_to_beat {
    best.cage_in_units
  } else {
    bare_cage_in_units
  }
}

// It ends at one face, or once most of the scan is left out, as when that's in many pieces.
fn ladder(scan_in_units: Mesh, max_faces: Int) -> List<Rung> {
  var thinning = Thinning(scan_in_units), rungs = List<Rung>(), goal = max_faces
  whole = thinning.scan_area()
  loop {
    while thinning.face_count() > goal { thinning.thin(goal) }
    rungs.push(Rung { thin_in_units: thinning.to_mesh(), error_in_units: thinning.error() })
    if thinning.face_count() == 1 or thinning.scan_area() < whole / 2.0 { return rungs }
    goal = (F64(thinning.face_count()) / rung_ratio).to_int() else panic("it's a count")
  }
}

fn walk(rungs: [Rung], specimen: Specimen, size_to_beat: Int) -> Trial {
  likely_error_in_units = likely_error_in_tolerances * specimen.tolerance
  start = rungs.find_last_where(rung => rung.error_in_units <= likely_error_in_units) else 0
  var best = trial(rungs[start], specimen, size_to_beat)
  for step in [-1, 1] {
    var at = start + step, idle = 0
    while rungs.get(at) is some(rung) {
      // Coarser cages need more heights still, though the forecast can't see past its last level.
      if step > 0 and best.size is none and best.score > F64(best.cage_size + size_to_beat) {
        break
      }

      tried = trial(rung, specimen, size_to_beat)
      idle = if tried.score < (1.0 - min_gain) * best.score { 0 } else { idle + 1 }
      is_poor = idle >= patience or tried.score > max_loss * best.score
      is_cheap = F64(tried.cage_size) < cheap_share * best.score
      if tried.score < best.score { best = tried }
      if is_poor and not (step < 0 and is_cheap) { break }
      at += step
    }
  }

  best
}

fn trial(rung: Rung, specimen: Specimen, size_to_beat: Int) -> Trial {
  Specimen { scan, tolerance, .. } = specimen
  cage_in_units =
    finishing.finished(rung.thin_in_units, rung.thin_in_units.triangles.size, specimen)
  placed = Placement(cage_in_units, scan, tolerance)
  (cage_size, guess) = (placed.packed_cage.bytes.size, forecast.size(placed, scan))
  if guess > size_to_beat {
    return Trial { cage_in_units, cage_size, size: none, score: F64(guess) }
  }

  (found, written) = encoder.draft(placed, scan, tolerance)
  size = written.bytes.size
  worth = if found.kept.triangles.is_empty() { watertight_worth } else { 1.0 }
  Trial { cage_in_units, cage_size, size, score: F64(size) / worth }
}
