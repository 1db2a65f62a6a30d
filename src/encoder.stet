// Turns a scan and its cage into a model, and measures the model as the decoder will read it.
//
// This is where the scan's own units are turned into tolerances, so the name of a length says which
// it's in. A mesh is in tolerances, unless its name ends in `_in_units`.
import parallel
import extra/space
import ./audit
import ./budget
import ./cage { Cage }
import ./covering
import ./fit { Fit }
import ./mesh { Mesh, Point }
import ./model { Sections, Tolerance }
import ./packed_mesh { Packed }
import ./packed_relief
import ./relief { Relief }
import ./sizing
import ./surface { Surface }

// A coordinate is more than `packed_mesh.max_coordinate` times the tolerance.
pub data ToleranceTooFine {}

// How far a vertex of the scan is from the model, and whether the part of the model that's nearest
// is a kept triangle.
pub data Deviation { distance_in_tolerances: F64, is_kept: Bool }

pub data Encoded {
  bytes: List<u8>,
  tolerance: Tolerance,
  reach_in_units: F64,
  // The cage as the model has it, and the position that each of its faces had in the given cage.
  cage: Cage,
  sources: List<Int>,
  fit: Fit,
  // There's one for each vertex of the scan.
  deviations: List<Deviation>,
}

// The scan and the cage both need a triangle, and no loose points.
// Tests of heights turn `compares_sizes` off, since most small scans would be stored without any.
pub fn encode(
  scan_in_units: Mesh,
  cage_in_units: Mesh,
  tolerance: Tolerance,
  reach_in_units: F64? = none,
  compares_sizes: Bool = true,
) -> Encoded {
  claim if succeeds { result.fit.lists_its_fallbacks() }

  // Every model goes through the checks below. No test would notice if one of them were dropped.
  claim if succeeds { audit.are_on_their_rays returned true }
  claim if succeeds {
    result.deviations.size == scan_in_units.points.size and every deviation in result.deviations {
      deviation.distance_in_tolerances <= budget.max_error
    }
  }

  claim if succeeds { reads_back(result.bytes, tolerance, result.fit) }

  scan = Surface(in_tolerances(scan_in_units, tolerance))
  placed = Placement(cage_in_units, scan, tolerance, reach_in_units)
  var (found, written) = draft(placed, scan, tolerance)

  // With no heights, every triangle is kept already.
  if compares_sizes and not found.relief.heights.is_empty() {
    size = written.bytes.size
    if packed_mesh.pack_within(scan.mesh, size) is some(packed_scan)
        and placed.all_kept_size(packed_scan, tolerance) < size {
      face_count = placed.cage.face_count()
      found =
        fit.all_kept(scan.mesh, face_count, found.fallbacks, :heights_larger, found.stray_count)
      written = write(tolerance, placed, found)
    }
  }

  Written { bytes, shape } = take written
  Placement { packed_cage, cage, reach_in_tolerances, .. } = take placed
  levels = found.relief.levels
  if not audit.are_on_their_rays(shape.mesh.points, cage, levels, scan, reach_in_tolerances) {
    panic("a decoded vertex isn't where its ray met the scan")
  }

  Encoded {
    deviations: measure(scan.mesh.points, shape, found.kept.triangles.size),
    bytes,
    tolerance,
    reach_in_units: reach_in_tolerances * tolerance,
    cage,
    sources: packed_cage.sources,
    fit: found,
  }
}

// A cage that's ready for its rays. `unrounded_cage` is the given one, facing out.
pub data Placement {
  unrounded_cage: Mesh,
  packed_cage: Packed,
  cage: Cage,
  reach_in_tolerances: F64,
}

pub fn Placement.new(
  cage_in_units: Mesh,
  scan: Surface,
  tolerance: Tolerance,
  reach_in_units: F64? = none,
) -> Placement {
  var unrounded_cage = in_tolerances(cage_in_units.welded(), tolerance)
  if sizing.is_inside_out(unrounded_cage, scan) { unrounded_cage.turn_inside_out() }

  // Heights are measured from the cage as the decoder will see it, after rounding.
  packed_cage = packed_mesh.pack(unrounded_cage)
  cage = Cage(packed_mesh.unpack(packed_cage.bytes) catch _ { panic("the cage reads back") })
  wanted_in_tolerances = reach_in_units.map(length => length / tolerance)
    else sizing.default_reach(Surface(cage.mesh), scan)
  reach_in_tolerances = min(wanted_in_tolerances, longest_useful_reach(cage, scan))
  Placement { unrounded_cage, packed_cage, cage, reach_in_tolerances }
}

// Returns the size of the model that `fit.all_kept` would give in this cage.
pub fn Placement.all_kept_size(self, packed_scan: Packed, tolerance: Tolerance) -> Int {
  model_bytes(tolerance, self, relief.no_heights(@cage.face_count()), packed_scan).size
}

// Returns the model with heights, even if the scan's own triangles would be smaller.
pub fn draft(placed: Placement, scan: Surface, tolerance: Tolerance) -> (Fit, Written) {
  claim result.0.lists_its_fallbacks() and reads_back(result.1.bytes, tolerance, result.0)

  var found = fit.fit(placed.cage, scan, placed.reach_in_tolerances)
  var written = write(tolerance, placed, found)

  // Whatever the heights turn out not to cover is kept. That only adds to the model, so the rest
  // needn't be measured again.
  lost = covering.uncovered(scan.mesh, found.unsurveyed, written.shape)

  if not lost.is_empty() {
    found.kept.append(scan.mesh.part(lost))
    written = write(tolerance, placed, found)
  }

  (found, written)
}

// A model's bytes, and the mesh that `decode` would make of them.
pub data Written { bytes: List<u8>, shape: Surface }

// Writes a model, and makes sure that each part of it reads back.
fn write(tolerance: Tolerance, placed: Placement, found: Fit) -> Written {
  claim reads_back(result.bytes, tolerance, found)
  claim audit.has_same_triangles(
    model.read(result.bytes).cage.mesh,
    placed.unrounded_cage,
    placed.packed_cage.sources,
  )

  packed_kept = packed_mesh.pack(found.kept)
  bytes = model_bytes(tolerance, placed, found.relief, packed_kept)
  decoded = model.read(bytes) catch _ { panic("the model reads back") }
  if decoded.tolerance != tolerance { panic("the tolerance didn't read back") }
  if decoded.relief != found.relief { panic("the heights didn't read back") }
  cage_sources = placed.packed_cage.sources
  if not audit.has_same_triangles(decoded.cage.mesh, placed.unrounded_cage, cage_sources) {
    panic("the cage didn't read back")
  }

  if not audit.has_same_triangles(decoded.kept, found.kept, packed_kept.sources) {
    panic("the kept triangles didn't read back")
  }

  // The decoder works in the scan's units, and whatever that rounds is measured too.
  var shape = decoded.to_mesh()
  for edit position in shape.points { position /= tolerance }
  Written { bytes, shape: Surface(shape) }
}

fn model_bytes(
  tolerance: Tolerance,
  placed: Placement,
  coded: Relief,
  packed_kept: Packed,
) -> List<u8> {
  model.write(tolerance, Sections {
    cage: placed.packed_cage.bytes,
    relief: packed_relief.pack(coded, placed.cage),
    kept: packed_kept.bytes,
  })
}

spec fn reads_back(bytes: [u8], tolerance: Tolerance, found: Fit) -> Bool {
  model.read(bytes) returns decoded
    and decoded.tolerance == tolerance
    and decoded.relief == found.relief
    and audit.has_same_triangles(decoded.kept, found.kept, packed_mesh.pack(found.kept).sources)
}

pub fn check_range(shape_in_units: Mesh, tolerance: Tolerance) {
  limit = F64(packed_mesh.max_coordinate)
  if shape_in_units.points.any(position => (position / tolerance).max_abs_component() > limit) {
    fail ToleranceTooFine {}
  }
}

pub fn in_tolerances(shape_in_units: Mesh, tolerance: Tolerance) -> Mesh {
  check_range(shape_in_units, tolerance)
  points = shape_in_units.points.map(position => position / tolerance)
  Mesh { points, triangles: shape_in_units.triangles }
}

// A longer ray would hit nothing more, and would lose precision.
fn longest_useful_reach(cage: Cage, scan: Surface) -> F64 {
  cage_box = space.Bounds.from_points(cage.mesh.points)
  both = cage_box.union(space.Bounds.from_points(scan.mesh.points))
  both.size().length() + 1.0
}

// Measures each vertex of the scan against all of the decoded model. This shares nothing with the
// way that levels were chosen, so a mistake there stops the run before anything is saved.
fn measure(points: [Point], shape: Surface, kept_count: Size) -> List<Deviation> {
  claim result.size == points.size
  claim every deviation in result { deviation.distance_in_tolerances <= budget.max_error }

  first_kept = shape.mesh.triangles.size - kept_count
  parallel.map(points, position => {
    nearest =
      shape.nearest(position, budget.max_error) else panic("a vertex is beyond the tolerance")
    Deviation { distance_in_tolerances: nearest.distance, is_kept: nearest.triangle >= first_kept }
  })
}
