// Fits every face of the cage to the scan.
import ./cage { Cage }
import ./holes
import ./lattice { Level, Pattern }
import ./layout { Layout }
import ./mesh { Mesh }
import ./owners { Owners }
import ./ray_index { RayIndex }
import ./relief { Relief }
import ./remainder { Remainder }
import ./sharing
import ./surface { Surface }
import ./survey { Reason, Survey }

// With more heights than this for each vertex of the scan and each face of the cage, besides some
// spare ones, the scan's own triangles are smaller. Going on could take all memory.
const max_heights_each = 16
const spare_heights = 1_000_000

// Heights are counted after this many faces, whatever the number of cores.
const batch_size = 1024

pub data Fallback { face: Int, reason: Reason }

pub data Fit {
  relief: Relief,
  fallbacks: List<Fallback>,
  // The scan's own triangles, for the fallback faces and for what no face reaches.
  kept: Mesh,
  // The positions of the scan's other triangles that no one face has checked all of.
  unsurveyed: List<u32>,
  // How many of the scan's vertices no face reaches.
  stray_count: Int,
}

// Whether `fallbacks` has each face that's stored without heights, and no other.
pub spec fn Fit.lists_its_fallbacks(self) -> Bool {
  levels = @relief.levels
  (every face, level in levels {
    if level is none {
      any listed in @fallbacks { listed.face == face }
    }
  })
    and every listed in @fallbacks {
      0 <= listed.face < levels.size and levels[listed.face] is none
    }
}

// Returns the fit that keeps every triangle of the scan, and has no heights. That's the answer when
// a cage is given up on, and when heights turn out to be larger. The faces in `listed` keep their
// own reasons, and each of the others is listed with `reason`.
pub fn all_kept(
  scan: Mesh,
  face_count: Size,
  listed: [Fallback],
  reason: Reason,
  stray_count: Int,
) -> Fit {
  claim result.relief.levels.size == face_count and result.lists_its_fallbacks()
  claim every earlier in listed { result.fallbacks.has(earlier) }
  claim every face in 0..face_count {
    result.fallbacks.has(Fallback { face, reason })
      or any earlier in listed { earlier.face == face }
  }

  var is_listed = List.filled(face_count, false)
  for earlier in listed {
    invariant every face in 0..face_count {
      if is_listed[face] {
        any other in listed { other.face == face }
      }
    }

    is_listed[earlier.face] = true
  }

  var fallbacks = copy listed
  for face in 0..face_count {
    if not is_listed[face] { fallbacks.push(Fallback { face, reason }) }
  }

  Fit { relief: relief.no_heights(face_count), fallbacks, kept: scan, unsurveyed: [], stray_count }
}

type Face = coded(Survey) | fallback(Reason)

data TooManyHeights {}

// It gives up on a cage whose rays are too crowded, or that needs too many heights. Only tests pass
// `spare`, so that a small scan can get to that limit.
pub fn fit(cage: Cage, scan: Surface, reach: F64, spare: Size = spare_heights) -> Fit {
  claim result.relief.levels.size == cage.face_count() and result.lists_its_fallbacks()

  // No ray is cast where its failure wouldn't reach its face.
  claim never uses Surface.sample except [settle_face]

  index = RayIndex(cage, reach)
  if index.is_crowded(scan.mesh) {
    return all_kept(scan.mesh, cage.face_count(), [], :given_up, stray_count: scan.mesh.points.size)
  }

  owners = Owners(index, scan.mesh)
  var faces = List<Face>()
  for face, share in take sharing.shares(owners, cage, scan.mesh) {
    faces.push(:coded(Survey(cage.prism(face), share)))
  }

  // Holes come last, so that a face with another reason keeps it. The neighbors of a face that
  // falls back may lose vertices on their sides, so they're settled and searched again.
  finder = holes.Finder(scan, owners, reach)
  max_heights = spare + max_heights_each * (scan.mesh.points.size + faces.size)
  var searched = List<Pattern?>.filled(faces.size, none)
  loop {
    settle(edit faces, cage, scan, reach, max_heights) catch TooManyHeights {} {
      (_, listed) = outcomes(faces)
      return all_kept(scan.mesh, cage.face_count(), listed, :given_up, owners.stray_count())
    }

    patterns = patterns_of(faces)
    if patterns == searched { break }
    open_holes(edit faces, searched, finder, scan)
    searched = patterns
  }

  (levels, fallbacks) = outcomes(faces)
  remainder = Remainder(owners, scan.mesh, levels.map(level => level is not none))
  Fit {
    kept: remainder.kept,
    unsurveyed: remainder.unsurveyed,
    relief: Relief { heights: gather_heights(faces, Layout(cage, levels)), levels },
    fallbacks,
    stray_count: owners.stray_count(),
  }
}

// A face's triangles change when a neighbor changes the level of their edge, so it's then checked
// again. This ends, because a face's level only rises and the fallback is final.
fn settle(edit faces: [Face], cage: Cage, scan: Surface, reach: F64, max_heights: Int) {
  var levels = levels_of(faces)
  loop {
    edge_levels = layout.edge_levels(cage, levels)
    var height_count = 0
    for start in 0..faces.size by batch_size {
      end = min(start + batch_size, faces.size)
      settle_each(edit faces[start..end], cage.face_edges[start..end], edge_levels, scan, reach)
      height_count += count_heights(faces[start..end])
      if height_count > max_heights { fail TooManyHeights {} }
    }

    before = replace(edit levels, levels_of(faces))
    if levels == before { break }
  }
}

fn settle_each(
  edit faces: [Face],
  face_edges: [[u32; 3]],
  edge_levels: [Level?],
  scan: Surface,
  reach: F64,
) {
  // The fallback is final.
  claim every number, face in old faces {
    if face is :fallback(reason) { faces[number] is :fallback(still) and still == reason }
  }

  faces.parallel_each((number, edit face) => {
    var sides: [Level; 3] = [0; 3]
    for side, edge in face_edges[number] { sides[side] = edge_levels[edge] else 0 }
    settle_face(edit face, sides, scan, reach)
  })
}

fn settle_face(edit face: Face, sides: [Level; 3], scan: Surface, reach: F64) {
  claim if Surface.sample returned :missed { face is :fallback(:missed) }
  claim if Surface.sample returned :ambiguous { face is :fallback(:ambiguous) }
  claim if old face is :fallback(reason) { face is :fallback(still) and still == reason }

  // A face isn't blamed for a ray that hit.
  claim if old face is :coded(_) and face is :fallback(:missed) { Surface.sample returned :missed }
  claim if old face is :coded(_) and face is :fallback(:ambiguous) {
    Surface.sample returned :ambiguous
  }

  if edit face is :coded(found) and not found.is_settled_with(sides) {
    reason = failure_to_settle(edit found, sides, scan, reach) else return
    face = :fallback(reason)
  }
}

fn failure_to_settle(edit found: Survey, sides: [Level; 3], scan: Surface, reach: F64) -> Reason? {
  found.settle(sides, scan, reach) catch reason { return reason }
  none
}

// `searched` has the pattern with which each face has already been found to bridge nothing.
fn open_holes(edit faces: [Face], searched: [Pattern?], finder: holes.Finder, scan: Surface) {
  // A face that has a reason keeps it.
  claim every number, face in old faces {
    if face is :fallback(reason) { faces[number] is :fallback(still) and still == reason }
  }

  faces.parallel_each((number, edit face) => {
    :coded(found) = face else return
    if found.pattern != searched[number] and finder.is_bridged(found, scan) {
      face = :fallback(:hole)
    }
  })
}

fn count_heights(faces: [Face]) -> Int {
  faces.sum(face => if face is :coded(found) { found.heights.size } else { 0 })
}

fn patterns_of(faces: [Face]) -> List<Pattern?> {
  faces.map(face => if face is :coded(found) { found.pattern } else { none })
}

fn levels_of(faces: [Face]) -> List<Level?> {
  faces.map(face => if face is :coded(found) { found.pattern.level } else { none })
}

// Returns the levels that go in the model, and the fallback faces that go in the report.
fn outcomes(faces: [Face]) -> (List<Level?>, List<Fallback>) {
  claim result.0.size == faces.size
  claim every face in 0..faces.size { (result.0[face] is none) == (faces[face] is :fallback(_)) }

  // Each fallback face is listed with its reason, and no other face is.
  claim every face in 0..faces.size {
    if faces[face] is :fallback(reason) { result.1.has(Fallback { face, reason }) }
  }

  claim every listed in result.1 {
    0 <= listed.face < faces.size and result.0[listed.face] is none
  }

  var fallbacks = List<Fallback>()
  for face, outcome in faces {
    if outcome is :fallback(reason) { fallbacks.push(Fallback { face, reason }) }
  }

  (levels_of(faces), fallbacks)
}

// Each face cast its own rays along a shared edge. They're the same rays, so the heights agree.
fn gather_heights(faces: [Face], numbering: Layout) -> List<Int> {
  proved require numbering.is_sound()

  var heights = List<Int?>.filled(numbering.vertex_count, none)
  for patch in numbering.patches {
    :coded(found) = faces[patch.face] else panic("only a coded face has a patch")
    if found.pattern != patch.pattern() { panic("a face was checked with the wrong sides") }
    found.pattern.each_vertex(spot => {
      height = found.heights[found.pattern.slot(spot)]
      earlier = replace(edit heights[patch.vertex(spot)], height)
      if earlier is some(other) and other != height { panic("neighbors disagree on a height") }
    })
  }

  heights.map(height => height else panic("each vertex is in some patch"))
}
