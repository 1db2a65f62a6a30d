// Chooses which of the scan's triangles to keep, once it's known which faces have heights.
import parallel
import ./mesh { Mesh, Point }
import ./owners { Owners }
import ./prism { Prism }

// The scan's triangles that need more than one face's survey.
pub data Remainder {
  // Those that are even partly in a fallback face, or have a corner that no face reaches.
  kept: Mesh,
  // The positions of the others that span several faces, or that rays may not hit from the front.
  unsurveyed: List<u32>,
}

type Standing = surveyed | unsurveyed | kept

// `is_coded` has an item for each face.
pub fn Remainder.new(owners: Owners, scan: Mesh, is_coded: [Bool]) -> Remainder {
  standings = parallel.filled_by(scan.triangles.size, at => standing_of(owners, scan, at, is_coded))
  var kept = List<u32>(), unsurveyed = List<u32>()
  for at, standing in standings {
    match standing {
      :surveyed => {}
      :unsurveyed => unsurveyed.push(u32(at))
      :kept => kept.push(u32(at))
    }
  }

  Remainder { kept: scan.part(kept), unsurveyed }
}

fn standing_of(owners: Owners, scan: Mesh, triangle: Int, is_coded: [Bool]) -> Standing {
  index = owners.index
  var faces = [u32(0); 3]
  for at, corner in scan.triangles[triangle] {
    owner = owners.of_vertex[corner] else return :kept
    if not is_coded[owner.face] { return :kept }
    faces[at] = owner.face
  }

  // The face's small triangles cut this one into flat pieces, and a piece is furthest from the
  // model at a corner. Each corner is on one of this triangle's edges, or is where a height's ray
  // hit it, and the survey has checked both.
  corners = scan.corners(triangle)
  if faces[0] == faces[1] and faces[1] == faces[2] {
    out = mesh.normal(corners)
    is_in_front = index.prisms[faces[0]].directions.all(direction => direction.dot(out) > 0.0)
    return if is_in_front { :surveyed } else { :unsurveyed }
  }

  // A triangle that spans several faces may cross one that has none of its corners.
  is_kept = index.faces_near(corners)
    .any(face => not is_coded[face] and may_be_hit(corners, index.prisms[face], index.reach))
  if is_kept { :kept } else { :unsurveyed }
}

// Whether a face's rays may hit the front of a triangle. In doubt, the answer is yes.
fn may_be_hit(corners: [Point; 3], rays: Prism, reach: F64) -> Bool {
  out = mesh.normal(corners)
  if rays.directions.all(direction => direction.dot(out) <= 0.0) { return false }

  places = corners.filter_map(corner => rays.locate(corner))
  if places.size < 3 { return true }
  for opposite_corner in 0..3 {
    if places.all(place => place.is_beyond_side(opposite_corner)) { return false }
  }

  not (places.all(place => place.height > reach) or places.all(place => place.height < -reach))
}
