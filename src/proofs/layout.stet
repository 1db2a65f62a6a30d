// The terms that the layout's proofs use.
part of layout

// Returns the corners of the cage that a side runs from and to.
spec fn ends(cage: Cage, patch: Patch, side: SideNumber) -> (u32, u32) {
  require 0 <= patch.face < cage.face_count()

  (cage.mesh.triangles[patch.face][side], cage.mesh.triangles[patch.face][(side + 1) % 3])
}

// Whether each side ends at the vertex where the next one starts.
spec fn sides_join(patch: Patch) -> Bool {
  every side in 0..3 {
    side_end(patch, side, true) == side_end(patch, (side + 1) % 3, false)
  }
}

spec fn side_end(patch: Patch, side: Int, is_last: Bool) -> Int {
  if patch.is_reversed[side] == is_last { patch.edges[side].start } else { patch.edges[side].end }
}

// Whether some height-coded face has this edge.
pub spec fn has_coded_face(cage: Cage, levels: [Level?], edge: Int) -> Bool {
  any face in 0..min(levels.size, cage.face_count()) {
    levels[face] is not none and any side in 0..3 { cage.face_edges[face][side] == edge }
  }
}

// Whether a face's edges are at least as fine as it is.
pub spec fn are_fine_enough(cage: Cage, edge_levels: [Level?], face: Int, coded: Level?) -> Bool {
  level = coded else return true
  0 <= face < cage.face_count() and every side in 0..3 {
    edge_levels.get(cage.face_edges[face][side]) is some(some(finest)) and level <= finest
  }
}

// Whether just the sides that start at their higher-numbered corner are marked as reversed.
spec fn has_directions(cage: Cage, patch: Patch) -> Bool {
  0 <= patch.face < cage.face_count() and every side in 0..3 {
    patch.is_reversed[side] == (ends(cage, patch, side).0 > ends(cage, patch, side).1)
  }
}

// Whether two patches have the same `Edge` wherever their faces share an edge of the cage.
spec fn have_same_edges(cage: Cage, one: Patch, other: Patch) -> Bool {
  0 <= one.face < cage.face_count() and 0 <= other.face < cage.face_count() and every side in 0..3 {
    every other_side in 0..3 {
      if cage.face_edges[one.face][side] == cage.face_edges[other.face][other_side] {
        one.edges[side] == other.edges[other_side]
      }
    }
  }
}

spec fn has_its_edges(cage: Cage, patch: Patch, edges: Map<u32, Edge>) -> Bool {
  0 <= patch.face < cage.face_count() and every side in 0..3 {
    edges.get(cage.face_edges[patch.face][side]) == patch.edges[side]
  }
}

spec fn join_their_corners(cage: Cage, edges: Map<u32, Edge>, corners: Map<u32, Int>) -> Bool {
  every number, edge in edges {
    number < cage.edges.size
      and corners.get(cage.edges[number].0) == edge.start
      and corners.get(cage.edges[number].1) == edge.end
  }
}

spec fn has_corners(corners: Map<u32, Int>, triangle: [u32; 3]) -> Bool {
  corners.has(triangle[0]) and corners.has(triangle[1]) and corners.has(triangle[2])
}
