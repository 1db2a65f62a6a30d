// Numbers the vertices of the height-coded faces: the cage's corners, then each edge's vertices,
// then each face's inner ones. A vertex on an edge has one number, and so one height and one
// position, whichever face asks for it.
import ./cage { Cage }
import ./lattice { Level, Pattern, Side, Spot, span }

// The vertices along an edge of the cage. Those between its two ends are numbered from `first`.
pub data Edge { start: Int, end: Int, first: Int, level: Level }

// `along` is in steps from the edge's start.
pub inline fn Edge.vertex(self, along: Int) -> Int {
  if along == 0 { return @start }
  if along == span { @end } else { @first + lattice.in_strides(along, @level) - 1 }
}

// Whether its ends come before its other vertices, and they all have numbers below `count`.
pub spec fn Edge.is_below(self, count: Int) -> Bool {
  0 <= @start < @first and 0 <= @end < @first and @first + (1 << @level) - 1 <= count
}

// A height-coded face. `is_reversed` says which of its sides run from their edge's end to its
// start.
pub data Patch { face: Int, level: Level, edges: [Edge; 3], is_reversed: [Bool; 3], first: Int }

// Whether its edges are at least as fine as it is, and its vertices have numbers below `count`.
pub spec fn Patch.is_sound(self, count: Int) -> Bool {
  0 <= @first and @first + lattice.inner_count(@level) <= count and every side in 0..3 {
    @level <= @edges[side].level and @edges[side].is_below(count)
  }
}

pub inline fn Patch.pattern(self) -> Pattern {
  Pattern { level: @level, sides: [@edges[0].level, @edges[1].level, @edges[2].level] }
}

pub fn Patch.vertex(self, spot: Spot) -> Int {
  proved require @is_sound(1 << 56), spot.suits(@level)

  claim never panics
  claim 0 <= result
  claim every count: Size {
    if @is_sound(count) { result < count }
  }

  (side, along) = spot.on_side() else return @first + lattice.inner_index(@level, spot)
  @edges[side].vertex(if @is_reversed[side] { span - along } else { along })
}

// Any two height-coded sides that join the same two corners of the cage are cut into the same
// number of parts, and get the same vertex at each place along them, ends included. That holds
// whichever way each one runs, and however many faces meet there.
pub proof fn neighbors_agree(
  frame: Cage,
  levels: [Level?],
  one: Patch,
  side: Side,
  other: Patch,
  other_side: Side,
  along: Int,
) {
  require levels.size == frame.face_count(), 0 <= along <= span

  claim if Layout(frame, levels) returns numbering
      and numbering.patches.has(one)
      and numbering.patches.has(other) {
    (from, to) = ends(frame, one, side)
    (other_from, other_to) = ends(frame, other, other_side)
    if (from == other_from and to == other_to) or (from == other_to and to == other_from) {
      other_along = if from == other_from { along } else { span - along }
      one.pattern().sides[side] == other.pattern().sides[other_side]
        and one.vertex(lattice.spot_on(side, along))
          == other.vertex(lattice.spot_on(other_side, other_along))
    }
  }
}

// Returns the corners of the cage that a side runs from and to.
spec fn ends(frame: Cage, patch: Patch, side: Side) -> (u32, u32) {
  require 0 <= patch.face < frame.face_count()

  (frame.mesh.triangles[patch.face][side], frame.mesh.triangles[patch.face][(side + 1) % 3])
}

// Whether each side ends at the vertex where the next one starts.
spec fn sides_join(patch: Patch) -> Bool {
  every side in 0..3 {
    side_end(patch, side, true) == side_end(patch, (side + 1) % 3, false)
  }
}

spec fn side_end(patch: Patch, side: Int, is_last: Bool) -> Int {
  if patch.is_reversed[side] == is_last { patch.edges[side].start } else { patch.edges[side].end }
}

// Only the corners and edges of height-coded faces are included.
pub data Layout { corner_count: Int, edges: List<Edge>, patches: List<Patch>, vertex_count: Size }

pub spec fn Layout.is_sound(self) -> Bool {
  0 <= @corner_count <= @vertex_count
    and (every edge in @edges { edge.is_below(@vertex_count) })
    and every patch in @patches { patch.is_sound(@vertex_count) }
}

// Returns the level of each edge: that of its finest face, or none if all its faces use the
// fallback.
pub fn edge_levels(frame: Cage, levels: [Level?]) -> List<Level?> {
  require levels.size == frame.face_count()

  claim never panics
  claim result.size == frame.edges.size
  claim every edge, level in result {
    if level is not none { has_coded_face(frame, levels, edge) }
  }

  claim every face, level in levels { are_fine_enough(frame, result, face, level) }

  var found = List<Level?>.filled(frame.edges.size, none)
  for face, coded in levels {
    level = coded else continue
    for edge in frame.face_edges[face] { found[edge] = max(found[edge] else level, level) }
  }

  found
}

pub spec fn has_coded_face(frame: Cage, levels: [Level?], edge: Int) -> Bool {
  any face in 0..min(levels.size, frame.face_count()) {
    levels[face] is not none and any side in 0..3 { frame.face_edges[face][side] == edge }
  }
}

// Whether a face's edges are at least as fine as it is.
pub spec fn are_fine_enough(frame: Cage, edge_levels: [Level?], face: Int, coded: Level?) -> Bool {
  level = coded else return true
  0 <= face < frame.face_count() and every side in 0..3 {
    edge_levels.get(frame.face_edges[face][side]) is some(some(finest)) and level <= finest
  }
}

// `levels` has each face's level, or none if it uses the fallback.
pub fn Layout.new(frame: Cage, levels: [Level?]) -> Layout {
  require levels.size == frame.face_count()

  claim never panics
  claim result.is_sound()

  // Each height-coded face has a patch at its level, and no other face has one.
  claim every face, level in levels {
    if level is not none {
      any patch in result.patches { patch.face == face }
    }
  }

  claim every patch in result.patches {
    0 <= patch.face < min(levels.size, frame.face_count()) and levels[patch.face] == patch.level
  }

  claim every patch in result.patches { sides_join(patch) and has_directions(frame, patch) }

  claim every one in result.patches {
    every other in result.patches { have_same_edges(frame, one, other) }
  }

  corners = number_corners(frame, levels)
  var vertex_count: Int = corners.size, edges = Map<u32, Edge>()
  finest = edge_levels(frame, levels)
  for number, coded in finest {
    invariant join_their_corners(frame, edges, corners)
    invariant every _, edge in edges { edge.is_below(vertex_count) }
    invariant every done in 0..number {
      if finest[done] is not none { edges.has(u32(done)) }
    }

    invariant every done, edge in edges { done < number and finest[done] == edge.level }

    level = coded else continue
    (low, high) = frame.edges[number]
    start = corners.get(low) else panic("a coded edge has coded corners")
    end = corners.get(high) else panic("a coded edge has coded corners")
    edges[u32(number)] = Edge { start, end, first: vertex_count, level }
    vertex_count += (1 << level) - 1
  }

  var patches = List<Patch>()
  for face, coded in levels {
    invariant corners.size <= vertex_count <= (1 << 43) + (face << 20)
    invariant every _, edge in edges { edge.is_below(vertex_count) }
    invariant every patch in patches { patch.is_sound(vertex_count) }

    invariant every patch in patches {
      sides_join(patch) and has_directions(frame, patch) and has_its_edges(frame, patch, edges)
    }

    level = coded else continue
    [a, b, c] = frame.mesh.triangles[face]
    [first, second, third] = frame.face_edges[face]
    sides = [coded_edge(edges, first), coded_edge(edges, second), coded_edge(edges, third)]
    is_reversed = [a > b, b > c, c > a]
    patches.push(Patch { face, level, edges: sides, is_reversed, first: vertex_count })
    vertex_count += lattice.inner_count(level)
  }

  Layout { corner_count: corners.size, edges: edges.values(), patches, vertex_count }
}

// Numbers the corners of the height-coded faces, in the order that they're first met.
fn number_corners(frame: Cage, levels: [Level?]) -> Map<u32, Int> {
  require levels.size == frame.face_count()

  claim never panics
  claim every _, number in result { 0 <= number < result.size }
  claim every face, level in levels {
    level is none or has_corners(result, frame.mesh.triangles[face])
  }

  var corners = Map<u32, Int>()
  for face, level in levels {
    invariant every _, number in corners { 0 <= number < corners.size }
    invariant every done in 0..face {
      levels[done] is none or has_corners(corners, frame.mesh.triangles[done])
    }

    if level is none { continue }
    [a, b, c] = frame.mesh.triangles[face]
    _ = corners.get_or_insert(a, corners.size)
    _ = corners.get_or_insert(b, corners.size)
    _ = corners.get_or_insert(c, corners.size)
  }

  corners
}

inline fn coded_edge(edges: Map<u32, Edge>, number: u32) -> Edge {
  edges.get(number) else panic("a coded face has coded edges")
}

spec fn has_directions(frame: Cage, patch: Patch) -> Bool {
  0 <= patch.face < frame.face_count() and every side in 0..3 {
    patch.is_reversed[side] == (ends(frame, patch, side).0 > ends(frame, patch, side).1)
  }
}

spec fn have_same_edges(frame: Cage, one: Patch, other: Patch) -> Bool {
  0 <= one.face < frame.face_count()
    and 0 <= other.face < frame.face_count()
    and every side in 0..3 {
      every other_side in 0..3 {
        if frame.face_edges[one.face][side] == frame.face_edges[other.face][other_side] {
          one.edges[side] == other.edges[other_side]
        }
      }
    }
}

spec fn has_its_edges(frame: Cage, patch: Patch, edges: Map<u32, Edge>) -> Bool {
  0 <= patch.face < frame.face_count() and every side in 0..3 {
    edges.get(frame.face_edges[patch.face][side]) == patch.edges[side]
  }
}

spec fn join_their_corners(frame: Cage, edges: Map<u32, Edge>, corners: Map<u32, Int>) -> Bool {
  every number, edge in edges {
    number < frame.edges.size
      and corners.get(frame.edges[number].0) == edge.start
      and corners.get(frame.edges[number].1) == edge.end
  }
}

spec fn has_corners(corners: Map<u32, Int>, triangle: [u32; 3]) -> Bool {
  corners.has(triangle[0]) and corners.has(triangle[1]) and corners.has(triangle[2])
}
