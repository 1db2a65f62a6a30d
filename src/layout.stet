// Numbers the vertices of the height-coded faces: the cage's corners, then each edge's vertices,
// then each face's inner ones. A vertex on an edge has one number, and so one height and one
// position, whichever face asks for it.
import ./cage { Cage }
import ./lattice { Level, Pattern, SideNumber, Spot, span }

part proofs/layout

// The vertices along an edge of the cage. Those between its two ends are numbered from `first`.
pub data Edge { start: Int, end: Int, first: Int, level: Level }

// `along` is in steps from the edge's start.
pub inline fn Edge.vertex(self, along: Int) -> Int {
  if along == 0 { return @start }
  if along == span { @end } else { @first + lattice.in_strides(along, @level) - 1 }
}

// Whether its ends come before its other vertices, and they all have numbers below `count`.
pub spec fn Edge.is_below(self, count: Int) -> Bool {
  0 <= @start < @first and 0 <= @end < @first and @first + (1 << @level) - 1 <= count
}

// A height-coded face. `is_reversed` says which of its sides run from their edge's end to its
// start.
pub data Patch { face: Int, level: Level, edges: [Edge; 3], is_reversed: [Bool; 3], first: Int }

// Whether its edges are at least as fine as it is, and its vertices have numbers below `count`.
pub spec fn Patch.is_sound(self, count: Int) -> Bool {
  0 <= @first and @first + lattice.inner_count(@level) <= count and every side in 0..3 {
    @level <= @edges[side].level and @edges[side].is_below(count)
  }
}

pub inline fn Patch.pattern(self) -> Pattern {
  Pattern { level: @level, sides: [@edges[0].level, @edges[1].level, @edges[2].level] }
}

pub fn Patch.vertex(self, spot: Spot) -> Int {
  proved require @is_sound(Size.largest()), spot.suits(@level)

  claim never panics
  claim 0 <= result
  claim every count: Size {
    if @is_sound(count) { result < count }
  }

  (side, along) = spot.on_side() else return @first + lattice.inner_index(@level, spot)
  @edges[side].vertex(if @is_reversed[side] { span - along } else { along })
}

// Any two height-coded sides that join the same two corners of the cage are cut into the same
// number of parts, and get the same vertex at each place along them, ends included. That holds
// whichever way each one runs, and however many faces meet there.
pub proof fn neighbors_agree(
  cage: Cage,
  levels: [Level?],
  one: Patch,
  side: SideNumber,
  other: Patch,
  other_side: SideNumber,
  along: Int,
) {
  require levels.size == cage.face_count(), 0 <= along <= span

  claim if Layout(cage, levels) returns numbering
      and numbering.patches.has(one)
      and numbering.patches.has(other) {
    (from, to) = ends(cage, one, side)
    (other_from, other_to) = ends(cage, other, other_side)
    if (from == other_from and to == other_to) or (from == other_to and to == other_from) {
      other_along = if from == other_from { along } else { span - along }
      one.pattern().sides[side] == other.pattern().sides[other_side]
        and one.vertex(lattice.spot_on(side, along))
          == other.vertex(lattice.spot_on(other_side, other_along))
    }
  }
}

// Only the corners and edges of height-coded faces are included.
pub data Layout { corner_count: Int, edges: List<Edge>, patches: List<Patch>, vertex_count: Size }

pub spec fn Layout.is_sound(self) -> Bool {
  0 <= @corner_count <= @vertex_count
    and (every edge in @edges { edge.is_below(@vertex_count) })
    and every patch in @patches { patch.is_sound(@vertex_count) }
}

// Returns the level of each edge: that of its finest face, or none if all its faces use the
// fallback.
pub fn edge_levels(cage: Cage, levels: [Level?]) -> List<Level?> {
  require levels.size == cage.face_count()

  claim never panics
  claim result.size == cage.edges.size
  claim every edge, level in result {
    if level is not none { has_coded_face(cage, levels, edge) }
  }

  claim every face, level in levels { are_fine_enough(cage, result, face, level) }

  var found = List<Level?>.filled(cage.edges.size, none)
  for face, coded in levels {
    level = coded else continue
    for edge in cage.face_edges[face] { found[edge] = max(found[edge] else level, level) }
  }

  found
}

// `levels` has each face's level, or none if it uses the fallback.
pub fn Layout.new(cage: Cage, levels: [Level?]) -> Layout {
  require levels.size == cage.face_count()

  claim never panics
  claim result.is_sound()

  // Each height-coded face has a patch at its level, and no other face has one.
  claim every face, level in levels {
    if level is not none {
      any patch in result.patches { patch.face == face }
    }
  }

  claim every patch in result.patches {
    0 <= patch.face < min(levels.size, cage.face_count()) and levels[patch.face] == patch.level
  }

  // `neighbors_agree` follows from these two.
  claim every patch in result.patches { sides_join(patch) and has_directions(cage, patch) }

  claim every one in result.patches {
    every other in result.patches { have_same_edges(cage, one, other) }
  }

  corners = number_corners(cage, levels)
  var vertex_count: Int = corners.size, edges = Map<u32, Edge>()
  finest = edge_levels(cage, levels)
  for number, coded in finest {
    invariant join_their_corners(cage, edges, corners)
    invariant every _, edge in edges { edge.is_below(vertex_count) }
    invariant every done in 0..number {
      if finest[done] is not none { edges.has(u32(done)) }
    }

    invariant every done, edge in edges { done < number and finest[done] == edge.level }

    level = coded else continue
    (low, high) = cage.edges[number]
    start = corners.get(low) else panic("a coded edge has coded corners")
    end = corners.get(high) else panic("a coded edge has coded corners")
    edges[u32(number)] = Edge { start, end, first: vertex_count, level }
    vertex_count += (1 << level) - 1
  }

  var patches = List<Patch>()
  for face, coded in levels {
    invariant corners.size <= vertex_count <= (1 << 43) + (face << 20)
    invariant every _, edge in edges { edge.is_below(vertex_count) }
    invariant every patch in patches { patch.is_sound(vertex_count) }

    invariant every patch in patches {
      sides_join(patch) and has_directions(cage, patch) and has_its_edges(cage, patch, edges)
    }

    level = coded else continue
    [a, b, c] = cage.mesh.triangles[face]
    [first, second, third] = cage.face_edges[face]
    sides = [coded_edge(edges, first), coded_edge(edges, second), coded_edge(edges, third)]
    is_reversed = [a > b, b > c, c > a]
    patches.push(Patch { face, level, edges: sides, is_reversed, first: vertex_count })
    vertex_count += lattice.inner_count(level)
  }

  Layout { corner_count: corners.size, edges: edges.values(), patches, vertex_count }
}

// Numbers the corners of the height-coded faces, in the order that they're first met.
fn number_corners(cage: Cage, levels: [Level?]) -> Map<u32, Int> {
  require levels.size == cage.face_count()

  claim never panics
  claim every _, number in result { 0 <= number < result.size }
  claim every face, level in levels {
    level is none or has_corners(result, cage.mesh.triangles[face])
  }

  var corners = Map<u32, Int>()
  for face, level in levels {
    invariant every _, number in corners { 0 <= number < corners.size }
    invariant every done in 0..face {
      levels[done] is none or has_corners(corners, cage.mesh.triangles[done])
    }

    if level is none { continue }
    [a, b, c] = cage.mesh.triangles[face]
    _ = corners.get_or_insert(a, corners.size)
    _ = corners.get_or_insert(b, corners.size)
    _ = corners.get_or_insert(c, corners.size)
  }

  corners
}

inline fn coded_edge(edges: Map<u32, Edge>, number: u32) -> Edge {
  edges.get(number) else panic("a coded face has coded edges")
}
