// Numbers the vertices of the height-coded faces: the cage's corners, then each edge's vertices,
// then each face's inner ones. A vertex on an edge has one number, and so one height and one
// position, whichever face asks for it.
import ./cage { Cage }
import ./lattice { Level, Pattern, Side, Spot, span }

// The vertices along an edge of the cage. Those between its two ends are numbered from `first`.
pub data Edge { start: Int, end: Int, first: Int, level: Level }

// `along` is in steps from the edge's start.
pub inline fn Edge.vertex(self, along: Int) -> Int {
  if along == 0 { return @start }
  if along == span { @end } else { @first + lattice.in_strides(along, @level) - 1 }
}

// A height-coded face. `is_reversed` says which of its sides run from their edge's end to its
// start.
pub data Patch { face: Int, level: Level, edges: [Edge; 3], is_reversed: [Bool; 3], first: Int }

pub fn Patch.pattern(self) -> Pattern {
  Pattern { level: @level, sides: [@edges[0].level, @edges[1].level, @edges[2].level] }
}

pub inline fn Patch.vertex(self, spot: Spot) -> Int {
  (side, along) = spot.on_side() else return @first + lattice.inner_index(@level, spot)
  @edges[side].vertex(if @is_reversed[side] { span - along } else { along })
}

// Two faces that meet at an edge get the same vertex at each place along it, ends included.
pub proof fn neighbors_agree(one: Patch, side: Side, other: Patch, other_side: Side, along: Int) {
  require 0 <= along <= span
  require one.edges[side] == other.edges[other_side]
  require one.is_reversed[side] != other.is_reversed[other_side]
  require sides_join(one), sides_join(other)

  claim one.vertex(lattice.spot_on(side, along))
    == other.vertex(lattice.spot_on(other_side, span - along))
}

// Whether each side ends at the vertex where the next one starts.
spec fn sides_join(patch: Patch) -> Bool {
  every side in 0..3 {
    side_end(patch, side, true) == side_end(patch, (side + 1) % 3, false)
  }
}

spec fn side_end(patch: Patch, side: Int, is_last: Bool) -> Int {
  if patch.is_reversed[side] == is_last { patch.edges[side].start } else { patch.edges[side].end }
}

// Only the corners and edges of height-coded faces are included.
pub data Layout { corner_count: Int, edges: List<Edge>, patches: List<Patch>, vertex_count: Int }

// Returns the level of each edge: that of its finest face, or none if all its faces use the
// fallback.
pub fn edge_levels(frame: Cage, levels: [Level?]) -> List<Level?> {
  var found = List<Level?>.filled(frame.edges.size, none)
  for face, coded in levels {
    level = coded else continue
    for edge in frame.face_edges[face] { found[edge] = max(found[edge] else level, level) }
  }

  found
}

// `levels` has each face's level, or none if it uses the fallback.
pub fn Layout.new(frame: Cage, levels: [Level?]) -> Layout {
  var corners = Map<u32, Int>()
  for face, level in levels {
    if level is none { continue }
    for corner in frame.mesh.triangles[face] { _ = corners.get_or_insert(corner, corners.size) }
  }

  var vertex_count = corners.size, edges = Map<u32, Edge>()
  for number, coded in edge_levels(frame, levels) {
    level = coded else continue
    (low, high) = frame.edges[number]
    start = corners.get(low) else panic("a coded edge has coded corners")
    end = corners.get(high) else panic("a coded edge has coded corners")
    edges[u32(number)] = Edge { start, end, first: vertex_count, level }
    vertex_count += (1 << level) - 1
  }

  var patches = List<Patch>()
  for face, coded in levels {
    level = coded else continue
    [a, b, c] = frame.mesh.triangles[face]
    [first, second, third] = frame.face_edges[face]
    sides = [coded_edge(edges, first), coded_edge(edges, second), coded_edge(edges, third)]
    is_reversed = [a > b, b > c, c > a]
    patches.push(Patch { face, level, edges: sides, is_reversed, first: vertex_count })
    vertex_count += lattice.inner_count(level)
  }

  Layout { corner_count: corners.size, edges: edges.values(), patches, vertex_count }
}

fn coded_edge(edges: Map<u32, Edge>, number: u32) -> Edge {
  edges.get(number) else panic("a coded face has coded edges")
}
