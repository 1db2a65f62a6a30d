// The height-coded part of a model.
import ./cage { Cage }
import ./lattice { Level }
import ./layout { Layout }
import ./mesh { Mesh, Point }

pub data Relief {
  // The level of each face of the cage, or none if it uses the fallback.
  levels: List<Level?>,
  // The rounded height of each vertex, in the layout's order.
  heights: List<Int>,
}

// Whether it has a level for each face of a cage, and a height for each vertex.
pub spec fn Relief.suits(self, cage: Cage) -> Bool {
  @levels.size == cage.face_count()
    and @heights.size <= mesh.max_count
    and Layout(cage, @levels).vertex_count == @heights.size
}

// Returns the relief in which every face uses the fallback.
pub fn no_heights(face_count: Size) -> Relief {
  Relief { levels: List.filled(face_count, none), heights: [] }
}

// Heights are stored in halves of the tolerance. Whole ones would save a bit each, but their
// rounding would leave so little of the tolerance that faces would need more of them.
pub fn rounded(height: F64) -> Int {
  // This covers every height that the coordinates' limit allows.
  claim if height.abs() <= 1e13 { (unrounded(result) - height).abs() <= 0.3 }

  (2.0 * height).round().to_int() else panic("a height is within reach")
}

pub inline fn unrounded(stored: Int) -> F64 { F64(stored) / 2.0 }

// Returns the triangles that the heights stand for.
pub fn Relief.to_mesh(self, cage: Cage) -> Mesh {
  proved require @suits(cage)

  claim never panics
  claim result.points.size == @heights.size
  claim result.is_whole()

  numbering = Layout(cage, @levels)
  var shape = Mesh { points: List.filled(numbering.vertex_count, Point.zero()) }
  for patch in numbering.patches {
    (rays, pattern) = (cage.prism(patch.face), patch.pattern())
    pattern.each_vertex(spot => {
      vertex = patch.vertex(spot)
      shape.points[vertex] = rays.ray(spot).at(unrounded(@heights[vertex]))
    })

    pattern.each_triangle(([a, b, c]) => {
      shape.triangles.push([u32(patch.vertex(a)), u32(patch.vertex(b)), u32(patch.vertex(c))])
    })
  }

  shape
}
