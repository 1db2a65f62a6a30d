// The height-coded part of a model.
import ./cage { Cage }
import ./lattice { Level }
import ./layout { Layout }
import ./mesh { Mesh, Point }

pub data Relief {
  // The level of each face of the cage, or none if it uses the fallback.
  levels: List<Level?>,
  // The height of each vertex, in the layout's order.
  heights: List<Int>,
}

// Returns the triangles that the heights stand for.
pub fn Relief.to_mesh(self, frame: Cage) -> Mesh {
  numbering = Layout(frame, @levels)
  var shape = Mesh { points: List.filled(numbering.vertex_count, Point.zero()) }
  for patch in numbering.patches {
    (rays, pattern) = (frame.prism(patch.face), patch.pattern())
    pattern.each_vertex(spot => {
      vertex = patch.vertex(spot)
      shape.points[vertex] = rays.ray(spot).at(F64(@heights[vertex]))
    })

    pattern.each_triangle(([a, b, c]) => {
      shape.triangles.push([u32(patch.vertex(a)), u32(patch.vertex(b)), u32(patch.vertex(c))])
    })
  }

  shape
}
