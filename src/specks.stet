// Finds the loose specks of a scan. They'd take faces from a cage, and are smaller as triangles.
import ./mesh { Mesh }

// A speck has less than this much of the area, and of the triangles.
const max_area = 0.001
const max_triangles = 0.01

data Piece { area: F64 = 0.0, triangle_count: Int = 0 }

// Returns a welded mesh without its specks. If that would leave under half of its area, or fewer
// than `min_faces` triangles, they stay.
pub fn left_out(take shape: Mesh, min_faces: Int) -> Mesh {
  labels = shape.piece_labels()
  var pieces = List.filled(shape.points.size, Piece {})
  for at, triangle in shape.triangles {
    edit piece = pieces[labels[triangle[0]]]
    piece.area += mesh.normal(shape.corners(at)).length()
    piece.triangle_count += 1
  }

  (area, count) = (pieces.sum(piece => piece.area), F64(shape.triangles.size))
  rest = pieces.filter(piece => not piece.is_speck(area, count))
  if rest.sum(piece => piece.area) < area / 2.0 { return shape }
  if rest.sum(piece => piece.triangle_count) < min_faces { return shape }

  shape.triangles.retain(triangle => not pieces[labels[triangle[0]]].is_speck(area, count))
  shape.without_loose_points()
}

fn Piece.is_speck(self, whole_area: F64, whole_count: F64) -> Bool {
  @area < max_area * whole_area and F64(@triangle_count) < max_triangles * whole_count
}
