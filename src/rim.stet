// Finds the edges at which a mesh ends.
import parallel
import ./mesh { Mesh, Triangle }
import ./sides { Sides }

// Returns each such edge as a triangle with no area, whose last two corners are the same. A seam
// where the mesh only repeats its points isn't one.
pub fn of(shape: Mesh) -> Mesh {
  // Welding is slow, so it's only done for the triangles that seem to be at the rim.
  all_sides = Sides(shape)
  outer = parallel.filter(shape.triangles, ([a, b, c]) => {
    is_open(all_sides, a, b) or is_open(all_sides, b, c) or is_open(all_sides, c, a)
  })

  welded = Mesh { points: shape.points, triangles: outer }.without_loose_points().welded()
  welded_sides = Sides(welded)

  var edges = Set<Triangle>()
  for at, corners in welded.triangles {
    for side in 0..3 {
      next = (side + 1) % 3
      if is_open(welded_sides, corners[side], corners[next])
          and is_open(all_sides, outer[at][side], outer[at][next]) {
        edges.add([corners[side], corners[next], corners[next]])
      }
    }
  }

  Mesh { points: welded.points, triangles: edges.keys() }.without_loose_points()
}

// Sides are counted, since a flattened triangle runs both ways along an edge without closing it.
fn is_open(sides: Sides, from: u32, to: u32) -> Bool {
  sides.between(from, to).size > sides.between(to, from).size
}
