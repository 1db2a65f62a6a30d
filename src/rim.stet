// The edges at which a surface ends.
//
// `sides.lone_sides` asks something else, which is where a mesh's triangles aren't joined up. It
// goes by the points' numbers, so it counts a seam where a file repeats its points, and the rim
// doesn't. It also ignores which way a side runs, while the rim has any edge that more triangles
// run along one way than back, such as one between two that are wound against each other.
import parallel
import extra/space
import ./mesh { Mesh, Point, Triangle }
import ./sides { Sides }
import ./surface { Surface }

pub data RimEdge { from: Point, to: Point }

// A `Surface` can only search triangles, so each edge is stored as one whose last two corners are
// the same. An edge's number is that triangle's position.
pub type Rim { flattened: Surface }

pub fn Rim.new(shape: Mesh) -> Rim {
  // Welding is slow, so it's only done for the triangles that seem to be at the rim.
  all_sides = Sides(shape)
  outer = parallel.filter(shape.triangles, ([a, b, c]) => {
    is_open(all_sides, a, b) or is_open(all_sides, b, c) or is_open(all_sides, c, a)
  })

  welded = Mesh { points: shape.points, triangles: outer }.without_loose_points().welded()
  welded_sides = Sides(welded)

  var edges = Set<Triangle>()
  for at, corners in welded.triangles {
    for side in 0..3 {
      next = (side + 1) % 3
      if is_open(welded_sides, corners[side], corners[next])
          and is_open(all_sides, outer[at][side], outer[at][next]) {
        edges.add([corners[side], corners[next], corners[next]])
      }
    }
  }

  flattened = Mesh { points: welded.points, triangles: edges.keys() }.without_loose_points()
  Rim { flattened: Surface(flattened) }
}

// Sides are counted, since a flattened triangle runs both ways along an edge without closing it.
fn is_open(sides: Sides, from: u32, to: u32) -> Bool {
  sides.between(from, to).size > sides.between(to, from).size
}

pub fn Rim.edge(self, number: Int) -> RimEdge { edge_in(@flattened.mesh.corners(number)) }

inline fn edge_in(corners: [Point; 3]) -> RimEdge { RimEdge { from: corners[0], to: corners[1] } }

// Returns the number of each edge that touches one of the boxes, and perhaps of some others.
pub fn Rim.edges_in_any(self, boxes: [space.Bounds<F64>]) -> Set<u32> {
  @flattened.triangles_in_any(boxes)
}

// Returns the number of the nearest edge, or none if the surface is closed.
pub fn Rim.nearest(self, to: Point) -> Int? { @flattened.nearest(to)?.triangle }

// Visits each edge that's within `radius` of a point, and perhaps others.
pub inline fn Rim.each_near(self, center: Point, radius: F64, visit: fn(RimEdge)) {
  @flattened.each_near(center, radius, corners => visit(edge_in(corners)))
}

// Returns a label for each edge, which is the same for those that are joined into one loop.
pub fn Rim.loops(self) -> List<Size> {
  labels = @flattened.mesh.piece_labels()
  @flattened.mesh.triangles.map(corners => labels[corners[0]])
}
