// Draws a made cage's rim in, until it's just inside the scan's. A face whose rays go past the rim
// keeps all of its triangles, while one that stops short only leaves a strip of them.
import parallel
import extra/space
import ./cage { Cage }
import ./lattice { SideNumber, span }
import ./mesh { Mesh, Point }
import ./packed_mesh
import ./prism { Location, Prism }
import ./sides { LoneSide }
import ./specimen { Specimen }

// Moving a corner turns the rays around it, so the sides are measured again.
const max_passes = 4

// This many tolerances is more than rounding the cage can undo.
const margin = 0.3

// We look for the rim over this much of a face's height, since it may come back at the far corner.
// If it's nearly that far in, it's a notch that's too deep to give way to.
const search_depth = 0.5
const max_depth = 0.4

pub fn drawn_in(take cage_in_units: Mesh, specimen: Specimen) -> Mesh {
  // Staying in this box keeps each coordinate in the range that `encode` accepts.
  bounds = space.Bounds.from_points(cage_in_units.points)
  lone = sides.lone_sides(cage_in_units)
  for _ in 0..max_passes {
    cage = Cage(Mesh {
      points: cage_in_units.points.map(
        position => packed_mesh.rounded(position / specimen.tolerance)
      ),
      triangles: copy cage_in_units.triangles,
    })

    moves = corner_moves(cage, lone, specimen)
    if moves.all(move => move == Point.zero()) { break }
    for at, edit position in cage_in_units.points {
      position = bounds.closest_point(position + moves[at] * specimen.tolerance)
    }
  }

  cage_in_units
}

// Each corner goes midway between the ways in from its sides, and far enough for them all.
fn corner_moves(cage: Cage, lone: [LoneSide], specimen: Specimen) -> List<Point> {
  shape = cage.mesh
  var is_lone = List.filled(shape.triangles.size, [false; 3])
  for side in lone { is_lone[side.face][number_of(side, shape)] = true }
  wants = parallel.map(lone, side => {
    way_in(cage.prism(side.face), number_of(side, shape), is_lone[side.face], specimen)
  })

  var ways = List.filled(shape.points.size, Point.zero())
  for at, side in lone {
    for corner in [side.from, side.to] { ways[corner] += wants[at].0 }
  }

  var moves = List.filled(shape.points.size, Point.zero())
  for at, side in lone {
    (inward, distance) = wants[at]
    for corner in [side.from, side.to] {
      way = ways[corner].normalize_or_zero()
      move = way * (distance / max(way.dot(inward), 0.25))
      if move.length() > moves[corner].length() { moves[corner] = move }
    }
  }

  // No face is turned over for it.
  for face, [a, b, c] in shape.triangles {
    [first, second, third] = shape.corners(face)
    moved = [first + moves[a], second + moves[b], third + moves[c]]
    if mesh.normal(moved).dot(mesh.normal([first, second, third])) < 0.0 {
      for corner in [a, b, c] { moves[corner] = Point.zero() }
    }
  }

  moves
}

fn number_of(side: LoneSide, shape: Mesh) -> SideNumber {
  SideNumber(shape.triangles[side.face].find(side.from) else panic("a face has its side's corners"))
}

// Returns the direction into a face from one of its sides, and how far that side should go.
// `is_lone` says which of its sides are on the cage's rim.
fn way_in(rays: Prism, side: SideNumber, is_lone: [Bool; 3], specimen: Specimen) -> (Point, F64) {
  along = rays.corners[(side + 1) % 3] - rays.corners[side]
  reach = along.length() / 2.0 + 1.0
  inward = mesh.normal(rays.corners).cross(along).normalize_or_zero()

  // Other holes that are near the side don't count.
  nearest = specimen.rim.nearest(rays.corners[side]) else return (inward, 0.0)
  own_loop = specimen.loops[nearest]

  var depth = 0.0
  for edge in specimen.rim.edges_in_any(rays.boxes(reach)) {
    if specimen.loops[edge] != own_loop { continue }
    place = rays.locate(specimen.rim.edge(edge).from) else continue
    if not place.is_within(reach) or place.weights[(side + 2) % 3] > search_depth { continue }
    here = distance_in(rays, side, place)
    is_nearest =
      [0, 1, 2].all(other => not is_lone[other] or here <= distance_in(rays, other, place))
    if is_nearest { depth = max(depth, here) }
  }

  // A side may lie exactly on the rim, if its rays still hit.
  is_clear = depth < 1e-6 and [0, span / 2, span].all(at => {
    specimen.scan.sample(rays.ray(lattice.spot_on(side, at)), reach) is not :missed
  })

  is_too_deep = depth > max_depth * inward.dot(rays.corners[(side + 2) % 3] - rays.corners[side])
  (inward, if is_clear or is_too_deep { 0.0 } else { depth + margin })
}

// Returns how far a place in a face is from one of its sides.
fn distance_in(rays: Prism, side: Int, place: Location) -> F64 {
  length = (rays.corners[(side + 1) % 3] - rays.corners[side]).length()
  place.weights[(side + 2) % 3] * mesh.normal(rays.corners).length() / length
}
