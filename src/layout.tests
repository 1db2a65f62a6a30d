import ./mesh { Mesh }

type Corner = u32 where it < 4
type Small = Level where it <= 3

// Returns the vertices that a face's small triangles really use along a side, in order.
fn used_along(patch: Patch, side: SideNumber) -> List<Int> {
  var used = Set<Spot>()
  patch.pattern().each_triangle(piece => used.extend(piece))
  spots = List.filled_by(9, at => lattice.spot_on(side, at * span / 8))
  spots.filter(spot => used.has(spot)).map(spot => patch.vertex(spot))
}

// With only four corners, faces often run the same way along an edge, or meet there in threes.
test "all the faces at an edge use the same vertices, which are as many as the finest needs" (
  faces: List<([Corner; 3], Small?)>,
) {
  triangles = faces.map((([a, b, c], _)) => [u32(a), u32(b), u32(c)])
  cage = Cage(Mesh {
    points: List.filled_by(4, at => mesh.point(F64(at), F64(at * at), 0.0)),
    triangles,
  })

  numbering = Layout(cage, List<Level?>.filled_by(faces.size, face => faces[face].1))

  var sides = Map<(u32, u32), List<(Level, List<Int>)>>()
  for patch in numbering.patches {
    for side in 0..3 {
      (from, to) = (triangles[patch.face][side], triangles[patch.face][(side + 1) % 3])
      vertices = if from > to {
        used_along(patch, side).reversed()
      } else {
        used_along(patch, side)
      }

      sides.get_or_insert((min(from, to), max(from, to)), []).push((patch.level, vertices))
    }
  }

  var between_ends = List<Int>()
  for _, users in sides {
    vertices = users[0].1
    expect users.all(((_, others)) => others == vertices)
    expect users.map(((level, _)) => (1 << level) + 1).max() == vertices.size
    between_ends.extend(vertices[1..vertices.size - 1])
  }

  // No other place has one of those numbers.
  expect Set.of(between_ends).size == between_ends.size
  expect between_ends.all(vertex => vertex >= numbering.corner_count)
}
