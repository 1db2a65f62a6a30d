// Finds the triangles of a mesh that have a given side. A Map of the sides is several times slower.
import parallel
import ./mesh { Mesh }

// A side of a triangle, which runs to the point `to`.
pub data Side { to: u32, triangle: u32 }

// The sides are sorted by the point that they start from, and then by `to`. Each point's begin at
// its item of `starts`.
pub type Sides { starts: List<Int>, sides: List<Side> }

pub fn Sides.new(shape: Mesh) -> Sides {
  var starts = List.filled(shape.points.size + 1, 0)
  for triangle in shape.triangles {
    for corner in triangle { starts[corner] += 1 }
  }

  for at in 1..starts.size { starts[at] += starts[at - 1] }

  // Each point's place is filled from its end, which leaves `starts` at its start.
  var sides = List.filled(3 * shape.triangles.size, Side { to: 0, triangle: 0 })
  for at, [a, b, c] in reverse shape.triangles {
    for (from, to) in [(a, b), (b, c), (c, a)] {
      starts[from] -= 1
      sides[starts[from]] = Side { to, triangle: u32(at) }
    }
  }

  parallel.parts(edit sides, starts, (_, edit fan) => fan.sort_by(side => side.to))
  Sides { starts, sides }
}

// Returns the sides that run from one point to another, in the order of their triangles.
pub fn Sides.between(self, from: u32, to: u32) -> [Side] {
  fan = @sides[@starts[from]..@starts[Int(from) + 1]]
  fan[fan.partition_point(side => side.to < to)..fan.partition_point(side => side.to <= to)]
}
