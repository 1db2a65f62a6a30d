// Finds the triangles of a mesh that have a given side. A Map of the sides is several times slower.
import parallel
import ./mesh { Mesh }

// A side of a triangle, which runs to the point `to`.
pub data Side { to: u32, triangle: u32 }

// The sides are sorted by the point that they start from, and then by `to`. Each point's begin at
// its item of `starts`.
pub type Sides { starts: List<Int>, sides: List<Side> }

pub fn Sides.new(shape: Mesh) -> Sides {
  var starts = List.filled(shape.points.size + 1, 0)
  for triangle in shape.triangles {
    for corner in triangle { starts[corner] += 1 }
  }

  for at in 1..starts.size { starts[at] += starts[at - 1] }

  // Each point's place is filled from its end, which leaves `starts` at its start.
  var sides = List.filled(3 * shape.triangles.size, Side { to: 0, triangle: 0 })
  for at, [a, b, c] in reverse shape.triangles {
    for (from, to) in [(a, b), (b, c), (c, a)] {
      starts[from] -= 1
      sides[starts[from]] = Side { to, triangle: u32(at) }
    }
  }

  parallel.parts(edit sides, starts, (_, edit fan) => fan.sort_by(side => side.to))
  Sides { starts, sides }
}

// Returns the sides that start from a point.
pub fn Sides.from(self, point: u32) -> [Side] { @sides[@starts[point]..@starts[Int(point) + 1]] }

// Returns the sides that run from one point to another, in the order of their triangles.
pub fn Sides.between(self, from: u32, to: u32) -> [Side] {
  fan = @from(from)
  fan[fan.partition_point(side => side.to < to)..fan.partition_point(side => side.to <= to)]
}

// Returns how many sides join two points, whichever way they run.
pub fn Sides.uses(self, one: u32, other: u32) -> Int {
  @between(one, other).size + @between(other, one).size
}

// A side that only one face has. rim.stet says how these differ from the edges where a surface
// ends.
pub data LoneSide { face: Int, from: u32, to: u32 }

pub fn lone_sides(shape: Mesh) -> List<LoneSide> {
  sides = Sides(shape)
  var found = List<LoneSide>()
  for face, [a, b, c] in shape.triangles {
    for (from, to) in [(a, b), (b, c), (c, a)] {
      if sides.uses(from, to) == 1 { found.push(LoneSide { face, from, to }) }
    }
  }

  found
}
