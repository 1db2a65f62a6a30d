// How one face of the cage is divided into small triangles.
//
// At level n, each side is cut into 2^n parts, and the face into 4^n cells. A side may have a
// higher level than its face, when the neighbor there is finer. The cells along it are then split
// further, so that both faces use every vertex on the side.

pub const max_level = 10

pub type Level = Int where 0 <= it <= max_level

// The length of a side in steps. That's fine enough to look between the vertices of any level.
pub const span = 2 << max_level

// A position in a face. The corners 0, 1 and 2 are at (0, 0), (span, 0) and (0, span).
pub data Spot { u: Int, v: Int }

// Side k runs from corner k to the next one.
pub type SideNumber = Int where 0 <= it <= 2

pub data Pattern { level: Level, sides: [Level; 3] }
  where level <= sides[0] and level <= sides[1] and level <= sides[2]

// Returns the distance between neighboring vertices at a level.
pub inline fn stride(level: Int) -> Int { span >> level }

// Divides a distance by a level's stride.
pub inline fn in_strides(steps: Int, level: Int) -> Int { steps >> (max_level + 1 - level) }

// Returns the spot that's `along` steps from the start of a side.
pub inline fn spot_on(side: SideNumber, along: Int) -> Spot {
  match side {
    0 => Spot { u: along, v: 0 }
    1 => Spot { u: span - along, v: along }
    2 => Spot { u: 0, v: span - along }
  }
}

// Returns the side that a spot is on, and how far along. A corner is at the start of its side.
pub inline fn Spot.on_side(self) -> (SideNumber, Int)? {
  if @v == 0 and @u < span { return (0, @u) }
  if @u + @v == span and @v < span { return (1, @v) }
  if @u == 0 { (2, span - @v) } else { none }
}

pub inline fn Spot.is_in_face(self) -> Bool { @u >= 0 and @v >= 0 and @u + @v <= span }

// Whether a spot is on a side, or else at least a level's stride from all three. Each vertex of a
// face at that level is.
pub spec fn Spot.suits(self, level: Level) -> Bool {
  step = stride(level)
  0 <= @u
    and 0 <= @v
    and @u + @v <= span
    and (@u == 0
      or @v == 0
      or @u + @v == span
      or (@u >= step and @v >= step and @u + @v <= span - step))
}

pub spec fn Spot.is_vertex_of(self, level: Level) -> Bool {
  0 <= @u and 0 <= @v and @u + @v <= span and @u % stride(level) == 0 and @v % stride(level) == 0
}

pub proof fn vertex_suits(spot: Spot, level: Level, finer: Level) {
  require spot.is_vertex_of(level), level <= finer

  claim spot.suits(finer)
}

// Returns how many points there are in a triangular grid with this many in its longest row.
pub inline fn grid_size(width: Int) -> Int { width * (width + 1) / 2 }

// Returns the position of a point in such a grid, when it's stored a row at a time.
pub inline fn grid_index(width: Int, column: Int, row: Int) -> Int {
  row * width - row * (row - 1) / 2 + column
}

// Visits each vertex of a level, a row at a time.
pub inline fn each_spot<E>(level: Int, visit: fn(Spot) fails E) {
  step = stride(level)
  for v in 0..=span by step {
    for u in 0..=span - v by step { visit(Spot { u, v }) }
  }
}

// Returns how many of a level's vertices aren't on a side.
pub fn inner_count(level: Level) -> Int {
  claim never panics
  claim 0 <= result < 1 << 20

  grid_size((1 << level) - 2)
}

// Returns the position of such a vertex among them.
pub inline fn inner_index(level: Level, spot: Spot) -> Int {
  claim if spot.suits(level) and spot.on_side() is none { 0 <= result < inner_count(level) }

  grid_index((1 << level) - 2, in_strides(spot.u, level) - 1, in_strides(spot.v, level) - 1)
}

// Visits each vertex once: first around the sides, and then the inner ones.
pub inline fn Pattern.each_vertex<E>(self, visit: fn(Spot) fails E) {
  for side in 0..3 {
    for along in 0..span by stride(@sides[side]) { visit(spot_on(side, along)) }
  }

  step = stride(@level)
  for v in step..span by step {
    for u in step..span - v by step {
      proof vertex_suits(Spot { u, v }, @level, @level)
      visit(Spot { u, v })
    }
  }
}

// Returns how many vertices `each_vertex` visits before this one.
pub inline fn Pattern.slot(self, spot: Spot) -> Int {
  starts = [0, 1 << @sides[0], (1 << @sides[0]) + (1 << @sides[1])]
  if spot.on_side() is some((side, along)) { return starts[side] + in_strides(along, @sides[side]) }
  starts[2] + (1 << @sides[2]) + inner_index(@level, spot)
}

// Visits each small triangle. They all turn the same way as the face.
pub inline fn Pattern.each_triangle(self, visit: fn([Spot; 3])) {
  step = stride(@level)
  var waiting = List<[Spot; 3]>()
  for v in 0..span by step {
    for u in 0..span - v by step {
      proof cells_suit(u, v, @level)
      waiting.push(upright_cell(u, v, step))
      while waiting.pop() is some(piece) {
        invariant every each in waiting { suits(each, @level) }

        if @halves(piece) is some(both) { waiting.extend(both) } else { visit(piece) }
      }

      if u + v + step < span { visit(inverted_cell(u, v, step)) }
    }
  }
}

// Returns the small triangle that contains a position in the face, which is given in steps. If
// rounding has put it just outside the face, this returns a triangle beside it.
pub fn Pattern.triangle_at(self, u: F64, v: F64) -> [Spot; 3] {
  step = stride(@level)
  row = v.to_int_clamped(0, span - 1) & -step
  column = u.to_int_clamped(0, span - 1 - row) & -step
  if column + row + step < span and u + v > F64(column + row + step) {
    return inverted_cell(column, row, step)
  }

  var piece = upright_cell(column, row, step)
  prove suits(piece, @level) by {
    // Rounding down to the stride gives the corner of a cell that's inside the face.
    prove Spot { u: column, v: row }.is_vertex_of(@level) and column + row < span
    cells_suit(column, row, @level)
  }

  while @halves(piece) is some([first, second]) {
    [_, middle, apex] = first
    turn =
      F64(apex.u - middle.u) * (v - F64(middle.v)) - F64(apex.v - middle.v) * (u - F64(middle.u))
    piece = if turn >= 0.0 { first } else { second }
  }

  piece
}

// Returns how much of a small triangle's second and third corners a position has. One that's
// outside the triangle is moved into it.
pub inline fn weights_in(piece: [Spot; 3], u: F64, v: F64) -> (F64, F64) {
  [a, b, c] = piece
  (du, dv) = (u - F64(a.u), v - F64(a.v))
  (b_u, b_v, c_u, c_v) = (F64(b.u - a.u), F64(b.v - a.v), F64(c.u - a.u), F64(c.v - a.v))
  scale = 1.0 / (b_u * c_v - b_v * c_u)
  second = ((du * c_v - dv * c_u) * scale).clamp(0.0, 1.0)
  (second, ((b_u * dv - b_v * du) * scale).clamp(0.0, 1.0 - second))
}

// The part of a line that's in one small triangle. `start` and `end` are fractions of the line.
pub data Stretch { piece: [Spot; 3], start: F64, end: F64 }

// A stretch runs this many steps past its triangle, so that rounding can't stall a line that's on
// an edge.
const overshoot = 1e-3

// Cuts a line between two positions in the face where it crosses from one small triangle to the
// next, and returns whether all the stretches pass a test.
pub inline fn Pattern.all_along(
  self,
  from: (F64, F64),
  to: (F64, F64),
  test: fn(Stretch) -> Bool,
) -> Bool {
  (du, dv) = (to.0 - from.0, to.1 - from.1)
  least = overshoot / (4.0 * max(du.abs(), dv.abs()))
  var start = 0.0
  while start < 1.0 {
    piece = @triangle_at(from.0 + start * du, from.1 + start * dv)
    var end = 1.0
    for at in 0..3 {
      (corner, next) = (piece[at], piece[(at + 1) % 3])
      (inward_u, inward_v) = (F64(corner.v - next.v), F64(next.u - corner.u))
      speed = -(inward_u * du + inward_v * dv)
      room = inward_u * (from.0 - F64(corner.u))
        + inward_v * (from.1 - F64(corner.v))
        + overshoot * max(inward_u.abs(), inward_v.abs())
      if speed > 0.0 and room < end * speed { end = room / speed }
    }

    end = min(max(end, start + least), 1.0)
    if not test(Stretch { piece, start, end }) { return false }
    start = end
  }

  true
}

spec fn suits(piece: [Spot; 3], level: Level) -> Bool {
  piece[0].suits(level) and piece[1].suits(level) and piece[2].suits(level)
}

proof fn cells_suit(u: Int, v: Int, level: Level) {
  require 0 <= u < span, 0 <= v < span, u + v < span, Spot { u, v }.is_vertex_of(level)

  claim suits(upright_cell(u, v, stride(level)), level)
  claim if u + v + stride(level) < span { suits(inverted_cell(u, v, stride(level)), level) }
}

fn upright_cell(u: Int, v: Int, step: Int) -> [Spot; 3] {
  [Spot { u, v }, Spot { u: u + step, v }, Spot { u, v: v + step }]
}

// These touch the face's sides only at their corners, so they're never split.
fn inverted_cell(u: Int, v: Int, step: Int) -> [Spot; 3] {
  [Spot { u: u + step, v }, Spot { u: u + step, v: v + step }, Spot { u, v: v + step }]
}

// If an edge of the triangle skips a vertex on the face's side, this cuts the longest such edge in
// the middle. The first half is (the edge's start, its middle, the opposite corner).
fn Pattern.halves(self, piece: [Spot; 3]) -> [[Spot; 3]; 2]? {
  proved require suits(piece, @level)

  claim never panics
  claim if result is some(both) { suits(both[0], @level) and suits(both[1], @level) }

  var longest = 0, longest_at = 0
  for at in 0..3 {
    length = @length_to_cut(piece[at], piece[(at + 1) % 3])
    if length > longest { (longest, longest_at) = (length, at) }
  }

  if longest == 0 { return none }
  (from, to, apex) = (piece[longest_at], piece[(longest_at + 1) % 3], piece[(longest_at + 2) % 3])
  middle = Spot { u: from.u + (to.u - from.u) / 2, v: from.v + (to.v - from.v) / 2 }
  [[from, middle, apex], [middle, to, apex]]
}

// Returns an edge's length if it runs along a side and skips a vertex there, and otherwise 0.
inline fn Pattern.length_to_cut(self, from: Spot, to: Spot) -> Int {
  (length, level) = if from.v == 0 and to.v == 0 {
    (to.u - from.u, @sides[0])
  } else if from.u + from.v == span and to.u + to.v == span {
    (to.v - from.v, @sides[1])
  } else if from.u == 0 and to.u == 0 {
    (from.v - to.v, @sides[2])
  } else {
    return 0
  }

  if length > stride(level) { length } else { 0 }
}
