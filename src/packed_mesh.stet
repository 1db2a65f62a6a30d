// Compresses ordinary triangles: the cage's, and the fallback's.
//
// The triangles are walked from neighbor to neighbor, much as Edgebreaker does. Each is entered
// through a gate, which is an edge of an earlier one, so only its third corner has to be named. If
// no gate is left, the walk starts again with three corners. That lets it take any triangles at
// all, however they're joined.
import ./mesh { Mesh, Point, Triangle, max_count }
import ./range_coder { Damaged, Odds, Reader, Writer }
import ./sides { Sides }

// Coordinates are rounded to quarters of the tolerance, which moves a point by under 0.22 of it.
pub const grid_steps = 4

// Further out than this many tolerances, a float's rounding would begin to matter.
pub const max_coordinate = 1 << 40

const max_steps = grid_steps * max_coordinate

type Coordinate = Int where -max_steps <= it <= max_steps
type GridPoint = [Coordinate; 3]

// What lies through a gate.
type Step =
  | fresh    // a triangle with a new corner, whose position follows
  | ahead    // one that also fills the gate that starts where this one ends
  | behind   // one that also fills the gate that ends where this one starts
  | earlier  // one with some other known corner, whose number follows
  | border   // nothing

// An edge that a later triangle may have, and the far corner of the triangle that's already there.
data Gate { from: u32, to: u32, across: u32 }

// All that the writer and the reader both know. They change it in the same order.
type Walk {
  points: List<GridPoint> = [],
  triangles: List<Triangle> = [],
  gates: List<Gate> = [],
  open: Set<(u32, u32)> = Set(),
  // For each point, the other end of the latest gate that starts there, and that ends there.
  next: List<u32> = [],
  previous: List<u32> = [],
  last_step: Step = :border,
  step_odds: [Odds; 5] = [Odds(); 5],
  offset_odds: Odds = Odds(),
  number_odds: Odds = Odds(),
}
  // Every point that the walk names is one that it has.
  claim @points.size <= max_count and @next.size == @points.size and @previous.size == @points.size
  claim every point in @next { point < @points.size }
  claim every point in @previous { point < @points.size }
  claim every gate in @gates { gate.is_below(@points.size) }
  claim every triangle in @triangles {
    every at in 0..3 { triangle[at] < @points.size }
  }

inline fn Gate.is_below(self, count: Int) -> Bool {
  @from < count and @to < count and @across < count
}

fn Walk.next_gate(edit self) -> Gate? {
  claim never panics
  claim @points == old @points
  claim if result is some(gate) { gate.is_below(@points.size) }

  while @gates.pop() is some(gate) {
    if @open.swap_remove((gate.from, gate.to)) { return gate }
  }

  none
}

// Guesses that a new point completes a parallelogram, or with no gate, is at the latest point.
fn Walk.guess(self, through: Gate?) -> [Int; 3] {
  require if through is some(gate) { gate.is_below(@points.size) }

  gate = through else return if @points.last() is some([x, y, z]) { [x, y, z] } else { [0, 0, 0] }
  (from, to, across) = (@points[gate.from], @points[gate.to], @points[gate.across])
  [from[0] + to[0] - across[0], from[1] + to[1] - across[1], from[2] + to[2] - across[2]]
}

fn Walk.add_point(edit self, position: GridPoint) -> u32 {
  require @points.size < max_count

  number = u32(@points.size)
  @points.push(position)
  @next.push(number)
  @previous.push(number)
  number
}

// If the triangle was entered through a gate, that's its first side.
fn Walk.add_triangle(edit self, corners: Triangle, has_gate: Bool) {
  require corners.all(corner => corner < @points.size)

  claim @points == old @points

  @triangles.push(corners)
  for side in reverse Int(has_gate)..3 {
    (from, to) = (corners[side], corners[(side + 1) % 3])
    if @open.swap_remove((from, to)) { continue }
    @open.add((to, from))
    @gates.push(Gate { from: to, to: from, across: corners[(side + 2) % 3] })
    (@next[to], @previous[from]) = (from, to)
  }
}

// `sources` has the position in the original mesh of each triangle that `unpack` returns.
pub data Packed { bytes: List<u8>, sources: List<Int> }

type Packer {
  walk: Walk = Walk {},
  writer: Writer = Writer(),
  // Each original point's number in the walk, once it has one, and the reverse of that.
  numbers: List<u32?>,
  originals: List<u32> = [],
}

// No coordinate may be beyond `max_coordinate`.
pub fn pack(shape: Mesh) -> Packed {
  pack_within(shape, Size.largest()) else panic("no list is that long")
}

// Returns none if the bytes would be more than `max_size`, as soon as that's known.
pub fn pack_within(shape: Mesh, max_size: Size) -> Packed? {
  sides = Sides(shape)
  var packer = Packer { numbers: List.filled(shape.points.size, none) }
  var sources = List<Int>(), is_done = List.filled(shape.triangles.size, false)
  packer.writer.put(edit packer.walk.number_odds, shape.triangles.size)
  for seed, triangle in shape.triangles {
    if is_done[seed] { continue }
    var corners = [u32(0); 3]
    for at in 0..3 { corners[at] = packer.put_corner(shape, triangle[at], none) }
    packer.walk.add_triangle(corners, has_gate: false)
    is_done[seed] = true
    sources.push(seed)

    while packer.walk.next_gate() is some(gate) {
      if packer.writer.size() > max_size { return none }
      (from, to) = (packer.originals[gate.from], packer.originals[gate.to])
      if sides.between(from, to).last()?.triangle is some(source) and not is_done[source] {
        corner =
          packer.put_corner(shape, mesh.third_corner(shape.triangles[source], from, to), gate)
        packer.walk.add_triangle([gate.from, gate.to, corner], has_gate: true)
        is_done[source] = true
        sources.push(source)
      } else {
        packer.put_step(:border)
      }
    }
  }

  bytes = packer.writer.finish()
  if bytes.size <= max_size { Packed { bytes, sources } } else { none }
}

fn Packer.put_step(edit self, step: Step) {
  @writer.put(edit @walk.step_odds[Int(@walk.last_step)], Int(step))
  @walk.last_step = step
}

// Names a point of the original mesh, and returns its new number.
fn Packer.put_corner(edit self, shape: Mesh, original: u32, through: Gate?) -> u32 {
  if @numbers[original] is some(known) {
    if through is some(gate) and @walk.next[gate.to] == known {
      @put_step(:ahead)
    } else if through is some(gate) and @walk.previous[gate.from] == known {
      @put_step(:behind)
    } else {
      @put_step(:earlier)
      @writer.put(edit @walk.number_odds, @walk.points.size - known)
    }

    return known
  }

  @put_step(:fresh)
  (position, guess) = (to_grid(shape.points[original]), @walk.guess(through))
  for axis in 0..3 {
    @writer.put(edit @walk.offset_odds, position[axis] - guess[axis])
  }

  number = @walk.add_point(position)
  @numbers[original] = number
  @originals.push(original)
  number
}

// Returns where a point will be once it's unpacked.
pub fn rounded(position: Point) -> Point {
  position.map(coordinate => F64(to_steps(coordinate)) / F64(grid_steps))
}

fn to_grid(position: Point) -> GridPoint {
  [to_steps(position.x), to_steps(position.y), to_steps(position.z)]
}

fn to_steps(coordinate: F64) -> Coordinate {
  (coordinate * F64(grid_steps)).round().to_int(-max_steps, max_steps)
    else panic("the encoder checks each coordinate")
}

pub fn unpack(bytes: [u8]) -> Mesh {
  claim never panics
  claim if succeeds {
    result.is_whole() and result.points.size <= max_count and result.triangles.size <= max_count
  }

  var reader = Reader(bytes), walk = Walk {}
  count = reader.get(edit walk.number_odds)
  if count > max_count { fail Damaged {} }
  while walk.triangles.size < count {
    first = walk.get_corner(edit reader, none) else fail Damaged {}
    second = walk.get_corner(edit reader, none) else fail Damaged {}
    third = walk.get_corner(edit reader, none) else fail Damaged {}
    walk.add_triangle([first, second, third], has_gate: false)
    while walk.next_gate() is some(gate) {
      corner = walk.get_corner(edit reader, gate) else continue
      walk.add_triangle([gate.from, gate.to, corner], has_gate: true)
    }
  }

  if walk.triangles.size != count { fail Damaged {} }
  reader.finish()
  points = walk.points.map(at => mesh.point(F64(at[0]), F64(at[1]), F64(at[2])) / F64(grid_steps))
  Mesh { points, triangles: take walk.triangles }
}

// Returns none at a border.
fn Walk.get_corner(edit self, edit reader: Reader, through: Gate?) -> u32? {
  require if through is some(gate) { gate.is_below(@points.size) }

  claim never panics
  claim @points.size >= old @points.size
  claim if succeeds and result is some(corner) { corner < @points.size }

  @last_step = Step.all.get(reader.get(edit @step_odds[Int(@last_step)])) else fail Damaged {}
  match @last_step {
    :fresh => {
      if @points.size == max_count { fail Damaged {} }
      guess = @guess(through)
      var position: GridPoint = [0; 3]
      for axis in 0..3 {
        position[axis] = Coordinate.of(guess[axis] + reader.get(edit @offset_odds))
          else fail Damaged {}
      }

      @add_point(position)
    }
    :ahead => @next[through?.to else fail Damaged {}]
    :behind => @previous[through?.from else fail Damaged {}]
    :earlier => {
      distance = reader.get(edit @number_odds)
      if not 1 <= distance <= @points.size { fail Damaged {} }
      u32(@points.size - distance)
    }
    :border => none
  }
}
