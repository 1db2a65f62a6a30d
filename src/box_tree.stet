// A bounding volume hierarchy over a mesh's triangles.
//
// extra/space/bvh does the same job, but was most of the encoder's time and memory. This one is
// built by a sort, on all cores, and tests eight boxes at once. Its boxes are F32s, so each search
// pads itself by more than their rounding, and may visit a few triangles that it needn't. Of
// triangles that have the very same corners, it only visits the first.
import parallel
import ./mesh { Mesh, Point }
import ./statistics

const width = 8
const leaf_size = 4
const key_bits = 21

// The keys cover a cube that's this many times as wide as the bulk of the mesh.
const key_margin = 16.0

// This times the size of a search's coordinates is several times what F32 can lose in it.
const padding = 1e-6

// A level of the tree either uses up a bit of the keys, or halves a run of equal ones.
const max_waiting = (3 * key_bits + 32) * (width - 1)

type Lanes = [F32; width]

// A child is a run of `count` triangles from `first` in the tree's order. If `count` is 0, it's the
// node at `first`.
data Node {
  low: [Lanes; 3] = [[F32.infinity(); width]; 3],
  high: [Lanes; 3] = [[-F32.infinity(); width]; 3],
  first: [u32; width] = [0; width],
  count: [u8; width] = [0; width],
  child_count: u8 = 0,
}

// Boxes are relative to `origin`, which is amid the mesh, so that a far-off mesh loses no digits.
pub type BoxTree { nodes: List<Node>, order: List<u32>, origin: Point }

// A triangle, and its center's place along a Z-order curve.
data Entry { key: Int, triangle: u32 }

data Run { start: Int, end: Int }

pub fn BoxTree.new(shape: Mesh) -> BoxTree {
  (origin, radius) = bulk(shape.points)
  var entries = sorted_entries(shape, origin, key_margin * radius)
  drop_repeats(edit entries, shape)
  var tree = BoxTree { nodes: [], order: entries.map(entry => entry.triangle), origin }
  _ = add_node(edit tree.nodes, entries, Run { start: 0, end: entries.size })
  tree.fill_boxes(shape)
  tree
}

// Returns the center and half the side of a cube that holds nearly all the points. If it had to
// hold them all, one stray triangle could leave the keys and the boxes too coarse to tell the rest
// apart.
fn bulk(points: [Point]) -> (Point, F64) {
  if points.is_empty() { return (Point.zero(), 0.0) }
  chosen = statistics.spread(points.size).map(at => points[at])
  medians = [0, 1, 2].map(axis => statistics.percentile(chosen.map(at => at.component(axis)), 50))
  center = mesh.point(medians[0], medians[1], medians[2])
  (center, statistics.percentile(chosen.map(at => (at - center).max_abs_component()), 99))
}

// A triangle that's more than `extent` from the origin gets the key of the nearest place that
// isn't.
fn sorted_entries(shape: Mesh, origin: Point, extent: F64) -> List<Entry> {
  last_cell = (1 << key_bits) - 1
  var entries = parallel.filled_by(shape.triangles.size, triangle => {
    cell =
      ((mesh.center(shape.corners(triangle)) - origin) / extent + 1.0) * F64(1 << (key_bits - 1))
    var key = 0
    for axis in 0..3 {
      key |= spread_bits(cell.component(axis).to_int_clamped(0, last_cell)) << axis
    }

    Entry { key, triangle: u32(triangle) }
  })

  parallel.sort_by_int(edit entries, entry => entry.key)
  entries
}

// Keeps just the first of the triangles that have the very same corners. Rounding can make any
// number of those, and a search would have to visit them all.
fn drop_repeats(edit entries: List<Entry>, shape: Mesh) {
  var seen = Set<[mesh.PointKey; 3]>(), count = 0, previous_key = -1
  for at in 0..entries.size {
    entry = entries[at]

    // Repeats have the same key, which few other triangles do.
    is_alone = entry.key != previous_key and entries.get(at + 1)?.key != entry.key
    previous_key = entry.key
    if is_alone or seen.add(corner_keys(shape, entry.triangle)) {
      entries[count] = entry
      count += 1
    }
  }

  entries.truncate(count)
}

fn corner_keys(shape: Mesh, triangle: Int) -> [mesh.PointKey; 3] {
  [a, b, c] = shape.corners(triangle)
  [mesh.key(a), mesh.key(b), mesh.key(c)]
}

// Moves bit n of a 21-bit number to bit 3n.
inline fn spread_bits(number: Int) -> Int {
  var bits = u64(number)
  bits = (bits | (bits <<% 32)) & 0x001f_0000_0000_ffff
  bits = (bits | (bits <<% 16)) & 0x001f_0000_ff00_00ff
  bits = (bits | (bits <<% 8)) & 0x100f_00f0_0f00_f00f
  bits = (bits | (bits <<% 4)) & 0x10c3_0c30_c30c_30c3
  Int((bits | (bits <<% 2)) & 0x1249_2492_4924_9249)
}

// Adds a node and then all that are below it, and returns its number.
fn add_node(edit nodes: List<Node>, entries: [Entry], whole: Run) -> u32 {
  var runs = [whole; width], run_count = Int(whole.end > whole.start)
  while run_count < width {
    longest = runs[..run_count].find_max_by(run => run.end - run.start) else break
    Run { start, end } = runs[longest]
    if end - start <= leaf_size { break }
    middle = start + split_point(entries[start..end])
    (runs[longest], runs[run_count]) = (Run { start, end: middle }, Run { start: middle, end })
    run_count += 1
  }

  number = nodes.size
  nodes.push(Node { child_count: u8(run_count) })
  for lane, run in runs[..run_count] {
    size = run.end - run.start
    first = if size > leaf_size { add_node(edit nodes, entries, run) } else { u32(run.start) }
    nodes[number].first[lane] = first
    if size <= leaf_size { nodes[number].count[lane] = u8(size) }
  }

  u32(number)
}

// Returns where the highest bit in which the keys differ changes, or the middle if they're equal.
fn split_point(entries: [Entry]) -> Int {
  differing = u64(entries[0].key ^ entries[entries.size - 1].key)
  if differing == 0 { return entries.size / 2 }
  bit = 1 << (differing.bit_width() - 1)
  entries.partition_point(entry => entry.key & bit == 0)
}

fn BoxTree.fill_boxes(edit self, shape: Mesh) {
  (order, origin) = (@order[..], @origin)
  @nodes.parallel_each((_, edit node) => {
    for lane in 0..width {
      for at in node.leaf(lane).start..node.leaf(lane).end {
        for corner in shape.corners(order[at]) {
          parts = to_lanes(corner - origin)
          node.grow(lane, parts, parts)
        }
      }
    }
  })

  for number in reverse 0..@nodes.size {
    for lane in 0..Int(@nodes[number].child_count) {
      if @nodes[number].count[lane] > 0 { continue }
      child = @nodes[@nodes[number].first[lane]]
      for below in 0..width {
        low = [child.low[0][below], child.low[1][below], child.low[2][below]]
        high = [child.high[0][below], child.high[1][below], child.high[2][below]]
        @nodes[number].grow(lane, low, high)
      }
    }
  }
}

// This is empty unless the child is a leaf.
inline fn Node.leaf(self, lane: Int) -> Run {
  Run { start: @first[lane], end: Int(@first[lane]) + @count[lane] }
}

inline fn Node.grow(edit self, lane: Int, low: [F32; 3], high: [F32; 3]) {
  for axis in 0..3 {
    @low[axis][lane] = lesser(@low[axis][lane], low[axis])
    @high[axis][lane] = greater(@high[axis][lane], high[axis])
  }
}

// No number here is NaN, so these can be one instruction each, which `min` and `max` aren't.
inline fn lesser(a: F32, b: F32) -> F32 {
  if a < b { a } else { b }
}

inline fn greater(a: F32, b: F32) -> F32 {
  if a > b { a } else { b }
}

inline fn to_lanes(at: Point) -> [F32; 3] { [F32(at.x), F32(at.y), F32(at.z)] }

// Visits each triangle that may touch the segment that runs `length` along a unit vector.
pub inline fn BoxTree.each_along(
  self,
  start: Point,
  direction: Point,
  length: F64,
  visit: fn(u32),
) {
  local = start - @origin
  margin = Point { x: 1.0, y: 1.0, z: 1.0 } * (padding * (local.max_abs_component() + length))
  (past_low, past_high) = (to_lanes(local + margin), to_lanes(local - margin))
  inverse = to_lanes(direction.map(part => (1.0 / part).clamp(-1e20, 1e20)))

  var waiting = [u32(0); max_waiting], waiting_count = 1
  while waiting_count > 0 {
    waiting_count -= 1
    node = @nodes[waiting[waiting_count]]
    var enters = [F32(0); width], leaves = [F32(length); width], crossed: u32 = 0
    for axis in 0..3 {
      for lane in 0..width {
        at_low = (node.low[axis][lane] - past_low[axis]) * inverse[axis]
        at_high = (node.high[axis][lane] - past_high[axis]) * inverse[axis]
        enters[lane] = greater(enters[lane], lesser(at_low, at_high))
        leaves[lane] = lesser(leaves[lane], greater(at_low, at_high))
      }
    }

    for lane in 0..width {
      crossed |= if enters[lane] <= leaves[lane] { u32(1) << lane } else { 0 }
    }

    crossed &= (u32(1) << node.child_count) - 1
    while crossed != 0 {
      lane = crossed.trailing_zeros()
      crossed &= crossed - 1
      for at in node.leaf(lane).start..node.leaf(lane).end { visit(@order[at]) }
      if node.count[lane] == 0 {
        waiting[waiting_count] = node.first[lane]
        waiting_count += 1
      }
    }
  }
}

// Visits each triangle that may be within `radius` of a point, tending to start with the nearest.
// `visit` returns the radius to go on with, which mustn't grow.
pub inline fn BoxTree.each_near(self, center: Point, radius: F64, visit: fn(u32) -> F64) {
  local = center - @origin
  (middle, margin) = (to_lanes(local), padding * local.max_abs_component())
  var limit = padded_square(radius, margin)

  // A child waits as its squared distance, and its `first` and `count`.
  var waiting = [(F32(0), u32(0), u8(0)); max_waiting], waiting_count = 1
  while waiting_count > 0 {
    waiting_count -= 1
    (distance, first, count) = waiting[waiting_count]
    if distance > limit { continue }
    if count > 0 {
      for at in Int(first)..Int(first) + count { limit = padded_square(visit(@order[at]), margin) }
      continue
    }

    node = @nodes[first]
    var squares = [F32(0); width], close: u32 = 0
    for axis in 0..3 {
      for lane in 0..width {
        outside = greater(node.low[axis][lane] - middle[axis], middle[axis] - node.high[axis][lane])
        squares[lane] += greater(outside, 0.0) * greater(outside, 0.0)
      }
    }

    for lane in 0..width {
      close |= if squares[lane] <= limit { u32(1) << lane } else { 0 }
    }

    close &= (u32(1) << node.child_count) - 1
    bottom = waiting_count
    while close != 0 {
      lane = close.trailing_zeros()
      close &= close - 1
      waiting[waiting_count] = (squares[lane], node.first[lane], node.count[lane])
      if waiting_count > bottom and squares[lane] > waiting[waiting_count - 1].0 {
        waiting.swap(waiting_count - 1, waiting_count)  // The nearest stays on top.
      }

      waiting_count += 1
    }
  }
}

inline fn padded_square(radius: F64, margin: F64) -> F32 {
  F32((radius * (1.0 + padding) + margin).powi(2))
}
