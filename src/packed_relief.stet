// Compresses the levels and heights. Heights go from coarse to fine, and each is stored as its
// difference from a prediction that's made from coarser ones.
import ./cage { Cage }
import ./lattice { Level, Spot, span }
import ./layout { Edge, Layout, Patch }
import ./mesh
import ./range_coder { Damaged, Odds, Reader, Writer }
import ./relief { Relief }

// No ray between the furthest coordinates has a rounded height this large.
const max_height = 1 << 43

type Height = Int where -max_height <= it <= max_height

const context_count = 12

// `roughness` says how unevenly the coarser heights run, and so how far off the guess may be.
data Prediction { height: Guess, roughness: Size }

type Guess = Int where -4 * max_height <= it <= 4 * max_height

// Sorts heights by how well they're likely to be predicted, and learns the odds of each sort.
type Contexts { odds: [Odds; context_count] = [Odds(); context_count], recent_misses: Misses = 0 }

// A running total, which keeps three quarters of itself and adds eight times each miss.
type Misses = Int where 0 <= it <= 1 << (range_coder.max_width + 5)

inline fn Contexts.choose(self, guess: Prediction) -> Int {
  min(u64(@recent_misses / 8 + guess.roughness).bit_width(), context_count - 1)
}

inline fn Contexts.note(edit self, miss: Int) {
  @recent_misses += 8 * miss.abs() - (@recent_misses + 3) / 4
}

pub fn pack(coded: Relief, cage: Cage) -> List<u8> {
  var writer = Writer(), level_odds = Odds(), contexts = Contexts {}
  for level in coded.levels {
    writer.put(edit level_odds, if level is some(n) { n + 1 } else { 0 })
  }

  _ = fill_heights(Layout(cage, coded.levels), (vertex, guess) => {
    miss = coded.heights[vertex] - guess.height
    writer.put(edit contexts.odds[contexts.choose(guess)], miss)
    contexts.note(miss)
    Height(coded.heights[vertex])
  })

  writer.finish()
}

pub fn unpack(bytes: [u8], cage: Cage) -> Relief {
  claim never panics
  claim if succeeds { result.suits(cage) }

  var reader = Reader(bytes), level_odds = Odds(), contexts = Contexts {}, levels = List<Level?>()
  for _ in 0..cage.face_count() {
    code = reader.get(edit level_odds)
    levels.push(if code == 0 { none } else { Level.of(code - 1) else fail Damaged {} })
  }

  numbering = Layout(cage, levels)
  if numbering.vertex_count > mesh.max_count { fail Damaged {} }
  if numbering.vertex_count > range_coder.max_numbers_per_byte * bytes.size { fail Damaged {} }
  heights = fill_heights(numbering, (_, guess) => {
    miss = reader.get(edit contexts.odds[contexts.choose(guess)])
    contexts.note(miss)
    Height.of(guess.height + miss) else fail Damaged {}
  })

  reader.finish()
  Relief { levels, heights: heights.map(height => Int(height)) }
}

// Asks for each vertex's height once, giving a prediction that uses only the earlier answers.
fn fill_heights<E>(
  numbering: Layout,
  height_of: fn(Int, Prediction) -> Height fails E,
) -> List<Height> {
  proved require numbering.is_sound()

  claim if succeeds { result.size == numbering.vertex_count }

  var heights = List<Height>.filled(numbering.vertex_count, 0)
  for vertex in 0..numbering.corner_count {
    // Corners are numbered as the cage is walked, so the one before is usually nearby.
    before = if vertex == 0 { 0 } else { heights[vertex - 1] }
    heights[vertex] = height_of(vertex, Prediction { height: before, roughness: max_height })
  }

  for edge in numbering.edges { fill_edge(edge, edit heights, height_of) }
  for patch in numbering.patches { fill_patch(patch, edit heights, height_of) }
  heights
}

fn fill_edge<E>(
  edge: Edge,
  edit heights: [Height],
  height_of: fn(Int, Prediction) -> Height fails E,
) {
  proved require edge.is_below(heights.size)

  for level in 1..=edge.level {
    step = lattice.stride(level)
    for along in step..span by 2 * step {
      prove along % step == 0
      prove along + step <= span
      guess = predict(offset => {
        at = along + offset * step
        if 0 <= at <= span { heights[edge.vertex(at)] } else { none }
      })

      heights[edge.vertex(along)] = height_of(edge.vertex(along), guess)
    }
  }
}

fn fill_patch<E>(
  patch: Patch,
  edit heights: [Height],
  height_of: fn(Int, Prediction) -> Height fails E,
) {
  proved require patch.is_sound(heights.size)

  for level in 2..=patch.level {
    step = lattice.stride(level)
    for v in step..span by step {
      for u in step..span - v by step {
        spot = Spot { u, v }
        if (u | v) & step == 0 { continue }  // It's a vertex of the level before.
        proof lattice.vertex_suits(spot, level, patch.level)
        vertex = patch.vertex(spot)
        heights[vertex] = height_of(vertex, predict_inner(patch, heights, spot, level))
      }
    }
  }
}

fn predict_inner(patch: Patch, heights: [Height], spot: Spot, level: Level) -> Prediction {
  proved require patch.is_sound(heights.size), level <= patch.level
  proved require spot.is_vertex_of(level), spot.u > 0, spot.v > 0, spot.u + spot.v < span

  claim never panics

  // A new vertex is in the middle of an edge of the level before, which runs this way.
  step = lattice.stride(level)
  (du, dv) = (spot.u & step, spot.v & step)
  prove (du == 0 or du == step) and (dv == 0 or dv == step) by { cases level }
  prove spot.u >= step and spot.v >= step and spot.u + spot.v <= span - step
  predict(offset => {
    other = Spot { u: spot.u + offset * du, v: spot.v - offset * dv }
    if not other.is_in_face() { return none }
    proof lattice.vertex_suits(other, level, patch.level)
    heights[patch.vertex(other)]
  })
}

// Fits a curve through the coarser heights that are in line with a vertex, 1 and 3 strides away on
// each side. It's a cubic, unless the face's border cuts off one or both of the outer two.
inline fn predict(height_at: fn(Int) -> Int?) -> Prediction {
  left = height_at(-1) else panic("a new vertex is between two older ones")
  right = height_at(1) else panic("a new vertex is between two older ones")
  left_bend = height_at(-3).map(outer => outer - 2 * left + right)
  right_bend = height_at(3).map(outer => outer - 2 * right + left)
  first = left_bend else right_bend else 0
  second = right_bend else first
  Prediction {
    height: (8 * (left + right) - first - second + 8) >> 4,
    roughness: (first.abs() + second.abs()) / 2,
  }
}
