type Small = Int where 0 <= it <= 3

fn pattern_of(level: Small, finer_by: [Small; 3]) -> Pattern {
  Pattern { level, sides: [level + finer_by[0], level + finer_by[1], level + finer_by[2]] }
}

fn triangles_of(pattern: Pattern) -> List<[Spot; 3]> {
  var found = List<[Spot; 3]>()
  pattern.each_triangle(piece => found.push(piece))
  found
}

// Twice the area, which is negative if the corners run clockwise.
fn area(a: Spot, b: Spot, c: Spot) -> Int { (b.u - a.u) * (c.v - a.v) - (b.v - a.v) * (c.u - a.u) }

expect triangles_of(pattern_of(0, [0, 0, 0]))
  == [[Spot { u: 0, v: 0 }, Spot { u: span, v: 0 }, Spot { u: 0, v: span }]]

expect triangles_of(pattern_of(3, [0, 0, 0])).size == 64
expect triangles_of(Pattern { level: 0, sides: [max_level, 0, 0] }).size == 1024

test "the triangles tile the face, and its outline has just the sides' vertices" (
  level: Small,
  finer_by: [Small; 3],
) {
  pattern = pattern_of(level, finer_by)
  pieces = triangles_of(pattern)
  expect pieces.all(piece => area(piece[0], piece[1], piece[2]) > 0)
  expect pieces.sum(piece => area(piece[0], piece[1], piece[2])) == span * span

  var edges = Set<(Spot, Spot)>(), outline = Set<(Spot, Spot)>()
  for [a, b, c] in pieces { edges.extend([(a, b), (b, c), (c, a)]) }
  for side in 0..3 {
    step = span / (1 << pattern.sides[side])
    for along in 0..span by step {
      outline.add((spot_on(side, along), spot_on(side, along + step)))
    }
  }

  expect Set.of(edges.keys().filter(((from, to)) => not edges.has((to, from)))) == outline
}

test "a position is found in a triangle that contains it" (level: Small, finer_by: [Small; 3]) {
  pattern = pattern_of(level, finer_by)
  pieces = Set.of(triangles_of(pattern))
  for v in 0..=span by 128 {
    for u in reverse 0..=span - v by 97 {
      spot = Spot { u, v }
      [a, b, c] = pattern.triangle_at(F64(u), F64(v))
      expect pieces.has([a, b, c])
      expect area(a, b, spot) >= 0 and area(b, c, spot) >= 0 and area(c, a, spot) >= 0
    }
  }
}

const slanted = [Spot { u: 8, v: 0 }, Spot { u: 12, v: 0 }, Spot { u: 0, v: 16 }]

expect weights_in(slanted, 8.0, 4.0) == (0.5, 0.25)

expect weights_in(slanted, 99.0, 99.0) == (1.0, 0.0)
  and weights_in(slanted, 0.0, -1.0) == (0.0, 0.0)

test "a spot on a side knows where it is" {
  side = each(0..3)
  along = each(0, 1, span - 1)
  expect spot_on(side, along).on_side() == (side, along)
  expect Spot { u: 1, v: 1 }.on_side() is none
}

test "spots are visited in the order of their grid's indexes" {
  var count = 0
  each_spot(2, spot => {
    expect grid_index(5, spot.u / stride(2), spot.v / stride(2)) == count
    count += 1
  })

  expect count == grid_size(5)
}

test "each corner of a triangle is a vertex, with a slot of its own" (
  level: Small,
  finer_by: [Small; 3],
) {
  pattern = pattern_of(level, finer_by)
  var vertices = List<Spot>()
  pattern.each_vertex(spot => vertices.push(spot))
  expect vertices.map(spot => pattern.slot(spot)) == List.filled_by(vertices.size, at => at)
  expect Set.of(vertices) == Set.of(triangles_of(pattern).flat_map(piece => piece.list()))
}

// Many of these lines run along an edge or through a vertex, and some have no length.
test "a line is cut into stretches that join up, each in its own triangle" (
  level: Small,
  finer_by: [Small; 3],
  ends: [(u8, u8); 2],
) {
  pattern = pattern_of(level, finer_by)
  pieces = Set.of(triangles_of(pattern))
  [from, to] = ends.map(((across, up)) => {
    v = Int(up) % 33
    (F64(64 * (Int(across) % (33 - v))), F64(64 * v))
  }) else panic("there are two")

  var reached = 0.0, count = 0
  expect pattern.all_along(from, to, stretch => {
    expect stretch.start == reached and pieces.has(stretch.piece)
    for part in [stretch.start, stretch.end] {
      (u, v) = (from.0 + part * (to.0 - from.0), from.1 + part * (to.1 - from.1))
      for at in 0..3 {
        (a, b) = (stretch.piece[at], stretch.piece[(at + 1) % 3])
        (du, dv) = (F64(b.u - a.u), F64(b.v - a.v))
        expect (du * (v - F64(a.v)) - dv * (u - F64(a.u))) / du.hypot(dv) >= -0.002
      }
    }

    (reached, count) = (stretch.end, count + 1)
    true
  })

  expect reached == 1.0 and count <= pieces.size
}
