import random
import ./samples

type Small = Level where it <= 4

fn cube() -> Cage { Cage(samples.ball(1, _ => 100.0)) }

fn predicted(curve: fn(Int) -> Int?) -> Int { predict(curve).height }

expect predicted(x => 5 * x * x * x - 7 * x * x + 3 * x + 11) == 11
expect predicted(x => if x == 3 { none } else { 9 * x * x - 4 * x - 20 }) == -20
expect predicted(x => if x == -3 { none } else { 9 * x * x - 4 * x - 20 }) == -20
expect predicted(x => if x.abs() == 3 { none } else { 6 * x + 2 }) == 2

test "any levels and heights read back" (chosen: [Small?; 12], seed: u8) {
  var rng = random.new(seed)
  levels = List<Level?>.filled_by(12, face => chosen[face])
  limit = max_height >> rng.below(44)
  heights = List.filled_by(Layout(cube(), levels).vertex_count, _ => limit * (rng.below(3) - 1))
  coded = Relief { levels, heights }
  expect unpack(pack(coded, cube()), cube()) == coded
}

test "a smooth surface takes under 2 bits a height" {
  levels = List<Level?>.filled(12, 5)
  flat = Relief { levels, heights: List.filled(Layout(cube(), levels).vertex_count, 0) }
  heights =
    flat.to_mesh(cube()).points.map(at => (500.0 * (at.x / 90.0).sin()).round().to_int_clamped())
  expect 8 * pack(Relief { levels, heights }, cube()).size < 2 * heights.size
}

test "a level that doesn't exist, or that the input is too short for, is refused" {
  var writer = Writer(), odds = Odds()
  code = each(-1, lattice.max_level + 1, lattice.max_level + 2)
  for _ in 0..12 { writer.put(edit odds, code) }
  expect unpack(writer.finish(), cube()) fails Damaged {}
}
