// Finds the lowest level at which one face's heights describe the scan.
import ./budget { max_survey_error }
import ./lattice { Level, Pattern, Spot, max_level, span }
import ./mesh { Point }
import ./prism { Location, Prism }
import ./relief
import ./surface { Sample, Surface }

// Past this many heights for each vertex of the scan, its own triangles are much smaller.
const max_heights_per_pin = 32

// Any face may go this far, so that a sharp groove in a sparse scan doesn't need the fallback.
const always_allowed_level = 7

// An edge's path across the face counts as straight if its middle is off by only this many steps.
// Each halving leaves about a quarter of the bend.
const min_bend = 0.002
const max_halvings = 12

// Why a face uses the fallback. The last two are about the whole model, which then keeps every
// triangle: it was measured as larger with heights, or its cage was given up on and nothing was
// measured. The report doesn't tell those apart.
pub table Reason | description: Str {
  missed         | "a ray missed the scan"
  ambiguous      | "a ray hit more than one layer"
  too_rough      | "no level met the tolerance"
  hole           | "the scan has a hole"
  heights_larger | "its triangles are smaller"
  given_up       | "its triangles are smaller"
}

// A point of the scan, and its position in the face, in steps.
pub data Pin { position: Point, u: F64, v: F64 }

// A point that's beyond a side is pinned on that side.
pub fn Pin.new(position: Point, place: Location) -> Pin {
  (first, u, v) =
    (max(place.weights[0], 0.0), max(place.weights[1], 0.0), max(place.weights[2], 0.0))
  scale = F64(span) / (first + u + v)
  Pin { position, u: u * scale, v: v * scale }
}

// The part of the scan that one face answers for.
pub data Share {
  // The scan's vertices.
  pins: List<Pin>,
  // The scan's edges between them, as positions in `pins`.
  edges: List<(u32, u32)> = [],
  // The parts that are in this face of edges that run through several.
  cut_edges: List<(Pin, Pin)> = [],
}

pub type Survey {
  pub readonly rays: Prism,
  share: Share,
  pub readonly pattern: Pattern = Pattern { level: 0, sides: [0, 0, 0] },
  // The rounded height in each of the pattern's slots.
  pub readonly heights: List<Int> = [],
  // Where each ray of `hit_level` met the scan, a row at a time.
  hits: List<F64> = [],
  hit_level: Int = -1,
}

pub fn Survey.new(rays: Prism, take share: Share) -> Survey { Survey { rays, share } }

pub fn Survey.is_settled_with(self, sides: [Level; 3]) -> Bool {
  not @heights.is_empty() and @pattern.sides == sides
}

// Raises the level until the face fits the scan, with each side at least as fine as `sides` says.
pub fn Survey.settle(edit self, sides: [Level; 3], scan: Surface, reach: F64) fails Reason {
  // It fails for each ray that it casts that misses or is ambiguous, and gives the true reason.
  claim (Surface.sample returned :missed) == (fails :missed)
  claim (Surface.sample returned :ambiguous) == (fails :ambiguous)

  for level in @pattern.level..=@highest_level() {
    @pattern = Pattern {
      level,
      sides: [max(level, sides[0]), max(level, sides[1]), max(level, sides[2])],
    }

    @cast_to(level, scan, reach)
    points = @place_vertices(scan, reach)
    if not @share.pins.all(pin => is_close(@pattern, points, pin)) { continue }

    // More rays find the holes, overhangs and creases that have no vertex of the scan to show them.
    @cast_to(max(level + 1, @scan_level()), scan, reach)
    if @hits_are_close(points) and @edges_are_close(points) { return }
  }

  fail Reason.too_rough
}

// Returns the small triangles of a settled face, where the decoder will put them.
pub fn Survey.triangles(self) -> List<[Point; 3]> {
  var points = List<Point>(), found = List<[Point; 3]>()
  @pattern.each_vertex(spot => {
    points.push(@rays.ray(spot).at(relief.unrounded(@heights[@pattern.slot(spot)])))
  })

  @pattern.each_triangle(piece => found.push(corners_of(piece, @pattern, points)))
  found
}

// Returns the level that has about as many vertices as the scan has here.
fn Survey.scan_level(self) -> Int {
  min((u64(@share.pins.size).bit_width() + 1) / 2, max_level + 1)
}

fn Survey.highest_level(self) -> Level {
  max_triangles = 2 * max_heights_per_pin * @share.pins.size
  ((u64(max_triangles).bit_width() - 1) / 2).clamp(always_allowed_level, max_level)
}

// Returns the height of a ray that hit exactly one layer. Any other ray sends its face to the
// fallback.
fn height_of(sample: Sample) -> F64 fails Reason {
  claim succeeds == (sample is :hit(_))

  match sample {
    :hit(height) => height
    :missed => fail :missed
    :ambiguous => fail :ambiguous
  }
}

// Casts the rays of a level that haven't been cast yet.
fn Survey.cast_to(edit self, level: Int, scan: Surface, reach: F64) fails Reason {
  claim (Surface.sample returned :missed) == (fails :missed)
  claim (Surface.sample returned :ambiguous) == (fails :ambiguous)

  if level <= @hit_level { return }
  var hits = List<F64>()
  lattice.each_spot(level, spot => hits.push(@hit_at(spot, scan, reach)))
  (@hits, @hit_level) = (hits, level)
}

inline fn Survey.hit_at(self, spot: Spot, scan: Surface, reach: F64) -> F64 fails Reason {
  if @hit_level >= 0 and (spot.u | spot.v) & (lattice.stride(@hit_level) - 1) == 0 {
    (column, row) = (lattice.in_strides(spot.u, @hit_level), lattice.in_strides(spot.v, @hit_level))
    return @hits[lattice.grid_index((1 << @hit_level) + 1, column, row)]
  }

  height_of(scan.sample(@rays.ray(spot), reach))
}

// Sets the heights, and returns where the decoder will put each vertex.
fn Survey.place_vertices(edit self, scan: Surface, reach: F64) -> List<Point> fails Reason {
  claim (Surface.sample returned :missed) == (fails :missed)
  claim (Surface.sample returned :ambiguous) == (fails :ambiguous)

  var heights = List<Int>(), points = List<Point>()
  @pattern.each_vertex(spot => {
    height = relief.rounded(@hit_at(spot, scan, reach))
    heights.push(height)
    points.push(@rays.ray(spot).at(relief.unrounded(height)))
  })

  @heights = heights
  points
}

fn Survey.hits_are_close(self, points: [Point]) -> Bool {
  var at = 0, all_close = true
  lattice.each_spot(@hit_level, spot => {
    if all_close {
      pin = Pin { position: @rays.ray(spot).at(@hits[at]), u: F64(spot.u), v: F64(spot.v) }
      all_close = is_close(@pattern, points, pin)
      at += 1
    }
  })

  all_close
}

// A thin ridge can run between all the rays, and have no vertex in the face. Its crest is still an
// edge of the scan.
fn Survey.edges_are_close(self, points: [Point]) -> Bool {
  Share { pins, edges, cut_edges } = @share

  // The pins have passed, and so has an edge between two that are in the same small triangle.
  homes = pins.map(pin => @pattern.triangle_at(pin.u, pin.v))
  edges.all(
    ((from, to)) => homes[from] == homes[to] or @is_edge_close(points, pins[from], pins[to])
  ) and cut_edges.all(((from, to)) => @is_edge_close(points, from, to))
}

// Where rays spread, a straight edge takes a curved path across the face. So one that fails is
// tried again in halves, until its path is as good as straight.
fn Survey.is_edge_close(self, points: [Point], from: Pin, to: Pin, halvings: Int = 0) -> Bool {
  if is_path_close(@pattern, points, from, to) { return true }

  straight = between(from, to, 0.5)
  middle = Pin(straight.position, @rays.locate(straight.position) else return false)
  bend = (middle.u - straight.u).abs() + (middle.v - straight.v).abs()
  bend > min_bend
    and halvings < max_halvings
    and @is_edge_close(points, from, middle, halvings + 1)
    and @is_edge_close(points, middle, to, halvings + 1)
}

// If both ends of a stretch are close to the same triangle, so is all of it.
fn is_path_close(pattern: Pattern, points: [Point], from: Pin, to: Pin) -> Bool {
  pattern.all_along((from.u, from.v), (to.u, to.v), stretch => {
    corners = corners_of(stretch.piece, pattern, points)
    is_near(stretch.piece, corners, between(from, to, stretch.start))
      and is_near(stretch.piece, corners, between(from, to, stretch.end))
  })
}

inline fn between(from: Pin, to: Pin, part: F64) -> Pin {
  Pin {
    position: from.position + (to.position - from.position) * part,
    u: from.u + (to.u - from.u) * part,
    v: from.v + (to.v - from.v) * part,
  }
}

// Whether a pin is within `max_survey_error` of the small triangle that lies over or under it.
fn is_close(pattern: Pattern, points: [Point], pin: Pin) -> Bool {
  piece = pattern.triangle_at(pin.u, pin.v)
  is_near(piece, corners_of(piece, pattern, points), pin)
}

inline fn corners_of(piece: [Spot; 3], pattern: Pattern, points: [Point]) -> [Point; 3] {
  [a, b, c] = piece
  [points[pattern.slot(a)], points[pattern.slot(b)], points[pattern.slot(c)]]
}

// The triangle's point at the pin's own place is quicker to find than its closest, and usually
// does.
inline fn is_near(piece: [Spot; 3], corners: [Point; 3], pin: Pin) -> Bool {
  (second, third) = lattice.weights_in(piece, pin.u, pin.v)
  same_place = corners[0] + (corners[1] - corners[0]) * second + (corners[2] - corners[0]) * third
  is_allowed(same_place - pin.position) or is_near_any_point(corners, pin.position)
}

fn is_near_any_point(corners: [Point; 3], position: Point) -> Bool {
  is_allowed(surface.closest_point(corners, position) - position)
}

inline fn is_allowed(gap: Point) -> Bool {
  gap.length_squared() <= max_survey_error * max_survey_error
}
