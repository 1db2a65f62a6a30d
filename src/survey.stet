// Finds the lowest level at which one face's heights describe the scan.
import ./lattice { Level, Pattern, Spot, max_level }
import ./mesh { Point }
import ./prism { Prism }
import ./relief
import ./surface { Sample, Surface }

// A little under the tolerance, to allow for rounding in the floats.
const allowed_error = 0.99

// Past this many heights for each vertex of the scan, its own triangles are much smaller.
const max_heights_per_pin = 32

// Any face may go this far, so that a sharp groove in a sparse scan doesn't need the fallback.
const always_allowed_level = 7

// Why a face uses the fallback.
pub table Reason | description: Str {
  missed         | "a ray missed the scan"
  ambiguous      | "a ray hit more than one layer"
  too_rough      | "no level met the tolerance"
}

// A vertex of the scan, and its position in the face, in steps.
pub data Pin { position: Point, u: F64, v: F64 }

pub type Survey {
  rays: Prism,
  pins: List<Pin>,
  pub readonly pattern: Pattern = Pattern { level: 0, sides: [0, 0, 0] },
  // The rounded height in each of the pattern's slots.
  pub readonly heights: List<Int> = [],
  // Where each ray of `hit_level` met the scan, a row at a time.
  hits: List<F64> = [],
  hit_level: Int = -1,
}

pub fn Survey.new(rays: Prism, take pins: List<Pin>) -> Survey { Survey { rays, pins } }

pub fn Survey.is_settled_with(self, sides: [Level; 3]) -> Bool {
  not @heights.is_empty() and @pattern.sides == sides
}

// Raises the level until the face fits the scan, with each side at least as fine as `sides` says.
pub fn Survey.settle(edit self, sides: [Level; 3], scan: Surface, reach: F64) fails Reason {
  for level in @pattern.level..=@highest_level() {
    @pattern = Pattern {
      level,
      sides: [max(level, sides[0]), max(level, sides[1]), max(level, sides[2])],
    }

    @cast_to(level, scan, reach)
    points = @place_vertices(scan, reach)
    if not @pins.all(pin => is_close(@pattern, points, pin)) { continue }

    // More rays find the holes, overhangs and creases that have no vertex of the scan to show them.
    @cast_to(max(level + 1, @scan_level()), scan, reach)
    if @hits_are_close(points) { return }
  }

  fail Reason.too_rough
}

// Returns the level that has about as many vertices as the scan has here.
fn Survey.scan_level(self) -> Int { min((u64(@pins.size).bit_width() + 1) / 2, max_level + 1) }

fn Survey.highest_level(self) -> Level {
  max_triangles = 2 * max_heights_per_pin * @pins.size
  ((u64(max_triangles).bit_width() - 1) / 2).clamp(always_allowed_level, max_level)
}

// Returns the height of a ray that hit exactly one layer. Any other ray sends its face to the
// fallback.
fn height_of(sample: Sample) -> F64 fails Reason {
  claim succeeds == (sample is :hit(_))

  match sample {
    :hit(height) => height
    :missed => fail :missed
    :ambiguous => fail :ambiguous
  }
}

// Casts the rays of a level that haven't been cast yet.
fn Survey.cast_to(edit self, level: Int, scan: Surface, reach: F64) fails Reason {
  if level <= @hit_level { return }
  var hits = List<F64>()
  lattice.each_spot(level, spot => hits.push(@hit_at(spot, scan, reach)))
  (@hits, @hit_level) = (hits, level)
}

inline fn Survey.hit_at(self, spot: Spot, scan: Surface, reach: F64) -> F64 fails Reason {
  if @hit_level >= 0 and (spot.u | spot.v) & (lattice.stride(@hit_level) - 1) == 0 {
    (column, row) = (lattice.in_strides(spot.u, @hit_level), lattice.in_strides(spot.v, @hit_level))
    return @hits[lattice.grid_index((1 << @hit_level) + 1, column, row)]
  }

  height_of(scan.sample(@rays.ray(spot), reach))
}

// Sets the heights, and returns where the decoder will put each vertex.
fn Survey.place_vertices(edit self, scan: Surface, reach: F64) -> List<Point> fails Reason {
  var heights = List<Int>(), points = List<Point>()
  @pattern.each_vertex(spot => {
    height = relief.rounded(@hit_at(spot, scan, reach))
    heights.push(height)
    points.push(@rays.ray(spot).at(relief.unrounded(height)))
  })

  @heights = heights
  points
}

fn Survey.hits_are_close(self, points: [Point]) -> Bool {
  var at = 0, all_close = true
  lattice.each_spot(@hit_level, spot => {
    if all_close {
      pin = Pin { position: @rays.ray(spot).at(@hits[at]), u: F64(spot.u), v: F64(spot.v) }
      all_close = is_close(@pattern, points, pin)
      at += 1
    }
  })

  all_close
}

// Whether a pin is within the tolerance of the small triangle that lies over or under it.
fn is_close(pattern: Pattern, points: [Point], pin: Pin) -> Bool {
  [a, b, c] = pattern.triangle_at(pin.u, pin.v)
  corners = [points[pattern.slot(a)], points[pattern.slot(b)], points[pattern.slot(c)]]
  gap = surface.closest_point(corners, pin.position) - pin.position
  gap.length_squared() <= allowed_error * allowed_error
}
