// Guesses how large a model will be, from a few of its faces. A cage that's far too coarse could
// take a hundred times as long to draft as a good one, and all memory.
import parallel
import ./encoder { Placement }
import ./lattice { Level }
import ./mesh { Point }
import ./prism { Prism }
import ./surface { Surface }
import ./survey { Pin, Share, Survey }

const sample_size = 128

// The roughest of this many faces is left out, since it may be rare.
const outlier_odds = 16

// Past this many heights, they're following the scan's noise or its facets, which is dearer. It
// also matters more then not to draft in vain.
const plain_heights = 1_000_000
const plain_bits = 1.5
const noisy_bits = 4.0

// It's meant to guess low, and takes no account of kept triangles.
pub fn size(placed: Placement, scan: Surface) -> Int {
  face_count = placed.cage.face_count()
  count = min(face_count, sample_size)
  levels = parallel.filled_by(count, at => {
    level_of(placed.cage.prism(at * face_count / count), scan, placed.reach_in_tolerances)
  })

  usual = levels.sorted().first_items(count - count.ceil_div(outlier_odds))
  heights = usual.sum(level => 1 << (2 * level)) * face_count / (2 * count)
  plain = min(heights, plain_heights)
  bits = F64(plain) * plain_bits + F64(heights - plain) * noisy_bits
  placed.packed_cage.bytes.size + ((bits / 8.0).to_int() else panic("it's a count"))
}

// A face whose rays fail needs no heights.
fn level_of(rays: Prism, scan: Surface, reach: F64) -> Level {
  var survey = Survey(rays, Share { pins: pins_in(rays, scan, reach) })
  survey.settle([0, 0, 0], scan, reach) catch reason {
    if reason != :too_rough { return 0 }
  }

  survey.pattern.level
}

// Returns the first corner of each triangle that a face sees from the front.
fn pins_in(rays: Prism, scan: Surface, reach: F64) -> List<Pin> {
  scan.triangles_in_any(rays.boxes(reach)).filter_map(triangle => {
    corners = scan.mesh.corners(triangle)
    place = try rays.locate(corners[0])
    is_seen = place.is_within(reach) and mesh.normal(corners).dot(place.direction) > 0.0
    if is_seen { Pin(corners[0], place) } else { none }
  })
}
