// The error map: the scan as a PLY file, with each vertex's distance from the model.
import ./encoder { Deviation, Encoded }
import ./mesh { Mesh }
import ./ply

// Mesh viewers know a vertex's number by the name "quality".
const properties =
  "property uchar red\nproperty uchar green\nproperty uchar blue\n" + "property float quality\n"

// For no error, half the tolerance and all of it.
const ramp = [[240.0, 236.0, 224.0], [250.0, 176.0, 60.0], [190.0, 20.0, 30.0]]

const kept_color: [u8; 3] = [70, 120, 200]

pub fn write(scan: Mesh, found: Encoded) -> List<u8> {
  ply.write_with(scan, properties, (vertex, edit bytes) => {
    deviation = found.deviations[vertex]
    bytes.extend(color(deviation))
    bytes.put_le32(F32(deviation.distance_in_tolerances * found.tolerance).bits())
  })
}

fn color(deviation: Deviation) -> [u8; 3] {
  if deviation.is_kept { return kept_color }
  half = Int(deviation.distance_in_tolerances > 0.5)
  part = 2.0 * deviation.distance_in_tolerances - F64(half)
  var mixed = [u8(0); 3]
  for channel in 0..3 {
    (low, high) = (ramp[half][channel], ramp[half + 1][channel])
    mixed[channel] = u8((low + (high - low) * part).round().to_int_clamped(0, 255))
  }

  mixed
}
