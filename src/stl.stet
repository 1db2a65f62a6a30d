// STL files, in binary or text. Each triangle in one has its own three points.
import ./mesh { Malformed, Mesh }
import ./narrowing { FloatPoint }
import ./obj

const header_size = 84
const record_size = 50

// Some programs take any file that begins with "solid" for text.
const title = "Binary STL, decoded from a relief model"

// A binary file has no signature, and may even begin with "solid", so it's known by its size.
pub fn is_binary(bytes: [u8]) -> Bool {
  bytes.le32(header_size - 4) is some(count)
    and bytes.size == header_size + record_size * Int(count)
}

pub fn is_text(bytes: [u8]) -> Bool { bytes.trim_start().starts_with("solid") }

pub fn read_binary(bytes: [u8]) -> Mesh {
  require is_binary(bytes)

  claim never panics

  var found = Mesh {}
  for start in header_size..=bytes.size - record_size by record_size {
    // The record begins with a normal, which the order of the corners makes needless.
    for at in start + 12..start + 48 by 12 {
      position = mesh.point(float_at(bytes, at), float_at(bytes, at + 4), float_at(bytes, at + 8))
      if not position.is_finite() { fail Malformed { flaw: :bad_number } }
      found.points.push(position)
    }

    close_triangle(edit found) catch flaw { fail Malformed { flaw } }
  }

  found
}

inline fn float_at(bytes: [u8], at: Int) -> F64 { F32.from_bits(bytes.load_le32(at)) }

pub fn read_text(bytes: [u8]) -> Mesh {
  claim never panics

  var found = Mesh {}, is_open = true
  for index, line in bytes.lines() {
    var words = line.words()
    keyword = words.next() else continue
    is_open = not keyword.starts_with("endsolid")
    {
      if keyword == "vertex" { found.points.push(obj.read_point(edit words)) }
      if keyword == "endloop" { close_triangle(edit found) }
    } catch flaw {
      fail Malformed { flaw, line: index + 1 }
    }
  }

  if is_open { fail Malformed { flaw: :truncated } }
  found
}

// Makes a triangle of the three points that were added since the last one.
fn close_triangle(edit found: Mesh) fails mesh.Flaw {
  first = 3 * found.triangles.size
  if found.points.size != first + 3 { fail :bad_facet }
  last = u32.of(first + 2) else fail :bad_corner
  found.triangles.push([last - 2, last - 1, last])
}

pub table Unwritable | message: Str {
  too_many           | "it has more triangles than an STL file can count"
  too_coarse         | "STL's 32-bit coordinates are too coarse for it, so use .ply or .obj"
}

pub fn write_binary(shape: Mesh, max_shift: F64) -> List<u8> fails Unwritable {
  require shape.is_whole()

  claim never panics

  // The file has just the mesh's triangles, in order, with their narrowed corners in order.
  claim if succeeds {
    result.size == header_size + record_size * shape.triangles.size
      and narrowing.narrow(shape, max_shift) is some(points)
      and has_records(result, shape.triangles, points)
  }

  count = u32.of(shape.triangles.size) else fail :too_many
  points = narrowing.narrow(shape, max_shift) else fail :too_coarse

  var bytes = copy title.pad_end(header_size - 4).bytes
  bytes.put_le32(count)
  bytes.reserve(record_size * Int(count))
  for at, [a, b, c] in shape.triangles {
    invariant bytes.size == header_size + record_size * at
    invariant has_records(bytes, shape.triangles[..at], points)

    put_record(edit bytes, [points[a], points[b], points[c]])
  }

  bytes
}

fn put_record(edit bytes: List<u8>, corners: [FloatPoint; 3]) {
  claim bytes.size == (old bytes).size + record_size and bytes.starts_with(old bytes)
  claim has_record(bytes, (old bytes).size, corners)

  put_point(edit bytes, narrowing.normal(corners).normalize_or_zero().to_f32())
  for corner in corners { put_point(edit bytes, corner) }
  bytes.put_le16(0)
}

fn put_point(edit bytes: List<u8>, position: FloatPoint) {
  claim bytes.size == (old bytes).size + 12 and bytes.starts_with(old bytes)
  claim has_point(bytes, (old bytes).size, position)

  for part in [position.x, position.y, position.z] { bytes.put_le32(part.bits()) }
}

spec fn has_records(bytes: [u8], triangles: [mesh.Triangle], points: [FloatPoint]) -> Bool {
  every at, triangle in triangles {
    [a, b, c] = triangle
    max(a, max(b, c)) < points.size
      and has_record(bytes, header_size + record_size * at, [points[a], points[b], points[c]])
  }
}

// Whether the record at `start` has these corners after its normal, and then two zeros.
spec fn has_record(bytes: [u8], start: Int, corners: [FloatPoint; 3]) -> Bool {
  has_point(bytes, start + 12, corners[0])
    and has_point(bytes, start + 24, corners[1])
    and has_point(bytes, start + 36, corners[2])
    and bytes.le16(start + 48) == 0
}

spec fn has_point(bytes: [u8], at: Int, position: FloatPoint) -> Bool {
  bytes.le32(at) == position.x.bits()
    and bytes.le32(at + 4) == position.y.bits()
    and bytes.le32(at + 8) == position.z.bits()
}
