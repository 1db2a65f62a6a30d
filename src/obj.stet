// Wavefront OBJ files. Only vertices and faces are read.
import ./mesh { Flaw, Malformed, Mesh, Point }

const byte_order_mark: [u8; 3] = [0xef, 0xbb, 0xbf]

pub fn read(bytes: [u8]) -> Mesh {
  claim never panics

  var found = Mesh {}, corners = List<u32>()
  for index, line in (bytes.strip_prefix(byte_order_mark) else bytes).lines() {
    read_line(line.cut('#').0, edit found, edit corners) catch flaw {
      fail Malformed { flaw, line: index + 1 }
    }
  }

  found
}

// `corners` is scratch space.
fn read_line(line: [u8], edit found: Mesh, edit corners: List<u32>) {
  var words = line.words()
  keyword = words.next() else return
  if keyword == "v" {
    found.points.push(read_point(edit words))
  } else if keyword == "f" {
    corners.clear()
    while words.next() is some(word) { corners.push(read_corner(word, found.points.size)) }
    if corners.size < 3 { fail Flaw.short_face }
    found.check_fan(corners)
    found.add_polygon(corners)
  }
}

// Reads the next three words as coordinates.
pub fn read_point(edit words: ByteWordParts) -> Point {
  var parts = [0.0; 3]
  for edit part in parts { part = words.next()?.to_float() else fail Flaw.bad_number }
  position = mesh.point(parts[0], parts[1], parts[2])
  if not position.is_finite() { fail Flaw.bad_number }
  position
}

// A corner is written as 7, 7/1 or 7/1/3. It counts from 1, or back from the latest vertex.
fn read_corner(word: [u8], point_count: Size) -> u32 {
  claim if succeeds { result < point_count }

  number = word.cut('/').0.to_int() else fail Flaw.bad_number
  position = if number < 0 { point_count + number } else { number - 1 }
  if position >= point_count { fail Flaw.bad_corner }
  u32.of(position) else fail Flaw.bad_corner
}

// Each coordinate is written with enough digits to be read back exactly.
pub fn write(shape: Mesh) -> List<u8> {
  var text = ""
  for position in shape.points { text.add("v {position.x} {position.y} {position.z}\n") }
  for [a, b, c] in shape.triangles { text.add("f {Int(a) + 1} {Int(b) + 1} {Int(c) + 1}\n") }
  text.into_bytes()
}
