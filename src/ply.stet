// PLY files, in text or either byte order. Only positions and faces are read.
import cursor { ByteOrder, Cursor }
import ./mesh { Flaw, Malformed, Mesh }

table Scalar | old_name: Str {
  int8       | "char"
  uint8      | "uchar"
  int16      | "short"
  uint16     | "ushort"
  int32      | "int"
  uint32     | "uint"
  float32    | "float"
  float64    | "double"
}

type Axis = Int where 0 <= it <= 2
type Role = coordinate(Axis) | corners | unused

// A list has the type of its `length` too.
data Property { role: Role, scalar: Scalar, length: Scalar? = none }

type Kind = vertex | face | other
data Element { kind: Kind, count: Int, properties: List<Property> = [] }

// `order` is none for text.
data Header { order: ByteOrder? = none, elements: List<Element> = [] }

pub fn is_ply(bytes: [u8]) -> Bool { bytes.starts_with("ply\n") or bytes.starts_with("ply\r\n") }

pub fn read(bytes: [u8]) -> Mesh {
  claim never panics

  var header = Header {}, rest = bytes, line_number = 0
  loop {
    (line, some(after)) = rest.cut('\n') else fail Malformed { flaw: :truncated }
    (rest, line_number) = (after, line_number + 1)
    if line.trim() == "end_header" { break }
    header.add(line.utf8_lossy().words().list()) catch flaw {
      fail Malformed { flaw, line: line_number }
    }
  }

  read_body(header, rest) catch flaw { fail Malformed { flaw } }
}

fn Header.add(edit self, words: [Str]) fails Flaw {
  match words {
    [] | ["ply"] | ["comment", ..] | ["obj_info", ..] => {}
    ["format", "ascii", _] => @order = none
    ["format", "binary_little_endian", _] => @order = :little
    ["format", "binary_big_endian", _] => @order = :big
    ["element", name, digits] => {
      count = digits.parse_digits(10) else fail :bad_header
      @elements.push(Element { kind: Kind.from_name(name) else :other, count })
    }
    ["property", "list", length, scalar, name] => {
      edit element = @elements.last() else fail :bad_header
      is_corners = element.kind == :face and (name == "vertex_indices" or name == "vertex_index")
      role: Role = if is_corners { :corners } else { :unused }
      element.properties.push(Property {
        role,
        scalar: scalar_named(scalar),
        length: scalar_named(length),
      })
    }
    ["property", scalar, name] => {
      edit element = @elements.last() else fail :bad_header
      role: Role = match (element.kind, name) {
        (:vertex, "x") => :coordinate(0)
        (:vertex, "y") => :coordinate(1)
        (:vertex, "z") => :coordinate(2)
        else => :unused
      }

      element.properties.push(Property { role, scalar: scalar_named(scalar) })
    }
    else => fail :bad_header
  }
}

fn scalar_named(name: Str) -> Scalar fails Flaw {
  Scalar.all.first_where(scalar => scalar.name == name or scalar.old_name == name)
    else fail :bad_header
}

fn read_body(header: Header, body: [u8]) -> Mesh fails Flaw {
  if header.order is some(order) {
    var input = cursor.new(body)
    found = read_elements(header, scalar => read_binary(edit input, scalar, order) catch _ {
      fail Flaw.truncated
    })

    if not input.rest.trim().is_empty() { fail :extra_data }
    found
  } else {
    var words = body.words()
    found = read_elements(header, _ => {
      word = words.next() else fail Flaw.truncated
      word.to_float() else word.to_inf_or_nan() else fail Flaw.bad_number
    })

    if words.next() is not none { fail :extra_data }
    found
  }
}

// Every value of each of PLY's types is exact as an F64.
inline fn read_binary(edit input: Cursor, scalar: Scalar, order: ByteOrder) -> F64 {
  match scalar {
    :int8 => F64(i8.wrap(input.u8()))
    :uint8 => F64(input.u8())
    :int16 => F64(i16.wrap(input.u16(order)))
    :uint16 => F64(input.u16(order))
    :int32 => F64(i32.wrap(input.u32(order)))
    :uint32 => F64(input.u32(order))
    :float32 => F64(F32.from_bits(input.u32(order)))
    :float64 => F64.from_bits(input.u64(order))
  }
}

fn read_elements(header: Header, next: fn(Scalar) -> F64 fails Flaw) -> Mesh fails Flaw {
  var found = Mesh {}, corners = List<u32>(), polygons = List<List<u32>>()
  for element in header.elements {
    if not element.is_complete() { fail :bad_header }
    if element.properties.is_empty() { continue }  // It takes no bytes, however large its count.
    for _ in 0..element.count {
      var parts = [0.0; 3]
      corners.clear()
      for property in element.properties {
        count = if property.length is some(scalar) {
          whole(next(scalar)) else fail :bad_number
        } else {
          1
        }

        for _ in 0..count {
          value = next(property.scalar)
          match property.role {
            :coordinate(axis) => parts[axis] = value
            :corners => corners.push(whole(value) else fail :bad_corner)
            :unused => {}
          }
        }
      }

      if element.kind == :vertex { found.points.push(mesh.point(parts[0], parts[1], parts[2])) }
      if element.kind == :face and corners.size < 3 { fail :short_face }
      if corners.size > 3 { polygons.push(corners) }
      found.add_polygon(corners)
    }
  }

  if not found.points.all(position => position.is_finite()) { fail :bad_number }
  for triangle in found.triangles {
    if triangle.any(corner => corner >= found.points.size) { fail :bad_corner }
  }

  // These had to wait, since a file may have its faces before its vertices.
  for polygon in polygons { found.check_fan(polygon) }
  found
}

fn Element.is_complete(self) -> Bool {
  match @kind {
    :vertex => @has(:coordinate(0)) and @has(:coordinate(1)) and @has(:coordinate(2))
    :face => @has(:corners) or @count == 0
    :other => true
  }
}

fn Element.has(self, role: Role) -> Bool { @properties.any(property => property.role == role) }

inline fn whole(value: F64) -> u32? {
  number = try u32.of(try value.to_int())
  if F64(number) == value { number } else { none }
}

pub fn write(shape: Mesh) -> List<u8> {
  write_with(shape, "", (_, edit _bytes) => {})
}

// `more_header` declares further properties of each vertex, and `add_more` writes their values.
// Positions are doubles, since a float could round away more than the tolerance.
pub fn write_with(shape: Mesh, more_header: Str, add_more: fn(Int, edit List<u8>)) -> List<u8> {
  var bytes = concat([
    "ply\nformat binary_little_endian 1.0\nelement vertex {shape.points.size}\n",
    "property double x\nproperty double y\nproperty double z\n{more_header}",
    "element face {shape.triangles.size}\nproperty list uchar uint vertex_indices\nend_header\n",
  ])

  for at, position in shape.points {
    for part in [position.x, position.y, position.z] { bytes.put_le64(part.bits()) }
    add_more(at, edit bytes)
  }

  for triangle in shape.triangles {
    bytes.push(3)
    for corner in triangle { bytes.put_le32(corner) }
  }

  bytes
}
