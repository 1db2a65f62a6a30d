// The model file.
//
//   4 bytes   "FRM" and the version, which is 1
//   8 bytes   the tolerance, as a little-endian float. It's the unit of every other length
//   section   the cage (packed_mesh.stet)
//   section   each face's level, and the heights (packed_relief.stet)
//   section   the triangles that were kept from the scan (packed_mesh.stet)
//   4 bytes   the CRC-32 of all the bytes before, little-endian
//
// A section is its size in LEB128, and then its bytes.
import crc
import cursor
import ./budget
import ./cage { Cage }
import ./mesh { Mesh }
import ./packed_mesh
import ./packed_relief
import ./relief { Relief }

const magic = "FRM"
const version = 1

// Outside this range, a length in tolerances might not convert to a float and back.
pub type Tolerance = F64 where 1e-290 <= it <= 1e290, "must be above 0 (from 1e-290 to 1e290)"

pub table Unreadable | message: Str {
  not_a_model        | "it isn't a relief model"
  other_version      | "it's a relief model of a version that this program can't read"
  damaged            | "the model is damaged or incomplete"
}

pub data Sections { cage: List<u8>, relief: List<u8>, kept: List<u8> }

pub data Model { tolerance: Tolerance, cage: Cage, relief: Relief, kept: Mesh }

// Whether its parts fit together, as they do in any model that was read.
pub spec fn Model.is_sound(self) -> Bool {
  @relief.suits(@cage) and @kept.is_whole() and @kept.points.size <= mesh.max_count
}

pub fn write(tolerance: Tolerance, sections: Sections) -> List<u8> {
  var bytes = concat([magic, [version]])
  bytes.put_le64(tolerance.bits())
  cursor.put_length_prefixed(edit bytes, sections.cage)
  cursor.put_length_prefixed(edit bytes, sections.relief)
  cursor.put_length_prefixed(edit bytes, sections.kept)
  bytes.put_le32(crc.crc32(0, bytes))
  bytes
}

pub fn read(bytes: [u8]) -> Model fails Unreadable {
  claim never panics
  claim if succeeds { result.is_sound() }
  claim if succeeds {
    bytes.le32(bytes.size - 4) == crc.crc32(0, bytes[..bytes.size - 4])
  }

  if not bytes.starts_with(magic) { fail :not_a_model }
  if bytes.get(magic.size) is some(found) and found != version { fail :other_version }
  end = bytes.size - 4
  body = bytes.slice(magic.size + 1, end) else fail :damaged
  if bytes.le32(end) != crc.crc32(0, bytes[..end]) { fail :damaged }
  read_body(body) catch _ { fail :damaged }
}

fn read_body(body: [u8]) -> Model {
  var input = cursor.new(body)
  tolerance = Tolerance.of(F64.from_bits(input.le64())) else fail Unreadable.damaged
  cage = Cage(packed_mesh.unpack(input.length_prefixed()))
  coded = packed_relief.unpack(input.length_prefixed(), cage)
  kept = packed_mesh.unpack(input.length_prefixed())
  if not input.is_at_end() { fail Unreadable.damaged }
  Model { tolerance, cage, relief: coded, kept }
}

// Returns how far its points may move, in the scan's units, without the scan leaving the tolerance.
pub fn Model.max_shift(self) -> F64 {
  is_all_kept = @relief.heights.is_empty()
  @tolerance * (if is_all_kept { budget.max_stl_shift_if_all_kept } else { budget.max_stl_shift })
}

// Returns the surface in the scan's own units. The kept triangles come last.
pub fn Model.to_mesh(self) -> Mesh {
  proved require @is_sound()

  claim never panics
  claim result.is_whole()

  var shape = @relief.to_mesh(@cage)
  shape.append(@kept)
  for edit position in shape.points { position *= @tolerance }
  shape
}
