import codec
import ./ply
import ./samples

// One face with six heights, one that uses the fallback, and two kept triangles.
fn sample() -> List<u8> {
  packed_cage = packed_mesh.pack(samples.flat(1, 0.0, 8.0, 1.0)).bytes
  cage = Cage(packed_mesh.unpack(packed_cage))
  write(0.5, Sections {
    cage: packed_cage,
    relief: packed_relief.pack(Relief { levels: [1, none], heights: [18, 38, 58, 2, 6, 10] }, cage),
    kept: packed_mesh.pack(samples.flat(1, 2.0, 4.0, -6.0)).bytes,
  })
}

test "a model gives its heights and then its kept triangles, in the scan's units" {
  shape = read(sample()).to_mesh()
  expect shape.points.map(at => at.z) == [5.0, 10.0, 15.0, 1.0, 2.0, 3.0, -3.0, -3.0, -3.0, -3.0]
  expect shape.triangles.size == 6 and shape.triangles[4] == [6, 7, 8]
}

test "other files and other versions are told apart from damage" {
  expect read(each("", "ply\n")) fails :not_a_model
  expect read(concat(["FRM", [2], sample()[4..]])) fails :other_version
}

test "a model that's cut short, or has any bit changed, is refused" {
  bytes = sample()
  for size in 3..bytes.size { expect read(bytes[..size]) fails :damaged }
  for bit in 32..8 * bytes.size {
    var changed = copy bytes
    changed[bit / 8] ^= u8(1) << (bit % 8)
    expect read(changed) fails :damaged
  }
}

test "damage with a matching checksum can't crash the decoder" (changes: List<(u8, u8)>) {
  var bytes = sample()
  end = bytes.size - 4
  for (at, byte) in changes.first_items(3) { bytes[Int(at) % end] = byte }
  bytes.store_le32(end, crc.crc32(0, bytes[..end]))
  found = read(bytes) catch _ { return }
  expect found.to_mesh().points.all(at => at.is_finite())
}

// A round trip would still pass if the writer and the reader changed together, and models that
// people already have would be misread. This one has a bent cage, mixed levels and a fallback face.
test "a model from version 1 decodes to the very same mesh as it did" {
  saved = "46524d01b81e85eb51b8be3f1fe0417dcd7b594b32993f0868915f6380881e1c7b1444f41d681b1e612dfa00"
    + "23e195f6bc9043450a7407da5e5ef719e3134d497e81096c051ebd3f19666d891f357f379801fe50f687fc5c"
    + "a88263ac440647ff4d6f53c47a96da0bcb7173221ea94606800ba6e93c21b00556266137bbff54a0f4632f43"
    + "15b09fb20a09be9bbce29e8b99c86e85af89e48aee00c04bbe701fd74c01eeb0eb26c737af631c9b098a765b"
    + "d69fa6bf4b7f42811f7e85304c60c1fdd05408c30e2756e2149983e42e8bde95633695565796d14af323f51a"
    + "024c7e8cf11d0b367073d386702ab13e34da"
  shape = read(codec.from_hex(saved) else panic("it's hex")).to_mesh()
  expect crc.crc32(0, ply.write(shape)) == 0xb849f40e
}
