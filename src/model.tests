import codec
import ./ply
import ./samples

// One face with six heights, one that uses the fallback, and two kept triangles.
fn sample() -> List<u8> {
  packed_cage = packed_mesh.pack(samples.ground(1, 0.0, 8.0, (_, _) => 1.0)).bytes
  frame = Cage(packed_mesh.unpack(packed_cage))
  write(0.5, Sections {
    cage: packed_cage,
    relief: packed_relief.pack(
      Relief { levels: [1, none], heights: [18, 38, 58, 2, 6, 10] },
      frame,
    ),
    kept: packed_mesh.pack(samples.ground(1, 2.0, 4.0, (_, _) => -6.0)).bytes,
  })
}

test "a model gives its heights and then its kept triangles, in the scan's units" {
  shape = read(sample()).to_mesh()
  expect shape.points.map(at => at.z) == [5.0, 10.0, 15.0, 1.0, 2.0, 3.0, -3.0, -3.0, -3.0, -3.0]
  expect shape.triangles.size == 6 and shape.triangles[4] == [6, 7, 8]
}

test "other files and other versions are told apart from damage" {
  expect read(each("", "ply\n")) fails :not_a_model
  expect read(concat(["FRM", [2], sample()[4..]])) fails :other_version
}

test "a model that's cut short, or has any bit changed, is refused" {
  bytes = sample()
  for size in 3..bytes.size { expect read(bytes[..size]) fails :damaged }
  for bit in 32..8 * bytes.size {
    var changed = copy bytes
    changed[bit / 8] ^= u8(1) << (bit % 8)
    expect read(changed) fails :damaged
  }
}

test "damage with a matching checksum can't crash the decoder" (changes: List<(u8, u8)>) {
  var bytes = sample()
  end = bytes.size - 4
  for (at, byte) in changes.first_items(3) { bytes[Int(at) % end] = byte }
  bytes.store_le32(end, crc.crc32(0, bytes[..end]))
  found = read(bytes) catch _ { return }
  expect found.to_mesh().points.all(at => at.is_finite())
}

// A round trip would still pass if the writer and the reader changed together, and models that
// people already have would be misread. This one has a bent cage, mixed levels and a fallback face.
test "a model from version 1 decodes to the very same mesh as it did" {
  saved = "46524d017b14ae47e17ab43f1fe0418dc5e40b57e32786d7898b5f5dad5e83b0b4b64618eddd35d898243200"
    + "37e1bde5284ca6280b0d0aeb78433e665508d8b9edbf226b3f6613ea475fa795779d5168c1fe9e486d13403a"
    + "bf51744fc62ae95708142980a401fe56f6c9fd05bb408db1f7113d6e6f85bb37e41ecb27ef9fe97d321256fa"
    + "1e83949a8d355b14162cf1ea789144cbf05b7779f0bd66ce288c830053654ad9d9402e8df4c428e9bc2bf610"
    + "df2f9d3d06b1b5c04c8f9cb9389e49bc4aa88c98e97fe8abfc36582409e3551421bdb4d30fc925120c3b9d82"
    + "2539044d95069d688dd12e6c4d69877f9591eacf2ab8de35f7fd3b04abf5248c43b9285f75b94935bd6f343b"
    + "0d00659cac02"
  shape = read(codec.from_hex(saved) else panic("it's hex")).to_mesh()
  expect crc.crc32(0, ply.write(shape)) == 0xcf645349
}
