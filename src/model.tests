import ./samples

// One face with six heights, one that uses the fallback, and two kept triangles.
fn sample() -> List<u8> {
  packed_cage = packed_mesh.pack(samples.ground(1, 0.0, 8.0, (_, _) => 1.0)).bytes
  frame = Cage(packed_mesh.unpack(packed_cage))
  write(0.5, Sections {
    cage: packed_cage,
    relief: packed_relief.pack(
      Relief { levels: [1, none], heights: [18, 38, 58, 2, 6, 10] },
      frame,
    ),
    kept: packed_mesh.pack(samples.ground(1, 2.0, 4.0, (_, _) => -6.0)).bytes,
  })
}

test "a model gives its heights and then its kept triangles, in the scan's units" {
  shape = read(sample()).to_mesh()
  expect shape.points.map(at => at.z) == [5.0, 10.0, 15.0, 1.0, 2.0, 3.0, -3.0, -3.0, -3.0, -3.0]
  expect shape.triangles.size == 6 and shape.triangles[4] == [6, 7, 8]
}

test "other files and other versions are told apart from damage" {
  expect read(each("", "ply\n")) fails :not_a_model
  expect read(concat(["FRM", [2], sample()[4..]])) fails :other_version
}

test "a model that's cut short, or has any bit changed, is refused" {
  bytes = sample()
  for size in 3..bytes.size { expect read(bytes[..size]) fails :damaged }
  for bit in 32..8 * bytes.size {
    var changed = copy bytes
    changed[bit / 8] ^= u8(1) << (bit % 8)
    expect read(changed) fails :damaged
  }
}

test "damage with a matching checksum can't crash the decoder" (changes: List<(u8, u8)>) {
  var bytes = sample()
  end = bytes.size - 4
  for (at, byte) in changes.first_items(3) { bytes[Int(at) % end] = byte }
  bytes.store_le32(end, crc.crc32(0, bytes[..end]))
  found = read(bytes) catch _ { return }
  expect found.to_mesh().points.all(at => at.is_finite())
}
