import ./samples

expect color(Deviation { distance_in_tolerances: 0.0, is_kept: false }) == [240, 236, 224]
expect color(Deviation { distance_in_tolerances: 0.75, is_kept: false }) == [220, 98, 45]
expect color(Deviation { distance_in_tolerances: 1.0, is_kept: false }) == [190, 20, 30]

test "the map is the scan, with each vertex's color and its error in the scan's units" {
  // The ground's heights round to 0, and no face reaches the island.
  island = samples.flat(1, 20.0, 21.0)
  scan = samples.joined(samples.flat(4, -1.0, 9.0, 0.0625), island)
  bytes = write(scan, encoder.encode(scan, samples.flat(1, 0.0, 8.0, 1.0), 0.5))
  expect ply.read(bytes) == scan

  body = bytes.cut_bytes("end_header\n").1 else panic("a PLY file has a header")
  (middle, last) = (body.chunk(12, 31), body.chunk(28, 31))
  expect middle[24..27] == [243, 221, 183] and F32.from_bits(middle.load_le32(27)) == 0.0625
  expect last[24..27] == kept_color and F32.from_bits(last.load_le32(27)) == 0.0
}
