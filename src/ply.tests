import ./samples

const text_header = """
  ply
  format ascii 1.0
  comment made by hand, and has the word end_header in it
  element vertex 4
  property float z
  property float x
  property float32 y
  property float confidence
  element nothing 9000000000000000000
  element face 1
  property list uchar int vertex_index
  property list uchar float texcoord
  end_header

  """

const text_points = "5 0 0 nan\n5 1 0 1\n5 1 1 1\n5 0 1 1\n"

fn text_file(face: Str) -> Text { "{text_header}{text_points}{face}\n" }

test "reads text, and skips what it doesn't use" {
  found = read(text_file("4 0 1 2 3 2 0.5 0.5").replace("\n", each("\n", "\r\n")))
  expect found.points.size == 4 and found.points[1] == mesh.point(1.0, 0.0, 5.0)
  expect found.triangles == [[0, 1, 2], [0, 2, 3]]
}

test "reads big-endian numbers of several types" {
  header =
    "ply\nformat binary_big_endian 1.0\nelement vertex 1\nproperty char x\nproperty short y\n"
      + "property float z\nelement face 1\nproperty list ushort int vertex_indices\nend_header\n"
  found = read(concat([header, [0xff, 0xfe, 0, 0x3f, 0xc0, 0, 0], [0, 3], [u8(0); 12]]))
  expect found == Mesh { points: [mesh.point(-1.0, -512.0, 1.5)], triangles: [[0, 0, 0]] }
}

test "each flaw is reported" {
  expect read(text_file("3 0 1 {each("4", "-1", "1.5")} 0")) fails Malformed {
    flaw: :bad_corner,
    ..,
  }

  expect read(text_file("2 0 1 0")) fails Malformed { flaw: :short_face, .. }
  expect read(text_file("3 0 1 x 0")) fails Malformed { flaw: :bad_number, .. }

  good = text_file("3 0 1 2 0")
  expect read(good.replace("5 1 1", "5 inf 1")) fails Malformed { flaw: :bad_number, .. }
  expect read(good.replace("float32", "half")) fails Malformed { flaw: :bad_header, line: 7 }
  expect read(good.replace("float x", "float w")) fails Malformed { flaw: :bad_header, .. }
}

test "what's written reads back exactly, and is refused if it's cut short" {
  shape = samples.ball(1, _ => 0.1)
  bytes = write(shape)
  expect read(bytes) == shape
  for size in 0..bytes.size {
    expect read(bytes[..size]) fails Malformed { flaw: :truncated, .. }
  }
}

test "nothing but white space may follow the last row, in text or binary" (tail: List<u8>) {
  whole = each(text_file("3 0 1 2 0").into_bytes(), write(samples.ball(1, _ => 0.1)))
  spaced = whole + copy each("", "\n", " \t\r\n\n").bytes
  expect read(spaced) == read(whole)
  if tail.all(byte => byte.is_space()) { return }
  expect read(spaced + tail) fails Malformed { .. }
}

test "a header that counts too few faces is refused, however many it leaves out" {
  bytes = write(samples.ball(1, _ => 0.1))
  expect read(bytes.replace("face 12", "face {each(0..12)}")) fails Malformed { .. }
}
