// Runs `relief encode` with a given cage.
import random
import server/scenarios { CommandResult, check_all_or_nothing, run_command }
import ./expected_report { Figures }
import ./main {
  bumped_plate, encode_line, flat_triangle, inside_out_cage, one_face_cage, refusal, ridge,
  run_encode, saved, square_cage, too_fine_refusal, too_loose, with_tool,
}
import ./mesh
import ./samples

// Faces that get heights.

test "only the face with a bump is subdivided, in a text STL cage that's inside out"
    with scenarios {
  with_tool(() => {
    stdout = """
      scan       9 vertices, 8 triangles
      cage       2 faces: 2 height-coded, 0 fallback
      levels     1 at 0, 1 at 1
      stored     7 heights, 0 ordinary triangles
      model      50 bytes, 44.44 bits for each vertex of the scan
      tolerance  0.01
      error      largest 0.0000, mean 0.0000
      reach      3.0000
      unreached  0 vertices of the scan

      """

    expect run_encode(bumped_plate, inside_out_cage, options: "--reach 3")
      == CommandResult { stdout }
  })
}

test "a seam where the file repeats its vertices is no hole" with scenarios {
  with_tool(() => {
    plate = "v 0 0 0\nv 5 0 0\nv 0 12 0\nv 5 0 0\nv 12 0 0\nv 0 12 0\nf 1 2 3\nf 4 5 6\n"
    ended = run_encode(plate, one_face_cage)
    figures = Figures { vertices: 6, triangles: 2, bytes: 49, reach: "6.0000" }
    expect ended == figures.with_heights(faces: 1, levels: "1 at 0", heights: 3)
  })
}

test "a cavity that the scan seals needs no fallback" with scenarios {
  with_tool(() => {
    cavity = "v 0 0 0\nv 12 0 0\nv 0 12 0\nv 2 2 -5\nv 4 2 -5\nv 2 4 -5\nv 2 2 -7\nv 3 3 0\n"
      + "f 1 2 8\nf 2 3 8\nf 3 1 8\nf 4 6 5\nf 4 5 7\nf 5 6 7\nf 6 4 7\n"
    ended = run_encode(cavity, one_face_cage, options: "--reach 3")
    figures = Figures { vertices: 8, triangles: 7, bytes: 73, reach: "3.0000", unreached: 4 }
    expect ended == figures.with_heights(faces: 1, levels: "1 at 0", heights: 3, kept: 4)
  })
}

// Faces that use the fallback.

test "a reach that's too short sends the faces to the fallback" with scenarios {
  with_tool(() => {
    expect run_command("{encode_line} --reach 1").stdout.count("a ray missed the scan\n") == 2
  })
}

test "a face under a ledge is listed for its ambiguous ray" with scenarios {
  with_tool(() => {
    ledge = "v 0 0 0\nv 12 0 0\nv 0 12 0\nv 2 2 0.5\nv 5 2 0.5\nv 2 5 0.5\nf 1 2 3\nf 4 5 6\n"
    ended = run_encode(ledge, one_face_cage, options: "--reach 3")
    figures = Figures { vertices: 6, triangles: 2, bytes: 79, reach: "3.0000" }
    expect ended == figures.with_fallbacks([
      "face 1 at (4.0000, 4.0000, 1.0000): a ray hit more than one layer",
    ])
  })
}

test "a face with a needle is listed for meeting the tolerance at no level" with scenarios {
  with_tool(() => {
    needle = "v 0 0 0\nv 12 0 0\nv 0 12 0\nv 3.9 3.9 0\nv 4.2 3.9 0\nv 3.9 4.2 0\nv 4 4 2\n"
      + "f 3 1 4\nf 3 4 6\nf 1 2 5\nf 1 5 4\nf 2 3 6\nf 2 6 5\nf 6 4 7\nf 4 5 7\nf 5 6 7\n"
    ended = run_encode(needle, one_face_cage, options: "--reach 3")
    figures = Figures { vertices: 7, triangles: 9, bytes: 88, reach: "3.0000" }
    expect ended
      == figures.with_fallbacks(["face 1 at (4.0000, 4.0000, 1.0000): no level met the tolerance"])
  })
}

test "a hole that no ray goes through stays open" with scenarios {
  with_tool(() => {
    plate = "v 0 0 0\nv 12 0 0\nv 0 12 0\nv 3.2 0.2 0\nv 5.7 0.2 0\nv 3.2 2.7 0\n"
      + "f 1 2 5\nf 1 5 4\nf 2 3 6\nf 2 6 5\nf 3 1 4\nf 3 4 6\n"
    ended = run_encode(plate, one_face_cage)
    figures = Figures { vertices: 6, triangles: 6, bytes: 83, reach: "6.0000" }
    expect ended
      == figures.with_fallbacks(["face 1 at (4.0000, 4.0000, 1.0000): the scan has a hole"])
  })
}

test "a pit that's deeper than the reach stays open" with scenarios {
  with_tool(() => {
    pit = "v 0 0 0\nv 12 0 0\nv 0 12 0\nv 2.25 2.25 0\nv 2.75 2.25 0\nv 2.25 2.75 0\n"
      + "v 2.375 2.375 -12\n"
      + "f 3 1 4\nf 3 4 6\nf 1 2 5\nf 1 5 4\nf 2 3 6\nf 2 6 5\nf 6 4 7\nf 4 5 7\nf 5 6 7\n"
    ended = run_encode(pit, one_face_cage, options: "--reach 3")
    figures = Figures { vertices: 7, triangles: 9, bytes: 89, reach: "3.0000", unreached: 1 }
    expect ended
      == figures.with_fallbacks(["face 1 at (4.0000, 4.0000, 1.0000): the scan has a hole"])
  })
}

test "the end of a slanted tunnel stays open" with scenarios {
  with_tool(() => {
    tunnel = "v 0 0 0\nv 12 0 0\nv 0 12 0\nv 4 3.25 0\nv 4.5 3.25 0\nv 4 3.75 0\nv 5 3.25 -6\n"
      + "v 5.5 3.25 -6\nv 5 3.75 -6\nv 0 0 -6\nv 12 0 -6\nv 0 12 -6\n"
      + "f 3 1 4\nf 3 4 6\nf 1 2 5\nf 1 5 4\nf 2 3 6\nf 2 6 5\nf 6 4 7\nf 6 7 9\nf 4 5 8\n"
      + "f 4 8 7\nf 5 6 9\nf 5 9 8\nf 9 7 10\nf 9 10 12\nf 7 8 11\nf 7 11 10\nf 8 9 12\n"
      + "f 8 12 11\nf 12 10 1\nf 12 1 3\nf 10 11 2\nf 10 2 1\nf 11 12 3\nf 11 3 2\n"
    ended = run_encode(tunnel, one_face_cage, options: "--reach 3")
    figures = Figures { vertices: 12, triangles: 24, bytes: 122, reach: "3.0000", unreached: 6 }
    expect ended
      == figures.with_fallbacks(["face 1 at (4.0000, 4.0000, 1.0000): the scan has a hole"])
  })
}

test "the base of a low cone stays open, though the reach is short" with scenarios {
  with_tool(() => {
    cone = "v 0 0 0\nv 12 0 0\nv 0 12 0\nv 3 3 1\nf 1 2 4\nf 2 3 4\nf 3 1 4\n"
    base = "v 0.005 0.005 0\nv 11.99 0.005 0\nv 0.005 11.99 0\nf 1 2 3\n"
    ended = run_encode(cone, base, options: "--reach 0.1")
    figures = Figures { vertices: 4, triangles: 3, bytes: 70, reach: "0.1000", unreached: 4 }
    expect ended
      == figures.with_fallbacks(["face 1 at (4.0000, 4.0000, 0.0000): the scan has a hole"])
  })
}

test "a scan that's smaller as triangles is stored that way" with scenarios {
  with_tool(() => {
    ended = run_encode(ridge, square_cage)
    figures = Figures { vertices: 6, triangles: 4, bytes: 66, reach: "7.0711" }
    expect ended == figures.with_fallbacks([
      "face 1 at (6.6667, 3.3333, 1.0000): its triangles are smaller",
      "face 2 at (3.3333, 6.6667, 1.0000): its triangles are smaller",
    ])

    // The model and the map are those of a run whose rays reach nothing.
    expect run_command("encode scan cage -t 0.01 -o kept -m kept_map --reach 1e-9").exit_code == 0
    expect saved("model") == saved("kept") and saved("map") == saved("kept_map")
  })
}

// What is refused.

test "a PLY file with more faces than its header counts is refused" with scenarios {
  with_tool(() => {
    square = "ply\nformat ascii 1.0\nelement vertex 4\nproperty float x\nproperty float y\n"
      + "property float z\nelement face 1\nproperty list uchar int vertex_indices\nend_header\n"
      + "0 0 0\n10 0 0\n10 10 0\n0 10 0\n3 0 1 2\n3 0 2 3\n"
    message = "there's more data than the PLY header counts"
    expect run_encode(square, square_cage) == refusal(1, "scan: {message}")
    expect run_encode(square_cage, square) == refusal(1, "cage: {message}")
  })
}

const l_corners = "v 4 0 0\nv 4 1 0\nv 1 1 0\nv 1 4 0\nv 0 4 0\nv 0 0 0\n"

test "a polygon whose fan folds over is refused" with scenarios {
  with_tool(() => {
    folded = "{l_corners}f 1 2 3 4 5 6\n"
    message = "line 7: a polygon is concave, so export the mesh as triangles"
    expect run_encode(folded, "v 0 0 1\nv 1 0 1\nv 0 1 1\nf 1 2 3\n")
      == refusal(1, "scan: {message}")
    expect run_encode(square_cage, folded) == refusal(1, "cage: {message}")
  })
}

test "the same polygon is accepted if its fan starts at the inner corner" with scenarios {
  with_tool(() => {
    ended = run_encode("{l_corners}f 3 4 5 6 1 2\n", "v 0 0 1\nv 4 0 1\nv 0 4 1\nf 1 2 3\n")
    figures = Figures { vertices: 6, triangles: 4, bytes: 72, reach: "3.6742", unreached: 2 }
    expect ended
      == figures.with_fallbacks(["face 1 at (1.3333, 1.3333, 1.0000): a ray missed the scan"])
  })
}

test "a tolerance that's too fine for the coordinates is refused" with scenarios {
  with_tool(() => {
    expect run_encode(flat_triangle, one_face_cage, "1e-11") == too_fine_refusal()
  })
}

test "a tolerance that's larger than the scan is refused" with scenarios {
  with_tool(() => {
    plate = "v 0 0 0\nv 10 0 0\nv 10 10 0\nv 0 10 0\nf 1 2 3\nf 1 3 4\n"
    expect run_encode(plate, square_cage, each("15", "1e290")) == too_loose(14.142135623730951)
  })
}

test "the largest tolerance is the diagonal of the scan's own box, in any units" with scenarios {
  with_tool(() => {
    (x, y, z, diagonal) = each((3.0, 4.0, 0.0, 5.0), (1.0, 2.0, 2.0, 3.0), (2.0, 7.0, 26.0, 27.0))
    unit = 1.0.ldexp(each(-900, 0, 900))

    // Neither the cage nor a vertex that no triangle uses is part of the scan.
    far = 99.0 * unit
    scan = "v {x * unit} 0 0\nv 0 {-y * unit} 0\nv 0 0 {z * unit}\nv {far} 0 0\nf 1 2 3\n"
    cage = "v {far} 0 0\nv 0 {far} 0\nv 0 0 {far}\nf 1 2 3\n"
    limit = diagonal * unit
    expect run_encode(scan, cage, "{limit}").exit_code == 0
    expect run_encode(scan, cage, "{limit.nextafter(far)}") == too_loose(limit)
  })
}

fn cracked(face: Int) -> CommandResult {
  refusal(1, "cage: face {face} has another face's corner in the middle of a side")
}

test "a cage with a corner in the middle of another face's side is refused" with scenarios {
  with_tool(() => {
    cage = "v 0 0 1\nv 10 0 1\nv 10 10 1\nv 0 10 1\nv 4 4 1\nf 1 2 3\nf 1 5 4\nf 5 3 4\n"
    expect run_encode(ridge, cage) == cracked(1)
  })
}

// Writes each face with corners of its own, to four decimal places.
fn to_four_places(faces: [[mesh.Point; 3]]) -> Text {
  var text = ""
  for corners in faces {
    for at in corners {
      text.add("v {at.x.to_fixed(4)} {at.y.to_fixed(4)} {at.z.to_fixed(4)}\n")
    }

    text.add("f -3 -2 -1\n")
  }

  text
}

test "a side that's split for one face is refused, unless the other face is joined to it" (
  seed: u16,
) with scenarios {
  var rng = random.new(seed)
  var cage_mesh = if rng.below(2) == 0 {
    samples.ball(1, _ => 0.87)
  } else {
    samples.flat(2, 0.0, 2.0)
  }

  for edit position in cage_mesh.points {
    position += mesh.point(rng.float(), rng.float(), rng.float()) * 0.1
  }

  rng.shuffle(edit cage_mesh.triangles)
  var faces = List.filled_by(cage_mesh.triangles.size, at => cage_mesh.corners(at))
  side = rng.below(3)
  (a, b, c) = (faces[0][side], faces[0][(side + 1) % 3], faces[0][(side + 2) % 3])
  middle = a.mix(b, 0.01 + 0.98 * rng.float())
  faces[0] = [a, middle, c]
  faces.push([middle, b, c])
  across = faces.find_where(corners => corners.has(a) and corners.has(b))

  with_tool(() => {
    ended = run_encode(ridge, to_four_places(faces))
    expect if across is some(face) { ended == cracked(face + 1) } else { ended.exit_code == 0 }

    // With a sliver in the crack, its sides are shared again.
    expect run_encode(ridge, to_four_places(faces + [[a, b, middle]])).exit_code == 0
  })
}

// Saving.

test "whatever fails, a model is saved whole or not at all" with scenarios {
  with_tool(() => check_all_or_nothing(encode_line, reads: ["decode model -o back.ply"]))
}
