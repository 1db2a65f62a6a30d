// These tests run the real main on a simulated machine.
import random
import server/scenarios {
  CommandResult, check_all_or_nothing, main_host, read_file_bytes, run_command, write_file,
}
import ./expected_report { Figures }
import ./obj
import ./ply
import ./samples
import ./surface { Surface }

const encode_line = "encode scan.ply cage.obj --tolerance 0.1 --out model --map map.ply"

fn hill() -> Mesh { samples.ground(6, -1.0, 5.0, (x, y) => x * (4.0 - y) / 8.0) }

fn with_tool(scene: fn()) {
  scenarios.run(main, autostart: false, () => {
    write_file("scan.ply", ply.write(hill()))
    write_file("cage.obj", "v 0 0 3\nv 4 0 3\nv 4 4 3\nv 0 4 3\nf 1 2 3 4\n")
    scene()
  })
}

fn saved(name: Str) -> List<u8> { read_file_bytes(name) else panic("it wasn't saved") }

fn refusal(exit_code: u8, message: Str) -> CommandResult {
  CommandResult { exit_code, stderr: "relief: {message}\n" }
}

test "encodes a scan, and decodes it to the same mesh in both formats" with scenarios {
  with_tool(() => {
    encoded = run_command(encode_line)
    expect encoded.exit_code == 0 and encoded.stderr == ""
    expect encoded.stdout.contains("2 faces: 2 height-coded, 0 fallback\n")
    expect ply.read(saved("map.ply")) == hill()
    expect run_command("decode model -o back.ply") == CommandResult {}
    expect run_command("decode model -o back.OBJ") == CommandResult {}

    back = ply.read(saved("back.ply"))
    expect obj.read(saved("back.OBJ")) == back
    expect back.points.all(at => at.z.is_near(at.x * (4.0 - at.y) / 8.0, 0.1))
  })
}

test "a reach that's too short sends the faces to the fallback" with scenarios {
  with_tool(() => {
    expect run_command("{encode_line} --reach 1").stdout.count("a ray missed the scan\n") == 2
  })
}

test "an input is never overwritten, nor one output by the other" with scenarios {
  with_tool(() => {
    start = "encode scan.ply cage.obj -t 0.1"
    expect run_command("{start} -o ./scan.ply -m b")
      == refusal(2, "./scan.ply would overwrite scan.ply")
    expect run_command("{start} -o a -m ./cage.obj")
      == refusal(2, "./cage.obj would overwrite cage.obj")
    expect run_command("{start} -o a -m ./a") == refusal(2, "a would overwrite ./a")
    expect run_command("decode scan.ply -o ./scan.ply")
      == refusal(2, "./scan.ply would overwrite scan.ply")
    expect saved("scan.ply") == ply.write(hill())
  })
}

test "each mistake has a message and an exit code, and saves nothing" with scenarios {
  with_tool(() => {
    write_file("bad.obj", "v 0 0 0\nf 1 2 3\n")
    outputs = "-o model -m map.ply"
    expect run_command("encode x cage.obj -t 1 {outputs}")
      == refusal(1, "x: no such file or folder")
    expect run_command("encode scan.ply bad.obj -t 1 {outputs}")
      == refusal(1, "bad.obj: line 2: a face names a vertex that doesn't exist")
    expect run_command("encode scan.ply cage.obj -t 1e-12 {outputs}")
      == refusal(2, "the tolerance is too fine: a coordinate is over 2^40 times as large")
    for tolerance in ["0", "-1", "nan", "inf"] {
      expect run_command("encode scan.ply cage.obj -t {tolerance} {outputs}").exit_code == 2
    }

    expect run_command("{encode_line} --reach 0").exit_code == 2
    expect run_command("encode scan.ply cage.obj -t 1 -o model -m nowhere/map.ply")
      == refusal(3, "nowhere/map.ply: no such file or folder")
    expect run_command("decode scan.ply -o a.ply")
      == refusal(1, "scan.ply: it isn't a relief model")
    for name in ["a.3mf", "astl", "a.stl.gz"] {
      expect run_command("decode model -o {name}")
        == refusal(2, "--out has to end in .ply, .obj or .stl")
    }

    expect read_file_bytes("model") is none and read_file_bytes("map.ply") is none
  })
}

test "a scan that we may not look at is an input that can't be read" with scenarios {
  with_tool(() => {
    write_file("model", "from an earlier run")
    main_host().edit_disk(disk => disk.denied = ["scan.ply"])
    expect run_command(encode_line).exit_code == 1
  })
}

test "the exit code says which file is at fault, whatever is wrong with its path" with scenarios {
  with_tool(() => {
    expect run_command(encode_line).exit_code == 0
    write_file("locked/a.ply", "")
    write_file("folder.ply/a", "")
    main_host().edit_disk(disk => disk.denied = ["locked/a.ply"])
    too_long = "a".repeat(300) + ".ply"
    for path in ["locked/a.ply", "nowhere/a.ply", "cage.obj/a.ply", "folder.ply", too_long] {
      for (line, exit_code) in [
        ("encode {path} cage.obj -t 0.1 -o model -m map.ply", 1),
        ("encode scan.ply {path} -t 0.1 -o model -m map.ply", 1),
        ("decode {path} -o map.ply", 1),
        ("encode scan.ply cage.obj -t 0.1 -o {path} -m map.ply", 3),
        ("encode scan.ply cage.obj -t 0.1 -o model -m {path}", 3),
        ("decode model -o {path}", 3),
      ] {
        ended = run_command(line)
        expect ended.exit_code == exit_code and ended.stderr.starts_with("relief: {path}: ")
      }
    }
  })
}

test "whatever fails, a model is saved whole or not at all" with scenarios {
  with_tool(() => check_all_or_nothing(encode_line, reads: ["decode model -o back.ply"]))
}

const square_cage = "v 0 0 1\nv 10 0 1\nv 10 10 1\nv 0 10 1\nf 1 2 3\nf 1 3 4\n"

// Encodes a scan in a cage, over the outputs of an earlier run. A run that fails has to leave them.
fn run_encode(scan: Str, cage: Str, tolerance: Str = "0.01", options: Str = "") -> CommandResult {
  for (name, text) in [("scan", scan), ("cage", cage), ("model", "old"), ("map", "old")] {
    write_file(name, text)
  }

  ended = run_command("encode scan cage -t {tolerance} -o model -m map {options}")
  if ended.exit_code != 0 { expect saved("model") == "old" and saved("map") == "old" }
  ended
}

test "a PLY file with more faces than its header counts is refused" with scenarios {
  with_tool(() => {
    square = "ply\nformat ascii 1.0\nelement vertex 4\nproperty float x\nproperty float y\n"
      + "property float z\nelement face 1\nproperty list uchar int vertex_indices\nend_header\n"
      + "0 0 0\n10 0 0\n10 10 0\n0 10 0\n3 0 1 2\n3 0 2 3\n"
    message = "there's more data than the PLY header counts"
    expect run_encode(square, square_cage) == refusal(1, "scan: {message}")
    expect run_encode(square_cage, square) == refusal(1, "cage: {message}")
  })
}

const l_corners = "v 4 0 0\nv 4 1 0\nv 1 1 0\nv 1 4 0\nv 0 4 0\nv 0 0 0\n"

test "a polygon whose fan folds over is refused" with scenarios {
  with_tool(() => {
    folded = "{l_corners}f 1 2 3 4 5 6\n"
    message = "line 7: a polygon is concave, so export the mesh as triangles"
    expect run_encode(folded, "v 0 0 1\nv 1 0 1\nv 0 1 1\nf 1 2 3\n")
      == refusal(1, "scan: {message}")
    expect run_encode(square_cage, folded) == refusal(1, "cage: {message}")
  })
}

test "the same polygon is accepted if its fan starts at the inner corner" with scenarios {
  with_tool(() => {
    ended = run_encode("{l_corners}f 3 4 5 6 1 2\n", "v 0 0 1\nv 4 0 1\nv 0 4 1\nf 1 2 3\n")
    figures = Figures { vertices: 6, triangles: 4, bytes: 72, reach: "3.6742", unreached: 2 }
    expect ended
      == figures.with_fallbacks(["face 1 at (1.3333, 1.3333, 1.0000): a ray missed the scan"])
  })
}

fn too_loose(diagonal: F64) -> CommandResult {
  refusal(2, "the tolerance is larger than the scan's diagonal of {diagonal}, so check the units")
}

test "a tolerance that's larger than the scan is refused" with scenarios {
  with_tool(() => {
    plate = "v 0 0 0\nv 10 0 0\nv 10 10 0\nv 0 10 0\nf 1 2 3\nf 1 3 4\n"
    expect run_encode(plate, square_cage, each("15", "1e290")) == too_loose(14.142135623730951)
  })
}

test "the largest tolerance is the diagonal of the scan's own box, in any units" with scenarios {
  with_tool(() => {
    (x, y, z, diagonal) = each((3.0, 4.0, 0.0, 5.0), (1.0, 2.0, 2.0, 3.0), (2.0, 7.0, 26.0, 27.0))
    unit = 1.0.ldexp(each(-900, 0, 900))

    // Neither the cage nor a vertex that no triangle uses is part of the scan.
    far = 99.0 * unit
    scan = "v {x * unit} 0 0\nv 0 {-y * unit} 0\nv 0 0 {z * unit}\nv {far} 0 0\nf 1 2 3\n"
    cage = "v {far} 0 0\nv 0 {far} 0\nv 0 0 {far}\nf 1 2 3\n"
    limit = diagonal * unit
    expect run_encode(scan, cage, "{limit}").exit_code == 0
    expect run_encode(scan, cage, "{limit.nextafter(far)}") == too_loose(limit)
  })
}

const ridge = "v 0 0 0\nv 3 0 0.5\nv 10 0 0\nv 0 10 0\nv 3 10 0.5\nv 10 10 0\n"
  + "f 1 2 5\nf 1 5 4\nf 2 3 6\nf 2 6 5\n"

fn cracked(face: Int) -> CommandResult {
  refusal(1, "cage: face {face} has another face's corner in the middle of a side")
}

test "a cage with a corner in the middle of another face's side is refused" with scenarios {
  with_tool(() => {
    cage = "v 0 0 1\nv 10 0 1\nv 10 10 1\nv 0 10 1\nv 4 4 1\nf 1 2 3\nf 1 5 4\nf 5 3 4\n"
    expect run_encode(ridge, cage) == cracked(1)
  })
}

// Writes each face with corners of its own, to four decimal places.
fn to_four_places(faces: [[mesh.Point; 3]]) -> Text {
  var text = ""
  for corners in faces {
    for at in corners {
      text.add("v {at.x.to_fixed(4)} {at.y.to_fixed(4)} {at.z.to_fixed(4)}\n")
    }

    text.add("f -3 -2 -1\n")
  }

  text
}

test "a side that's split for one face is refused, unless the other face is joined to it" (
  seed: u16,
) with scenarios {
  var rng = random.new(seed)
  var rough = if rng.below(2) == 0 {
    samples.ball(1, _ => 0.87)
  } else {
    samples.ground(2, 0.0, 2.0, (_, _) => 0.0)
  }

  for edit position in rough.points {
    position += mesh.point(rng.float(), rng.float(), rng.float()) * 0.1
  }

  rng.shuffle(edit rough.triangles)
  var faces = List.filled_by(rough.triangles.size, at => rough.corners(at))
  side = rng.below(3)
  (a, b, c) = (faces[0][side], faces[0][(side + 1) % 3], faces[0][(side + 2) % 3])
  middle = a.mix(b, 0.01 + 0.98 * rng.float())
  faces[0] = [a, middle, c]
  faces.push([middle, b, c])
  across = faces.find_where(corners => corners.has(a) and corners.has(b))

  with_tool(() => {
    ended = run_encode(ridge, to_four_places(faces))
    expect if across is some(face) { ended == cracked(face + 1) } else { ended.exit_code == 0 }

    // With a sliver in the crack, its sides are shared again.
    expect run_encode(ridge, to_four_places(faces + [[a, b, middle]])).exit_code == 0
  })
}

const one_face_cage = "v 0 0 1\nv 12 0 1\nv 0 12 1\nf 1 2 3\n"

test "a hole that no ray goes through stays open" with scenarios {
  with_tool(() => {
    plate = "v 0 0 0\nv 12 0 0\nv 0 12 0\nv 3.2 0.2 0\nv 5.7 0.2 0\nv 3.2 2.7 0\n"
      + "f 1 2 5\nf 1 5 4\nf 2 3 6\nf 2 6 5\nf 3 1 4\nf 3 4 6\n"
    ended = run_encode(plate, one_face_cage)
    figures = Figures { vertices: 6, triangles: 6, bytes: 83, reach: "6.0000" }
    expect ended
      == figures.with_fallbacks(["face 1 at (4.0000, 4.0000, 1.0000): the scan has a hole"])
  })
}

test "a pit that's deeper than the reach stays open" with scenarios {
  with_tool(() => {
    pit = "v 0 0 0\nv 12 0 0\nv 0 12 0\nv 2.25 2.25 0\nv 2.75 2.25 0\nv 2.25 2.75 0\n"
      + "v 2.375 2.375 -12\n"
      + "f 3 1 4\nf 3 4 6\nf 1 2 5\nf 1 5 4\nf 2 3 6\nf 2 6 5\nf 6 4 7\nf 4 5 7\nf 5 6 7\n"
    ended = run_encode(pit, one_face_cage, options: "--reach 3")
    figures = Figures { vertices: 7, triangles: 9, bytes: 89, reach: "3.0000", unreached: 1 }
    expect ended
      == figures.with_fallbacks(["face 1 at (4.0000, 4.0000, 1.0000): the scan has a hole"])
  })
}

test "the end of a slanted tunnel stays open" with scenarios {
  with_tool(() => {
    tunnel = "v 0 0 0\nv 12 0 0\nv 0 12 0\nv 4 3.25 0\nv 4.5 3.25 0\nv 4 3.75 0\nv 5 3.25 -6\n"
      + "v 5.5 3.25 -6\nv 5 3.75 -6\nv 0 0 -6\nv 12 0 -6\nv 0 12 -6\n"
      + "f 3 1 4\nf 3 4 6\nf 1 2 5\nf 1 5 4\nf 2 3 6\nf 2 6 5\nf 6 4 7\nf 6 7 9\nf 4 5 8\n"
      + "f 4 8 7\nf 5 6 9\nf 5 9 8\nf 9 7 10\nf 9 10 12\nf 7 8 11\nf 7 11 10\nf 8 9 12\n"
      + "f 8 12 11\nf 12 10 1\nf 12 1 3\nf 10 11 2\nf 10 2 1\nf 11 12 3\nf 11 3 2\n"
    ended = run_encode(tunnel, one_face_cage, options: "--reach 3")
    figures = Figures { vertices: 12, triangles: 24, bytes: 122, reach: "3.0000", unreached: 6 }
    expect ended
      == figures.with_fallbacks(["face 1 at (4.0000, 4.0000, 1.0000): the scan has a hole"])
  })
}

test "the base of a low cone stays open, though the reach is short" with scenarios {
  with_tool(() => {
    cone = "v 0 0 0\nv 12 0 0\nv 0 12 0\nv 3 3 1\nf 1 2 4\nf 2 3 4\nf 3 1 4\n"
    base = "v 0.005 0.005 0\nv 11.99 0.005 0\nv 0.005 11.99 0\nf 1 2 3\n"
    ended = run_encode(cone, base, options: "--reach 0.1")
    figures = Figures { vertices: 4, triangles: 3, bytes: 70, reach: "0.1000", unreached: 4 }
    expect ended
      == figures.with_fallbacks(["face 1 at (4.0000, 4.0000, 0.0000): the scan has a hole"])
  })
}

test "a cavity that the scan seals needs no fallback" with scenarios {
  with_tool(() => {
    cavity = "v 0 0 0\nv 12 0 0\nv 0 12 0\nv 2 2 -5\nv 4 2 -5\nv 2 4 -5\nv 2 2 -7\nv 3 3 0\n"
      + "f 1 2 8\nf 2 3 8\nf 3 1 8\nf 4 6 5\nf 4 5 7\nf 5 6 7\nf 6 4 7\n"
    ended = run_encode(cavity, one_face_cage, options: "--reach 3")
    figures = Figures { vertices: 8, triangles: 7, bytes: 73, reach: "3.0000", unreached: 4 }
    expect ended == figures.with_heights(faces: 1, levels: "1 at 0", heights: 3, kept: 4)
  })
}

test "a seam where the file repeats its vertices is no hole" with scenarios {
  with_tool(() => {
    plate = "v 0 0 0\nv 5 0 0\nv 0 12 0\nv 5 0 0\nv 12 0 0\nv 0 12 0\nf 1 2 3\nf 4 5 6\n"
    ended = run_encode(plate, one_face_cage)
    figures = Figures { vertices: 6, triangles: 2, bytes: 49, reach: "6.0000" }
    expect ended == figures.with_heights(faces: 1, levels: "1 at 0", heights: 3)
  })
}

test "a scan that's smaller as triangles is stored that way" with scenarios {
  with_tool(() => {
    ended = run_encode(ridge, square_cage)
    figures = Figures { vertices: 6, triangles: 4, bytes: 66, reach: "7.0711" }
    expect ended == figures.with_fallbacks([
      "face 1 at (6.6667, 3.3333, 1.0000): its triangles are smaller",
      "face 2 at (3.3333, 6.6667, 1.0000): its triangles are smaller",
    ])

    // The model and the map are those of a run whose rays reach nothing.
    expect run_command("encode scan cage -t 0.01 -o kept -m kept_map --reach 1e-9").exit_code == 0
    expect saved("model") == saved("kept") and saved("map") == saved("kept_map")
  })
}

const tetrahedron = "v 0 0 0\nv 10 0 0\nv 0 10 0\nv 0 0 10\nf 1 3 2\nf 1 2 4\nf 2 3 4\nf 3 1 4\n"

fn tetrahedron_report() -> CommandResult {
  figures = Figures { vertices: 4, triangles: 4, bytes: 52, reach: "5.0000" }
  figures.with_heights(faces: 4, levels: "4 at 0", heights: 4)
}

test "a scan with few enough triangles is its own cage" with scenarios {
  with_tool(() => {
    write_file("scan.obj", tetrahedron)
    expect run_command("cage scan.obj -t 0.01 -o cage.obj --faces 10") == CommandResult {}
    expect saved("cage.obj") == tetrahedron
    expect run_command("encode scan.obj cage.obj -t 0.01 -o two.frm -m two.ply")
      == tetrahedron_report()
    expect run_command("encode scan.obj -t 0.01 -o one.frm -m one.ply") == tetrahedron_report()
    expect saved("one.frm") == saved("two.frm") and saved("one.ply") == saved("two.ply")
  })
}

test "an untidy scan gets a cage that's accepted" with scenarios {
  with_tool(() => {
    untidy = "v 0 0 0\nv 10 0 0\nv 10 10 0\nv 0 10 0\nv 4 4 0\nv 2 2 5\nv 2 2 -5\nv 20 20 3\n"
      + "v 20.1 20 3\nv 20 20.1 3\nv 5 0 0\n"
      + "f 1 2 3\nf 1 5 4\nf 5 3 4\nf 1 5 6\nf 5 1 7\nf 8 9 10\nf 1 11 2\n"
    write_file("scan.obj", untidy)
    expect run_command("cage scan.obj -t 0.01 -o cage.ply --faces 100") == CommandResult {}
    expect ply.is_ply(saved("cage.ply"))
    expect run_command("encode scan.obj cage.ply -t 0.01 -o model -m map.ply").exit_code == 0
  })
}

test "a plate's cage of two faces has the plate's corners" with scenarios {
  with_tool(() => {
    write_file("scan.obj", obj.write(samples.ground(3, 0.0, 9.0, (_, _) => 0.0)))
    expect run_command("cage scan.obj -t 0.01 -o cage.obj --faces 2") == CommandResult {}
    rough = obj.read(saved("cage.obj"))
    expect rough.triangles.size == 2
    expect rough.points == samples.ground(1, 0.0, 9.0, (_, _) => 0.0).points
  })
}

test "each mistake in making a cage has an exit code, and changes no file" with scenarios {
  with_tool(() => {
    write_file("scan.obj", tetrahedron)
    write_file("bad.obj", "v 0 0 0\nf 1 2 3\n")
    before = saved("cage.obj")
    for count in ["0", "-1", "1.5", "many"] {
      ended = run_command("cage scan.obj -t 0.01 -o cage.obj --faces {count}")
      expect ended.exit_code == 2 and ended.stdout == "" and ended.stderr.contains("faces")
    }

    too_fine = "the tolerance is too fine: a coordinate is over 2^40 times as large"
    for (line, wanted) in [
      ("scan.obj -t 0.01 -o ./scan.obj", refusal(2, "./scan.obj would overwrite scan.obj")),
      ("scan.obj -t 0.01 -o cage.stl", refusal(2, "--out has to end in .ply or .obj")),
      ("scan.obj -t 18 -o cage.obj", too_loose(17.320508075688775)),
      ("scan.obj -t 1e-12 -o cage.obj", refusal(2, too_fine)),
      ("x -t 1 -o cage.obj", refusal(1, "x: no such file or folder")),
      (
        "bad.obj -t 1 -o cage.obj",
        refusal(1, "bad.obj: line 2: a face names a vertex that doesn't exist"),
      ),
      ("scan.obj -t 1 -o nowhere/a.obj", refusal(3, "nowhere/a.obj: no such file or folder")),
    ] {
      expect run_command("cage {line} --faces 4") == wanted and run_command("cage {line}") == wanted
    }

    expect saved("cage.obj") == before and saved("scan.obj") == tetrahedron
    expect read_file_bytes("cage.stl") is none
  })
}

test "whatever fails, a cage is saved whole or not at all" with scenarios {
  with_tool(() => {
    check_all_or_nothing("cage scan.ply -t 0.1 -o cage.obj --faces 8", reads: [encode_line])
  })
}

test "without a cage, encode refuses what it would with one" with scenarios {
  with_tool(() => {
    for options in [
      "-t 99 -o a -m b",
      "-t 1e-12 -o a -m b",
      "-t 1 -o ./scan.ply -m b",
      "-t 1 -o a -m ./scan.ply",
    ] {
      ended = run_command("encode scan.ply {options}")
      expect ended.exit_code == 2 and ended == run_command("encode scan.ply cage.obj {options}")
    }

    expect read_file_bytes("a") is none and read_file_bytes("b") is none
  })
}

test "one step gives just what two do, in any units and with any reach" (seed: u32) with scenarios {
  set_time_limit(120s)
  var rng = random.new(seed)
  var scan = if rng.below(3) == 0 {
    samples.tangle(edit rng)
  } else {
    samples.ground(2 + rng.below(12), 0.0, 4.0, (x, y) => x * y / 20.0 + rng.float() / 50.0)
  }

  unit = [1.0, 1e-200, 3e200][rng.below(3)]
  for edit position in scan.points { position *= unit }
  tolerance = "-t {unit * (0.02 + rng.float() / 4.0)}"
  options = tolerance
    + if rng.below(2) == 0 { "" } else { " --reach {unit * (0.01 + rng.float())}" }
  name = ["made.obj", "made.ply"][rng.below(2)]
  with_tool(() => {
    write_file("scan.ply", ply.write(scan))
    made = run_command("cage scan.ply {tolerance} -o {name}")
    one = run_command("encode scan.ply {options} -o one.frm -m one.ply")
    if scan.diagonal() == 0.0 {
      expect made == too_loose(0.0) and one == made
      return
    }

    expect made == CommandResult {} and one.exit_code == 0
    expect run_command("encode scan.ply {name} {options} -o two.frm -m two.ply") == one
    expect saved("one.frm") == saved("two.frm") and saved("one.ply") == saved("two.ply")
  })
}

fn triangles_of(shape: Mesh) -> List<[mesh.Point; 3]> {
  List.filled_by(shape.triangles.size, at => shape.corners(at))
}

test "a model decodes to STL, which encodes as the scan did" with scenarios {
  with_tool(() => {
    write_file("scan.obj", tetrahedron)
    reported = tetrahedron_report()
    expect run_command("encode scan.obj -t 0.01 -o m.frm -m map.ply") == reported
    expect run_command("decode m.frm -o back.stl") == CommandResult {}
    expect saved("back.stl").size == 284
    expect run_command("encode back.stl -t 0.01 -o again.frm -m again.ply") == reported
    expect run_command("decode m.frm -o back.3mf")
      == refusal(2, "--out has to end in .ply, .obj or .stl")
    expect read_file_bytes("back.3mf") is none
  })
}

test "an STL file has the kept triangles too, and the same bytes by any name" with scenarios {
  with_tool(() => {
    corners = "v 0 0 0\nv 8 0 0\nv 8 8 0\nv 0 8 0\n"
    write_file("scan.obj", "{corners}v 20 0 0\nv 24 0 0\nv 20 4 0\nf 1 2 3\nf 1 3 4\nf 5 6 7\n")
    write_file("cage.obj", "{corners}f 1 2 3\nf 1 3 4\n")
    figures = Figures {
      vertices: 7,
      triangles: 3,
      bytes: 52,
      reach: "25.548",
      unreached: 3,
      tolerance: "0.25",
    }

    reported = figures.with_heights(
      faces: 2,
      levels: "2 at 0",
      heights: 4,
      kept: 1,
      error: "largest 0.000, mean 0.000",
    )
    expect run_command("encode scan.obj cage.obj -t 0.25 -o m.frm -m map.ply") == reported
    for name in ["PLATE.STL", "other.sTl", "plate.ply"] {
      expect run_command("decode m.frm -o {name}") == CommandResult {}
    }

    plate = saved("PLATE.STL")
    expect plate.size == 234 and plate == saved("other.sTl")
    expect triangles_of(stl.read_binary(plate)) == triangles_of(ply.read(saved("plate.ply")))
    expect run_command("encode PLATE.STL cage.obj -t 0.25 -o again.frm -m again.ply") == reported
    expect run_command("cage scan.obj -t 0.25 -o made.stl")
      == refusal(2, "--out has to end in .ply or .obj")
  })
}

test "decoding to STL has the exit codes of the other formats" with scenarios {
  with_tool(() => {
    expect run_command("encode scan.ply cage.obj -t 0.1 -o m.stl -m map.ply").exit_code == 0
    expect run_command("decode scan.ply -o a.stl")
      == refusal(1, "scan.ply: it isn't a relief model")
    expect run_command("decode m.stl -o ./m.stl") == refusal(2, "./m.stl would overwrite m.stl")
    expect run_command("decode m.stl -o nowhere/a.stl")
      == refusal(3, "nowhere/a.stl: no such file or folder")
    expect read_file_bytes("a.stl") is none
  })
}

fn too_coarse() -> CommandResult {
  refusal(1, "model: STL's 32-bit coordinates are too coarse for it, so use .ply or .obj")
}

test "a ridge that STL would flatten is refused, and the old file is left" with scenarios {
  with_tool(() => {
    var high = obj.read(ridge)
    for edit position in high.points { position.z += 1e8 }
    write_file("scan.obj", obj.write(high))
    write_file("back.stl", "old")
    expect run_command("encode scan.obj -t 0.01 -o model -m map.ply").exit_code == 0
    expect run_command("decode model -o back.stl") == too_coarse()
    expect saved("back.stl") == "old"
    expect run_command("decode model -o back.ply") == CommandResult {}
  })
}

test "a model with no heights has more to spare, so it's printed from further out" with scenarios {
  with_tool(() => {
    var high = obj.read(ridge)
    for edit position in high.points { position.z += 32768.005 }
    write_file("scan.obj", obj.write(high))
    expect run_command("encode scan.obj cage.obj -t 0.01 -o model -m map.ply --reach 1").exit_code
      == 0
    expect run_command("decode model -o back.stl") == CommandResult {}
  })
}

test "a bump of 0.98 tolerances is refused as STL far out, and printed nearer in" with scenarios {
  with_tool(() => {
    (z, size, is_refused) = each((32768, 50, true), (900, 49, false))
    corners = "v 0 0 {z}.005\nv 12 0 {z}.005\nv 0 12 {z}.005\n"
    plate = "{corners}v 3 3 {z}.0148\nf 1 2 4\nf 2 3 4\nf 3 1 4\n"
    ended = run_encode(plate, "{corners}f 1 2 3\n")
    figures = Figures { vertices: 4, triangles: 3, bytes: size, reach: "6.0000" }
    expect ended == figures.with_heights(
      faces: 1,
      levels: "1 at 0",
      heights: 3,
      error: "largest 0.0098, mean 0.0024",
    )

    expect run_command("decode model -o replica.stl")
      == if is_refused { too_coarse() } else { CommandResult {} }
    expect (read_file_bytes("replica.stl") is none) == is_refused
    for name in ["back.ply", "back.obj"] {
      expect run_command("decode model -o {name}") == CommandResult {}
    }
  })
}

// Its lumps are just under the tolerance, so that its model has little to spare.
fn lumpy_plate(edit rng: random.Rng, tolerance: F64, distance: F64) -> (Mesh, Mesh) {
  var scan = samples.ground(4, 0.0, 40.0, (x, y) => {
    if min(x, y) == 0.0 or max(x, y) == 40.0 { 0.0 } else { 0.99 - rng.float().powi(4) }
  })

  var rough = samples.ground(1, 0.0, 40.0, (_, _) => 0.0)
  away = mesh.point(rng.float() - 0.5, rng.float() - 0.5, rng.float() - 0.5).normalize_or_zero()
  shift = (away * distance).map(part => part.round())
  for edit position in scan.points { position = (position + shift) * tolerance }
  for edit position in rough.points { position = (position + shift) * tolerance }
  (scan, rough)
}

test "an STL file is within the tolerance of all the scan, and is only refused far out" (seed: u16)
    with scenarios {
  set_time_limit(120s)
  var rng = random.new(seed)
  tolerance = 10.0.pow(-6.0 * rng.float())
  distance = if rng.below(3) == 0 { 99_900.0 } else { 10.0.pow(4.0 + 3.0 * rng.float()) }
  (scan, rough) = lumpy_plate(edit rng, tolerance, distance)
  with_tool(() => {
    // With so short a reach, every triangle is kept.
    options = if rng.below(4) == 0 { "--reach 1e-30" } else { "" }
    expect run_encode(
      obj.write(scan).utf8_lossy(),
      obj.write(rough).utf8_lossy(),
      "{tolerance}",
      options,
    ).exit_code == 0
    ended = run_command("decode model -o back.stl")
    if ended == too_coarse() and distance > 99_900.0 { return }

    expect ended == CommandResult {}
    replica = Surface(stl.read_binary(saved("back.stl")))
    for corners in triangles_of(scan) {
      expect samples.points_in(corners, 4).all(at => replica.nearest(at, tolerance) is not none)
    }
  })
}

test "only the help for decode offers STL" with scenarios {
  with_tool(() => {
    expect run_command("decode --help").stdout.contains(".stl")
    expect not run_command("cage --help").stdout.contains(".stl")
  })
}

test "whatever fails, an STL file is saved whole or not at all" with scenarios {
  with_tool(() => {
    expect run_command(encode_line).exit_code == 0
    check_all_or_nothing("decode model -o back.stl", reads: [
      "encode back.stl cage.obj -t 0.1 -o again -m again.ply",
    ])
  })
}
