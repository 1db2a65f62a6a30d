// Runs `relief decode`.
import random
import server/scenarios {
  CommandResult, check_all_or_nothing, read_file_bytes, run_command, write_file,
}
import ./expected_report { Figures }
import ./main {
  bumped_plate, encode_line, inside_out_cage, refusal, ridge, run_encode, saved, tetrahedron,
  tetrahedron_report, with_tool,
}
import ./mesh { Mesh }
import ./obj
import ./ply
import ./samples
import ./stl
import ./surface { Surface }

// Writing OBJ.

test "a model with mixed levels decodes to OBJ, which encodes to the same levels" with scenarios {
  with_tool(() => {
    expect run_encode(bumped_plate, inside_out_cage, options: "--reach 3").exit_code == 0
    expect run_command("decode model -o back.obj") == CommandResult {}
    back = obj.read(saved("back.obj"))
    expect back.points.size == 7 and back.triangles.size == 6

    figures = Figures { vertices: 7, triangles: 6, bytes: 50, reach: "3.0000" }
    expect run_command("encode back.obj cage -t 0.01 -o again.frm -m again.ply --reach 3")
      == figures.with_heights(faces: 2, levels: "1 at 0, 1 at 1", heights: 7)
  })
}

// Writing STL.

fn triangles_of(shape: Mesh) -> List<[mesh.Point; 3]> {
  List.filled_by(shape.triangles.size, at => shape.corners(at))
}

test "a model decodes to STL, which encodes as the scan did" with scenarios {
  with_tool(() => {
    write_file("scan.obj", tetrahedron)
    reported = tetrahedron_report()
    expect run_command("encode scan.obj -t 0.01 -o m.frm -m map.ply") == reported
    expect run_command("decode m.frm -o back.stl") == CommandResult {}
    expect saved("back.stl").size == 284
    expect run_command("encode back.stl -t 0.01 -o again.frm -m again.ply") == reported
    expect run_command("decode m.frm -o back.3mf")
      == refusal(2, "--out has to end in .ply, .obj or .stl")
    expect read_file_bytes("back.3mf") is none
  })
}

test "an STL file has the kept triangles too, and the same bytes by any name" with scenarios {
  with_tool(() => {
    corners = "v 0 0 0\nv 8 0 0\nv 8 8 0\nv 0 8 0\n"
    write_file("scan.obj", "{corners}v 20 0 0\nv 24 0 0\nv 20 4 0\nf 1 2 3\nf 1 3 4\nf 5 6 7\n")
    write_file("cage.obj", "{corners}f 1 2 3\nf 1 3 4\n")
    figures = Figures {
      vertices: 7,
      triangles: 3,
      bytes: 52,
      reach: "25.548",
      unreached: 3,
      tolerance: "0.25",
    }

    reported = figures.with_heights(
      faces: 2,
      levels: "2 at 0",
      heights: 4,
      kept: 1,
      error: "largest 0.000, mean 0.000",
    )
    expect run_command("encode scan.obj cage.obj -t 0.25 -o m.frm -m map.ply") == reported
    for name in ["PLATE.STL", "other.sTl", "plate.ply"] {
      expect run_command("decode m.frm -o {name}") == CommandResult {}
    }

    plate = saved("PLATE.STL")
    expect plate.size == 234 and plate == saved("other.sTl")
    expect triangles_of(stl.read_binary(plate)) == triangles_of(ply.read(saved("plate.ply")))
    expect run_command("encode PLATE.STL cage.obj -t 0.25 -o again.frm -m again.ply") == reported
    expect run_command("cage scan.obj -t 0.25 -o made.stl")
      == refusal(2, "--out has to end in .ply or .obj")
  })
}

test "only the help for decode offers STL" with scenarios {
  with_tool(() => {
    expect run_command("decode --help").stdout.contains(".stl")
    expect not run_command("cage --help").stdout.contains(".stl")
  })
}

// The tolerance of an STL file.

fn too_coarse() -> CommandResult {
  refusal(1, "model: STL's 32-bit coordinates are too coarse for it, so use .ply or .obj")
}

test "a ridge that STL would flatten is refused, and the old file is left" with scenarios {
  with_tool(() => {
    var high = obj.read(ridge)
    for edit position in high.points { position.z += 1e8 }
    write_file("scan.obj", obj.write(high))
    write_file("back.stl", "old")
    expect run_command("encode scan.obj -t 0.01 -o model -m map.ply").exit_code == 0
    expect run_command("decode model -o back.stl") == too_coarse()
    expect saved("back.stl") == "old"
    expect run_command("decode model -o back.ply") == CommandResult {}
  })
}

test "a model with no heights has more to spare, so it's printed from further out" with scenarios {
  with_tool(() => {
    var high = obj.read(ridge)
    for edit position in high.points { position.z += 32768.005 }
    write_file("scan.obj", obj.write(high))
    expect run_command("encode scan.obj cage.obj -t 0.01 -o model -m map.ply --reach 1").exit_code
      == 0
    expect run_command("decode model -o back.stl") == CommandResult {}
  })
}

test "a bump of 0.98 tolerances is refused as STL far out, and printed nearer in" with scenarios {
  with_tool(() => {
    (z, size, is_refused) = each((32768, 50, true), (900, 49, false))
    corners = "v 0 0 {z}.005\nv 12 0 {z}.005\nv 0 12 {z}.005\n"
    plate = "{corners}v 3 3 {z}.0148\nf 1 2 4\nf 2 3 4\nf 3 1 4\n"
    ended = run_encode(plate, "{corners}f 1 2 3\n")
    figures = Figures { vertices: 4, triangles: 3, bytes: size, reach: "6.0000" }
    expect ended == figures.with_heights(
      faces: 1,
      levels: "1 at 0",
      heights: 3,
      error: "largest 0.0098, mean 0.0024",
    )

    expect run_command("decode model -o replica.stl")
      == if is_refused { too_coarse() } else { CommandResult {} }
    expect (read_file_bytes("replica.stl") is none) == is_refused
    for name in ["back.ply", "back.obj"] {
      expect run_command("decode model -o {name}") == CommandResult {}
    }
  })
}

// Its lumps are just under the tolerance, so that its model has little to spare.
fn lumpy_plate(edit rng: random.Rng, tolerance: F64, distance: F64) -> (Mesh, Mesh) {
  var scan = samples.ground(4, 0.0, 40.0, (x, y) => {
    if min(x, y) == 0.0 or max(x, y) == 40.0 { 0.0 } else { 0.99 - rng.float().powi(4) }
  })

  var cage_mesh = samples.flat(1, 0.0, 40.0)
  away = mesh.point(rng.float() - 0.5, rng.float() - 0.5, rng.float() - 0.5).normalize_or_zero()
  shift = (away * distance).map(part => part.round())
  for edit position in scan.points { position = (position + shift) * tolerance }
  for edit position in cage_mesh.points { position = (position + shift) * tolerance }
  (scan, cage_mesh)
}

test "an STL file is within the tolerance of all the scan, and is only refused far out" (seed: u16)
    with scenarios {
  set_time_limit(120s)
  var rng = random.new(seed)
  tolerance = 10.0.pow(-6.0 * rng.float())
  distance = if rng.below(3) == 0 { 99_900.0 } else { 10.0.pow(4.0 + 3.0 * rng.float()) }
  (scan, cage_mesh) = lumpy_plate(edit rng, tolerance, distance)
  with_tool(() => {
    // With so short a reach, every triangle is kept.
    options = if rng.below(4) == 0 { "--reach 1e-30" } else { "" }
    expect run_encode(
      obj.write(scan).utf8_lossy(),
      obj.write(cage_mesh).utf8_lossy(),
      "{tolerance}",
      options,
    ).exit_code == 0
    ended = run_command("decode model -o back.stl")
    if ended == too_coarse() and distance > 99_900.0 { return }

    expect ended == CommandResult {}
    replica = Surface(stl.read_binary(saved("back.stl")))
    for corners in triangles_of(scan) {
      expect samples.points_in(corners, 4).all(at => replica.nearest(at, tolerance) is not none)
    }
  })
}

// Failures.

test "a file that only begins as a model does is refused as damaged" with scenarios {
  with_tool(() => {
    write_file("m.frm", concat(["FRM", [1], "This is not the rest of a model.\n"]))
    expect run_command("decode m.frm -o back.ply")
      == refusal(1, "m.frm: the model is damaged or incomplete")
    expect read_file_bytes("back.ply") is none
  })
}

test "decoding to STL has the exit codes of the other formats" with scenarios {
  with_tool(() => {
    expect run_command("encode scan.ply cage.obj -t 0.1 -o m.stl -m map.ply").exit_code == 0
    expect run_command("decode scan.ply -o a.stl")
      == refusal(1, "scan.ply: it isn't a relief model")
    expect run_command("decode m.stl -o ./m.stl") == refusal(2, "./m.stl would overwrite m.stl")
    expect run_command("decode m.stl -o nowhere/a.stl")
      == refusal(3, "nowhere/a.stl: no such file or folder")
    expect read_file_bytes("a.stl") is none
  })
}

test "whatever fails, an STL file is saved whole or not at all" with scenarios {
  with_tool(() => {
    expect run_command(encode_line).exit_code == 0
    check_all_or_nothing("decode model -o back.stl", reads: [
      "encode back.stl cage.obj -t 0.1 -o again -m again.ply",
    ])
  })
}
