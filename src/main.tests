// These tests run the real main on a simulated machine. This file has the helpers for that, and the
// tests that span commands. Each command's own are in encode_command.tests, cage_command.tests and
// decode_command.tests.
import server/scenarios { CommandResult, main_host, read_file_bytes, run_command, write_file }
import ./expected_report { Figures }
import ./obj
import ./ply
import ./samples

pub const encode_line = "encode scan.ply cage.obj --tolerance 0.1 --out model --map map.ply"

pub const square_cage = "v 0 0 1\nv 10 0 1\nv 10 10 1\nv 0 10 1\nf 1 2 3\nf 1 3 4\n"

pub const one_face_cage = "v 0 0 1\nv 12 0 1\nv 0 12 1\nf 1 2 3\n"

pub const ridge = "v 0 0 0\nv 3 0 0.5\nv 10 0 0\nv 0 10 0\nv 3 10 0.5\nv 10 10 0\n"
  + "f 1 2 5\nf 1 5 4\nf 2 3 6\nf 2 6 5\n"

pub const flat_triangle = "v 0 0 0\nv 12 0 0\nv 0 12 0\nf 1 2 3\n"

pub const tetrahedron =
  "v 0 0 0\nv 10 0 0\nv 0 10 0\nv 0 0 10\nf 1 3 2\nf 1 2 4\nf 2 3 4\nf 3 1 4\n"

// A PLY plate with a bump in the middle of one side.
pub const bumped_plate = "ply\nformat ascii 1.0\nelement vertex 9\nproperty float x\n"
  + "property float y\nproperty float z\nelement face 8\nproperty list uchar int vertex_indices\n"
  + "end_header\n0 0 0\n4 0 0.5\n8 0 0\n0 4 0\n4 4 0\n8 4 0\n0 8 0\n4 8 0\n8 8 0\n"
  + "3 0 1 4\n3 0 4 3\n3 1 2 5\n3 1 5 4\n3 3 4 7\n3 3 7 6\n3 4 5 8\n3 4 8 7\n"

// A cage for that plate, as text STL, which faces the wrong way.
pub const inside_out_cage = "solid cage\nfacet normal 0 0 -1\nouter loop\n"
  + "vertex 0 0 1\nvertex 8 8 1\nvertex 8 0 1\nendloop\nendfacet\nfacet normal 0 0 -1\nouter loop\n"
  + "vertex 0 0 1\nvertex 0 8 1\nvertex 8 8 1\nendloop\nendfacet\nendsolid cage\n"

pub fn tetrahedron_report() -> CommandResult {
  figures = Figures { vertices: 4, triangles: 4, bytes: 52, reach: "5.0000" }
  figures.with_heights(faces: 4, levels: "4 at 0", heights: 4)
}

pub fn hill() -> Mesh { samples.ground(6, -1.0, 5.0, (x, y) => x * (4.0 - y) / 8.0) }

// Runs a scene on a machine that has the hill as scan.ply, and a cage for it as cage.obj.
pub fn with_tool(scene: fn()) {
  scenarios.run(main, autostart: false, () => {
    write_file("scan.ply", ply.write(hill()))
    write_file("cage.obj", "v 0 0 3\nv 4 0 3\nv 4 4 3\nv 0 4 3\nf 1 2 3 4\n")
    scene()
  })
}

pub fn saved(name: Str) -> List<u8> { read_file_bytes(name) else panic("it wasn't saved") }

// Encodes a scan in a cage, over the outputs of an earlier run. A run that fails has to leave them.
pub fn run_encode(
  scan: Str,
  cage: Str,
  tolerance: Str = "0.01",
  options: Str = "",
) -> CommandResult {
  for (name, text) in [("scan", scan), ("cage", cage), ("model", "old"), ("map", "old")] {
    write_file(name, text)
  }

  ended = run_command("encode scan cage -t {tolerance} -o model -m map {options}")
  if ended.exit_code != 0 { expect saved("model") == "old" and saved("map") == "old" }
  ended
}

pub fn refusal(exit_code: u8, message: Str) -> CommandResult {
  CommandResult { exit_code, stderr: "relief: {message}\n" }
}

pub fn too_fine_refusal() -> CommandResult {
  refusal(2, "the tolerance is too fine: a coordinate is over 2^40 times as large")
}

pub fn too_loose(diagonal: F64) -> CommandResult {
  refusal(2, "the tolerance is larger than the scan's diagonal of {diagonal}, so check the units")
}

test "encodes a scan, and decodes it to the same mesh in both formats" with scenarios {
  with_tool(() => {
    encoded = run_command(encode_line)
    expect encoded.exit_code == 0 and encoded.stderr == ""
    expect encoded.stdout.contains("2 faces: 2 height-coded, 0 fallback\n")
    expect ply.read(saved("map.ply")) == hill()
    expect run_command("decode model -o back.ply") == CommandResult {}
    expect run_command("decode model -o back.OBJ") == CommandResult {}

    back = ply.read(saved("back.ply"))
    expect obj.read(saved("back.OBJ")) == back
    expect back.points.all(at => at.z.is_near(at.x * (4.0 - at.y) / 8.0, 0.1))
  })
}

test "an input is never overwritten, nor one output by the other" with scenarios {
  with_tool(() => {
    start = "encode scan.ply cage.obj -t 0.1"
    expect run_command("{start} -o ./scan.ply -m b")
      == refusal(2, "./scan.ply would overwrite scan.ply")
    expect run_command("{start} -o a -m ./cage.obj")
      == refusal(2, "./cage.obj would overwrite cage.obj")
    expect run_command("{start} -o a -m ./a") == refusal(2, "a would overwrite ./a")
    expect run_command("decode scan.ply -o ./scan.ply")
      == refusal(2, "./scan.ply would overwrite scan.ply")
    expect saved("scan.ply") == ply.write(hill())
  })
}

test "each mistake has a message and an exit code, and saves nothing" with scenarios {
  with_tool(() => {
    write_file("bad.obj", "v 0 0 0\nf 1 2 3\n")
    outputs = "-o model -m map.ply"
    expect run_command("encode x cage.obj -t 1 {outputs}")
      == refusal(1, "x: no such file or folder")
    expect run_command("encode scan.ply bad.obj -t 1 {outputs}")
      == refusal(1, "bad.obj: line 2: a face names a vertex that doesn't exist")
    expect run_command("encode scan.ply cage.obj -t 1e-12 {outputs}") == too_fine_refusal()
    for tolerance in ["0", "-1", "nan", "inf"] {
      expect run_command("encode scan.ply cage.obj -t {tolerance} {outputs}").exit_code == 2
    }

    expect run_command("{encode_line} --reach 0").exit_code == 2
    expect run_command("encode scan.ply cage.obj -t 1 -o model -m nowhere/map.ply")
      == refusal(3, "nowhere/map.ply: no such file or folder")
    expect run_command("decode scan.ply -o a.ply")
      == refusal(1, "scan.ply: it isn't a relief model")
    for name in ["a.3mf", "astl", "a.stl.gz"] {
      expect run_command("decode model -o {name}")
        == refusal(2, "--out has to end in .ply, .obj or .stl")
    }

    expect read_file_bytes("model") is none and read_file_bytes("map.ply") is none
  })
}

test "a scan that we may not look at is an input that can't be read" with scenarios {
  with_tool(() => {
    write_file("model", "from an earlier run")
    main_host().edit_disk(disk => disk.denied = ["scan.ply"])
    expect run_command(encode_line).exit_code == 1
  })
}

test "the exit code says which file is at fault, whatever is wrong with its path" with scenarios {
  with_tool(() => {
    expect run_command(encode_line).exit_code == 0
    write_file("locked/a.ply", "")
    write_file("folder.ply/a", "")
    main_host().edit_disk(disk => disk.denied = ["locked/a.ply"])
    too_long = "a".repeat(300) + ".ply"
    for path in ["locked/a.ply", "nowhere/a.ply", "cage.obj/a.ply", "folder.ply", too_long] {
      for (line, exit_code) in [
        ("encode {path} cage.obj -t 0.1 -o model -m map.ply", 1),
        ("encode scan.ply {path} -t 0.1 -o model -m map.ply", 1),
        ("decode {path} -o map.ply", 1),
        ("encode scan.ply cage.obj -t 0.1 -o {path} -m map.ply", 3),
        ("encode scan.ply cage.obj -t 0.1 -o model -m {path}", 3),
        ("decode model -o {path}", 3),
      ] {
        ended = run_command(line)
        expect ended.exit_code == exit_code and ended.stderr.starts_with("relief: {path}: ")
      }
    }
  })
}
