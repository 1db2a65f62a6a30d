// Runs `relief cage`, and `relief encode` where it makes its own cage.
import random
import server/scenarios {
  CommandResult, check_all_or_nothing, read_file_bytes, run_command, write_file,
}
import ./main {
  encode_line, flat_triangle, refusal, saved, tetrahedron, tetrahedron_report, too_fine_refusal,
  too_loose, with_tool,
}
import ./obj
import ./ply
import ./samples

// Making a cage.

test "a scan with few enough triangles is its own cage" with scenarios {
  with_tool(() => {
    write_file("scan.obj", tetrahedron)
    expect run_command("cage scan.obj -t 0.01 -o cage.obj --faces 10") == CommandResult {}
    expect saved("cage.obj") == tetrahedron
    expect run_command("encode scan.obj cage.obj -t 0.01 -o two.frm -m two.ply")
      == tetrahedron_report()
    expect run_command("encode scan.obj -t 0.01 -o one.frm -m one.ply") == tetrahedron_report()
    expect saved("one.frm") == saved("two.frm") and saved("one.ply") == saved("two.ply")
  })
}

test "an untidy scan gets a cage that's accepted" with scenarios {
  with_tool(() => {
    untidy = "v 0 0 0\nv 10 0 0\nv 10 10 0\nv 0 10 0\nv 4 4 0\nv 2 2 5\nv 2 2 -5\nv 20 20 3\n"
      + "v 20.1 20 3\nv 20 20.1 3\nv 5 0 0\n"
      + "f 1 2 3\nf 1 5 4\nf 5 3 4\nf 1 5 6\nf 5 1 7\nf 8 9 10\nf 1 11 2\n"
    write_file("scan.obj", untidy)
    expect run_command("cage scan.obj -t 0.01 -o cage.ply --faces 100") == CommandResult {}
    expect ply.is_ply(saved("cage.ply"))
    expect run_command("encode scan.obj cage.ply -t 0.01 -o model -m map.ply").exit_code == 0
  })
}

test "a plate's cage of two faces has the plate's corners" with scenarios {
  with_tool(() => {
    write_file("scan.obj", obj.write(samples.flat(3, 0.0, 9.0)))
    expect run_command("cage scan.obj -t 0.01 -o cage.obj --faces 2") == CommandResult {}
    cage_mesh = obj.read(saved("cage.obj"))
    expect cage_mesh.triangles.size == 2
    expect cage_mesh.points == samples.flat(1, 0.0, 9.0).points
  })
}

test "each mistake in making a cage has an exit code, and changes no file" with scenarios {
  with_tool(() => {
    write_file("scan.obj", tetrahedron)
    write_file("bad.obj", "v 0 0 0\nf 1 2 3\n")
    before = saved("cage.obj")
    for count in ["0", "-1", "1.5", "many"] {
      ended = run_command("cage scan.obj -t 0.01 -o cage.obj --faces {count}")
      expect ended.exit_code == 2 and ended.stdout == "" and ended.stderr.contains("faces")
    }

    for (line, wanted) in [
      ("scan.obj -t 0.01 -o ./scan.obj", refusal(2, "./scan.obj would overwrite scan.obj")),
      ("scan.obj -t 0.01 -o cage.stl", refusal(2, "--out has to end in .ply or .obj")),
      ("scan.obj -t 18 -o cage.obj", too_loose(17.320508075688775)),
      ("scan.obj -t 1e-12 -o cage.obj", too_fine_refusal()),
      ("x -t 1 -o cage.obj", refusal(1, "x: no such file or folder")),
      (
        "bad.obj -t 1 -o cage.obj",
        refusal(1, "bad.obj: line 2: a face names a vertex that doesn't exist"),
      ),
      ("scan.obj -t 1 -o nowhere/a.obj", refusal(3, "nowhere/a.obj: no such file or folder")),
    ] {
      expect run_command("cage {line} --faces 4") == wanted and run_command("cage {line}") == wanted
    }

    expect saved("cage.obj") == before and saved("scan.obj") == tetrahedron
    expect read_file_bytes("cage.stl") is none
  })
}

test "a cage that can't be saved is a lost output" with scenarios {
  with_tool(() => {
    write_file("scan.obj", flat_triangle)
    expect run_command("cage scan.obj -t 0.01 -o nowhere/made.obj")
      == refusal(3, "nowhere/made.obj: no such file or folder")
  })
}

test "whatever fails, a cage is saved whole or not at all" with scenarios {
  with_tool(() => {
    check_all_or_nothing("cage scan.ply -t 0.1 -o cage.obj --faces 8", reads: [encode_line])
  })
}

// Encoding with no cage.

test "one step gives just what two do, in any units and with any reach" (seed: u32) with scenarios {
  set_time_limit(120s)
  var rng = random.new(seed)
  var scan = if rng.below(3) == 0 {
    samples.tangle(edit rng)
  } else {
    samples.ground(2 + rng.below(12), 0.0, 4.0, (x, y) => x * y / 20.0 + rng.float() / 50.0)
  }

  unit = [1.0, 1e-200, 3e200][rng.below(3)]
  for edit position in scan.points { position *= unit }
  tolerance = "-t {unit * (0.02 + rng.float() / 4.0)}"
  options = tolerance
    + if rng.below(2) == 0 { "" } else { " --reach {unit * (0.01 + rng.float())}" }
  name = ["made.obj", "made.ply"][rng.below(2)]
  with_tool(() => {
    write_file("scan.ply", ply.write(scan))
    made = run_command("cage scan.ply {tolerance} -o {name}")
    one = run_command("encode scan.ply {options} -o one.frm -m one.ply")
    if scan.diagonal() == 0.0 {
      expect made == too_loose(0.0) and one == made
      return
    }

    expect made == CommandResult {} and one.exit_code == 0
    expect run_command("encode scan.ply {name} {options} -o two.frm -m two.ply") == one
    expect saved("one.frm") == saved("two.frm") and saved("one.ply") == saved("two.ply")
  })
}

test "a scan that's a single point is refused alike in one step and in two" with scenarios {
  with_tool(() => {
    write_file("scan.obj", "v 1 2 0\nf 1 1 1\n")
    expect run_command("cage scan.obj -t 0.1 -o made.obj") == too_loose(0.0)
    expect run_command("encode scan.obj -t 0.1 -o one.frm -m one.ply") == too_loose(0.0)
  })
}

test "without a cage, encode refuses what it would with one" with scenarios {
  with_tool(() => {
    for options in [
      "-t 99 -o a -m b",
      "-t 1e-12 -o a -m b",
      "-t 1 -o ./scan.ply -m b",
      "-t 1 -o a -m ./scan.ply",
    ] {
      ended = run_command("encode scan.ply {options}")
      expect ended.exit_code == 2 and ended == run_command("encode scan.ply cage.obj {options}")
    }

    expect read_file_bytes("a") is none and read_file_bytes("b") is none
  })
}
