// relief encode SCAN [CAGE] --tolerance LENGTH --out MODEL --map MAP.ply [--reach LENGTH]
// relief cage SCAN --tolerance LENGTH --out CAGE.obj [--faces N]
// relief decode MODEL --out MESH.ply
import cli
import io
import system
import ./caging { FaceCount }
import ./cracks
import ./encoder
import ./error_map
import ./mesh { Mesh }
import ./mesh_file
import ./model { Tolerance }
import ./report
import ./stl

// Stores a detailed scan as heights above a coarse mesh, the cage.
type Command =
  | encode(scan: cli.File, cage: cli.File?, Encode)  // write a model and an error map, and report
  | cage(scan: cli.File, MakeCage)                   // make a cage for a scan
  | decode(model: cli.File, Decode)                  // turn a model back into a mesh

data Encode {
  tolerance: Tolerance,  // the most error allowed, in the scan's units
  out: cli.File,  // where to write the model
  map: cli.File,  // where to write the error map, as PLY
  reach: Reach?,  // how far rays look on each side of the cage (default: from the gap to the scan)
}

data MakeCage {
  tolerance: Tolerance,  // the most error allowed, in the scan's units
  out: cli.File,         // where to write the cage, which ends in .ply or .obj
  faces: FaceCount?,     // the most faces that it may have (default: what makes the model small)
}

data Decode {
  out: cli.File,  // where to write the mesh, which ends in .ply, .obj or .stl
}

type Reach = F64 where it > 0.0, "must be above 0"

Command is cli.Cli

Encode is cli.Cli {
  tolerance as "-t --tolerance LENGTH",
  out as "-o --out MODEL",
  map as "-m --map MAP",
  reach as "--reach LENGTH"
}

MakeCage is cli.Cli {
  tolerance as "-t --tolerance LENGTH", out as "-o --out CAGE", faces as "--faces N"
}

Decode is cli.Cli { out as "-o --out MESH" }

table Trouble | exit_code: u8 {
  bad_input   | 1
  bad_usage   | 2
  lost_output | 3
}

// Files are only changed by `save`, which is only used by the commands' own functions.
claim never uses files except [files.read, save]
claim never uses save except [encode, make_cage, decode]

data Failure { trouble: Trouble, message: Text }

fn encode(scan_file: cli.File, cage_file: cli.File?, options: Encode) {
  claim before save(output, _) {
    is_apart(output, scan_file) and if cage_file is some(given) { is_apart(output, given) }
  }

  // It only succeeds once the whole report is printed.
  claim if succeeds {
    any report.text returned text { io.write_stdout(text.bytes) returned _ }
  }

  for output in [options.out, options.map] { refuse_standard_output(output) }

  refuse_overwriting(scan_file, options)
  if cage_file is some(given) { refuse_overwriting(given, options) }
  refuse_same_file(options.out, options.map)
  scan = read_mesh(scan_file)
  cage_mesh = if cage_file is some(given) {
    given_cage(given, scan, options.tolerance)
  } else {
    made_cage(scan, options.tolerance, none)
  }

  found = encoder.encode(scan, cage_mesh, options.tolerance, options.reach) catch _ {
    fail too_fine()
  }

  save(options.map.path(), error_map.write(scan, found))

  // Two spellings of one new name can only be told apart once it exists.
  refuse_same_file(options.out, options.map)
  save(options.out.path(), found.bytes)
  io.write_stdout(report.text(scan, found)) catch e {
    fail Failure { trouble: :lost_output, message: "the report is incomplete: {e}" }
  }
}

fn make_cage(scan_file: cli.File, options: MakeCage) {
  claim before save(output, _) { is_apart(output, scan_file) }

  _ = look_up(scan_file, :bad_input)
  refuse_same_file(options.out, scan_file)
  format = exact_format_of(options.out) else fail wrong_ending(".ply or .obj")
  scan = read_mesh(scan_file)
  cage_mesh = made_cage(scan, options.tolerance, options.faces)
  save(options.out.path(), mesh_file.write(cage_mesh, format))
}

fn given_cage(file: cli.File, scan: Mesh, tolerance: Tolerance) -> Mesh {
  cage_mesh = read_mesh(file)
  refuse_cracks(cage_mesh, file)
  refuse_loose_tolerance(tolerance, scan)
  cage_mesh
}

// Both commands get their cage here, and a mesh's file holds it exactly. So one step gives what two
// would.
fn made_cage(scan: Mesh, tolerance: Tolerance, max_faces: FaceCount?) -> Mesh {
  claim if succeeds { cracks.first_cracked_face(result) is none }

  refuse_loose_tolerance(tolerance, scan)
  caging.make(scan, tolerance, max_faces) catch _ { fail too_fine() }
}

fn decode(model_file: cli.File, options: Decode) {
  // No file can crash it, even one with a matching checksum.
  claim never panics
  claim before save(output, _) { is_apart(output, model_file) }

  _ = look_up(model_file, :bad_input)
  refuse_same_file(options.out, model_file)
  format = decoded_format_of(options.out)
  found = model.read(read(model_file)) catch model.Unreadable(why) {
    fail Failure { trouble: :bad_input, message: "{model_file.text()}: {why.message}" }
  }

  // This is the model's last use, so its memory is free while the file is made.
  (max_shift, shape) = (found.max_shift(), found.to_mesh())
  bytes = match format {
    :exact(exact) => mesh_file.write(shape, exact)
    :stl => stl.write_binary(shape, max_shift) catch why {
      fail Failure { trouble: :bad_input, message: "{model_file.text()}: {why.message}" }
    }
  }

  save(options.out.path(), bytes)
}

// STL rounds its coordinates, so it won't do for a cage.
type DecodedFormat = exact(mesh_file.Format) | stl

fn decoded_format_of(output: cli.File) -> DecodedFormat {
  if output.text().ends_with_no_case_ascii(".stl") { return :stl }
  :exact(exact_format_of(output) else fail wrong_ending(".ply, .obj or .stl"))
}

fn exact_format_of(output: cli.File) -> mesh_file.Format? {
  if output.text().ends_with_no_case_ascii(".obj") { return :obj }
  if output.text().ends_with_no_case_ascii(".ply") { return :ply }
  none
}

fn wrong_ending(endings: Str) -> Failure {
  Failure { trouble: :bad_usage, message: "--out has to end in {endings}" }
}

// Whether the system has said that saving to `output` won't touch this input.
spec fn is_apart(output: Path, input: cli.File) -> Bool {
  io.is_same_file(output, input.path()) returned false
}

// Returns none if nothing is there.
fn look_up(file: cli.File, trouble: Trouble) -> io.Stat? {
  io.stat(file.path()) catch e { fail Failure { trouble, message: "{e.unquoted()}" } }
}

fn refuse_overwriting(input: cli.File, options: Encode) {
  _ = look_up(input, :bad_input)
  refuse_same_file(options.out, input)
  refuse_same_file(options.map, input)
}

// A path that can't be looked up counts as the output's fault, so look up an input first.
fn refuse_same_file(output: cli.File, other: cli.File) {
  is_same = io.is_same_file(output.path(), other.path()) catch e {
    fail Failure { trouble: :lost_output, message: "{e.unquoted()}" }
  }

  if is_same or output.text() == other.text() {
    fail Failure { trouble: :bad_usage, message: "{output.text()} would overwrite {other.text()}" }
  }
}

// The report would be mixed with what's saved there, or be lost. A device such as /dev/null keeps
// neither.
fn refuse_standard_output(output: cli.File) {
  saved = look_up(output, :lost_output) else return

  // If the system can't follow this name, it can't follow an output's name to it either.
  printed = (io.stat("/dev/stdout") catch _ { none }) else return
  if saved.is_same_file(printed) and saved.kind != :char_device {
    fail Failure {
      trouble: :bad_usage,
      message: "{output.text()} is standard output, where the report goes",
    }
  }
}

fn refuse_cracks(cage_mesh: Mesh, file: cli.File) {
  face = cracks.first_cracked_face(cage_mesh) else return
  fail Failure {
    trouble: :bad_input,
    message: "{file.text()}: face {face + 1} has another face's corner in the middle of a side",
  }
}

fn refuse_loose_tolerance(tolerance: Tolerance, scan: Mesh) {
  diagonal = scan.diagonal()
  if tolerance > diagonal {
    fail Failure {
      trouble: :bad_usage,
      message: "the tolerance is larger than the scan's diagonal of {diagonal}, so check the units",
    }
  }
}

fn too_fine() -> Failure {
  Failure {
    trouble: :bad_usage,
    message: "the tolerance is too fine: a coordinate is over 2^40 times as large",
  }
}

fn read(file: cli.File) -> List<u8> {
  io.reader(file.path()).read_all() catch e {
    fail Failure { trouble: :bad_input, message: "{e.unquoted()}" }
  }
}

fn read_mesh(file: cli.File) -> Mesh {
  mesh_file.read(read(file)) catch mesh.Malformed(why) {
    fail Failure { trouble: :bad_input, message: "{file.text()}: {why}" }
  }
}

fn save(path: Path, bytes: [u8]) {
  claim never uses files except [io.save_or_print]
  claim before io.save_or_print(target, _) { target == path }

  io.save_or_print(path, add => add(bytes)) catch e {
    fail Failure { trouble: :lost_output, message: "{e.unquoted()}" }
  }
}

fn run(command: Command) {
  match command {
    :encode(scan_file, cage_file, options) => encode(scan_file, cage_file, options)
    :cage(scan_file, options) => make_cage(scan_file, options)
    :decode(model_file, options) => decode(model_file, options)
  }
}

fn main() -> u8 {
  command = cli.read<Command>("relief") catch e { return cli.report(e) }
  run(command) catch failure {
    return io.report(failure.trouble.exit_code, "relief: {system.unquoted_line(failure.message)}")
  }

  0
}
