// Reads a mesh in any of the formats, which are told apart by their contents, and writes one.
import ./mesh { Malformed, Mesh }
import ./obj
import ./ply
import ./stl

// Points that no triangle uses aren't part of the surface, so they're left out.
pub fn read(bytes: [u8]) -> Mesh {
  found = if ply.is_ply(bytes) {
    ply.read(bytes)
  } else if stl.is_binary(bytes) {
    stl.read_binary(bytes).welded()
  } else if stl.is_text(bytes) {
    stl.read_text(bytes).welded()
  } else {
    obj.read(bytes)
  }

  if found.triangles.is_empty() { fail Malformed { flaw: :no_triangles } }
  found.without_loose_points()
}

pub type Format = obj | ply

pub fn write(shape: Mesh, format: Format) -> List<u8> {
  match format {
    :obj => obj.write(shape)
    :ply => ply.write(shape)
  }
}
