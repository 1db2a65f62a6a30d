// Turns a thinned scan into a cage that `encode` accepts.
import ./cracks
import ./inset
import ./mesh { Mesh }
import ./specimen { Specimen }
import ./thinning

// Closing one crack can open another, so after this many tries their faces are dropped.
const max_mendings = 4

pub fn finished(take thin: Mesh, max_faces: Int, specimen: Specimen) -> Mesh {
  claim cracks.first_cracked_face(result) is none

  var shape = thin
  for _ in 0..max_mendings {
    shape = thinning.thinned(cracks.split(shape) else break, max_faces)
  }

  cracks.without_cracked_faces(inset.drawn_in(shape, specimen))
}
