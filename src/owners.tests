import ./cage { Cage }
import ./remainder { Remainder }
import ./samples { flat }
import ./sharing { shares }

test "an enclosing cage answers for every vertex, on the ray that passes through it" {
  cage = Cage(samples.ball(each(1, 4), _ => 200.0))
  scan = samples.ball(8, direction => 100.0 + 9.0 * direction.x * direction.y)
  owners = Owners(RayIndex(cage, 150.0), scan)
  expect owners.stray_count() == 0
  expect Remainder(owners, scan, List.filled(cage.face_count(), true)).kept == Mesh {}
  expect shares(owners, cage, scan).sum(share => share.pins.size) == scan.points.size
  for face, share in shares(owners, cage, scan) {
    for pin in share.pins {
      spot = lattice.Spot { u: pin.u.to_int_clamped(), v: pin.v.to_int_clamped() }
      ray = cage.prism(face).ray(spot)
      expect (pin.position - ray.origin).cross(ray.direction).length() < 0.5
    }
  }
}

test "each side of a thin bone goes to the face that sees it, even if the other is nearer" {
  cage = Cage(samples.joined(flat(1, 0.0, 10.0, 2.0), samples.inside_out(flat(1, 0.0, 10.0, -9.0))))
  scan = samples.joined(flat(2, 1.0, 9.0, 1.0), samples.inside_out(flat(2, 1.0, 9.0)))
  for face, share in shares(Owners(RayIndex(cage, 20.0), scan), cage, scan) {
    expect share.pins.all(pin => (pin.position.z == 1.0) == (face < 2))
  }
}
