import random

fn leaning(x: F64, y: F64) -> Point { mesh.point(x, y, 1.0).normalize_or_zero() }

fn twisted() -> Prism {
  Prism {
    corners: [mesh.point(0.1, 0.3, 0.7), mesh.point(100.3, 9.1, 5.9), mesh.point(20.7, 90.1, -7.3)],
    directions: [leaning(-0.3, -0.1), leaning(0.4, -0.3), leaning(0.1, 0.5)],
  }
}

test "locating a point on a ray gives back the ray and the height" (u: u8, v: u8, lift: i8) {
  spot = Spot { u: 8 * Int(u), v: 8 * Int(v) }
  height = F64(lift) / 4.0
  position = twisted().ray(spot).at(height)
  found = twisted().locate(position) else panic("the rays don't cross this near the face")
  expect found.height.is_near(height, 1e-6)
  expect found.weights[1].is_near(F64(spot.u) / F64(span), 1e-8)
  expect found.weights[2].is_near(F64(spot.v) / F64(span), 1e-8)
  expect found.is_within(33.0) == spot.is_in_face()
  expect not found.is_within(height.abs() - 0.01)
  expect not spot.is_in_face() or twisted().boxes(33.0).any(box => box.contains_point(position))
}

test "two faces cast the very same rays along their shared side" (along: u16) {
  first = twisted()
  second = Prism {
    corners: [mesh.point(50.3, -70.9, 1.1), first.corners[1], first.corners[0]],
    directions: [leaning(0.0, -0.7), first.directions[1], first.directions[0]],
  }

  steps = Int(along) % (span + 1)
  expect first.ray(lattice.spot_on(0, steps)) == second.ray(lattice.spot_on(1, span - steps))
}

test "nothing is located in a face with no area" {
  line = Prism { ..twisted(), corners: [Point.zero(), mesh.point(1.0, 0.0, 0.0), Point.zero()] }
  expect line.locate(mesh.point(0.5, 0.0, 1.0)) is none
}

test "a face's boxes hold all its rays, whichever way its corners point" (seed: u32) {
  var rng = random.new(seed), rays = twisted()
  (lean, reach) = ((4.0 * rng.float()).exp(), (9.0 * rng.float()).exp())
  for edit direction in rays.directions {
    direction = leaning(lean * (rng.float() - 0.5), lean * (rng.float() - 0.5))
  }

  max_count = each(1, 5, max_boxes)
  boxes = rays.boxes(reach, max_count)
  expect boxes.size <= max_count
  lattice.each_spot(2, spot => {
    for height in [-reach, reach * (2.0 * rng.float() - 1.0), reach] {
      expect boxes.any(box => box.contains_point(rays.ray(spot).at(height)))
    }
  })
}
