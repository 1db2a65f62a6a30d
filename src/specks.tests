import ./samples

fn plate() -> Mesh { samples.flat(20, 0.0, 100.0) }

fn with_flakes(take shape: Mesh, count: Int, cells: Int, width: F64) -> Mesh {
  for at in 0..count { shape.append(samples.flat(cells, 0.0, width, F64(at + 1))) }

  shape
}

test "a piece is a speck only if it has little area and few triangles" {
  expect left_out(with_flakes(plate(), 30, 1, 3.0), 1) == plate()
  for scan in [with_flakes(plate(), 1, 1, 4.0), with_flakes(plate(), 1, 3, 3.0)] {
    expect left_out(scan, 1) == scan
  }
}

test "specks stay if their faces are wanted, or if they're most of the scan" {
  dusty = with_flakes(plate(), 30, 1, 3.0)
  expect left_out(dusty, 800) == plate() and left_out(dusty, 801) == dusty

  cloud = with_flakes(plate(), 2000, 1, 3.0)
  expect left_out(cloud, 1) == cloud
}
