import ./samples { flat }

// Returns the most boxes that a search finds at any vertex. A face is tried for each.
fn most_tries(cage: Cage, scan: Mesh, reach: F64) -> Int {
  tree = RayIndex(cage, reach).tree
  tries = scan.points.map(position => {
    var found = List<Int>()
    tree.query_box(space.Bounds { low: position, high: position }, edit found)
    found.size
  })

  tries.max() else panic("a scan has vertices")
}

test "a vertex isn't tried against most of a fine cage that stands well off the scan" {
  expect most_tries(Cage(samples.ball(16, _ => 150.0)), samples.ball(4, _ => 100.0), 150.0) <= 100
}

test "a vertex is tried against few faces, however fine the cage and however long the reach" {
  cage = Cage(samples.ball(each(2, 8, 32), _ => 150.0))
  expect most_tries(cage, samples.ball(4, _ => 100.0), each(60.0, 150.0, 400.0)) <= 400
}

test "no vertex is tried against a cage that's been rounded to a point" {
  expect most_tries(Cage(samples.ball(4, _ => 0.0)), samples.ball(4, _ => 0.1), 4.0) == 0
}

test "a cage that follows the scan or a patch of it isn't crowded, at any reach" {
  cage = Cage(each(samples.ball(32, _ => 101.0), flat(40, -4.0, 4.0, 101.0)))
  expect not RayIndex(cage, each(4.0, 400.0)).is_crowded(samples.ball(8, _ => 100.0))
}
