import ./helpers { airport, at, harbor, new_mirror }

test "a tile counts once however many images it has, and a marker doesn't count" {
  depth = each(0, 2)
  var mirror = new_mirror(0, depth), rival = new_mirror(1, depth)
  expect Backup.of(mirror.buckets).tile_count() == 0

  _ = mirror.publish(harbor, "docks".bytes, at(0))
  _ = mirror.publish(airport, "runway".bytes, at(0))
  _ = rival.publish(harbor, "marina".bytes, at(0))
  _ = mirror.receive(rival.receive(mirror.descend(mirror.leaf_of(harbor)))[0])
  expect Backup.of(mirror.buckets).tile_count() == 2

  _ = mirror.withdraw(airport, at(1))
  expect Backup.of(mirror.buckets).tile_count() == 1
}
