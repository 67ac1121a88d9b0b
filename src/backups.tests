import ./helpers { airport, at, harbor }
import ./mirrors { Mirror, Policy }

test "a tile counts once however many images it has, and a marker doesn't count" {
  policy = Policy { depth: each(0, 2), marker_life: 30s }
  var mirror = Mirror.start(0, 0, policy, Map()), rival = Mirror.start(1, 1, policy, Map())
  expect Backup.of(mirror.buckets).tile_count() == 0

  _ = mirror.publish(harbor, "docks".bytes, at(0))
  _ = mirror.publish(airport, "runway".bytes, at(0))
  _ = rival.publish(harbor, "marina".bytes, at(0))
  _ = mirror.receive(rival.receive(mirror.descend(mirror.leaf_of(harbor)))[0])
  expect Backup.of(mirror.buckets).tile_count() == 2

  _ = mirror.withdraw(airport, at(1))
  expect Backup.of(mirror.buckets).tile_count() == 1
}
