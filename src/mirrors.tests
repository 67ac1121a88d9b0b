import ./helpers { airport, at, harbor, image }

fn new_mirror(id: MirrorId, depth: Depth = 2) -> Mirror {
  Mirror.start(id, Policy { depth, marker_life: 30s }, Map())
}

test "a tile can be published, withdrawn and published again" {
  var mirror = new_mirror(0)
  expect mirror.withdraw(harbor, at(0)) is none

  _ = mirror.publish(harbor, "docks".bytes, at(1))
  expect mirror.look_up(harbor) == image("docks")
  expect mirror.withdraw(harbor, at(2)) is not none
  expect mirror.look_up(harbor) == :marker
  expect mirror.withdraw(harbor, at(3)) is none

  _ = mirror.publish(harbor, "marina".bytes, at(4))
  expect mirror.look_up(harbor) == image("marina")
  expect not mirror.has_markers()
}

test "each marker is purged when its life is up" {
  var mirror = new_mirror(0, depth: each(0, 2))
  for (tile, seconds) in [(harbor, 10), (airport, 20)] {
    _ = mirror.publish(tile, "roads".bytes, at(0))
    _ = mirror.withdraw(tile, at(seconds))
  }

  expect mirror.purge(at(39)).is_empty()
  expect mirror.purge(at(40)) == [mirror.leaf_of(harbor)]
  expect mirror.look_up(harbor) is none and mirror.look_up(airport) == :marker
  expect mirror.purge(at(50)) == [mirror.leaf_of(airport)]
  expect not mirror.has_markers()
}

test "a restart rebuilds all that was in memory" {
  var mirror = new_mirror(0)
  _ = mirror.publish(harbor, "docks".bytes, at(0))
  _ = mirror.publish(airport, "runway".bytes, at(0))
  _ = mirror.withdraw(harbor, at(1))
  expect Mirror.start(0, mirror.policy, mirror.buckets) == mirror
}
