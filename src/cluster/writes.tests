import ../helpers { harbor, image }

test "a tile reaches every mirror through a faulty network" {
  var cluster = new_cluster(3, stormy)
  cluster.publish(0, harbor, "docks".bytes)
  cluster.run_for(1m)
  expect cluster.now == 1m
  expect cluster.shows(each(0..3), harbor) == image("docks")
}

test "three mirrors that write one tile at once end up showing the same image" (seed: u32) {
  var cluster = new_cluster(3, stormy, Int(seed))
  for id in 0..3 { cluster.publish(id, harbor, "by {id}".bytes) }
  cluster.withdraw(0, harbor)
  cluster.run_for(1s)
  _ = cluster.finish()

  shown = cluster.shows(0, harbor)
  expect shown == image("by 1") or shown == image("by 2")
  expect cluster.shows(1, harbor) == shown and cluster.shows(2, harbor) == shown
}

test "a mirror that's alone purges its marker within a round of when it's due" {
  var cluster = new_cluster(3, seed: each(0..4))
  id = each(0..3)
  cluster.split([id])
  cluster.run_for(each(0s, 1s, 1500ms))
  cluster.publish(id, harbor, "docks".bytes)
  cluster.withdraw(id, harbor)
  cluster.run_for(10s)
  if each(false, true) {
    cluster.crash(id)
    cluster.restart(id)
  }

  cluster.run_for(20s - 1ms)
  expect cluster.shows(id, harbor) == :marker
  cluster.run_for(1s)
  expect cluster.shows(id, harbor) is none
}
