import ../helpers { airport, harbor, image, numbered }

test "a leaving mirror serves nothing, and is still leaving after a restart" {
  var cluster = new_cluster(3)
  cluster.publish(2, harbor, "docks".bytes)
  cluster.split([2])
  cluster.retire(2)
  cluster.crash(2)
  expect cluster.retire(2) fails Refusal.already_leaving
  cluster.restart(2)
  _ = cluster.settle()
  expect cluster.look_up(2, harbor) fails Refusal.leaving
  expect cluster.publish(2, airport, "runway".bytes) fails Refusal.leaving
  expect cluster.withdraw(2, harbor) fails Refusal.leaving

  cluster.heal()
  _ = cluster.settle()
  expect cluster.status(2) == :gone and cluster.look_up(0, harbor) == image("docks")
}

test "leaving mirrors repair each other, so either can hand over for both" {
  var cluster = new_cluster(3)
  cluster.join("d")
  cluster.split([2, 3])
  cluster.publish(2, harbor, "docks".bytes)
  cluster.retire(2)
  cluster.retire(3)
  _ = cluster.settle()
  expect cluster.wipe(2).is_empty() and cluster.status(2) == :gone

  _ = cluster.finish()
  expect cluster.status(3) == :gone and cluster.look_up(0, harbor) == image("docks")
}

test "a map can move wholly to new mirrors while they're still filling" (seed: u32) {
  var cluster = new_cluster(3, stormy, Int(seed))
  for id in 0..3 { cluster.publish(id, numbered(id), "by {id}".bytes) }

  cluster.join("d")
  cluster.join("e")
  for id in 0..3 { cluster.retire(id) }
  _ = cluster.settle()
  expect cluster.roster.members == [3, 4]
  for id in 0..3 { expect cluster.look_up(3, numbered(id)) == image("by {id}") }
}

test "steady writing doesn't keep two mirrors leaving" {
  var cluster = new_cluster(2, each(Faults { delay: 1s }, stormy), depth: each(0, 1, 4))
  cluster.join("c")
  cluster.join("d")
  _ = cluster.settle()
  for id in 2..4 {
    cluster.publish(id, harbor, "by {id}".bytes)
    cluster.retire(id)
  }

  for id in 2..4 { expect cluster.write_until(id, :gone) }
}
