import ../helpers { airport, harbor, image }

test "a mirror that joins serves nothing until it has heard from a member that's away" {
  var cluster = new_cluster(3, stormy, each(0..4))
  cluster.publish(0, harbor, "docks".bytes)
  _ = cluster.settle()
  cluster.split([0])
  cluster.withdraw(0, harbor)
  cluster.publish(0, airport, "runway".bytes)
  cluster.join("d")
  cluster.run_for(2m)
  expect cluster.shows(3, harbor) == image("docks")
  expect cluster.look_up(3, harbor) fails Refusal.filling
  expect cluster.publish(3, harbor, "marina".bytes) fails Refusal.filling
  expect cluster.withdraw(3, harbor) fails Refusal.filling

  cluster.heal()
  _ = cluster.settle()
  expect cluster.look_up(3, harbor) is none and cluster.look_up(3, airport) == image("runway")
}

test "a filling mirror can meet the members one at a time, with crashes in between" {
  var cluster = new_cluster(3, Faults { loss: 100 })
  cluster.join("d")
  for id in 0..3 {
    expect cluster.status(3) == :filling
    cluster.split([id, 3])
    _ = cluster.settle()
    cluster.crash(3)
    cluster.restart(3)
  }

  expect cluster.status(3) == :serving
}

test "a filling mirror waits for one that joined after it" {
  var cluster = new_cluster(3)
  cluster.join("d")
  cluster.join("e")
  cluster.crash(4)
  _ = cluster.settle()
  expect cluster.status(3) == :filling and cluster.status(4) == :down

  _ = cluster.finish()
  expect cluster.status(each(3, 4)) == :serving
}

test "steady writing doesn't keep a mirror filling" {
  var cluster = new_cluster(2, each(Faults { delay: 1s }, stormy), depth: each(0, 1, 4))
  cluster.join("c")
  expect cluster.write_until(2, :serving)
}

test "a filling mirror goes back to a member that may have inherited from a wiped one" {
  var cluster = new_cluster(3, seed: each(0..4))
  cluster.publish(0, harbor, "docks".bytes)
  _ = cluster.settle()
  cluster.split([0])
  cluster.withdraw(0, harbor)
  cluster.join("d")
  cluster.run_for(1m)

  // The withdrawal passes to the second mirror, and the first loses it, all out of the new one's
  // sight.
  cluster.split([0, 1])
  _ = cluster.settle()
  expect cluster.wipe(0).is_empty()
  cluster.split([1])
  _ = cluster.settle()
  expect cluster.status(3) == :filling

  cluster.heal()
  _ = cluster.settle()
  expect cluster.look_up(3, harbor) is none
}

test "a filling mirror goes back to a member that a leaving one may have handed over to" {
  var cluster = new_cluster(3, seed: each(0..4))
  cluster.split([0])
  cluster.publish(0, harbor, "docks".bytes)
  cluster.join("d")
  _ = cluster.settle()
  cluster.split([0, 1])
  cluster.retire(0)
  _ = cluster.settle()
  expect cluster.status(0) == :gone and cluster.status(3) == :filling

  cluster.heal()
  _ = cluster.settle()
  expect cluster.look_up(3, harbor) == image("docks")
}

test "a filling is timed until it ends or is cut short" {
  var cluster = new_cluster(3)
  cluster.run_for(5s)
  cluster.split([0])
  _ = cluster.wipe(0)
  cluster.run_for(1m)
  if each(true, false) { cluster.retire(0) } else { _ = cluster.wipe(0) }
  cluster.run_for(10s)
  _ = cluster.finish()
  expect cluster.longest_filling == 1m

  cluster.join("d")
  cluster.split([3])
  cluster.run_for(2m)
  _ = cluster.finish()
  expect 2m < cluster.longest_filling < 2m + 5s
}
