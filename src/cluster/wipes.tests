import ../helpers { airport, harbor, image }

test "a wipe at any point of a repair loses a write just if it lists it" {
  var cluster = new_cluster(2, Faults { repeat: 100 }, depth: each(1, 2))
  cluster.publish(0, airport, "runway".bytes)
  _ = cluster.settle()
  cluster.publish(0, airport, "terminal".bytes)
  cluster.run_for(each(0..9) * 10ms)  // The second mirror has just begun a repair.

  has_spread = cluster.shows(1, airport) == image("terminal")
  id = each(0, 1)
  lost = cluster.wipe(id).map(write => write.content)
  expect lost == if id == 0 and not has_spread { [image("terminal")] } else { List<Content>() }
  _ = cluster.finish()
  expect cluster.look_up(each(0, 1), airport)
    == image(if lost.is_empty() { "terminal" } else { "runway" })
}

test "a write is lost with the last disk that has heard of it, whoever made it" {
  var cluster = new_cluster(3)
  cluster.split([2])
  cluster.publish(0, harbor, "docks".bytes)
  cluster.withdraw(0, harbor)
  cluster.run_for(1m)  // Now neither write is held anywhere.
  cluster.crash(1)
  expect cluster.wipe(0).is_empty()
  expect cluster.wipe(1).map(write => write.content) == [image("docks"), :marker]

  expect cluster.wipe(2).is_empty()
  _ = cluster.finish()
  expect cluster.status(each(0..3)) == :serving
}
