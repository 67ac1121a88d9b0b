import ../helpers { harbor, image }

test "an image is sent once, even if every message on the way to it arrives twice" {
  var cluster = new_cluster(2, Faults { repeat: 100 }, depth: 9, skew: 0s)
  cluster.publish(0, harbor, "docks".bytes)
  cluster.run_for(5s)
  expect cluster.shows(1, harbor) == image("docks")
  expect cluster.network.traffic.images == 1
}

test "however messages are repeated and delayed, one tile's traffic is in step with the depth" (
  seed: u32,
  repeat: network.Percent,
  delay: u8,
  depth: digests.Depth,
) {
  set_time_limit(120s)
  faults = Faults { repeat, delay: Int(delay) * 10ms }
  var cluster = new_cluster(2, faults, Int(seed), depth, skew: 0s)

  // A repair takes a compare for each level and the root, an ask, an offer and a finish. Either
  // mirror may begin one, and a second overlaps two rounds.
  limit = (depth + 4) * 2 * 2
  for second in 0..20 {
    sent = cluster.network.traffic.sent
    cluster.publish(second % 2, harbor, "image {second}".bytes)
    cluster.run_for(1s)
    expect cluster.network.traffic.sent - sent <= limit
  }
}

test "a message that's stopped on its way counts as lost" {
  var cluster = new_cluster(3)
  cluster.run_for(340ms)  // The first mirror has just begun a repair with the second.
  if each(true, false) { cluster.split([1]) } else { cluster.crash(1) }
  cluster.run_for(10ms)
  expect cluster.network.traffic.sent == 1 and cluster.network.traffic.lost == 1
}

// To search a message once for each reply would take minutes.
test "a message takes time in step with its length, whatever its kind and whoever gets it" {
  var cluster = new_cluster(3, Faults { loss: 100 }, depth: each(5, 6))
  if each(true, false) { _ = cluster.wipe(0) } else { cluster.retire(0) }
  cluster.run_for(2s)

  // A peer disputes more branches at each level, and 131,072 at the last.
  var branches: List<Branch> = [digests.root]
  for _ in 0..=5 {
    theirs = branches.map(branch => mirrors.Digest { branch, fingerprint: [7; 32] })
    for message in [Message.poll(branches), :tell(theirs), :compare(theirs)] {
      sent = cluster.network.traffic.sent
      cluster.nodes[0].outbox = Outbox.new()
      cluster.deliver(Packet { from: 1, to: 0, sent_under: cluster.roster.edition, message })
      expect cluster.network.traffic.sent > sent
    }

    branches = branches.first_items(8192).flat_map(branch => branch.children())
  }
}
