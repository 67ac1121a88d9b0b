import ../helpers { airport, harbor, image, numbered }

test "a restore changes no other disk and no backup, and a backup changes no disk" {
  var cluster = new_cluster(3, stormy)
  cluster.publish(0, harbor, "docks".bytes)
  cluster.join("d")
  cluster.run_for(500ms)
  before = copy cluster
  cluster.back_up(0)
  expect cluster.nodes == before.nodes

  backups = copy cluster.backups
  expect cluster.restore(3, 0) == 1 and cluster.shows(3, harbor) == image("docks")
  expect cluster.nodes[..3] == before.nodes[..3]
    and cluster.network.traffic == before.network.traffic
  expect cluster.backups == backups
}

test "a restored mirror is only sent the images that its backup lacks" {
  var cluster = new_cluster(2, depth: each(0, 1, 3))
  for number in 0..20 { cluster.publish(number % 2, numbered(number), "roads".bytes) }
  _ = cluster.settle()
  cluster.back_up(0)
  cluster.publish(1, numbered(7), "rails".bytes)
  _ = cluster.settle()

  sent = cluster.network.traffic.images
  _ = cluster.wipe(0)
  expect cluster.restore(0, 0) == 20 and cluster.status(0) == :filling
  _ = cluster.finish()
  expect cluster.network.traffic.images - sent == 1
  expect cluster.look_up(0, numbered(7)) == image("rails")
}

test "a restore brings back no image that the mirror knows to be withdrawn" {
  var cluster = new_cluster(3)
  cluster.publish(0, harbor, "docks".bytes)
  cluster.back_up(0)
  cluster.withdraw(0, harbor)
  cluster.split([1])
  cluster.join("d")
  cluster.run_for(each(10s, 1m))  // The marker is still there, or has been purged.

  known = cluster.shows(3, harbor)
  expect cluster.restore(3, 0) == 1 and cluster.shows(3, harbor) == known
}

test "a restored mirror doesn't serve an old copy from its backup" {
  var cluster = new_cluster(3, stormy, each(0..4))
  cluster.publish(0, harbor, "docks".bytes)
  _ = cluster.settle()
  cluster.back_up(1)
  cluster.split([0])
  cluster.withdraw(0, harbor)
  _ = cluster.wipe(1)
  _ = cluster.restore(1, 1)
  cluster.run_for(2m)
  expect cluster.look_up(1, harbor) fails Refusal.filling

  cluster.heal()
  _ = cluster.settle()
  expect cluster.look_up(1, harbor) is none
}

test "whenever a restore comes, and however late answers are, nothing stale is served" (seed: u32) {
  set_time_limit(120s)
  var rng = random.new(seed)
  var cluster =
    new_cluster(3, Faults { loss: 20, delay: rng.below(8) * 1s }, Int(seed), depth: rng.below(2))
  cluster.publish(0, airport, "runway".bytes)
  cluster.join("d")
  cluster.run_for(network.random_span(edit rng, 15s))
  if cluster.status(3) is :serving { return }

  cluster.publish(0, harbor, "docks".bytes)
  cluster.back_up(0)
  if rng.chance(0.5) {
    cluster.withdraw(0, harbor)
  } else {
    cluster.publish(0, harbor, "marina".bytes)
  }

  if rng.chance(0.5) { cluster.split([0]) }
  _ = cluster.restore(3, 0)
  while cluster.status(3) is :filling {
    cluster.run_for(10ms)
    if rng.chance(0.001) { cluster.heal() }
  }

  expect cluster.look_up(3, harbor) != image("docks")
}

test "a restore keeps what was handed over to the mirror, but not its progress in filling" {
  var cluster = new_cluster(3)
  cluster.back_up(0)
  cluster.join("d")
  cluster.split([2, 3])
  cluster.publish(2, harbor, "docks".bytes)
  cluster.retire(2)
  _ = cluster.settle()
  cluster.split([0, 3])
  _ = cluster.settle()
  expect cluster.status(2) == :gone and cluster.restore(3, 0) == 0
  expect cluster.shows(3, harbor) == image("docks")

  cluster.split([1, 3])
  _ = cluster.settle()
  expect cluster.status(3) == :filling

  cluster.split([0, 3])
  _ = cluster.settle()
  expect cluster.look_up(3, harbor) == image("docks")
}

test "a write in a backup only outlives its last disk if it has been restored by then" {
  var cluster = new_cluster(3)
  cluster.split([0])
  cluster.publish(0, harbor, "docks".bytes)
  cluster.back_up(0)
  cluster.join("d")
  is_restored = each(true, false)
  if is_restored { _ = cluster.restore(3, 0) }

  expect cluster.wipe(0).is_empty() == is_restored
  _ = cluster.finish()
  expect cluster.look_up(each(0..4), harbor) == if is_restored { image("docks") } else { none }
}

// The tiles that a peer would send a mirror, if it were asked about every leaf.
fn Cluster.wanted(self, id: MirrorId, peer: MirrorId) -> List<Tile> {
  asker = @nodes[id].mirror()
  var found = List<Tile>()
  for leaf, bucket in @nodes[peer].disk() {
    :ask(_, seen) = asker.descend(leaf) else panic("it's a leaf")
    for _, sent in bucket.patch_for(seen).news { found.push(sent.tile) }
  }

  found.sorted()
}

test "a restore brings back no lost write, and only what lost writes overwrote is fetched" {
  var cluster = new_cluster(2, depth: each(0, 3))
  for number in 0..5 { cluster.publish(0, numbered(number), "roads".bytes) }
  _ = cluster.settle()
  cluster.split([0])
  cluster.publish(0, numbered(1), "rails".bytes)
  cluster.withdraw(0, numbered(2))
  cluster.publish(0, harbor, "docks".bytes)
  cluster.run_for(each(0s, 1m))  // The marker is still there, or has been purged.
  cluster.back_up(0)
  expect cluster.wipe(0).size == 3

  backups = copy cluster.backups
  expect cluster.restore(0, 0) == 5 and cluster.backups == backups
  expect cluster.wanted(0, 1) == [numbered(1), numbered(2)]
  _ = cluster.finish()
  for id in 0..2 {
    expect cluster.look_up(id, harbor) is none
    for number in 0..5 {
      expect cluster.look_up(id, numbered(number)) == image("roads")
    }
  }
}

test "what a restore left out is lost with the last other disk, and what it gave is not" {
  var cluster = new_cluster(3, depth: each(0, 2))
  cluster.publish(0, harbor, "docks".bytes)
  _ = cluster.settle()
  cluster.split([2])
  cluster.publish(0, harbor, "marina".bytes)
  cluster.publish(0, airport, "runway".bytes)
  _ = cluster.settle()
  cluster.withdraw(0, harbor)
  cluster.back_up(0)
  expect cluster.wipe(0).map(write => write.content) == [Content.marker]

  _ = cluster.restore(0, 0)
  expect cluster.wipe(1).map(write => write.content) == [image("marina")]
  _ = cluster.finish()
  id = each(0..3)
  expect cluster.look_up(id, harbor) == image("docks")
  expect cluster.look_up(id, airport) == image("runway")
}

test "an image that a lost write replaced stays gone if the backup knew of its withdrawal too" {
  var cluster = new_cluster(3)
  cluster.publish(0, harbor, "docks".bytes)
  _ = cluster.settle()
  cluster.withdraw(1, harbor)
  cluster.publish(0, harbor, "marina".bytes)

  // The new mirror gets both writes into its own backup, and is then the last to know of one.
  cluster.join("d")
  for source in 0..2 {
    cluster.back_up(source)
    _ = cluster.restore(3, source)
  }

  cluster.back_up(3)
  expect cluster.wipe(0).is_empty()
  expect cluster.wipe(3).map(write => write.content) == [image("marina")]

  _ = cluster.restore(3, 3)
  expect cluster.shows(3, harbor) == :marker and cluster.wipe(1).is_empty()
  _ = cluster.finish()
  expect cluster.look_up(each(0..4), harbor) is none
}

test "after a restore, a marker that a lost write replaced goes early, as if it had been purged" {
  var cluster = new_cluster(3)
  cluster.publish(0, harbor, "docks".bytes)
  cluster.withdraw(0, harbor)
  _ = cluster.settle()
  cluster.publish(0, harbor, "marina".bytes)
  cluster.back_up(0)
  _ = cluster.wipe(0)
  _ = cluster.restore(0, 0)
  _ = cluster.settle()
  expect cluster.look_up(each(0..3), harbor) is none
}

test "a restored mirror can be the last to know of a withdrawal, whatever its marker's age" {
  var cluster = new_cluster(3, stormy, depth: each(0, 3))
  cluster.publish(0, harbor, "docks".bytes)
  _ = cluster.settle()
  cluster.crash(2)
  cluster.withdraw(0, harbor)
  _ = cluster.settle()
  cluster.run_for(each(0s, 1m))  // The marker is still there, or has been purged.
  cluster.publish(0, harbor, "marina".bytes)
  cluster.back_up(0)
  expect cluster.wipe(0).map(write => write.content) == [image("marina")]

  _ = cluster.restore(0, 0)
  expect cluster.wipe(1).is_empty()
  _ = cluster.finish()
  expect cluster.look_up(each(0..3), harbor) is none
}

test "all rules hold in any order of backups, restores, wipes and other steps" (seed: u32) {
  set_time_limit(120s)
  odds: List<(Step, Size)> = [
    (:publish, 3),
    (:withdraw, 1),
    (:back_up, 2),
    (:wipe, 1),
    (:split, 1),
    (:join_or_retire, 1),
    (:settle, 1),
    (:wait, 1),
  ]

  var walk = Walk.new(seed, stormy)
  for _ in 0..100 {
    id = walk.take_any_step(odds)
    if walk.rng.chance(0.5) {
      walk.take_step(id, :restore) catch Refusal(_) {}
    }
  }

  _ = walk.cluster.finish()
}
