import ../helpers { airport, harbor, image, numbered, version }

test "settling brings each side of a split to agree, even if the network was losing everything" {
  var cluster = new_cluster(3, Faults { loss: 100 })
  cluster.split([2])
  cluster.publish(0, harbor, "docks".bytes)
  cluster.run_for(10s)
  expect cluster.shows(1, harbor) is none

  expect cluster.settle() <= 3s
  expect cluster.shows(1, harbor) == image("docks") and cluster.shows(2, harbor) is none
  expect cluster.settle() == 0s
  expect not cluster.network.is_calm
}

test "the end of a run brings every mirror back, and outlasts the markers" {
  var cluster = new_cluster(3, stormy)
  cluster.publish(0, harbor, "docks".bytes)
  _ = cluster.settle()
  cluster.split([1])
  cluster.withdraw(0, harbor)
  cluster.crash(0)

  _ = cluster.finish()
  expect cluster.shows(each(0..3), harbor) is none
}

test "a settle that can never end is reported" {
  var cluster = new_cluster(3)
  expect cluster.run_calmly_until(_ => false) fails NeverSettled {}
}

// Restarts a mirror from a disk that has only this bucket, in the harbor's leaf.
fn Cluster.swap_disk(edit self, id: MirrorId, bucket: buckets.Bucket) {
  leaf = digests.leaf_of(harbor, @setup.policy.depth)
  @crash_with(id, Map.of_pairs([(leaf, bucket)]))
  @restart(id)
}

fn Cluster.root(self, id: MirrorId) -> digests.Fingerprint {
  @nodes[id].mirror().digest(digests.root).fingerprint
}

test "mirrors whose fingerprints match haven't settled if their images differ" {
  var cluster = new_cluster(3), forgery = buckets.Bucket.new()
  cluster.publish(0, harbor, "docks".bytes)
  _ = cluster.settle()

  _ = forgery.write(0, version(harbor, image("swamp")))  // It gets the same stamp.
  cluster.swap_disk(each(0..3), forgery)
  expect cluster.root(0) == cluster.root(1) and cluster.root(1) == cluster.root(2)
  expect cluster.settle() fails NeverSettled {}
}

test "a tile that one mirror alone has keeps mirrors from agreeing, and an empty bucket doesn't" {
  var cluster = new_cluster(3)
  id = each(0..3)
  cluster.swap_disk(id, buckets.Bucket.new())
  expect cluster.agrees()
  cluster.publish(id, airport, "runway".bytes)
  expect not cluster.agrees()
}

test "mirrors count as agreeing just when their disks are the same, after any steps" (seed: u32) {
  set_time_limit(120s)
  odds: List<(Step, Size)> = [
    (:publish, 2),
    (:withdraw, 2),
    (:crash_or_restart, 1),
    (:back_up, 1),
    (:restore, 1),
    (:wipe, 1),
    (:split, 1),
    (:join_or_retire, 1),
    (:settle, 3),
    (:watch, 3),
  ]

  var walk = Walk.new(seed, Faults { ..stormy, late_by: 5s })
  for _ in 0..100 {
    _ = walk.take_any_step(odds)
    if walk.rng.chance(0.5) {
      expect walk.cluster.agrees() == walk.cluster.has_no_difference()
    }
  }
}

type Situation = whole | one_down | one_cut_off | one_filling | splits_come_and_go

// To read the whole map each time would take minutes.
test "a settle takes time in step with what has changed, whoever is there to agree" {
  var cluster = new_cluster(3, depth: 4)
  for number in 0..10_000 { cluster.publish(0, numbered(number), "roads".bytes) }
  situation = each(Situation.all)
  match situation {
    :whole | :splits_come_and_go => {}
    :one_down => cluster.crash(2)
    :one_cut_off => cluster.split([2])
    :one_filling => {
      cluster.crash(2)
      cluster.join("d")
    }
  }

  for number in 0..100_000 {
    if number % 100 == 0 { cluster.publish(0, numbered(number / 100), "rails".bytes) }
    if situation is :splits_come_and_go {
      if number % 2 == 0 { cluster.split([number % 3]) } else { cluster.heal() }
    }

    _ = cluster.settle()
  }

  expect cluster.look_up(1, numbered(999)) == image("rails")
}
