import ./buckets { Bucket }
import ./digests { Depth }
import ./helpers { airport, harbor, image, numbered, version }
import ./network { Percent }

const stormy = Faults { loss: 20, repeat: 10, delay: 300ms, late: 2, late_by: 1m }

fn new_cluster(
  size: Size,
  faults: Faults = Faults {},
  seed: Int = 1,
  depth: Depth = 2,
  skew: Span = 5s,
) -> Cluster {
  policy = Policy { depth, marker_life: 30s }
  Cluster.new(["a", "b", "c"][..size].map(name => copy name), Setup { seed, policy, faults, skew })
}

fn Cluster.shows(self, id: MirrorId, tile: Tile) -> Content? { @nodes[id].mirror().look_up(tile) }

test "a tile reaches every mirror through a faulty network" {
  var cluster = new_cluster(3, stormy)
  cluster.publish(0, harbor, "docks".bytes)
  cluster.run_for(1m)
  expect cluster.now == 1m
  expect cluster.shows(each(0..3), harbor) == image("docks")
}

test "a marker is purged while a mirror is down, and that mirror's old copy still goes" {
  var cluster = new_cluster(3)
  cluster.publish(0, harbor, "docks".bytes)
  cluster.run_for(5s)
  cluster.publish(2, airport, "runway".bytes)
  cluster.crash(2)
  cluster.withdraw(1, harbor)
  cluster.run_for(5s)
  expect cluster.shows(0, harbor) == :marker
  cluster.run_for(30s)
  expect cluster.shows(0, harbor) is none and cluster.shows(1, harbor) is none

  cluster.restart(2)
  expect cluster.shows(2, harbor) == image("docks")
  cluster.run_for(5s)
  for id in 0..3 {
    expect cluster.shows(id, harbor) is none and cluster.shows(id, airport) == image("runway")
  }

  expect cluster.referee.dropped_without_marker == 1
}

test "a mirror that's alone purges its marker within a round of when it's due" {
  var cluster = new_cluster(3, seed: each(0..4))
  id = each(0..3)
  cluster.split([id])
  cluster.run_for(each(0s, 1s, 1500ms))
  cluster.publish(id, harbor, "docks".bytes)
  cluster.withdraw(id, harbor)
  cluster.run_for(10s)
  if each(false, true) {
    cluster.crash(id)
    cluster.restart(id)
  }

  cluster.run_for(20s - 1ms)
  expect cluster.shows(id, harbor) == :marker
  cluster.run_for(1s)
  expect cluster.shows(id, harbor) is none
}

test "an image is sent once, even if every message on the way to it arrives twice" {
  var cluster = new_cluster(2, Faults { repeat: 100 }, depth: 9, skew: 0s)
  cluster.publish(0, harbor, "docks".bytes)
  cluster.run_for(5s)
  expect cluster.shows(1, harbor) == image("docks")
  expect cluster.network.traffic.images == 1
}

test "however messages are repeated and delayed, one tile's traffic is in step with the depth" (
  seed: u32,
  repeat: Percent,
  delay: u8,
  depth: Depth,
) {
  set_time_limit(120s)
  faults = Faults { repeat, delay: Int(delay) * 10ms }
  var cluster = new_cluster(2, faults, Int(seed), depth, skew: 0s)

  // A repair takes a compare for each level and the root, an ask, an offer and a finish. Either
  // mirror may begin one, and a second overlaps two rounds.
  limit = (depth + 4) * 2 * 2
  for second in 0..20 {
    sent = cluster.network.traffic.sent
    cluster.publish(second % 2, harbor, "image {second}".bytes)
    cluster.run_for(1s)
    expect cluster.network.traffic.sent - sent <= limit
  }
}

test "nothing crosses a split until it heals" {
  var cluster = new_cluster(3)
  cluster.split([0, 1])
  cluster.publish(0, harbor, "docks".bytes)
  cluster.run_for(5s)
  expect cluster.shows(1, harbor) == image("docks") and cluster.shows(2, harbor) is none

  cluster.heal()
  cluster.run_for(5s)
  expect cluster.shows(2, harbor) == image("docks")
}

test "a message that's stopped on its way counts as lost" {
  var cluster = new_cluster(3)
  cluster.run_for(340ms)  // The first mirror has just begun a repair with the second.
  if each(true, false) { cluster.split([1]) } else { cluster.crash(1) }
  cluster.run_for(10ms)
  expect cluster.network.traffic.sent == 1 and cluster.network.traffic.lost == 1
}

test "a request that can't be carried out is refused" {
  var cluster = new_cluster(3)
  cluster.crash(0)
  expect cluster.publish(0, harbor, "docks".bytes) fails Refusal.down
  expect cluster.withdraw(0, harbor) fails Refusal.down
  expect cluster.crash(0) fails Refusal.down
  expect cluster.restart(1) fails Refusal.already_running
  expect cluster.withdraw(1, harbor) fails Refusal.nothing_to_withdraw
}

test "settling brings each side of a split to agree, even if the network was losing everything" {
  var cluster = new_cluster(3, Faults { loss: 100 })
  cluster.split([2])
  cluster.publish(0, harbor, "docks".bytes)
  cluster.run_for(10s)
  expect cluster.shows(1, harbor) is none

  expect cluster.settle() <= 3s
  expect cluster.shows(1, harbor) == image("docks") and cluster.shows(2, harbor) is none
  expect cluster.settle() == 0s
  expect not cluster.network.is_calm
}

// Crashes a serving mirror, and leaves it with another disk, of which nobody is told.
fn Cluster.crash_with(edit self, id: MirrorId, disk: Saved) {
  @nodes[id] = Node.new(@start_mirror(id, disk), @nodes[id].clock_at_start)
  @crash(id)
}

// Restarts a mirror from a disk that has only this bucket, in the harbor's leaf.
fn Cluster.swap_disk(edit self, id: MirrorId, bucket: Bucket) {
  leaf = digests.leaf_of(harbor, @setup.policy.depth)
  @crash_with(id, Map.of_pairs([(leaf, bucket)]))
  @restart(id)
}

fn Cluster.root(self, id: MirrorId) -> digests.Fingerprint {
  @nodes[id].mirror().digest(digests.root).fingerprint
}

test "mirrors whose fingerprints match haven't settled if their images differ" {
  var cluster = new_cluster(3), forgery = Bucket.new()
  cluster.publish(0, harbor, "docks".bytes)
  _ = cluster.settle()

  _ = forgery.write(0, version(harbor, image("swamp")))  // It gets the same stamp.
  cluster.swap_disk(each(0..3), forgery)
  expect cluster.root(0) == cluster.root(1) and cluster.root(1) == cluster.root(2)
  expect cluster.settle() fails NeverSettled {}
}

test "a tile that one mirror alone has is a difference, and an empty bucket isn't" {
  var cluster = new_cluster(3)
  id = each(0..3)
  cluster.swap_disk(id, Bucket.new())
  expect cluster.agrees()
  cluster.publish(id, airport, "runway".bytes)
  expect not cluster.agrees()
}

test "all three write one tile at once, and end up showing the same image" (seed: u32) {
  var cluster = new_cluster(3, stormy, Int(seed))
  for id in 0..3 { cluster.publish(id, harbor, "by {id}".bytes) }
  cluster.withdraw(0, harbor)
  cluster.run_for(1s)
  _ = cluster.finish()

  shown = cluster.shows(0, harbor)
  expect shown == image("by 1") or shown == image("by 2")
  expect cluster.shows(1, harbor) == shown and cluster.shows(2, harbor) == shown
}

test "finishing brings everyone back and outlasts the markers" {
  var cluster = new_cluster(3, stormy)
  cluster.publish(0, harbor, "docks".bytes)
  _ = cluster.settle()
  cluster.split([1])
  cluster.withdraw(0, harbor)
  cluster.crash(0)

  _ = cluster.finish()
  expect cluster.shows(each(0..3), harbor) is none
}

test "a wait that can never end is reported" {
  var cluster = new_cluster(3)
  expect cluster.run_calmly_until(_ => false) fails NeverSettled {}
}

test "the referee catches a mirror that returns with a blank disk" {
  var cluster = new_cluster(3)
  cluster.publish(1, harbor, "docks".bytes)
  cluster.crash_with(1, Map())

  var explanation = ""
  _ = cluster.finish() catch Violation(violation) {
    explanation = cluster.explain(violation)
    0s
  }

  expect explanation
    == "a rule was broken at 0s, for tile 3/4/2: a lacks an image that nobody withdrew or replaced"
}

type Edit = update | withdrawal | long_wait
type Edits = List<(Edit, Bool)> where it.size <= 8

test "an old copy counts as the hard case just if its tile was purged while it was away" (
  edits: Edits,
) {
  set_time_limit(120s)
  var cluster = new_cluster(3), was_purged = false
  cluster.publish(2, harbor, "docks".bytes)
  _ = cluster.settle()
  cluster.crash(2)
  for (change, is_at_first) in edits {
    id = if is_at_first { 0 } else { 1 }
    match change {
      :update => cluster.publish(id, harbor, "marina".bytes)
      :withdrawal => cluster.withdraw(id, harbor) catch Refusal(_) {}
      :long_wait => cluster.run_for(1m)
    }

    _ = cluster.settle()
    if cluster.shows(0, harbor) is none { was_purged = true }
  }

  _ = cluster.finish()
  expect cluster.referee.dropped_without_marker == if was_purged { 1 } else { 0 }
}

test "a mirror that joins serves nothing until it has heard from a member that's away" {
  var cluster = new_cluster(3, stormy, each(0..4))
  cluster.publish(0, harbor, "docks".bytes)
  _ = cluster.settle()
  cluster.split([0])
  cluster.withdraw(0, harbor)
  cluster.publish(0, airport, "runway".bytes)
  cluster.join("d")
  cluster.run_for(2m)
  expect cluster.shows(3, harbor) == image("docks")
  expect cluster.look_up(3, harbor) fails Refusal.filling
  expect cluster.publish(3, harbor, "marina".bytes) fails Refusal.filling
  expect cluster.withdraw(3, harbor) fails Refusal.filling

  cluster.heal()
  _ = cluster.settle()
  expect cluster.look_up(3, harbor) is none and cluster.look_up(3, airport) == image("runway")
}

test "a filling mirror can meet the members one at a time, with crashes in between" {
  var cluster = new_cluster(3, Faults { loss: 100 })
  cluster.join("d")
  for id in 0..3 {
    expect cluster.status(3) == :filling
    cluster.split([id, 3])
    _ = cluster.settle()
    cluster.crash(3)
    cluster.restart(3)
  }

  expect cluster.status(3) == :serving
}

test "a filling mirror waits for one that joined after it" {
  var cluster = new_cluster(3)
  cluster.join("d")
  cluster.join("e")
  cluster.crash(4)
  _ = cluster.settle()
  expect cluster.status(3) == :filling and cluster.status(4) == :down

  _ = cluster.finish()
  expect cluster.status(each(3, 4)) == :serving
}

// Has the first two mirrors write so often that no two ever agree, and says whether a mirror gets
// that status within a minute.
fn Cluster.write_until(edit self, id: MirrorId, status: Status) -> Bool {
  for count in 0..1500 {
    if @status(id) == status { return true }
    @publish(count % 2, numbered(count % 7), "image {count}".bytes)
    @run_for(40ms)
  }

  false
}

test "steady writing doesn't keep a mirror filling" {
  var cluster = new_cluster(2, each(Faults { delay: 1s }, stormy), depth: each(0, 1, 4))
  cluster.join("c")
  expect cluster.write_until(2, :serving)
}

test "a filling mirror goes back to a member it had caught up with, if that may have inherited" {
  var cluster = new_cluster(3, seed: each(0..4))
  cluster.publish(0, harbor, "docks".bytes)
  _ = cluster.settle()
  cluster.split([0])
  cluster.withdraw(0, harbor)
  cluster.join("d")
  cluster.run_for(1m)

  // The withdrawal passes to the second mirror, and the first loses it, all out of the new one's
  // sight.
  cluster.split([0, 1])
  _ = cluster.settle()
  expect cluster.wipe(0).is_empty()
  cluster.split([1])
  _ = cluster.settle()
  expect cluster.status(3) == :filling

  cluster.heal()
  _ = cluster.settle()
  expect cluster.look_up(3, harbor) is none
}

test "a wipe at any point of a repair loses a write just if it lists it" {
  var cluster = new_cluster(2, Faults { repeat: 100 }, depth: each(1, 2))
  cluster.publish(0, airport, "runway".bytes)
  _ = cluster.settle()
  cluster.publish(0, airport, "terminal".bytes)
  cluster.run_for(each(0..9) * 10ms)  // The second mirror has just begun a repair.

  has_spread = cluster.shows(1, airport) == image("terminal")
  id = each(0, 1)
  lost = cluster.wipe(id).map(write => write.content)
  expect lost == if id == 0 and not has_spread { [image("terminal")] } else { List<Content>() }
  _ = cluster.finish()
  expect cluster.look_up(each(0, 1), airport)
    == image(if lost.is_empty() { "terminal" } else { "runway" })
}

test "a write is lost with the last disk that has heard of it, whoever made it" {
  var cluster = new_cluster(3)
  cluster.split([2])
  cluster.publish(0, harbor, "docks".bytes)
  cluster.withdraw(0, harbor)
  cluster.run_for(1m)  // Now neither write is held anywhere.
  cluster.crash(1)
  expect cluster.wipe(0).is_empty()
  expect cluster.wipe(1).map(write => write.content) == [image("docks"), :marker]

  expect cluster.wipe(2).is_empty()
  _ = cluster.finish()
  expect cluster.status(each(0..3)) == :serving
}

test "a leaving mirror serves nothing, and is still leaving after a restart" {
  var cluster = new_cluster(3)
  cluster.publish(2, harbor, "docks".bytes)
  cluster.split([2])
  cluster.retire(2)
  cluster.crash(2)
  expect cluster.retire(2) fails Refusal.already_leaving
  cluster.restart(2)
  _ = cluster.settle()
  expect cluster.look_up(2, harbor) fails Refusal.leaving
  expect cluster.publish(2, airport, "runway".bytes) fails Refusal.leaving
  expect cluster.withdraw(2, harbor) fails Refusal.leaving

  cluster.heal()
  _ = cluster.settle()
  expect cluster.status(2) == :gone and cluster.look_up(0, harbor) == image("docks")
}

test "leaving mirrors repair each other, so either can hand over for both" {
  var cluster = new_cluster(3)
  cluster.join("d")
  cluster.split([2, 3])
  cluster.publish(2, harbor, "docks".bytes)
  cluster.retire(2)
  cluster.retire(3)
  _ = cluster.settle()
  expect cluster.wipe(2).is_empty() and cluster.status(2) == :gone

  _ = cluster.finish()
  expect cluster.status(3) == :gone and cluster.look_up(0, harbor) == image("docks")
}

test "a filling mirror goes back to a member that a leaving one may have handed over to" {
  var cluster = new_cluster(3, seed: each(0..4))
  cluster.split([0])
  cluster.publish(0, harbor, "docks".bytes)
  cluster.join("d")
  _ = cluster.settle()
  cluster.split([0, 1])
  cluster.retire(0)
  _ = cluster.settle()
  expect cluster.status(0) == :gone and cluster.status(3) == :filling

  cluster.heal()
  _ = cluster.settle()
  expect cluster.look_up(3, harbor) == image("docks")
}

test "a map can move wholly to new mirrors while they're still filling" (seed: u32) {
  var cluster = new_cluster(3, stormy, Int(seed))
  for id in 0..3 { cluster.publish(id, numbered(id), "by {id}".bytes) }

  cluster.join("d")
  cluster.join("e")
  for id in 0..3 { cluster.retire(id) }
  _ = cluster.settle()
  expect cluster.roster.members == [3, 4]
  for id in 0..3 { expect cluster.look_up(3, numbered(id)) == image("by {id}") }
}

test "steady writing doesn't keep two mirrors leaving" {
  var cluster = new_cluster(2, each(Faults { delay: 1s }, stormy), depth: each(0, 1, 4))
  cluster.join("c")
  cluster.join("d")
  _ = cluster.settle()
  for id in 2..4 {
    cluster.publish(id, harbor, "by {id}".bytes)
    cluster.retire(id)
  }

  for id in 2..4 { expect cluster.write_until(id, :gone) }
}

test "a filling is timed until it ends or is cut short" {
  var cluster = new_cluster(3)
  cluster.run_for(5s)
  cluster.split([0])
  _ = cluster.wipe(0)
  cluster.run_for(1m)
  if each(true, false) { cluster.retire(0) } else { _ = cluster.wipe(0) }
  cluster.run_for(10s)
  _ = cluster.finish()
  expect cluster.longest_filling == 1m

  cluster.join("d")
  cluster.split([3])
  cluster.run_for(2m)
  _ = cluster.finish()
  expect 2m < cluster.longest_filling < 2m + 5s
}

test "a restored mirror is only sent the images that its backup lacks" {
  var cluster = new_cluster(2, depth: each(0, 1, 3))
  for number in 0..20 { cluster.publish(number % 2, numbered(number), "roads".bytes) }
  _ = cluster.settle()
  cluster.back_up(0)
  cluster.publish(1, numbered(7), "rails".bytes)
  _ = cluster.settle()

  sent = cluster.network.traffic.images
  _ = cluster.wipe(0)
  expect cluster.restore(0, 0) == 20 and cluster.status(0) == :filling
  _ = cluster.finish()
  expect cluster.network.traffic.images - sent == 1
  expect cluster.look_up(0, numbered(7)) == image("rails")
}

test "a restore changes no other disk and no backup, and a backup changes no disk" {
  var cluster = new_cluster(3, stormy)
  cluster.publish(0, harbor, "docks".bytes)
  cluster.join("d")
  cluster.run_for(500ms)
  before = copy cluster
  cluster.back_up(0)
  expect cluster.nodes == before.nodes

  backups = copy cluster.backups
  expect cluster.restore(3, 0) == 1 and cluster.shows(3, harbor) == image("docks")
  expect cluster.nodes[..3] == before.nodes[..3]
    and cluster.network.traffic == before.network.traffic
  expect cluster.backups == backups
}

test "a restore brings back no image that the mirror knows to be withdrawn" {
  var cluster = new_cluster(3)
  cluster.publish(0, harbor, "docks".bytes)
  cluster.back_up(0)
  cluster.withdraw(0, harbor)
  cluster.split([1])
  cluster.join("d")
  cluster.run_for(each(10s, 1m))  // The marker is still there, or has been purged.

  known = cluster.shows(3, harbor)
  expect cluster.restore(3, 0) == 1 and cluster.shows(3, harbor) == known
}

test "a restored mirror doesn't serve an old copy from its backup" {
  var cluster = new_cluster(3, stormy, each(0..4))
  cluster.publish(0, harbor, "docks".bytes)
  _ = cluster.settle()
  cluster.back_up(1)
  cluster.split([0])
  cluster.withdraw(0, harbor)
  _ = cluster.wipe(1)
  _ = cluster.restore(1, 1)
  cluster.run_for(2m)
  expect cluster.look_up(1, harbor) fails Refusal.filling

  cluster.heal()
  _ = cluster.settle()
  expect cluster.look_up(1, harbor) is none
}

test "a restore keeps what was handed over to the mirror, but not its progress in filling" {
  var cluster = new_cluster(3)
  cluster.back_up(0)
  cluster.join("d")
  cluster.split([2, 3])
  cluster.publish(2, harbor, "docks".bytes)
  cluster.retire(2)
  _ = cluster.settle()
  cluster.split([0, 3])
  _ = cluster.settle()
  expect cluster.status(2) == :gone and cluster.restore(3, 0) == 0
  expect cluster.shows(3, harbor) == image("docks")

  cluster.split([1, 3])
  _ = cluster.settle()
  expect cluster.status(3) == :filling

  cluster.split([0, 3])
  _ = cluster.settle()
  expect cluster.look_up(3, harbor) == image("docks")
}

test "a write in a backup only outlives its last disk if it has been restored by then" {
  var cluster = new_cluster(3)
  cluster.split([0])
  cluster.publish(0, harbor, "docks".bytes)
  cluster.back_up(0)
  cluster.join("d")
  is_restored = each(true, false)
  if is_restored { _ = cluster.restore(3, 0) }

  expect cluster.wipe(0).is_empty() == is_restored
  _ = cluster.finish()
  expect cluster.look_up(each(0..4), harbor) == if is_restored { image("docks") } else { none }
}

// The tiles that a peer would send a mirror, if it were asked about every leaf.
fn Cluster.wanted(self, id: MirrorId, peer: MirrorId) -> List<Tile> {
  asker = @nodes[id].mirror()
  var found = List<Tile>()
  for leaf, bucket in @nodes[peer].disk() {
    :ask(_, seen) = asker.descend(leaf) else panic("it's a leaf")
    for _, sent in bucket.patch_for(seen).news { found.push(sent.tile) }
  }

  found.sorted()
}

test "a restore brings back no lost write, and what that had overwritten is all that's fetched" {
  var cluster = new_cluster(2, depth: each(0, 3))
  for number in 0..5 { cluster.publish(0, numbered(number), "roads".bytes) }
  _ = cluster.settle()
  cluster.split([0])
  cluster.publish(0, numbered(1), "rails".bytes)
  cluster.withdraw(0, numbered(2))
  cluster.publish(0, harbor, "docks".bytes)
  cluster.run_for(each(0s, 1m))  // The marker is still there, or has been purged.
  cluster.back_up(0)
  expect cluster.wipe(0).size == 3

  backups = copy cluster.backups
  expect cluster.restore(0, 0) == 5 and cluster.backups == backups
  expect cluster.wanted(0, 1) == [numbered(1), numbered(2)]
  _ = cluster.finish()
  for id in 0..2 {
    expect cluster.look_up(id, harbor) is none
    for number in 0..5 {
      expect cluster.look_up(id, numbered(number)) == image("roads")
    }
  }
}

test "what a restore left out is lost with the last other disk, and what it gave is not" {
  var cluster = new_cluster(3, depth: each(0, 2))
  cluster.publish(0, harbor, "docks".bytes)
  _ = cluster.settle()
  cluster.split([2])
  cluster.publish(0, harbor, "marina".bytes)
  cluster.publish(0, airport, "runway".bytes)
  _ = cluster.settle()
  cluster.withdraw(0, harbor)
  cluster.back_up(0)
  expect cluster.wipe(0).map(write => write.content) == [Content.marker]

  _ = cluster.restore(0, 0)
  expect cluster.wipe(1).map(write => write.content) == [image("marina")]
  _ = cluster.finish()
  id = each(0..3)
  expect cluster.look_up(id, harbor) == image("docks")
  expect cluster.look_up(id, airport) == image("runway")
}

test "an image that a lost write replaced stays gone if the backup knew of its withdrawal too" {
  var cluster = new_cluster(3)
  cluster.publish(0, harbor, "docks".bytes)
  _ = cluster.settle()
  cluster.withdraw(1, harbor)
  cluster.publish(0, harbor, "marina".bytes)

  // The new mirror gets both writes into its own backup, and is then the last to know of one.
  cluster.join("d")
  for source in 0..2 {
    cluster.back_up(source)
    _ = cluster.restore(3, source)
  }

  cluster.back_up(3)
  expect cluster.wipe(0).is_empty()
  expect cluster.wipe(3).map(write => write.content) == [image("marina")]

  _ = cluster.restore(3, 3)
  expect cluster.shows(3, harbor) == :marker and cluster.wipe(1).is_empty()
  _ = cluster.finish()
  expect cluster.look_up(each(0..4), harbor) is none
}

test "a marker that a lost write replaced goes early, as if it had been purged" {
  var cluster = new_cluster(3)
  cluster.publish(0, harbor, "docks".bytes)
  cluster.withdraw(0, harbor)
  _ = cluster.settle()
  cluster.publish(0, harbor, "marina".bytes)
  cluster.back_up(0)
  _ = cluster.wipe(0)
  _ = cluster.restore(0, 0)
  _ = cluster.settle()
  expect cluster.look_up(each(0..3), harbor) is none
}

test "a restored mirror can be the last to know of a withdrawal, whatever its marker's age" {
  var cluster = new_cluster(3, stormy, depth: each(0, 3))
  cluster.publish(0, harbor, "docks".bytes)
  _ = cluster.settle()
  cluster.crash(2)
  cluster.withdraw(0, harbor)
  _ = cluster.settle()
  cluster.run_for(each(0s, 1m))  // The marker is still there, or has been purged.
  cluster.publish(0, harbor, "marina".bytes)
  cluster.back_up(0)
  expect cluster.wipe(0).map(write => write.content) == [image("marina")]

  _ = cluster.restore(0, 0)
  expect cluster.wipe(1).is_empty()
  _ = cluster.finish()
  expect cluster.look_up(each(0..3), harbor) is none
}

test "whenever a restore comes, and however late answers are, nothing stale is served" (seed: u32) {
  set_time_limit(120s)
  var rng = random.new(seed)
  var cluster =
    new_cluster(3, Faults { loss: 20, delay: rng.below(8) * 1s }, Int(seed), depth: rng.below(2))
  cluster.publish(0, airport, "runway".bytes)
  cluster.join("d")
  cluster.run_for(network.random_span(edit rng, 15s))
  if cluster.status(3) is :serving { return }

  cluster.publish(0, harbor, "docks".bytes)
  cluster.back_up(0)
  if rng.chance(0.5) {
    cluster.withdraw(0, harbor)
  } else {
    cluster.publish(0, harbor, "marina".bytes)
  }

  if rng.chance(0.5) { cluster.split([0]) }
  _ = cluster.restore(3, 0)
  while cluster.status(3) is :filling {
    cluster.run_for(10ms)
    if rng.chance(0.001) { cluster.heal() }
  }

  expect cluster.look_up(3, harbor) != image("docks")
}

// To search a message once for each reply would take minutes.
test "a message takes time in step with its length, whatever its kind and whoever gets it" {
  var cluster = new_cluster(3, Faults { loss: 100 }, depth: each(5, 6))
  if each(true, false) { _ = cluster.wipe(0) } else { cluster.retire(0) }
  cluster.run_for(2s)

  // A peer disputes more branches at each level, and 131,072 at the last.
  var branches: List<Branch> = [digests.root]
  for _ in 0..=5 {
    theirs = branches.map(branch => mirrors.Digest { branch, fingerprint: [7; 32] })
    for message in [Message.poll(branches), :tell(theirs), :compare(theirs)] {
      sent = cluster.network.traffic.sent
      cluster.nodes[0].outbox = Outbox.new()
      cluster.deliver(Packet { from: 1, to: 0, sent_under: cluster.roster.edition, message })
      expect cluster.network.traffic.sent > sent
    }

    branches = branches.first_items(8192).flat_map(branch => branch.children())
  }
}

type Situation = whole | one_down | one_cut_off | one_filling | splits_come_and_go

// To read the whole map each time would take minutes.
test "a settle takes time in step with what has changed, whoever is there to agree" {
  var cluster = new_cluster(3, depth: 4)
  for number in 0..10_000 { cluster.publish(0, numbered(number), "roads".bytes) }
  situation = each(Situation.all)
  match situation {
    :whole | :splits_come_and_go => {}
    :one_down => cluster.crash(2)
    :one_cut_off => cluster.split([2])
    :one_filling => {
      cluster.crash(2)
      cluster.join("d")
    }
  }

  for number in 0..100_000 {
    if number % 100 == 0 { cluster.publish(0, numbered(number / 100), "rails".bytes) }
    if situation is :splits_come_and_go {
      if number % 2 == 0 { cluster.split([number % 3]) } else { cluster.heal() }
    }

    _ = cluster.settle()
  }

  expect cluster.look_up(1, numbered(999)) == image("rails")
}

// A model of `agrees`, which reads all that every two mirrors have.
fn Cluster.has_no_difference(self) -> Bool {
  running = @roster.members.filter(id => @nodes[id].is_running())
  disks = running.map(id => (id, @nodes[id].disk().filter((_, bucket) => bucket != Bucket.new())))
  disks.all(
    ((id, ours)) => disks.all(((peer, theirs)) => ours == theirs or not @network.connects(id, peer))
  )
}

// `wait` lets time pass at one go. `watch` stops often, to compare `agrees` with its model.
type Step =
  | publish
  | withdraw
  | crash_or_restart
  | back_up
  | restore
  | wipe
  | split
  | join_or_retire
  | settle
  | wait
  | watch

// A run of random steps, with the writes that its wipes have listed as lost.
data Walk { cluster: Cluster, rng: random.Rng, lost: List<Version> = [], step_count: Int = 0 }

fn Walk.new(seed: u32, faults: Faults) -> Walk {
  var rng = random.new(seed)
  cluster = new_cluster(3, faults, Int(seed), depth: rng.below(2))
  Walk { cluster, rng }
}

// Has a random member take a step that's drawn with these odds. Returns that member.
fn Walk.take_any_step(edit self, odds: [(Step, Size)]) -> MirrorId {
  steps = odds.flat_map(((step, count)) => List.filled(count, step))
  id = @cluster.roster.members[@rng.below(@cluster.roster.members.size)]
  @take_step(id, steps[@rng.below(steps.size)]) catch Refusal(_) {}
  id
}

fn Walk.take_step(edit self, id: MirrorId, step: Step) {
  @step_count += 1
  members = copy @cluster.roster.members
  tile = numbered(@rng.below(3))
  match step {
    :publish => @cluster.publish(id, tile, "image {@step_count}".bytes)
    :withdraw => @cluster.withdraw(id, tile)
    :crash_or_restart => if @cluster.status(id) is :down {
      @cluster.restart(id)
    } else {
      @cluster.crash(id)
    }
    :back_up => @cluster.back_up(id)
    :restore => @restore_and_check(id, @rng.below(@cluster.names.size))
    :wipe => @lost.append(@cluster.wipe(id))
    :split => @cluster.split(@rng.sample(members, @rng.below(members.size)))
    :join_or_retire => if members.size < 4 {
      @cluster.join("m{@step_count}")
    } else {
      @cluster.retire(id)
    }
    :settle => {
      _ = @cluster.settle()
      expect @cluster.has_no_difference()
    }
    :wait => @cluster.run_for(@rng.below(10) * 1s)
    :watch => for _ in 0..@rng.below(20) {
      @cluster.run_for(700ms)
      expect @cluster.agrees() == @cluster.has_no_difference()
    }
  }
}

// Restores a mirror, and checks that it has heard of every image in the backup but the lost ones.
fn Walk.restore_and_check(edit self, id: MirrorId, source: MirrorId) {
  _ = @cluster.restore(id, source)
  for leaf, patch in @cluster.backups[source].patches {
    seen = @cluster.nodes[id].disk()[leaf].seen
    for stamp, held in patch.news {
      if held.content is :image(_) { expect seen.has(stamp) != @lost.has(held) }
    }
  }
}

test "all rules hold in any order of backups, restores, wipes and other steps" (seed: u32) {
  set_time_limit(120s)
  odds: List<(Step, Size)> = [
    (:publish, 3),
    (:withdraw, 1),
    (:back_up, 2),
    (:wipe, 1),
    (:split, 1),
    (:join_or_retire, 1),
    (:settle, 1),
    (:wait, 1),
  ]

  var walk = Walk.new(seed, stormy)
  for _ in 0..100 {
    id = walk.take_any_step(odds)
    if walk.rng.chance(0.5) {
      walk.take_step(id, :restore) catch Refusal(_) {}
    }
  }

  _ = walk.cluster.finish()
}

test "mirrors count as agreeing just when their disks are the same, after any steps" (seed: u32) {
  set_time_limit(120s)
  odds: List<(Step, Size)> = [
    (:publish, 2),
    (:withdraw, 2),
    (:crash_or_restart, 1),
    (:back_up, 1),
    (:restore, 1),
    (:wipe, 1),
    (:split, 1),
    (:join_or_retire, 1),
    (:settle, 3),
    (:watch, 3),
  ]

  var walk = Walk.new(seed, Faults { ..stormy, late_by: 5s })
  for _ in 0..100 {
    _ = walk.take_any_step(odds)
    if walk.rng.chance(0.5) {
      expect walk.cluster.agrees() == walk.cluster.has_no_difference()
    }
  }
}
