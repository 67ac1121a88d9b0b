// What the cluster's tests share. They're in cluster/, each beside the part that it's about.
import ./buckets { Bucket }
import ./digests { Depth }
import ./helpers { numbered }

const stormy = Faults { loss: 20, repeat: 10, delay: 300ms, late: 2, late_by: 1m }

fn new_cluster(
  size: Size,
  faults: Faults = Faults {},
  seed: Int = 1,
  depth: Depth = 2,
  skew: Span = 5s,
) -> Cluster {
  policy = Policy { depth, marker_life: 30s }
  Cluster.new(["a", "b", "c"][..size].map(name => copy name), Setup { seed, policy, faults, skew })
}

fn Cluster.shows(self, id: MirrorId, tile: Tile) -> Content? { @nodes[id].mirror().look_up(tile) }

// Crashes a serving mirror, and leaves it with another disk, of which nobody is told.
fn Cluster.crash_with(edit self, id: MirrorId, disk: Saved) {
  @nodes[id] = Node.new(@start_mirror(id, disk), @nodes[id].clock_at_start)
  @crash(id)
}

// Has the first two mirrors write so often that no two ever agree, and says whether a mirror gets
// that status within a minute.
fn Cluster.write_until(edit self, id: MirrorId, status: Status) -> Bool {
  for count in 0..1500 {
    if @status(id) == status { return true }
    @publish(count % 2, numbered(count % 7), "image {count}".bytes)
    @run_for(40ms)
  }

  false
}

// A model of `agrees`, which reads all that every two mirrors have.
fn Cluster.has_no_difference(self) -> Bool {
  running = @roster.members.filter(id => @nodes[id].is_running())
  disks = running.map(id => (id, @nodes[id].disk().filter((_, bucket) => bucket != Bucket.new())))
  disks.all(
    ((id, ours)) => disks.all(((peer, theirs)) => ours == theirs or not @network.connects(id, peer))
  )
}

// `wait` lets time pass at one go. `watch` stops often, to compare `agrees` with its model.
type Step =
  | publish
  | withdraw
  | crash_or_restart
  | back_up
  | restore
  | wipe
  | split
  | join_or_retire
  | settle
  | wait
  | watch

// A run of random steps, with the writes that its wipes have listed as lost.
data Walk { cluster: Cluster, rng: random.Rng, lost: List<Version> = [], step_count: Int = 0 }

fn Walk.new(seed: u32, faults: Faults) -> Walk {
  var rng = random.new(seed)
  cluster = new_cluster(3, faults, Int(seed), depth: rng.below(2))
  Walk { cluster, rng }
}

// Has a random member take a step that's drawn with these odds. Returns that member.
fn Walk.take_any_step(edit self, odds: [(Step, Size)]) -> MirrorId {
  steps = odds.flat_map(((step, count)) => List.filled(count, step))
  id = @cluster.roster.members[@rng.below(@cluster.roster.members.size)]
  @take_step(id, steps[@rng.below(steps.size)]) catch Refusal(_) {}
  id
}

fn Walk.take_step(edit self, id: MirrorId, step: Step) {
  @step_count += 1
  members = copy @cluster.roster.members
  tile = numbered(@rng.below(3))
  match step {
    :publish => @cluster.publish(id, tile, "image {@step_count}".bytes)
    :withdraw => @cluster.withdraw(id, tile)
    :crash_or_restart => if @cluster.status(id) is :down {
      @cluster.restart(id)
    } else {
      @cluster.crash(id)
    }
    :back_up => @cluster.back_up(id)
    :restore => @restore_and_check(id, @rng.below(@cluster.names.size))
    :wipe => @lost.append(@cluster.wipe(id))
    :split => @cluster.split(@rng.sample(members, @rng.below(members.size)))
    :join_or_retire => if members.size < 4 {
      @cluster.join("m{@step_count}")
    } else {
      @cluster.retire(id)
    }
    :settle => {
      _ = @cluster.settle()
      expect @cluster.has_no_difference()
    }
    :wait => @cluster.run_for(@rng.below(10) * 1s)
    :watch => for _ in 0..@rng.below(20) {
      @cluster.run_for(700ms)
      expect @cluster.agrees() == @cluster.has_no_difference()
    }
  }
}

// Restores a mirror, and checks that it has heard of every image in the backup but the lost ones.
fn Walk.restore_and_check(edit self, id: MirrorId, source: MirrorId) {
  _ = @cluster.restore(id, source)
  for leaf, patch in @cluster.backups[source].patches {
    seen = @cluster.nodes[id].disk()[leaf].seen
    for stamp, held in patch.news {
      if held.content is :image(_) { expect seen.has(stamp) != @lost.has(held) }
    }
  }
}
