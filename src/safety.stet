// A proof about the whole cluster. The program doesn't run this module, but it does run the Mirror
// and the messages that are used here.
//
// A World has any number of mirrors. Its methods are all that can happen to them, and its claims
// hold after any sequence of those. A message is never taken off the network, so it may arrive at
// any mirror, any number of times, at any later moment or never. A crashed mirror is one that takes
// no steps until it restarts, and each step may have any time on its clock.
//
// Mirrors are listed by their disks. To wipe one is to add it again with a new disk, after which
// the old one takes no more steps, and nor does a mirror that's gone.
//
// A backup is a patch for a mirror that has seen nothing, which `hand_on` makes. To restore it is
// to deliver it, after `leave_out`.
//
// The mirrors work on the whole map, and the claims follow one leaf of it, which may be any.
import ./backups { Lineage }
import ./buckets { Patch, Version }
import ./digests { Branch }
import ./mirrors { Message, Mirror, Policy }
import ./stamps { DiskId, MirrorId, Seen, Stamp }
import ./tiles { Tile }

// The later write replaced or withdrew the earlier one.
pub data Overwrite { earlier: Stamp, later: Stamp }

// What publishers and clocks have done in the leaf.
pub data History {
  leaf: Branch,
  written: Map<Stamp, Version> = Map(),  // Every write so far.
  released: Set<Stamp> = Set(),          // What publishers have overwritten, and purged markers.
  overwrites: Set<Overwrite> = Set(),
}

// Nobody hears of a write before it's made. Nobody holds it other than exactly as it was written,
// or takes it to be gone unless it was released.
spec fn History.bears_out(self, mirror: Mirror) -> Bool {
  every stamp: Stamp {
    if mirror.has_seen(@leaf, stamp) {
      @written.has(stamp)
        and if mirror.held(@leaf, stamp) is some(held) {
          @written.get(stamp) == held
        } else {
          @released.has(stamp)
        }
    }
  }
}

// The same goes for what a message says.
spec fn History.bears_out_message(self, message: Message) -> Bool {
  if message is :offer(leaf, patch) | :finish(leaf, patch) and leaf == @leaf {
    every stamp: Stamp {
      if patch.seen.has(stamp) {
        @written.has(stamp)
          and (patch.holds(stamp) or @released.has(stamp))
          and if patch.news.get(stamp) is some(sent) { @written.get(stamp) == sent }
      }
    }
  }
}

// Whoever has heard of a write knows that all it overwrote is gone.
spec fn History.is_heeded_by(self, mirror: Mirror) -> Bool {
  every overwrite in @overwrites {
    if mirror.has_seen(@leaf, overwrite.later) {
      mirror.has_seen(@leaf, overwrite.earlier) and mirror.held(@leaf, overwrite.earlier) is none
    }
  }
}

spec fn History.is_heeded_in(self, message: Message) -> Bool {
  if message is :offer(leaf, patch) | :finish(leaf, patch) and leaf == @leaf {
    every overwrite in @overwrites {
      if patch.seen.has(overwrite.later) { patch.has_retired(overwrite.earlier) }
    }
  }
}

pub type World {
  pub readonly mirrors: List<Mirror>,
  pub readonly network: List<Message>,
  pub readonly history: History,
}
  claim every id, mirror in @mirrors {
    mirror.disk == id and mirror.policy.depth == @history.leaf.level
  }
  claim every mirror in @mirrors { @history.bears_out(mirror) }
  claim every message in @network { @history.bears_out_message(message) }
  claim every mirror in @mirrors { @history.is_heeded_by(mirror) }
  claim every message in @network { @history.is_heeded_in(message) }
  claim every overwrite in @history.overwrites { @history.written.has(overwrite.later) }

  // No mirror forgets that it has heard of a write, even in a restart.
  claim every method {
    @mirrors.size >= old @mirrors.size
      and @history.leaf == old @history.leaf
      and every id, before in old @mirrors {
        every stamp: Stamp {
          if before.has_seen(@history.leaf, stamp) { @mirrors[id].has_seen(@history.leaf, stamp) }
        }
      }
  }

  // A write's author always knows of it, and it's in the leaf where readers will look.
  claim every stamp, version in @history.written {
    stamp.author < @mirrors.size
      and @mirrors[stamp.author].has_seen(@history.leaf, stamp)
      and digests.leaf_of(version.tile, @history.leaf.level) == @history.leaf
  }

// No new tile is lost: until it's released, its author holds it, and so does anyone who hears of
// it. Their readers get an image of that tile, which is this one unless it has a rival.
pub proof fn nothing_is_lost(world: World, stamp: Stamp, id: DiskId) {
  spec leaf = world.history.leaf

  require world.history.written.has(stamp), not world.history.released.has(stamp)
  require id < world.mirrors.size, id == stamp.author or world.mirrors[id].has_seen(leaf, stamp)

  spec version = world.history.written[stamp]
  claim world.mirrors[id].held(leaf, stamp) == version
  claim if version.content is :image(_) {
    world.mirrors[id].look_up(version.tile) is some(:image(_))
  }
}

// A withdrawn tile never comes back: a mirror that has ever heard of the withdrawal doesn't hold
// the image, whether or not it ever held the marker, and whether or not anyone still does.
pub proof fn nothing_comes_back(world: World, overwrite: Overwrite, id: DiskId) {
  spec leaf = world.history.leaf

  require world.history.overwrites.has(overwrite)
  require id < world.mirrors.size, world.mirrors[id].has_seen(leaf, overwrite.later)

  claim world.mirrors[id].held(leaf, overwrite.earlier) is none
}

// A mirror doesn't ask for what it has heard of, as from a backup: the answer carries none of it.
pub proof fn nothing_is_fetched_again(
  mirror: Mirror,
  peer: Mirror,
  leaf: Branch,
  seen: Seen,
  answer: Patch,
) {
  require leaf.level == mirror.policy.depth, mirror.is_descent(:ask(leaf, seen), leaf)
  require peer.are_replies([:offer(leaf, answer)], :ask(leaf, seen))

  claim every stamp, _ in answer.news { not mirror.has_seen(leaf, stamp) }
}

pub fn World.new(size: Size, policy: Policy, leaf: Branch) -> World {
  require leaf.level == policy.depth

  World {
    mirrors: List.filled_by(size, id => Mirror.start(id, id, policy, Map())),
    network: [],
    history: History { leaf },
  }
}

// A mirror joins, or starts again after a wipe.
pub fn World.add_disk(edit self, id: MirrorId, policy: Policy) {
  require policy.depth == @history.leaf.level

  @mirrors.push(Mirror.start(id, @mirrors.size, policy, Map()))
}

// A publisher updates or withdraws a tile. Returns none if a withdrawal is refused.
pub fn World.write(edit self, id: DiskId, version: Version) -> Stamp? {
  require id < @mirrors.size, version.written_by == @mirrors[id].id

  // No stamp is used twice, so a new tile can't be mistaken for a withdrawn one.
  claim if result is some(stamp) and (old @mirrors)[id].leaf_of(version.tile) == @history.leaf {
    not (old @history).written.has(stamp)
  }

  overwritten = @stamps_where(id, held => held.tile == version.tile)
  stamp = try carry_out(edit @mirrors[id], version)
  if @mirrors[id].leaf_of(version.tile) == @history.leaf {
    prove not @history.written.has(stamp)
    @history.written[stamp] = version
    @history.released.add_all(overwritten)
    note_overwrites(edit @history.overwrites, overwritten, stamp)
    prove @history.is_heeded_by(@mirrors[id])
    prove @history.bears_out(@mirrors[id])
    prove every other in 0..@mirrors.size { @history.is_heeded_by(@mirrors[other]) } by {
      prove (old @history).bears_out((old @mirrors)[other])
      prove (old @history).is_heeded_by((old @mirrors)[other])
    }

    prove every other in 0..@mirrors.size { @history.bears_out(@mirrors[other]) } by {
      prove (old @history).bears_out((old @mirrors)[other])
    }
  } else {
    prove @mirrors[id].knows_the_same((old @mirrors)[id], @history.leaf)
    prove @history.bears_out(@mirrors[id])
  }

  stamp
}

fn note_overwrites(edit overwrites: Set<Overwrite>, overwritten: Set<Stamp>, later: Stamp) {
  claim every noted: Overwrite {
    overwrites.has(noted)
      == ((old overwrites).has(noted) or (noted.later == later and overwritten.has(noted.earlier)))
  }

  for earlier in overwritten {
    invariant every noted: Overwrite {
      overwrites.has(noted)
        == ((old overwrites).has(noted)
          or (noted.later == later
            and overwritten.has(noted.earlier)
            and not _rest.has(noted.earlier)))
    }

    overwrites.add(Overwrite { earlier, later })
  }
}

fn carry_out(edit mirror: Mirror, version: Version) -> Stamp? {
  require version.written_by == mirror.id

  claim mirror.disk == old mirror.disk and mirror.policy == old mirror.policy
  claim if result is some(stamp) {
    mirror.has_written(old mirror, version, stamp)
  } else {
    identical(mirror, old mirror)
  }

  match version.content {
    :image(image) => mirror.publish(version.tile, image, version.written_at)
    :marker => mirror.withdraw(version.tile, version.written_at)
  }
}

fn World.stamps_where(self, id: DiskId, is_wanted: fn(Version) -> Bool) -> Set<Stamp> {
  claim every stamp: Stamp {
    result.has(stamp) == (@mirrors[id].held(@history.leaf, stamp) is some(held) and is_wanted(held))
  }

  bucket = @mirrors[id].buckets.get(@history.leaf) else return Set()
  Set.of(bucket.versions.filter((_, held) => is_wanted(held)).keys())
}

pub fn World.purge(edit self, id: DiskId, now: Moment) {
  require id < @mirrors.size

  cutoff = now - @mirrors[id].policy.marker_life
  markers = @stamps_where(id, held => held.content is :marker and held.written_at <= cutoff)
  _ = @mirrors[id].purge(now)
  @history.released.add_all(markers)
}

// A mirror may come back with another life for its markers.
pub fn World.restart(edit self, id: DiskId, marker_life: Duration) {
  require id < @mirrors.size

  policy = Policy { ..@mirrors[id].policy, marker_life }
  @mirrors[id] = Mirror.start(@mirrors[id].id, id, policy, @mirrors[id].buckets)
}

pub fn World.begin_repair(edit self, id: DiskId) {
  require id < @mirrors.size

  @network.push(@mirrors[id].begin_repair())
}

// A leaving mirror answers an offer with a patch of its own, without taking the offer in.
pub fn World.hand_on(edit self, id: DiskId, leaf: Branch, peer: Seen) {
  require id < @mirrors.size

  @network.push(:finish(leaf, @mirrors[id].patch_for(leaf, peer)))
}

// A restore leaves some writes out of a patch. It's told all that was overwritten, and any writes
// at all may be listed as lost.
pub fn World.leave_out(edit self, position: Size, lineage: Lineage) {
  require position < @network.size
  proved require every overwrite in @history.overwrites {
    lineage.has_overwrite(overwrite.earlier, overwrite.later)
  }

  :finish(leaf, patch) = @network[position] else return
  @network.push(:finish(leaf, patch.without(lineage.left_out(patch.seen))))
}

pub fn World.deliver(edit self, position: Size, to: DiskId) {
  require position < @network.size, to < @mirrors.size

  replies = @hand_over(@network[position], to) catch _ { return }
  @network.append(replies)
}

fn World.hand_over(edit self, message: Message, to: DiskId) -> List<Message> {
  proved require to < @mirrors.size
    and @history.bears_out_message(message)
    and @history.is_heeded_in(message)

  claim if succeeds {
    every reply in result {
      @history.bears_out_message(reply) and @history.is_heeded_in(reply)
    }
  }

  @mirrors[to].receive(message)
}

// An ask and the replies to it, with nothing in between, leave two mirrors with the same versions.
pub fn World.exchange(edit self, asker: DiskId, other: DiskId, ask: Message) {
  proved require asker < @mirrors.size and other < @mirrors.size and asker != other
  proved require @mirrors[asker].is_descent(ask, @history.leaf)

  claim succeeds and @mirrors[asker].knows_the_same(@mirrors[other], @history.leaf)

  [offer] = @hand_over(ask, other) else panic("an ask gets one offer")
  if @hand_over(offer, asker) is [finish] { _ = @hand_over(finish, other) }
}

// A repair finds the leaf if the two mirrors differ there, and leaves them with the same versions
// and showing the same tiles. This follows the messages that lead to the leaf, with none lost and
// nothing in between.
pub fn World.repair(edit self, first: DiskId, second: DiskId) {
  proved require first < @mirrors.size and second < @mirrors.size and first != second
  proved require @mirrors[first].has_no_collision(@mirrors[second], @history.leaf)

  claim succeeds and @mirrors[first].knows_the_same(@mirrors[second], @history.leaf)
  claim every tile: Tile {
    if @mirrors[first].leaf_of(tile) == @history.leaf {
      @mirrors[first].look_up(tile) == @mirrors[second].look_up(tile)
    }
  } by {
    mirrors.same_versions_show_the_same(@mirrors[first], @mirrors[second], tile)
  }

  if find_leaf(@mirrors[first], @mirrors[second], @history.leaf) is some((asker, ask)) {
    @exchange(asker, if asker == first { second } else { first }, ask)
  }
}

// Descends from the root. Returns the ask for the leaf and who sends it, or none if the repair
// stops short.
fn find_leaf(first: Mirror, second: Mirror, leaf: Branch) -> (DiskId, Message)? {
  proved require first.policy.depth == leaf.level and second.policy.depth == leaf.level
  proved require first.has_no_collision(second, leaf)

  claim succeeds
    and if result is some((asker, ask)) {
      (asker == first.disk and first.is_descent(ask, leaf))
        or (asker == second.disk and second.is_descent(ask, leaf))
    } else {
      first.has_same_stamps(second, leaf)
    }

  var message = first.begin_repair(), is_from_first = true
  for level in 0..leaf.level + 1 {
    spec sender = if is_from_first { first } else { second }

    invariant if level == 0 {
      message is :compare([only]) and only == sender.digest(digests.root)
    } else {
      sender.is_descent(message, leaf.ancestor(level - 1))
    }

    branch = ancestor_of(leaf, level)
    proof if not first.has_same_stamps(second, leaf) {
      mirrors.differences_show(first, second, leaf)
    }

    prove if level > 0 { branch == leaf.ancestor(level - 1).child(branch.prefix % 16) }
    message = try reply_about(if is_from_first { second } else { first }, message, branch)
    is_from_first = not is_from_first
  }

  (if is_from_first { first.disk } else { second.disk }, message)
}

// Hands a compare to a mirror, and picks out the reply that descends into one branch.
fn reply_about(mirror: Mirror, message: Message, branch: Branch) -> Message? {
  proved require message is :compare(_)

  claim succeeds
    and if result is some(reply) {
      mirror.is_descent(reply, branch)
    } else {
      message is :compare(theirs) and every digest in theirs {
        if digest.branch == branch { digest == mirror.digest(branch) }
      }
    }

  var receiver = copy mirror  // A compare changes nothing, but receive has to be free to.
  replies = receiver.receive(message)
  replies.first_where(reply => match reply {
    :compare([digest, ..]) => digest.branch.parent() == branch
    :ask(leaf, _) => leaf == branch
    else => false
  })
}

fn ancestor_of(leaf: Branch, level: Int) -> Branch {
  require 0 <= level <= leaf.level
  decreases leaf.level - level
  claim result == leaf.ancestor(level)

  if level == leaf.level { leaf } else { ancestor_of(leaf, level + 1).parent() else digests.root }
}
