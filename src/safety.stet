// A proof about the whole cluster. The program doesn't run this module.
//
// It follows one range of tiles on any number of mirrors, using the real Bucket. Its methods are
// all that can happen to those buckets, and its claims hold after any sequence of them. A patch is
// never taken off the network, so it may arrive at any mirror, any number of times, at any later
// moment or never. A crashed mirror is one that takes no steps for a while.
import ./buckets { Bucket, Patch, Version }
import ./stamps { MirrorId, Stamp }

pub type World {
  pub readonly mirrors: List<Bucket>,
  pub readonly network: List<Patch>,
  pub readonly written: Map<Stamp, Version>,  // Every write so far.
  pub readonly released: Set<Stamp>,  // What publishers have overwritten, and purged markers.
}
  // A mirror only ever holds what was written, exactly as it was written.
  claim every bucket in @mirrors { are_genuine(bucket.versions, @written) }
  claim every patch in @network { are_genuine(patch.news, @written) }

  // Nobody takes a version to be gone unless it was released.
  claim every bucket in @mirrors {
    every stamp: Stamp {
      if bucket.has_retired(stamp) { @released.has(stamp) }
    }
  }
  claim every patch in @network {
    every stamp: Stamp {
      if patch.has_retired(stamp) { @released.has(stamp) }
    }
  }

  // Nobody hears of a write before it's made, and its author always knows of it.
  claim every bucket in @mirrors {
    every stamp: Stamp {
      if bucket.seen.has(stamp) { @written.has(stamp) }
    }
  }
  claim every patch in @network {
    every stamp: Stamp {
      if patch.seen.has(stamp) { @written.has(stamp) }
    }
  }
  claim every stamp, _ in @written {
    stamp.author < @mirrors.size and @mirrors[stamp.author].seen.has(stamp)
  }

spec fn are_genuine(versions: Map<Stamp, Version>, written: Map<Stamp, Version>) -> Bool {
  every stamp, version in versions { written.get(stamp) == version }
}

// No new tile is lost: until it's released, its author holds it, and so does anyone who hears of
// it.
pub proof fn nothing_is_lost(world: World, stamp: Stamp) {
  require world.written.has(stamp), not world.released.has(stamp)

  claim world.mirrors[stamp.author].versions.get(stamp) == world.written.get(stamp)
  claim every bucket in world.mirrors {
    if bucket.seen.has(stamp) { bucket.versions.get(stamp) == world.written.get(stamp) }
  }
}

pub fn World.new(size: Size) -> World {
  World { mirrors: List.filled(size, Bucket.new()), network: [], written: Map(), released: Set() }
}

// A publisher updates or withdraws a tile.
pub fn World.write(edit self, id: MirrorId, version: Version) -> Stamp {
  require id < @mirrors.size

  // No stamp is used twice, so a new tile can't be mistaken for a withdrawn one.
  claim not (old @written).has(result)

  overwritten = @mirrors[id].versions.filter((_, held) => held.tile == version.tile).keys()
  stamp = @mirrors[id].write(id, version)
  @written[stamp] = version
  @released.extend(overwritten)
  stamp
}

// The cutoff is arbitrary, so nothing here depends on clocks or on how long markers last.
pub fn World.purge(edit self, id: MirrorId, cutoff: Moment) {
  require id < @mirrors.size

  markers = @mirrors[id].versions
    .filter((_, held) => held.content is :marker and held.written_at <= cutoff)
    .keys()
  @mirrors[id].purge(cutoff)
  @released.extend(markers)
}

pub fn World.send(edit self, from: MirrorId, to: MirrorId) {
  require from < @mirrors.size, to < @mirrors.size

  @network.push(@mirrors[from].patch_for(@mirrors[to].seen))
}

pub fn World.deliver(edit self, position: Size, to: MirrorId) {
  require position < @network.size, to < @mirrors.size

  @mirrors[to].apply(@network[position]) catch _ {}  // A patch that's refused changes nothing.
}

// One patch each way, with nothing in between, leaves two mirrors with the same versions.
pub fn World.exchange(edit self, first: MirrorId, second: MirrorId) {
  require first < @mirrors.size, second < @mirrors.size

  claim succeeds
  claim every stamp: Stamp {
    @mirrors[first].versions.get(stamp) == @mirrors[second].versions.get(stamp)
  }

  there = @mirrors[first].patch_for(@mirrors[second].seen)
  @mirrors[second].apply(there)
  back = @mirrors[second].patch_for(@mirrors[first].seen)
  @mirrors[first].apply(back)
}
