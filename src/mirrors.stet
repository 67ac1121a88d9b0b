// The rules that each mirror follows. They use no network, disk or clock: the caller passes in the
// time, and saves `buckets` before it acts on what a method returns.
import ./buckets { Bucket, Content, Image, Patch, Version, keeps_retired }
import ./digests { Branch, Depth, Fingerprint, Tree }
import ./stamps { MirrorId, Seen, Stamp }
import ./tiles { Tile }

part repair

// All mirrors must use the same depth. Any marker life is safe, even 0s.
pub data Policy { depth: Depth, marker_life: Duration }

// What survives a crash: a bucket for each leaf that the mirror has heard of a write to.
pub type Saved = Map<Branch, Bucket>

pub type Mirror {
  pub readonly id: MirrorId,
  pub readonly policy: Policy,
  pub readonly buckets: Saved,
  // These two are worked out from the buckets, and only kept in memory.
  tree: Tree,
  oldest_markers: Map<Branch, Moment>,
}
  // Nothing that a publisher or a peer does can bring back a version that this mirror has retired.
  claim every method {
    every leaf, before in old @buckets {
      @buckets.get(leaf) is some(after) and keeps_retired(before, after)
    }
  }

// Starts a mirror from what it had saved, which is empty the first time.
pub fn Mirror.start(id: MirrorId, policy: Policy, saved: Saved) -> Mirror {
  claim identical(result.buckets, saved)

  var mirror = Mirror { id, policy, buckets: saved, tree: Tree.new(), oldest_markers: Map() }
  for leaf, _ in saved { mirror.reindex(leaf) }
  mirror
}

// Call this after each change to a bucket.
fn Mirror.reindex(edit self, leaf: Branch) {
  claim identical(@buckets, old @buckets)

  @tree.update(leaf, @buckets[leaf])
  if @buckets[leaf].oldest_marker() is some(written_at) {
    @oldest_markers[leaf] = written_at
  } else {
    @oldest_markers.swap_remove(leaf)
  }
}

pub fn Mirror.leaf_of(self, tile: Tile) -> Branch { digests.leaf_of(tile, @policy.depth) }

// The version that this mirror holds under a stamp. Stamps are only unique within a leaf.
pub spec fn Mirror.held(self, leaf: Branch, stamp: Stamp) -> Version? {
  if @buckets.get(leaf) is some(bucket) { bucket.versions.get(stamp) } else { none }
}

pub fn Mirror.look_up(self, tile: Tile) -> Content? {
  spec leaf = @leaf_of(tile)

  // A reader only gets a version of that tile that the mirror holds.
  claim if result is some(content) {
    any stamp: Stamp {
      @held(leaf, stamp) is some(held) and held.tile == tile and held.content == content
    }
  }

  // A held image is never hidden, and a held marker is reported unless there's an image too.
  claim every stamp: Stamp {
    if @held(leaf, stamp) is some(held) and held.tile == tile {
      result is some(:image(_)) or result == held.content
    }
  }

  // Among rivals, it's the winner.
  claim if @buckets.get(leaf) is some(bucket) { result == bucket.look_up(tile) }

  (try @buckets.get(@leaf_of(tile))).look_up(tile)
}

// Two mirrors that hold the same versions in a tile's leaf show the same thing for it.
pub proof fn same_versions_show_the_same(first: Mirror, second: Mirror, tile: Tile) {
  spec leaf = first.leaf_of(tile)

  require first.policy.depth == second.policy.depth
  require every stamp: Stamp { first.held(leaf, stamp) == second.held(leaf, stamp) }

  claim first.look_up(tile) == second.look_up(tile)

  if first.buckets.get(leaf) is some(ours) and second.buckets.get(leaf) is some(theirs) {
    buckets.same_versions_show_the_same(ours, theirs, tile)
  }
}

pub fn Mirror.publish(edit self, tile: Tile, image: Image, now: Moment) -> Stamp {
  @write(Version { tile, content: :image(image), written_at: now })
}

// Withdraws every image of the tile that this mirror has heard of, and returns the marker's stamp.
// Returns none if there's no image here, since a marker would then withdraw nothing.
pub fn Mirror.withdraw(edit self, tile: Tile, now: Moment) -> Stamp? {
  // Afterward, no image of the tile is left here.
  claim if @buckets.get(@leaf_of(tile)) is some(bucket) {
    every _, held in bucket.versions {
      if held.tile == tile { held.content is :marker }
    }
  }

  if @look_up(tile) is not some(:image(_)) { return none }
  @write(Version { tile, content: :marker, written_at: now })
}

fn Mirror.write(edit self, version: Version) -> Stamp {
  leaf = @leaf_of(version.tile)
  stamp = @buckets.get_or_insert(leaf, Bucket.new()).write(@id, version)
  @reindex(leaf)
  stamp
}

pub fn Mirror.has_markers(self) -> Bool { not @oldest_markers.is_empty() }

// Purges the markers that have lived out their time, and returns the leaves that they were in.
pub fn Mirror.purge(edit self, now: Moment) -> List<Branch> {
  cutoff = now - @policy.marker_life
  due = @oldest_markers.filter((_, written_at) => written_at <= cutoff).keys()
  for leaf in due {
    @buckets[leaf].purge(cutoff)
    @reindex(leaf)
  }

  due
}
