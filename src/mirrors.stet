// The rules that each mirror follows. They use no network, disk or clock: the caller passes in the
// time, and saves `buckets` before it acts on what a method returns.
import sorted
import ./buckets { Bucket, Content, Image, Patch, Version, keeps_retired }
import ./digests { Branch, Depth, Fingerprint, Tree }
import ./stamps { DiskId, MirrorId, Seen, Stamp }
import ./tiles { Tile }

part repair

// All mirrors must use the same depth. Any marker life is safe, even 0s.
pub data Policy { depth: Depth, marker_life: Duration }

// All of a Mirror that survives a crash: a bucket for each leaf that it has heard of a write to.
pub type Saved = Map<Branch, Bucket>

// What's worked out from the buckets, and only kept in memory.
type Index {
  tree: Tree,
  oldest_markers: Map<Branch, Moment> = Map(),
  // The same leaves, oldest first, so that a purge only looks at those that are due.
  purge_order: sorted.SortedMap<(Moment, Branch), ()> = sorted.SortedMap.new(),
}
  claim @purge_order.is_valid()
  claim every leaf, written_at in @oldest_markers { @purge_order.has((written_at, leaf)) }
  claim every entry in @purge_order.entries() { @oldest_markers.get(entry.key.1) == entry.key.0 }

spec fn Index.describes(self, leaf: Branch, stored: Bucket?) -> Bool {
  if leaf.level == @tree.depth and not @tree.describes(leaf, stored) { return false }
  if stored is some(bucket) {
    bucket.has_oldest_marker(@oldest_markers.get(leaf))
  } else {
    not @oldest_markers.has(leaf)
  }
}

fn Index.update(edit self, leaf: Branch, bucket: Bucket) {
  require leaf.level == @tree.depth
  proved require if bucket.seen.latest.is_empty() { @tree.describes(leaf, none) }

  claim @tree.depth == old @tree.depth and @describes(leaf, bucket)
  claim every other: Branch, stored: Bucket? {
    if other != leaf and (old self).describes(other, stored) { @describes(other, stored) }
  }

  @tree.update(leaf, bucket)
  if @oldest_markers.swap_remove(leaf) is some(written_at) {
    _ = @purge_order.remove((written_at, leaf))
  }

  // The leaf is now in neither, and they still agree about the rest.
  prove every entry in @purge_order.entries() {
    entry.key.1 != leaf and @oldest_markers.get(entry.key.1) == entry.key.0
  }

  if bucket.oldest_marker() is some(written_at) {
    spec others = @purge_order.entries()
    @oldest_markers[leaf] = written_at
    _ = @purge_order.put((written_at, leaf), ())

    // That's the only new entry.
    prove every entry in @purge_order.entries() {
      entry.key == (written_at, leaf) or others.has(entry)
    }
  }
}

// Returns the leaves that have a marker from `cutoff` or earlier.
fn Index.due_leaves(self, cutoff: Moment) -> List<Branch> {
  claim every leaf: Branch {
    result.has(leaf) == (@oldest_markers.get(leaf) is some(written_at) and written_at <= cutoff)
  }

  var due = List<Branch>()
  for entry in @purge_order.iter() {
    (written_at, leaf) = entry.key
    if written_at > cutoff { break }
    due.push(leaf)
  }

  due
}

pub type Mirror {
  pub readonly id: MirrorId,
  pub readonly disk: DiskId,
  pub readonly policy: Policy,
  pub readonly buckets: Saved,
  index: Index,
}
  claim @index.tree.depth == @policy.depth
    and every leaf, _ in @buckets { leaf.level == @policy.depth }
  // No change to a bucket can leave the index out of date.
  claim every leaf: Branch { @index.describes(leaf, @buckets.get(leaf)) }
  // Nothing that a publisher or a peer does can bring back a version that this mirror has retired.
  claim every method {
    every leaf, before in old @buckets {
      @buckets.get(leaf) is some(after) and keeps_retired(before, after)
    }
  }
  claim every method {
    @id == old @id and @disk == old @disk and @policy == old @policy
  }

// Starts a mirror from what it had saved, which is empty the first time.
pub fn Mirror.start(id: MirrorId, disk: DiskId, policy: Policy, saved: Saved) -> Mirror {
  require saved.all((leaf, _) => leaf.level == policy.depth)
  claim identical(result.buckets, saved) and result.policy == policy
  claim result.id == id and result.disk == disk

  var index = Index { tree: Tree.new(policy.depth) }
  for leaf, bucket in saved {
    invariant every other: Branch {
      index.describes(other, if _rest.has(other) { none } else { saved.get(other) })
    }

    index.update(leaf, bucket)
  }

  Mirror { id, disk, policy, buckets: saved, index }
}

pub fn Mirror.leaf_of(self, tile: Tile) -> Branch { digests.leaf_of(tile, @policy.depth) }

// The version that this mirror holds under a stamp. Stamps are only unique within a leaf.
pub spec fn Mirror.held(self, leaf: Branch, stamp: Stamp) -> Version? {
  if @buckets.get(leaf) is some(bucket) { bucket.versions.get(stamp) } else { none }
}

pub spec fn Mirror.has_seen(self, leaf: Branch, stamp: Stamp) -> Bool {
  @buckets.get(leaf) is some(bucket) and bucket.seen.has(stamp)
}

pub fn Mirror.look_up(self, tile: Tile) -> Content? {
  spec leaf = @leaf_of(tile)

  // A reader only gets a version of that tile that the mirror holds.
  claim if result is some(content) {
    any stamp: Stamp {
      @held(leaf, stamp) is some(held) and held.tile == tile and held.content == content
    }
  }

  // A held image is never hidden, and a held marker is reported unless there's an image too.
  claim every stamp: Stamp {
    if @held(leaf, stamp) is some(held) and held.tile == tile {
      result is some(:image(_)) or result == held.content
    }
  }

  // Among rivals, it's the winner.
  claim if @buckets.get(leaf) is some(bucket) { result == bucket.look_up(tile) }

  (try @buckets.get(@leaf_of(tile))).look_up(tile)
}

// Two mirrors that hold the same versions in a tile's leaf show the same thing for it.
pub proof fn same_versions_show_the_same(first: Mirror, second: Mirror, tile: Tile) {
  spec leaf = first.leaf_of(tile)

  require first.policy.depth == second.policy.depth
  require every stamp: Stamp { first.held(leaf, stamp) == second.held(leaf, stamp) }

  claim first.look_up(tile) == second.look_up(tile)

  if first.buckets.get(leaf) is some(ours) and second.buckets.get(leaf) is some(theirs) {
    buckets.same_versions_show_the_same(ours, theirs, tile)
  }
}

// Says whether this is the earlier mirror after one write. The version has a new stamp, and takes
// the place of those of its own tile. All else is as it was.
pub spec fn Mirror.has_written(self, earlier: Mirror, version: Version, fresh: Stamp) -> Bool {
  home = earlier.leaf_of(version.tile)
  fresh.author == earlier.disk
    and not earlier.has_seen(home, fresh)
    and every leaf: Branch, stamp: Stamp {
      before = earlier.held(leaf, stamp)
      if leaf == home and stamp == fresh {
        @has_seen(leaf, stamp) and @held(leaf, stamp) == version
      } else {
        is_replaced = leaf == home and before is some(held) and held.tile == version.tile
        @has_seen(leaf, stamp) == earlier.has_seen(leaf, stamp)
          and @held(leaf, stamp) == if is_replaced { none } else { before }
      }
    }
}

pub fn Mirror.publish(edit self, tile: Tile, image: Image, now: Moment) -> Stamp {
  claim @has_written(
    old self,
    Version { tile, content: :image(image), written_at: now, written_by: @id },
    result,
  )

  // Readers get it at once, whatever the clock says.
  claim @look_up(tile) == :image(image)

  @write(Version { tile, content: :image(image), written_at: now, written_by: @id })
}

// Withdraws every image of the tile that this mirror has heard of, and returns the marker's stamp.
// Returns none if there's no image here, since a marker would then withdraw nothing.
pub fn Mirror.withdraw(edit self, tile: Tile, now: Moment) -> Stamp? {
  // Afterward, no image of the tile is left here.
  claim if @buckets.get(@leaf_of(tile)) is some(bucket) {
    every _, held in bucket.versions {
      if held.tile == tile { held.content is :marker }
    }
  }

  claim (result is not none) == ((old self).look_up(tile) is some(:image(_)))
  claim if result is some(stamp) {
    @has_written(
      old self,
      Version { tile, content: :marker, written_at: now, written_by: @id },
      stamp,
    ) and @look_up(tile) == :marker
  } else {
    identical(self, old self)
  }

  if @look_up(tile) is not some(:image(_)) { return none }
  @write(Version { tile, content: :marker, written_at: now, written_by: @id })
}

fn Mirror.write(edit self, version: Version) -> Stamp {
  claim @has_written(old self, version, result)

  leaf = @leaf_of(version.tile)
  edit bucket = @buckets.get_or_insert(leaf, Bucket.new())
  stamp = bucket.write(@disk, version)
  @index.update(leaf, bucket)
  stamp
}

pub fn Mirror.has_markers(self) -> Bool {
  claim result == any _, bucket in @buckets {
    any _, held in bucket.versions { held.content is :marker }
  }

  prove every leaf, _ in @index.oldest_markers {
    @buckets.get(leaf) is some(bucket)
      and any _, held in bucket.versions { held.content is :marker }
  }

  not @index.oldest_markers.is_empty()
}

// What's left of a version once the markers from `cutoff` or earlier have gone.
pub spec fn after_purge(version: Version?, cutoff: Moment) -> Version? {
  if version is some(held) and held.content is :marker and held.written_at <= cutoff {
    none
  } else {
    version
  }
}

// Purges the markers that have lived out their time, and returns the leaves that they were in.
pub fn Mirror.purge(edit self, now: Moment) -> List<Branch> {
  // Every marker that's due goes, in whichever leaf, and nothing else does.
  claim every leaf: Branch, stamp: Stamp {
    @held(leaf, stamp) == after_purge((old self).held(leaf, stamp), now - @policy.marker_life)
  }

  claim every leaf: Branch, stamp: Stamp {
    @has_seen(leaf, stamp) == (old self).has_seen(leaf, stamp)
  }

  // A caller that saves or inspects just the leaves that are returned misses no change.
  claim every leaf: Branch, stamp: Stamp {
    if @held(leaf, stamp) != (old self).held(leaf, stamp) { result.has(leaf) }
  }

  cutoff = now - @policy.marker_life
  due = @index.due_leaves(cutoff)
  for at, leaf in due {
    invariant every other: Branch, stamp: Stamp {
      spec before = (old self).held(other, stamp)
      @held(other, stamp) == if due[..at].has(other) { after_purge(before, cutoff) } else { before }
    }

    @purge_leaf(leaf, cutoff)
  }

  due
}

fn Mirror.purge_leaf(edit self, leaf: Branch, cutoff: Moment) {
  claim every other: Branch, stamp: Stamp {
    spec before = (old self).held(other, stamp)
    @held(other, stamp) == if other == leaf { after_purge(before, cutoff) } else { before }
  }

  claim every other: Branch, stamp: Stamp {
    @has_seen(other, stamp) == (old self).has_seen(other, stamp)
  }

  edit bucket = @buckets[leaf]
  bucket.purge(cutoff)
  @index.update(leaf, bucket)
}
