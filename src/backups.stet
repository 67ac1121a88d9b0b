// A backup is a copy of a disk's buckets. It keeps each as a patch for a mirror that has seen
// nothing, so to restore one is like taking in very late messages: the mirror forgets nothing, and
// gets back nothing that it knows to be gone.
import ./buckets { Bucket, Patch }
import ./digests { Branch }
import ./mirrors { Saved }
import ./stamps { Seen, Stamp }
import ./tiles { Tile }

pub type Backup { pub readonly patches: Map<Branch, Patch> }

pub fn Backup.of(disk: Saved) -> Backup {
  claim every leaf: Branch { is_copy(result.patches.get(leaf), disk.get(leaf)) }

  var patches = Map<Branch, Patch>()
  for leaf, bucket in disk {
    invariant every other: Branch {
      is_copy(patches.get(other), if _rest.has(other) { none } else { disk.get(other) })
    }

    patches[leaf] = bucket.patch_for(Seen.new())
  }

  Backup { patches }
}

spec fn is_copy(copied: Patch?, stored: Bucket?) -> Bool {
  (some(patch), some(bucket)) = (copied, stored) else return copied is none and stored is none
  every stamp: Stamp {
    patch.seen.has(stamp) == bucket.seen.has(stamp)
      and patch.news.get(stamp) == bucket.versions.get(stamp)
      and not patch.kept.has(stamp)
  }
}

// Counts the tiles that have an image. One with rival images counts once.
pub fn Backup.tile_count(self) -> Int {
  var found = Set<Tile>()
  for _, patch in @patches {
    for _, version in patch.news {
      if version.content is :image(_) { found.add(version.tile) }
    }
  }

  found.size
}

// What a restore has to be told about a leaf, since a disk keeps no record of it: what each write
// replaced or withdrew, which writes have been listed as lost, and which of the rest are
// withdrawals.
pub data Lineage { overwrote: Map<Stamp, List<Stamp>>, lost: Set<Stamp>, withdrawals: Set<Stamp> }

pub spec fn Lineage.has_overwrite(self, earlier: Stamp, later: Stamp) -> Bool {
  @overwrote.get(later) is some(overwritten) and overwritten.has(earlier)
}

// Whoever hears of a write hears of what it overwrote, so that can't be lost without it.
spec fn Lineage.is_consistent(self) -> Bool {
  every earlier: Stamp, later: Stamp {
    if @has_overwrite(earlier, later) and @lost.has(earlier) { @lost.has(later) }
  }
}

// Returns the writes that a restore leaves out of a patch. Lost writes count as never made, so what
// only they overwrote is live again. The patch says that it's gone, and has no copy of it, so the
// mirror has to hear of it afresh. A withdrawal needs no copy, since it holds without its marker.
pub fn Lineage.left_out(self, seen: Seen) -> Set<Stamp> {
  // No lost write comes back.
  claim if @is_consistent() {
    every stamp in @lost {
      if seen.has(stamp) { result.has(stamp) }
    }
  }

  // No withdrawal is forgotten, unless it was lost.
  claim every stamp in @withdrawals {
    if seen.has(stamp) and not @lost.has(stamp) { not result.has(stamp) }
  }

  // Any other write is only left out along with one that overwrote it.
  claim every stamp in result {
    @lost.has(stamp) or any later: Stamp { @has_overwrite(stamp, later) and result.has(later) }
  }

  // A mirror that's given a write still learns that all it overwrote is gone.
  claim every earlier: Stamp, later: Stamp {
    if @has_overwrite(earlier, later) and seen.has(later) and not result.has(later) {
      not result.has(earlier)
    }
  }

  lost = @lost.filter(stamp => seen.has(stamp))
  in_doubt = @with_ancestors(lost)
  sound = @overwrote.keys().filter(stamp => seen.has(stamp) and not in_doubt.has(stamp))
  withdrawals = @withdrawals.filter(stamp => seen.has(stamp) and not @lost.has(stamp))
  in_doubt.difference(@with_ancestors(Set.of(sound).union(withdrawals)))
}

// Adds all that these writes overwrote, directly or not.
fn Lineage.with_ancestors(self, stamps: Set<Stamp>) -> Set<Stamp> {
  claim every stamp in stamps { result.has(stamp) }
  claim every earlier: Stamp, later: Stamp {
    if @has_overwrite(earlier, later) and result.has(later) { result.has(earlier) }
  }

  claim every stamp in result { @is_reached(stamp, stamps, result) }
  claim if @is_consistent() and not stamps.has_any(@lost) { not result.has_any(@lost) }

  var found = Set<Stamp>(), pending = stamps.keys()
  while pending.pop() is some(stamp) {
    invariant every other: Stamp {
      (found.has(other) or pending.has(other)) == @is_reached(other, stamps, found)
    }

    invariant if @is_consistent() and not stamps.has_any(@lost) { not found.has_any(@lost) }

    if found.add(stamp) { pending.extend(@overwrote[stamp]) }
  }

  found
}

spec fn Lineage.is_reached(self, stamp: Stamp, starts: Set<Stamp>, found: Set<Stamp>) -> Bool {
  starts.has(stamp) or any later in found { @has_overwrite(stamp, later) }
}
