// A backup is a copy of a disk's buckets. It keeps each as a patch for a mirror that has seen
// nothing, so to restore one is like taking in very late messages: the mirror forgets nothing, and
// gets back nothing that it knows to be gone.
import ./buckets { Patch }
import ./digests { Branch }
import ./mirrors { Saved }
import ./stamps { Seen, Stamp }
import ./tiles { Tile }

pub type Backup { pub readonly patches: Map<Branch, Patch> }

pub fn Backup.of(disk: Saved) -> Backup {
  var patches = Map<Branch, Patch>()
  for leaf, bucket in disk { patches[leaf] = bucket.patch_for(Seen.new()) }
  Backup { patches }
}

// Counts the tiles that have an image. One with rival images counts once.
pub fn Backup.tile_count(self) -> Int {
  var found = Set<Tile>()
  for _, patch in @patches {
    for _, version in patch.news {
      if version.content is :image(_) { found.add(version.tile) }
    }
  }

  found.size
}

// What a restore has to be told about a leaf, since a disk keeps no record of it: what each write
// replaced or withdrew, and which writes have been listed as lost.
pub data Lineage { overwrote: Map<Stamp, List<Stamp>>, lost: Set<Stamp> }

// Returns the writes that a restore leaves out of a patch. Lost writes count as never made, so what
// only they overwrote is live again. The patch says that it's gone, and has no copy of it, so the
// mirror has to hear of it afresh.
pub fn Lineage.left_out(self, seen: Seen) -> Set<Stamp> {
  lost = @lost.filter(stamp => seen.has(stamp))
  in_doubt = @with_ancestors(lost)
  sound = @overwrote.keys().filter(stamp => seen.has(stamp) and not in_doubt.has(stamp))
  in_doubt.difference(@with_ancestors(Set.of(sound)))
}

// Adds all that these writes overwrote, directly or not.
fn Lineage.with_ancestors(self, stamps: Set<Stamp>) -> Set<Stamp> {
  var found = Set<Stamp>(), pending = stamps.keys()
  while pending.pop() is some(stamp) {
    if found.add(stamp) { pending.extend(@overwrote[stamp]) }
  }

  found
}
