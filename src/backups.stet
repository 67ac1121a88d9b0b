// A backup is a copy of a disk's buckets. It keeps each as a patch for a mirror that has seen
// nothing, so to restore one is like taking in very late messages: the mirror forgets nothing, and
// gets back nothing that it knows to be gone.
import ./buckets { Patch }
import ./digests { Branch }
import ./mirrors { Saved }
import ./stamps { Seen }
import ./tiles { Tile }

pub type Backup { pub readonly patches: Map<Branch, Patch> }

pub fn Backup.of(disk: Saved) -> Backup {
  var patches = Map<Branch, Patch>()
  for leaf, bucket in disk { patches[leaf] = bucket.patch_for(Seen.new()) }
  Backup { patches }
}

// Counts the tiles that have an image. One with rival images counts once.
pub fn Backup.tile_count(self) -> Int {
  var found = Set<Tile>()
  for _, patch in @patches {
    for _, version in patch.news {
      if version.content is :image(_) { found.add(version.tile) }
    }
  }

  found.size
}
