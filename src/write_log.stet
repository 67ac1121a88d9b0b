// The simulator's log of every write that publishers have made, and of what each overwrote. A disk
// keeps no such record, so this shapes a run: a wipe's list of lost writes comes from it, and so
// does what a restore leaves out. The referee reads it too, but never changes it.
import ./backups { Lineage }
import ./buckets { Version }
import ./digests { Branch }
import ./mirrors { Saved }
import ./stamps { Stamp }
import ./tiles { Tile }

// `order` counts the writes before it, in all leaves.
pub data Write {
  order: Size,
  version: Version,
  overwrote: List<Stamp>,
  overwritten_by: List<Stamp> = [],
}

pub fn Write.is_live_image(self) -> Bool {
  @overwritten_by.is_empty() and @version.content is :image(_)
}

// The history of one leaf.
pub type Ledger {
  pub readonly writes: Map<Stamp, Write> = Map(),  // In the order that they were made.
  lost: Map<Stamp, List<Stamp>> = Map(),           // What each lost write had overwritten.
}

const blank = Ledger {}

fn Ledger.erase(edit self, lost: Set<Stamp>) -> List<Write> {
  erased = lost.map(stamp => @writes[stamp])
  for stamp in lost { @lost[stamp] = @writes[stamp].overwrote }
  @writes.retain((stamp, _) => not lost.has(stamp))
  for _, edit write in @writes { write.overwritten_by.retain(later => not lost.has(later)) }
  erased
}

// Returns what a restore has to be told about the leaf.
pub fn Ledger.lineage(self) -> Lineage {
  var overwrote = copy @lost, withdrawals = Set<Stamp>()
  for stamp, write in @writes {
    overwrote[stamp] = write.overwrote
    if write.version.content is :marker { withdrawals.add(stamp) }
  }

  Lineage { overwrote, lost: Set.of(@lost.keys()), withdrawals }
}

pub type WriteLog { ledgers: Map<Branch, Ledger> = Map(), pub readonly write_count: Size = 0 }

pub fn WriteLog.new() -> WriteLog { WriteLog {} }

pub fn WriteLog.ledger(self, leaf: Branch) -> read Ledger { @ledgers.get(leaf) else blank }

// Records what a publisher asked for. `overwrote` is all that its mirror held of the tile until
// then, as `held_of` gives it.
pub fn WriteLog.record(
  edit self,
  leaf: Branch,
  stamp: Stamp,
  take version: Version,
  take overwrote: List<Stamp>,
) {
  edit ledger = @ledgers.get_or_insert_by(leaf, () => Ledger {})
  for earlier in overwrote { ledger.writes[earlier].overwritten_by.push(stamp) }
  ledger.writes[stamp] = Write { order: @write_count, version, overwrote }
  @write_count += 1
}

// Returns the stamps of the versions of a tile that are on a disk.
pub fn held_of(disk: Saved, leaf: Branch, tile: Tile) -> List<Stamp> {
  bucket = disk.get(leaf) else return []
  bucket.versions.filter_map((stamp, held) => if held.tile == tile { stamp } else { none })
}

// Takes out writes that were lost with a disk, which then count as never made. Returns them in the
// order that they were made.
pub fn WriteLog.write_off(edit self, lost: Map<Branch, Set<Stamp>>) -> List<Version> {
  var writes = List<Write>()
  for leaf, stamps in lost { writes.append(@ledgers[leaf].erase(stamps)) }
  writes.sort_by(write => write.order)
  writes.map(write => write.version)
}

// Counts the tiles that have an image which nobody has withdrawn or replaced.
pub fn WriteLog.live_tile_count(self) -> Int {
  var live = Set<Tile>()
  for _, ledger in @ledgers {
    for _, write in ledger.writes {
      if write.is_live_image() { live.add(write.version.tile) }
    }
  }

  live.size
}
