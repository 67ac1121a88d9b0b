// Watches a simulation and stops it when a rule is broken. It remembers every write for good, and
// judges what mirrors hold by their versions alone, without looking at their vectors or
// fingerprints. Only when members change or are restored does it ask their vectors what they've
// heard of, since a purged marker leaves no other trace. reply_checks judges what they send.
import ./backups { Lineage }
import ./buckets { Version }
import ./digests { Branch }
import ./mirrors { Mirror, Saved }
import ./stamps { MirrorId, Seen, Stamp }
import ./tiles { Tile }
import ./violations { Offense, Violation }

// `order` counts the writes before it, in all leaves.
data Write {
  order: Size,
  version: Version,
  overwrote: List<Stamp>,
  overwritten_by: List<Stamp> = [],
}

fn Write.is_live_image(self) -> Bool {
  @overwritten_by.is_empty() and @version.content is :image(_)
}

// What one mirror held when it was last inspected, and what it must never hold again.
data View { held: Set<Stamp> = Set(), barred: Set<Stamp> = Set() }

// The history of one leaf, with a view for each mirror.
data Ledger {
  writes: Map<Stamp, Write> = Map(),
  lost: Map<Stamp, List<Stamp>> = Map(),  // What each lost write had overwritten.
  views: List<View>,
}

pub type Referee {
  mirror_count: Size,
  ledgers: Map<Branch, Ledger> = Map(),
  write_count: Size = 0,
  earlier_writes: Map<MirrorId, Size> = Map(),  // How many there were when each last began filling.
  // How often the hard case came up: a mirror dropped a withdrawn image when no marker was left,
  // and no newer image that had taken the marker's place.
  pub readonly dropped_without_marker: Int = 0,
}

pub fn Referee.new(mirror_count: Size) -> Referee { Referee { mirror_count } }

pub fn Referee.leaves(self) -> List<Branch> { @ledgers.keys() }

// Counts the tiles that have an image which nobody has withdrawn or replaced.
pub fn Referee.live_tile_count(self) -> Int {
  var live = Set<Tile>()
  for _, ledger in @ledgers {
    for _, write in ledger.writes {
      if write.is_live_image() { live.add(write.version.tile) }
    }
  }

  live.size
}

// Records what a publisher asked for. Call it before inspecting the bucket that was written.
pub fn Referee.record(edit self, mirror: MirrorId, leaf: Branch, stamp: Stamp, version: Version) {
  edit ledger = @ledgers.get_or_insert_by(leaf, () => Ledger.new(@mirror_count))
  if ledger.writes.has(stamp) {
    fail Violation { mirror, place: :tile(version.tile), offense: :stamp_reused }
  }

  overwrote = ledger.views[mirror].held.keys()
    .filter(held => ledger.writes[held].version.tile == version.tile)
  for earlier in overwrote { ledger.writes[earlier].overwritten_by.push(stamp) }
  ledger.writes[stamp] = Write { order: @write_count, version, overwrote }
  @write_count += 1
}

// Call this whenever a bucket may have changed.
pub fn Referee.inspect(edit self, mirror: MirrorId, leaf: Branch, versions: Map<Stamp, Version>) {
  edit ledger = @ledgers.get_or_insert_by(leaf, () => Ledger.new(@mirror_count))
  for stamp, version in versions {
    if ledger.views[mirror].held.has(stamp) { continue }
    if ledger.writes.get(stamp)?.version != version {
      fail Violation { mirror, place: :tile(version.tile), offense: :forged }
    }

    ledger.views[mirror].held.add(stamp)
    ledger.bar_ancestors(mirror, stamp)
  }

  for stamp in ledger.views[mirror].held.keys() {
    if not versions.has(stamp) {
      ledger.release(mirror, stamp)
      if ledger.has_outlived_marker(stamp) { @dropped_without_marker += 1 }
    } else if ledger.views[mirror].barred.has(stamp) {
      fail Violation { mirror, place: :tile(versions[stamp].tile), offense: :came_back }
    }
  }
}

// Checks a bucket at the very end, when it must hold the images that are still live and no more.
pub fn Referee.audit(edit self, mirror: MirrorId, leaf: Branch, versions: Map<Stamp, Version>) {
  @inspect(mirror, leaf, versions)
  for stamp, write in @ledgers[leaf].writes {
    expected: Version? = if write.is_live_image() { write.version } else { none }
    if versions.get(stamp) == expected { continue }

    offense: Offense = match (expected, write.version.content) {
      (some(_), _) => :lost
      (none, :image(_)) => :stale
      (none, :marker) => :marker_kept
    }

    fail Violation { mirror, place: :tile(write.version.tile), offense }
  }
}

// Forgets what a mirror's disk held, and the writes that were lost with it, which count as never
// made. Returns those in the order that they were made.
pub fn Referee.write_off(
  edit self,
  mirror: MirrorId,
  lost: Map<Branch, Set<Stamp>>,
) -> List<Version> {
  for _, edit ledger in @ledgers { ledger.views[mirror] = View {} }

  var writes = List<Write>()
  for leaf, stamps in lost { writes.append(@ledgers[leaf].erase(stamps)) }
  writes.sort_by(write => write.order)
  writes.map(write => write.version)
}

pub fn Referee.lineage(self, leaf: Branch) -> Lineage {
  ledger = @ledgers[leaf]
  var overwrote = copy ledger.lost, withdrawals = Set<Stamp>()
  for stamp, write in ledger.writes {
    overwrote[stamp] = write.overwrote
    if write.version.content is :marker { withdrawals.add(stamp) }
  }

  Lineage { overwrote, lost: Set.of(ledger.lost.keys()), withdrawals }
}

// Checks that a restored mirror has heard of every withdrawal in a leaf that its backup had, apart
// from the lost ones.
pub fn Referee.inspect_restore(self, mirror: Mirror, leaf: Branch, backed_up: Seen) {
  for stamp, write in @ledgers[leaf].writes {
    if write.version.content is :marker
        and backed_up.has(stamp)
        and not has_heard_of(mirror.buckets, leaf, stamp) {
      fail Violation { mirror: mirror.id, place: :tile(write.version.tile), offense: :forgot }
    }
  }
}

// Call this when a mirror joins, starts again after a wipe, or is restored.
pub fn Referee.begin_filling(edit self, mirror: MirrorId) {
  @earlier_writes[mirror] = @write_count
  @mirror_count = max(@mirror_count, mirror + 1)
  for _, edit ledger in @ledgers { ledger.views.grow_to(@mirror_count, View {}) }
}

// Checks a mirror as it begins to serve, against every write from before it began filling. What
// those writes replaced or withdrew is barred to it from now on.
pub fn Referee.end_filling(edit self, mirror: Mirror) {
  earlier_writes = @earlier_writes[mirror.id]
  for leaf, edit ledger in @ledgers {
    edit view = ledger.views[mirror.id]
    for stamp, write in ledger.writes {
      if write.order >= earlier_writes { break }

      view.barred.extend(write.overwrote)
      offense: Offense = if write.overwrote.any(earlier => view.held.has(earlier)) {
        :stale
      } else if write.is_live_image() and not view.held.has(stamp) {
        :lost
      } else if not has_heard_of(mirror.buckets, leaf, stamp) {
        :served_early
      } else {
        continue
      }

      fail Violation { mirror: mirror.id, place: :tile(write.version.tile), offense }
    }
  }
}

// Checks a leaving mirror as it goes, against the disk of the member that it handed over to.
pub fn inspect_handover(mirror: Mirror, heir: Saved) {
  for leaf, bucket in mirror.buckets {
    for stamp in bucket.seen.beyond(Seen.new()) {
      if not has_heard_of(heir, leaf, stamp) {
        fail Violation { mirror: mirror.id, place: :branch(leaf), offense: :left_early }
      }
    }
  }
}

fn has_heard_of(disk: Saved, leaf: Branch, stamp: Stamp) -> Bool {
  disk.get(leaf) is some(bucket) and bucket.seen.has(stamp)
}

fn Ledger.new(mirror_count: Size) -> Ledger { Ledger { views: List.filled(mirror_count, View {}) } }

fn Ledger.erase(edit self, lost: Set<Stamp>) -> List<Write> {
  erased = lost.map(stamp => @writes[stamp])
  for stamp in lost {
    if @views.find_where(view => view.held.has(stamp) or view.barred.has(stamp)) is some(mirror) {
      fail Violation { mirror, place: :tile(@writes[stamp].version.tile), offense: :written_off }
    }

    @lost[stamp] = @writes[stamp].overwrote
  }

  @writes.retain((stamp, _) => not lost.has(stamp))
  for _, edit write in @writes { write.overwritten_by.retain(later => not lost.has(later)) }
  erased
}

// A mirror that holds a version has heard that all it overwrote, directly or not, is gone.
fn Ledger.bar_ancestors(edit self, mirror: MirrorId, stamp: Stamp) {
  var pending = copy @writes[stamp].overwrote
  while pending.pop() is some(ancestor) {
    if @views[mirror].barred.add(ancestor) { pending.extend(@writes[ancestor].overwrote) }
  }
}

fn Ledger.release(edit self, mirror: MirrorId, stamp: Stamp) {
  if @writes[stamp].is_live_image() {
    fail Violation { mirror, place: :tile(@writes[stamp].version.tile), offense: :lost }
  }

  @views[mirror].held.swap_remove(stamp)
  @views[mirror].barred.add(stamp)
}

// Says whether no mirror holds anything that overwrote this image, directly or not. Live images are
// always held, so each line of writes after it has then ended in a marker that was purged.
fn Ledger.has_outlived_marker(self, stamp: Stamp) -> Bool {
  if @writes[stamp].version.content is :marker { return false }

  var pending = copy @writes[stamp].overwritten_by, visited = Set<Stamp>()
  while pending.pop() is some(later) {
    if not visited.add(later) { continue }
    if @views.any(view => view.held.has(later)) { return false }
    pending.extend(@writes[later].overwritten_by)
  }

  true
}
