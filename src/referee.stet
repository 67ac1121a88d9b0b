// The referee's checks on disks. They can stop a run, and have no other effect on it.
//
// It judges what mirrors hold by their versions and the log of writes, without looking at their
// vectors or fingerprints. Only when members change or are restored does it ask their vectors what
// they've heard of, since a purged marker leaves no other trace. See reply_checks for messages.
import ./buckets { Version }
import ./digests { Branch }
import ./mirrors { Mirror, Saved }
import ./stamps { MirrorId, Seen, Stamp }
import ./violations { Offense, Violation }
import ./write_log { Ledger, WriteLog }

// What one mirror held in a leaf when it was last inspected, and what it must never hold again.
data View { held: Set<Stamp> = Set(), barred: Set<Stamp> = Set() }

// A mirror that holds a version has heard that all it overwrote, directly or not, is gone.
fn View.hold(edit self, ledger: Ledger, stamp: Stamp) {
  @held.add(stamp)
  var pending = copy ledger.writes[stamp].overwrote
  while pending.pop() is some(ancestor) {
    if @barred.add(ancestor) { pending.extend(ledger.writes[ancestor].overwrote) }
  }
}

fn View.release(edit self, stamp: Stamp) {
  @held.swap_remove(stamp)
  @barred.add(stamp)
}

// Says whether no mirror holds anything that overwrote this image, directly or not. Live images are
// always held, so each line of writes after it has then ended in a marker that was purged.
fn has_outlived_marker(views: [View], ledger: Ledger, stamp: Stamp) -> Bool {
  if ledger.writes[stamp].version.content is :marker { return false }

  var pending = copy ledger.writes[stamp].overwritten_by, visited = Set<Stamp>()
  while pending.pop() is some(later) {
    if not visited.add(later) { continue }
    if views.any(view => view.held.has(later)) { return false }
    pending.extend(ledger.writes[later].overwritten_by)
  }

  true
}

pub type Referee {
  mirror_count: Size,
  views: Map<Branch, List<View>> = Map(),       // Each leaf has one for each mirror.
  earlier_writes: Map<MirrorId, Size> = Map(),  // How many there were when each last began filling.
  // How often the hard case came up: a mirror dropped a withdrawn image when no marker was left,
  // and no newer image that had taken the marker's place.
  pub readonly dropped_without_marker: Int = 0,
}

pub fn Referee.new(mirror_count: Size) -> Referee { Referee { mirror_count } }

pub fn Referee.leaves(self) -> List<Branch> { @views.keys() }

// Checks the stamp that a mirror gave to a write. Call this before the write is in the log.
pub fn inspect_stamp(log: WriteLog, leaf: Branch, stamp: Stamp, version: Version) {
  if log.ledger(leaf).writes.has(stamp) {
    fail Violation {
      mirror: version.written_by,
      place: :tile(version.tile),
      offense: :stamp_reused,
    }
  }
}

// Call this whenever a bucket may have changed.
pub fn Referee.inspect(
  edit self,
  log: WriteLog,
  mirror: MirrorId,
  leaf: Branch,
  versions: Map<Stamp, Version>,
) {
  ledger = log.ledger(leaf)
  edit views = @views.get_or_insert_by(leaf, () => List.filled(@mirror_count, View {}))
  for stamp, version in versions {
    if views[mirror].held.has(stamp) { continue }
    if ledger.writes.get(stamp)?.version != version {
      fail Violation { mirror, place: :tile(version.tile), offense: :forged }
    }

    views[mirror].hold(ledger, stamp)
  }

  for stamp in views[mirror].held.keys() {
    if not versions.has(stamp) {
      write = ledger.writes[stamp]
      if write.is_live_image() {
        fail Violation { mirror, place: :tile(write.version.tile), offense: :lost }
      }

      views[mirror].release(stamp)
      if has_outlived_marker(views, ledger, stamp) { @dropped_without_marker += 1 }
    } else if views[mirror].barred.has(stamp) {
      fail Violation { mirror, place: :tile(versions[stamp].tile), offense: :came_back }
    }
  }
}

// Checks a bucket at the very end, when it must hold the images that are still live and no more.
pub fn Referee.audit(
  edit self,
  log: WriteLog,
  mirror: MirrorId,
  leaf: Branch,
  versions: Map<Stamp, Version>,
) {
  @inspect(log, mirror, leaf, versions)
  for stamp, write in log.ledger(leaf).writes {
    expected: Version? = if write.is_live_image() { write.version } else { none }
    if versions.get(stamp) == expected { continue }

    offense: Offense = match (expected, write.version.content) {
      (some(_), _) => :lost
      (none, :image(_)) => :stale
      (none, :marker) => :marker_kept
    }

    fail Violation { mirror, place: :tile(write.version.tile), offense }
  }
}

// Call this when a mirror's disk has been wiped, or is gone.
pub fn Referee.forget(edit self, mirror: MirrorId) {
  for _, edit views in @views { views[mirror] = View {} }
}

// Checks that no disk holds, or has held, a write that's about to be listed as lost. Call this once
// the wiped disk has been forgotten.
pub fn Referee.inspect_losses(self, log: WriteLog, lost: Map<Branch, Set<Stamp>>) {
  for leaf, stamps in lost {
    views = @views[leaf]
    for stamp in stamps {
      if views.find_where(view => view.held.has(stamp) or view.barred.has(stamp)) is some(mirror) {
        tile = log.ledger(leaf).writes[stamp].version.tile
        fail Violation { mirror, place: :tile(tile), offense: :written_off }
      }
    }
  }
}

// Call this when a mirror joins, starts again after a wipe, or is restored.
pub fn Referee.begin_filling(edit self, log: WriteLog, mirror: MirrorId) {
  @earlier_writes[mirror] = log.write_count
  @mirror_count = max(@mirror_count, mirror + 1)
  for _, edit views in @views { views.grow_to(@mirror_count, View {}) }
}

// Checks a mirror as it begins to serve, against every write from before it began filling. What
// those writes replaced or withdrew is barred to it from now on.
pub fn Referee.end_filling(edit self, log: WriteLog, mirror: Mirror) {
  earlier_writes = @earlier_writes[mirror.id]
  for leaf, edit views in @views {
    edit view = views[mirror.id]
    for stamp, write in log.ledger(leaf).writes {
      if write.order >= earlier_writes { break }

      view.barred.extend(write.overwrote)
      offense: Offense = if write.overwrote.any(earlier => view.held.has(earlier)) {
        :stale
      } else if write.is_live_image() and not view.held.has(stamp) {
        :lost
      } else if not has_heard_of(mirror.buckets, leaf, stamp) {
        :served_early
      } else {
        continue
      }

      fail Violation { mirror: mirror.id, place: :tile(write.version.tile), offense }
    }
  }
}

// Checks that a restored mirror has heard of every withdrawal in a leaf that its backup had, apart
// from the lost ones.
pub fn inspect_restore(log: WriteLog, mirror: Mirror, leaf: Branch, backed_up: Seen) {
  for stamp, write in log.ledger(leaf).writes {
    if write.version.content is :marker
        and backed_up.has(stamp)
        and not has_heard_of(mirror.buckets, leaf, stamp) {
      fail Violation { mirror: mirror.id, place: :tile(write.version.tile), offense: :forgot }
    }
  }
}

// Checks a leaving mirror as it goes, against the disk of the member that it handed over to.
pub fn inspect_handover(mirror: Mirror, heir: Saved) {
  for leaf, bucket in mirror.buckets {
    for stamp in bucket.seen.beyond(Seen.new()) {
      if not has_heard_of(heir, leaf, stamp) {
        fail Violation { mirror: mirror.id, place: :branch(leaf), offense: :left_early }
      }
    }
  }
}

fn has_heard_of(disk: Saved, leaf: Branch, stamp: Stamp) -> Bool {
  disk.get(leaf) is some(bucket) and bucket.seen.has(stamp)
}
