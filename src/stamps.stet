// Stamps name writes, and a version vector says which of them a mirror has heard of.

// A mirror's place in the order that they were named.
pub type MirrorId = Size

// A wiped mirror has forgotten which serials it used, so it writes under a new number.
pub type DiskId = Size

// Each disk numbers its own writes to each bucket from 1, so within a bucket no two writes have the
// same stamp.
pub data Stamp { author: DiskId, serial: Int } where serial >= 1

pub Stamp is Ordered

// A version vector: a set of stamps that's stored as the latest serial of each author. Its size
// depends on the number of disks, and not on how many tiles were ever written or withdrawn.
//
// `gaps` are earlier stamps that it lacks after all. Only a restore that leaves out some writes
// makes any. Repairs fill them, unless that write is lost too.
pub type Seen {
  pub readonly latest: Map<DiskId, Int> = Map(),
  pub readonly gaps: Set<Stamp> = Set(),
}
  claim every _, serial in @latest { serial >= 1 }
  claim every gap in @gaps { gap.serial < (@latest.get(gap.author) else 0) }

pub fn Seen.new() -> Seen {
  claim every stamp: Stamp { not result.has(stamp) }

  Seen {}
}

pub fn Seen.has(self, stamp: Stamp) -> Bool {
  // There's seldom a gap, and this saves hashing the stamp.
  stamp.serial <= @latest_of(stamp.author) and (@gaps.is_empty() or not @gaps.has(stamp))
}

fn Seen.latest_of(self, author: DiskId) -> Int { @latest.get(author) else 0 }

// Adds a stamp for the author's next write, and returns it.
pub fn Seen.issue(edit self, author: DiskId) -> Stamp {
  claim result.author == author and not (old self).has(result)
  claim every stamp: Stamp { @has(stamp) == ((old self).has(stamp) or stamp == result) }

  serial = @latest_of(author) + 1
  @latest[author] = serial
  Stamp { author, serial }
}

pub fn Seen.add_all(edit self, other: Seen) {
  claim every stamp: Stamp { @has(stamp) == ((old self).has(stamp) or other.has(stamp)) }

  gaps = @gaps.union(other.gaps).filter(gap => not @has(gap) and not other.has(gap))
  for author, serial in other.latest {
    invariant every id: DiskId {
      @latest_of(id)
        == if _rest.has(id) {
          (old self).latest_of(id)
        } else {
          max((old self).latest_of(id), other.latest_of(id))
        }
    }

    if serial > @latest_of(author) { @latest[author] = serial }
  }

  @gaps = gaps
}

pub fn Seen.without(self, stamps: Set<Stamp>) -> Seen {
  claim every stamp: Stamp { result.has(stamp) == (@has(stamp) and not stamps.has(stamp)) }

  missing = @gaps.union(stamps)
  var latest = Map<DiskId, Int>()
  for author, last in @latest {
    invariant every id: DiskId {
      serial = latest.get(id) else 0
      if _rest.has(id) {
        not latest.has(id)
      } else {
        is_last_left(id, serial, @latest_of(id), missing)
      }
    }

    var serial = last
    while serial >= 1 and missing.has(Stamp { author, serial }) {
      invariant 0 <= serial <= last and every stamp: Stamp {
        if stamp.author == author and serial < stamp.serial <= last { missing.has(stamp) }
      }

      serial -= 1
    }

    if serial >= 1 { latest[author] = serial }
  }

  Seen { latest, gaps: missing.filter(gap => gap.serial < (latest.get(gap.author) else 0)) }
}

// Says whether this is the author's highest serial up to `last` that isn't missing, or 0 if all
// are.
spec fn is_last_left(author: DiskId, serial: Int, last: Int, missing: Set<Stamp>) -> Bool {
  0 <= serial <= last and every stamp: Stamp {
    if stamp.author == author and serial <= stamp.serial <= last {
      missing.has(stamp) == (stamp.serial > serial)
    }
  }
}

pub fn Seen.has_all(self, other: Seen) -> Bool {
  claim result == every stamp: Stamp {
    if other.has(stamp) { @has(stamp) }
  }

  other.latest.all((author, serial) => @has(Stamp { author, serial }))
    and not @gaps.any(gap => other.has(gap))
}

// Lists the stamps that are here, and not in the other.
pub fn Seen.beyond(self, other: Seen) -> List<Stamp> {
  var stamps = other.gaps.keys()
  for author, last in @latest {
    for serial in other.latest_of(author) + 1..=last { stamps.push(Stamp { author, serial }) }
  }

  stamps.filter(stamp => @has(stamp))
}

// There's only one way to store a given set of stamps.
pub proof fn Seen.is_set_by_its_stamps(self, other: Seen) {
  require every stamp: Stamp { @has(stamp) == other.has(stamp) }

  claim every id: DiskId { @latest.get(id) == other.latest.get(id) } by {
    if @latest.get(id) is some(serial) { prove other.has(Stamp { author: id, serial }) }
    if other.latest.get(id) is some(serial) { prove @has(Stamp { author: id, serial }) }
  }

  claim every stamp: Stamp { @gaps.has(stamp) == other.gaps.has(stamp) }
}

pub proof fn Seen.is_empty_without_stamps(self) {
  claim @latest.is_empty() == every stamp: Stamp { not @has(stamp) }

  prove every author, serial in @latest { @has(Stamp { author, serial }) }
}
