// A bucket is what one mirror keeps for one range of tiles: the versions that it holds, and the
// stamps of all the writes that it has heard of.
//
// A stamp that's been seen but isn't held is *retired*: its version was replaced, withdrawn or
// purged. That's how a bucket remembers a withdrawal after the marker is gone, at no cost per tile.
import ./stamps { DiskId, MirrorId, Seen, Stamp }
import ./tiles { Tile }

pub type Image = List<u8>
pub type Content = image(Image) | marker

// `written_at` is by the author's clock, which may be wrong. It only picks among rival images and
// times a marker's purge, and never decides whether an image is kept. `written_by` breaks ties.
pub data Version { tile: Tile, content: Content, written_at: Moment, written_by: MirrorId }

// A tile has several versions when mirrors wrote it without having heard of each other's writes.
pub type Bucket { pub readonly seen: Seen, pub readonly versions: Map<Stamp, Version> }
  claim every stamp, _ in @versions { @seen.has(stamp) }
  // What's retired stays retired, and so is never held again.
  claim every method { keeps_retired(old self, self) }

pub spec fn keeps_retired(before: Bucket, after: Bucket) -> Bool {
  every stamp: Stamp {
    if before.has_retired(stamp) { after.has_retired(stamp) }
  }
}

pub fn Bucket.new() -> Bucket {
  claim result.versions.is_empty() and every stamp: Stamp { not result.seen.has(stamp) }

  Bucket { seen: Seen.new(), versions: Map() }
}

pub fn Bucket.has_retired(self, stamp: Stamp) -> Bool {
  @seen.has(stamp) and not @versions.has(stamp)
}

// Says whether the two have seen the same stamps, and hold the same ones.
pub spec fn Bucket.has_same_stamps(self, other: Bucket) -> Bool {
  every stamp: Stamp {
    @seen.has(stamp) == other.seen.has(stamp) and @versions.has(stamp) == other.versions.has(stamp)
  }
}

// Stores a new version in place of all those that the bucket holds of its tile.
pub fn Bucket.write(edit self, author: DiskId, version: Version) -> Stamp {
  claim result.author == author and not (old @seen).has(result)
  claim @versions.get(result) == version
  claim every stamp: Stamp {
    @seen.has(stamp) == ((old @seen).has(stamp) or stamp == result)
  }

  claim every stamp, held in old @versions {
    if held.tile == version.tile { @has_retired(stamp) } else { @versions.get(stamp) == held }
  }

  @versions.retain((_, held) => held.tile != version.tile)
  stamp = @seen.issue(author)
  @versions[stamp] = version
  stamp
}

// Drops the markers that were written at or before `cutoff`. It needs nobody's agreement, since
// `seen` still covers whatever they withdrew.
pub fn Bucket.purge(edit self, cutoff: Moment) {
  claim identical(@seen, old @seen)
  claim every stamp, held in old @versions {
    if held.content is :marker and held.written_at <= cutoff {
      @has_retired(stamp)
    } else {
      @versions.get(stamp) == held
    }
  }

  @versions.retain((_, held) => held.content is :image(_) or held.written_at > cutoff)
}

// Says whether `oldest` is when the bucket's oldest marker was written, or none if it has no
// marker.
pub spec fn Bucket.has_oldest_marker(self, oldest: Moment?) -> Bool {
  some(time) = oldest else return every _, held in @versions { held.content is :image(_) }
  (any _, held in @versions { held.content is :marker and held.written_at == time })
    and every _, held in @versions {
      if held.content is :marker { time <= held.written_at }
    }
}

pub fn Bucket.oldest_marker(self) -> Moment? {
  claim @has_oldest_marker(result)

  @versions
    .filter_map((_, held) => if held.content is :marker { held.written_at } else { none })
    .min()
}

// Of two rival versions, says whether readers should get the first.
pub spec fn outranks(stamp: Stamp, held: Version, rival_stamp: Stamp, rival: Version) -> Bool {
  if (held.content is :marker) != (rival.content is :marker) { return rival.content is :marker }
  if held.written_at != rival.written_at { return held.written_at > rival.written_at }
  if held.written_by != rival.written_by { return held.written_by > rival.written_by }
  if stamp.author != rival_stamp.author { return stamp.author > rival_stamp.author }
  stamp.serial >= rival_stamp.serial
}

pub spec fn Bucket.is_winner(self, stamp: Stamp) -> Bool {
  @versions.get(stamp) is some(held) and every rival_stamp, rival in @versions {
    if rival.tile == held.tile { outranks(stamp, held, rival_stamp, rival) }
  }
}

// Returns what a reader of the tile gets. Among rival versions, an image beats a marker, and then
// the later write wins, so buckets that hold the same versions give the same answer.
pub fn Bucket.look_up(self, tile: Tile) -> Content? {
  // A reader never gets a version that isn't held, and a marker never hides an image that is.
  claim if result is some(content) {
    any _, held in @versions { held.tile == tile and held.content == content }
  }

  claim every _, held in @versions {
    if held.tile == tile and held.content is :image(_) { result is some(:image(_)) }
  }

  // A tile is only absent if no version of it is held, so a marker is reported too.
  claim (result is none) == every _, held in @versions { held.tile != tile }
  claim every stamp, held in @versions {
    if held.tile == tile and @is_winner(stamp) { result == held.content }
  }

  claim if result is not none {
    any stamp, held in @versions { held.tile == tile and @is_winner(stamp) }
  }

  rivals = @versions.filter((_, held) => held.tile == tile).into_list()
  winner = try rivals.max_by(
    ((stamp, held)) => (held.content is :image(_), held.written_at, held.written_by, stamp)
  )
  prove @versions.get(winner.0) == winner.1 and winner.1.tile == tile
  prove every stamp, held in @versions {
    if held.tile == tile { outranks(winner.0, winner.1, stamp, held) }
  }

  winner.1.content
}

// What's shown doesn't depend on the order in which the versions arrived.
pub proof fn same_versions_show_the_same(first: Bucket, second: Bucket, tile: Tile) {
  require every stamp: Stamp { first.versions.get(stamp) == second.versions.get(stamp) }

  claim first.look_up(tile) == second.look_up(tile)
}

// Tells a peer all that a bucket knows, without the versions that the peer has already seen. It's a
// true statement about the past, so it's safe to apply late, twice or not at all.
pub type Patch {
  pub readonly seen: Seen,
  pub readonly kept: Set<Stamp>,           // The sender holds these, and the peer had seen them.
  pub readonly news: Map<Stamp, Version>,  // The sender holds these, and the peer hadn't.
}
  claim every stamp in @kept { @seen.has(stamp) }
  claim every stamp, _ in @news { @seen.has(stamp) and not @kept.has(stamp) }

pub fn Patch.holds(self, stamp: Stamp) -> Bool { @kept.has(stamp) or @news.has(stamp) }

pub fn Patch.has_retired(self, stamp: Stamp) -> Bool { @seen.has(stamp) and not @holds(stamp) }

pub fn Patch.image_count(self) -> Int { @news.count((_, version) => version.content is :image(_)) }

// The same patch, as if its sender had never heard of these writes.
pub fn Patch.without(self, stamps: Set<Stamp>) -> Patch {
  claim every stamp: Stamp {
    if stamps.has(stamp) {
      not result.seen.has(stamp)
    } else {
      result.seen.has(stamp) == @seen.has(stamp)
        and result.kept.has(stamp) == @kept.has(stamp)
        and result.news.get(stamp) == @news.get(stamp)
    }
  }

  Patch {
    seen: @seen.without(stamps),
    kept: @kept.difference(stamps),
    news: @news.filter((stamp, _) => not stamps.has(stamp)),
  }
}

pub fn Bucket.patch_for(self, peer: Seen) -> Patch {
  claim identical(result.seen, @seen)
  claim every stamp: Stamp {
    result.kept.has(stamp) == (@versions.has(stamp) and peer.has(stamp))
  }

  claim every stamp: Stamp {
    result.news.get(stamp) == if peer.has(stamp) { none } else { @versions.get(stamp) }
  }

  var kept = Set<Stamp>()
  for stamp, _ in @versions {
    if peer.has(stamp) { kept.add(stamp) }
  }

  Patch { seen: @seen, kept, news: @versions.filter((stamp, _) => not peer.has(stamp)) }
}

// The patch leaves out a version that this bucket has never seen, so it was made for another.
pub type WrongPatch {}

// Learns all that the patch's sender knew. Of the versions that only one side holds, those that the
// other side has seen were retired there, and are dropped. The rest are new, and are kept.
pub fn Bucket.apply(edit self, patch: Patch) {
  claim fails == any stamp in patch.kept { not (old @seen).has(stamp) }
  claim if fails { identical(self, old self) }
  claim if succeeds {
    every stamp: Stamp {
      @seen.has(stamp) == ((old @seen).has(stamp) or patch.seen.has(stamp))
    }
  }

  claim if succeeds {
    every stamp: Stamp {
      @has_retired(stamp) == ((old self).has_retired(stamp) or patch.has_retired(stamp))
    }
  }

  // No version is altered or made up.
  claim every stamp, held in @versions {
    if (old @seen).has(stamp) {
      (old @versions).get(stamp) == held
    } else {
      patch.news.get(stamp) == held
    }
  }

  if patch.kept.any(stamp => not @seen.has(stamp)) { fail WrongPatch {} }

  @versions.retain((stamp, _) => not patch.has_retired(stamp))
  for stamp, version in patch.news {
    invariant every other: Stamp {
      @versions.get(other)
        == if @seen.has(other) {
          if patch.has_retired(other) { none } else { (old @versions).get(other) }
        } else {
          if _rest.has(other) { none } else { patch.news.get(other) }
        }
    }

    if not @seen.has(stamp) { @versions[stamp] = version }
  }

  @seen.add_all(patch.seen)
}

// Says whether this bucket has seen and holds just what the patch's sender did.
pub spec fn Bucket.is_level_with(self, patch: Patch) -> Bool {
  every stamp: Stamp {
    @seen.has(stamp) == patch.seen.has(stamp) and @versions.has(stamp) == patch.holds(stamp)
  }
}

// After the patch has been applied, says whether its sender still has something to learn from here.
pub fn Bucket.is_ahead_of(self, patch: Patch) -> Bool {
  proved require every stamp, _ in @versions { not patch.has_retired(stamp) }

  claim result == not @is_level_with(patch)

  // If both have seen the same, all that's held here is in the patch, so counting is enough.
  spec ours = @versions.entry_list().map(entry => entry.key)
  spec theirs = patch.kept.keys() + patch.news.entry_list().map(entry => entry.key)
  prove every stamp: Stamp { ours.has(stamp) == @versions.has(stamp) }
  prove if @seen == patch.seen and ours.size >= theirs.size { @is_level_with(patch) } by {
    pigeonhole(ours, stamp => stamp, theirs)
  }

  prove if @is_level_with(patch) { @seen == patch.seen and ours.size >= theirs.size } by {
    @seen.is_set_by_its_stamps(patch.seen)
    pigeonhole(theirs, stamp => stamp, ours)
  }

  @seen != patch.seen or @versions.size < patch.kept.size + patch.news.size
}
