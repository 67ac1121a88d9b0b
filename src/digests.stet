// The digest tree. Tiles are ordered by a hash of their address, which spreads a busy city evenly,
// and each branch covers the range of hashes that begin with some hex digits. A leaf's fingerprint
// is that of its bucket, and any other branch's is a hash of its 16 children's.
import sha256
import splitmix
import ./buckets { Bucket }
import ./stamps { DiskId, Stamp }
import ./tiles { Tile }

part proofs/digests

// A number of levels below the root. Each uses a hex digit of a 60-bit hash.
pub type Depth = Int where 0 <= it <= 15

// `prefix` holds the `level` hex digits that the hashes of the branch's tiles begin with.
pub data Branch { level: Depth, prefix: Int } where 0 <= prefix < 1 << (4 * level)

pub const root = Branch { level: 0, prefix: 0 }

pub Branch is Ordered

pub Branch is Shown {
  fn text(self) -> Text {
    if @level == 0 { "root" } else { "#{@prefix.hex(@level)}" }
  }
}

pub fn Branch.children(self) -> List<Branch> {
  require @level < 15
  claim result.size == 16 and every digit, child in result { child == @child(digit) }

  List.filled_by(16, digit => Branch { level: @level + 1, prefix: @prefix * 16 + digit })
}

pub spec fn Branch.child(self, digit: Int) -> Branch {
  require @level < 15, 0 <= digit < 16
  claim result.parent() == self

  Branch { level: @level + 1, prefix: @prefix * 16 + digit }
}

pub fn Branch.parent(self) -> Branch? {
  if @level == 0 { none } else { Branch { level: @level - 1, prefix: @prefix / 16 } }
}

// The branch at some level on the way from the root to this one.
pub spec fn Branch.ancestor(self, level: Int) -> Branch {
  require 0 <= level <= @level
  decreases @level - level
  claim result.level == level

  if level == @level { self } else { @ancestor(level + 1).parent() else root }
}

pub spec fn Branch.covers(self, leaf: Branch) -> Bool {
  @level <= leaf.level and leaf.ancestor(@level) == self
}

pub fn leaf_of(tile: Tile, depth: Depth) -> Branch {
  claim result.level == depth

  hash = Int(splitmix.mix(u64(tile.number())) >> 4)
  Branch { level: depth, prefix: hash >> (60 - 4 * depth) }
}

pub type Fingerprint = [u8; 32]

const blank: Fingerprint = [0; 32]  // Stands for a range that nobody is known to have written to.

// The bytes that a bucket's fingerprint is a hash of.
spec fn spelling(bucket: Bucket) -> [u8] {
  spelled(latest_stamps(bucket)) + spelled(held_stamps(bucket)) + spelled(gap_stamps(bucket))
}

spec fn latest_stamps(bucket: Bucket) -> [Stamp] {
  bucket.seen.latest.entry_list()
    .map(entry => Stamp { author: entry.key, serial: entry.value })
    .sorted()
}

spec fn held_stamps(bucket: Bucket) -> [Stamp] {
  bucket.versions.entry_list().map(entry => entry.key).sorted()
}

spec fn gap_stamps(bucket: Bucket) -> [Stamp] { bucket.seen.gaps.keys().sorted() }

spec fn spelled(stamps: [Stamp]) -> [u8] {
  big_endian_bytes(stamps.size, 8) + stamps.flat_map(stamp => stamp_bytes(stamp))
}

spec fn stamp_bytes(stamp: Stamp) -> List<u8> {
  big_endian_bytes(stamp.author, 8) + big_endian_bytes(stamp.serial, 8)
}

// Only stamps are hashed, since a stamp determines its version. What's been seen counts as well as
// what's held, or news of a withdrawal would stop spreading once its marker was purged.
fn fingerprint_of(bucket: Bucket) -> Fingerprint {
  claim result == sha256.sha256_of(spelling(bucket))

  latest = bucket.seen.latest.map((author, serial) => Stamp { author, serial })
  var bytes = List<u8>()
  put_stamps(edit bytes, latest.sorted())
  put_stamps(edit bytes, bucket.versions.keys().sorted())
  prove bytes == spelled(latest_stamps(bucket)) + spelled(held_stamps(bucket))
  put_stamps(edit bytes, bucket.seen.gaps.keys().sorted())
  sha256.sha256(bytes)
}

fn put_stamps(edit bytes: List<u8>, stamps: [Stamp]) {
  claim bytes == old bytes + spelled(stamps)

  bytes.put_be64(u64(stamps.size))
  for at, stamp in stamps {
    invariant bytes
      == old bytes
        + big_endian_bytes(stamps.size, 8)
        + stamps[..at].flat_map(done => stamp_bytes(done))

    bytes.put_be64(u64(stamp.author))
    bytes.put_be64(u64(stamp.serial))
  }
}

// Blank branches aren't stored, so a deep tree over a small map stays small.
type Fingerprints = Map<Branch, Fingerprint>

pub type Tree { pub readonly depth: Depth, fingerprints: Fingerprints }
  // No branch is out of date with its children.
  claim every branch: Branch {
    if branch.level < @depth { sums_up_children(@fingerprints, branch) }
  }

spec fn sums_up_children(stored: Fingerprints, branch: Branch) -> Bool {
  require branch.level < 15

  has_child = any digit in 0..16 { stored.has(branch.child(digit)) }
  if stored.get(branch) is some(fingerprint) {
    has_child and fingerprint == sha256.sha256_of(joined(stored, branch, 16))
  } else {
    not has_child
  }
}

// The fingerprints of a branch's first `count` children, end to end.
spec fn joined(stored: Fingerprints, branch: Branch, count: Int) -> [u8] {
  require branch.level < 15, 0 <= count <= 16
  claim result.size == 32 * count

  if count == 0 { return [] }
  joined(stored, branch, count - 1) + (stored.get(branch.child(count - 1)) else blank)
}

proof fn joined_reads_only_children(
  first: Fingerprints,
  second: Fingerprints,
  branch: Branch,
  count: Int,
) {
  require branch.level < 15, 0 <= count <= 16
  require every digit in 0..count {
    first.get(branch.child(digit)) == second.get(branch.child(digit))
  }

  claim joined(first, branch, count) == joined(second, branch, count)

  if count > 0 { joined_reads_only_children(first, second, branch, count - 1) }
}

pub fn Tree.new(depth: Depth) -> Tree {
  claim result.depth == depth and every leaf: Branch { result.describes(leaf, none) }

  Tree { depth, fingerprints: Map() }
}

pub fn Tree.fingerprint(self, branch: Branch) -> Fingerprint {
  @fingerprints.get(branch) else blank
}

// Says whether a leaf's fingerprint is up to date with its bucket, if it has one.
pub spec fn Tree.describes(self, leaf: Branch, stored: Bucket?) -> Bool {
  if stored is some(bucket) and not bucket.seen.latest.is_empty() {
    @fingerprints.get(leaf) is some(fingerprint)
      and fingerprint == sha256.sha256_of(spelling(bucket))
  } else {
    not @fingerprints.has(leaf)
  }
}

// Brings a leaf, and the branches above it, up to date with its bucket.
pub fn Tree.update(edit self, leaf: Branch, bucket: Bucket) {
  require leaf.level == @depth
  proved require if bucket.seen.latest.is_empty() { @describes(leaf, none) }

  claim @depth == old @depth and @describes(leaf, bucket)
  claim every other: Branch {
    if other.level == @depth and other != leaf {
      @fingerprints.get(other) == (old @fingerprints).get(other)
    }
  }

  if bucket.seen.latest.is_empty() { return }  // It never forgets, so it has always been blank.

  store(edit @fingerprints, leaf, fingerprint_of(bucket))
  var branch = leaf
  while branch.parent() is some(parent) {
    invariant branch.level <= @depth and @fingerprints.has(branch)
    invariant @fingerprints.get(leaf) is some(fingerprint)
      and fingerprint == sha256.sha256_of(spelling(bucket))
    invariant every other: Branch {
      if other.level == @depth and other != leaf {
        @fingerprints.get(other) == (old @fingerprints).get(other)
      }
    }

    invariant every other: Branch {
      if other.level < @depth and other != branch.parent() {
        sums_up_children(@fingerprints, other)
      }
    }

    spec before = @fingerprints
    prove branch == parent.child(branch.prefix % 16)
    store(edit @fingerprints, parent, hash_children(@fingerprints, parent))
    proof joined_reads_only_children(before, @fingerprints, parent, 16)
    prove sums_up_children(@fingerprints, parent)
    branch = parent
  }
}

fn store(edit stored: Fingerprints, branch: Branch, fingerprint: Fingerprint) {
  claim every other: Branch {
    stored.get(other) == if other == branch { fingerprint } else { (old stored).get(other) }
  }

  claim every other: Branch {
    if other.level < 15
        and other != branch
        and other != branch.parent()
        and sums_up_children(old stored, other) {
      sums_up_children(stored, other)
    }
  } by {
    joined_reads_only_children(old stored, stored, other, 16)
  }

  stored[branch] = fingerprint
}

fn hash_children(stored: Fingerprints, parent: Branch) -> Fingerprint {
  require parent.level < 15
  claim result == sha256.sha256_of(joined(stored, parent, 16))

  var hash = sha256.Sha256.new()
  for digit, child in parent.children() {
    invariant hash.has_input(joined(stored, parent, digit))

    fingerprint = stored.get(child) else blank
    hash.add(fingerprint)
  }

  hash.digest()
}
