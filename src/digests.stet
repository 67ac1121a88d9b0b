// The digest tree. Tiles are ordered by a hash of their address, which spreads a busy city evenly,
// and each branch covers the range of hashes that begin with some hex digits. A leaf's fingerprint
// is that of its bucket, and any other branch's is a hash of its 16 children's.
import sha256
import splitmix
import ./buckets { Bucket }
import ./stamps { Stamp }
import ./tiles { Tile }

// A number of levels below the root. Each uses a hex digit of a 60-bit hash.
pub type Depth = Int where 0 <= it <= 15

// `prefix` holds the `level` hex digits that the hashes of the branch's tiles begin with.
pub data Branch { level: Depth, prefix: Int } where 0 <= prefix < 1 << (4 * level)

pub const root = Branch { level: 0, prefix: 0 }

pub Branch is Shown {
  fn text(self) -> Text {
    if @level == 0 { "root" } else { "#{@prefix.hex(@level)}" }
  }
}

pub fn Branch.children(self) -> List<Branch> {
  List.filled_by(16, digit => Branch { level: @level + 1, prefix: @prefix * 16 + digit })
}

pub fn Branch.parent(self) -> Branch? {
  if @level == 0 { none } else { Branch { level: @level - 1, prefix: @prefix / 16 } }
}

pub fn leaf_of(tile: Tile, depth: Depth) -> Branch {
  hash = Int(splitmix.mix(u64(tile.number())) >> 4)
  Branch { level: depth, prefix: hash >> (60 - 4 * depth) }
}

pub type Fingerprint = [u8; 32]

const blank: Fingerprint = [0; 32]  // Stands for a range that nobody is known to have written to.

// Only stamps are hashed, since a stamp determines its version. What's been seen counts as well as
// what's held, or news of a withdrawal would stop spreading once its marker was purged.
fn fingerprint_of(bucket: Bucket) -> Fingerprint {
  latest = bucket.seen.latest.map((author, serial) => Stamp { author, serial })
  var bytes = List<u8>()
  for stamps in [latest, bucket.versions.keys()] {
    bytes.put_be64(u64(stamps.size))
    for stamp in stamps.sorted() {
      bytes.put_be64(u64(stamp.author))
      bytes.put_be64(u64(stamp.serial))
    }
  }

  sha256.sha256(bytes)
}

// Blank branches aren't stored, so a deep tree over a small map stays small.
pub type Tree { fingerprints: Map<Branch, Fingerprint> }

pub fn Tree.new() -> Tree { Tree { fingerprints: Map() } }

pub fn Tree.fingerprint(self, branch: Branch) -> Fingerprint {
  @fingerprints.get(branch) else blank
}

// Brings a leaf, and the branches above it, up to date with its bucket.
pub fn Tree.update(edit self, leaf: Branch, bucket: Bucket) {
  if bucket.seen.latest.is_empty() { return }  // It never forgets, so it has always been blank.

  @fingerprints[leaf] = fingerprint_of(bucket)
  var branch = leaf
  while branch.parent() is some(parent) {
    var hash = sha256.Sha256.new()
    for child in parent.children() { hash.add(@fingerprint(child)) }
    @fingerprints[parent] = hash.digest()
    branch = parent
  }
}
