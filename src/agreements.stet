// Finds out whether two mirrors have the same on their disks. It compares the buckets themselves,
// since the fingerprints are among the things on trial. Once two have agreed, it only has to read
// the leaves that have changed since.
import ./digests { Branch }
import ./mirrors { Saved }
import ./stamps { MirrorId, Stamp }

pub type Pair = (MirrorId, MirrorId)

// For each pair that has agreed, the leaves where it may no longer.
pub type Agreements { in_doubt: Map<Pair, Set<Branch>> = Map() }

pub fn Agreements.new() -> Agreements {
  claim every pair: Pair, leaf: Branch { not result.vouches_for(pair, leaf) }

  Agreements {}
}

// Says whether a check would take it on trust that the pair agrees in a leaf.
spec fn Agreements.vouches_for(self, pair: Pair, leaf: Branch) -> Bool {
  @in_doubt.get(pair) is some(leaves) and not leaves.has(leaf)
}

// Call this whenever a bucket may have changed.
pub fn Agreements.note_change(edit self, id: MirrorId, changed: Branch) {
  claim every pair: Pair, leaf: Branch {
    is_affected = (pair.0 == id or pair.1 == id) and leaf == changed
    @vouches_for(pair, leaf) == ((old self).vouches_for(pair, leaf) and not is_affected)
  }

  for pair, edit leaves in @in_doubt {
    if pair.0 == id or pair.1 == id { leaves.add(changed) }
  }
}

// Call this whenever a whole disk may have changed.
pub fn Agreements.forget(edit self, id: MirrorId) {
  claim every pair: Pair, leaf: Branch {
    @vouches_for(pair, leaf)
      == ((old self).vouches_for(pair, leaf) and pair.0 != id and pair.1 != id)
  }

  @in_doubt.retain((pair, _) => pair.0 != id and pair.1 != id)
}

// Says whether the pair, whose disks these are, agrees in every leaf.
pub fn Agreements.check(edit self, pair: Pair, first: Saved, second: Saved) -> Bool {
  // So long as it has been told of every change, that's the same answer as reading it all.
  claim if every leaf: Branch {
    if (old self).vouches_for(pair, leaf) { agree_in(first, second, leaf) }
  } {
    result == every leaf: Branch { agree_in(first, second, leaf) }
  }

  // It only comes to trust a leaf by finding that the two agree there.
  claim every other: Pair, leaf: Branch {
    if @vouches_for(other, leaf) and not (old self).vouches_for(other, leaf) {
      other == pair and agree_in(first, second, leaf)
    }
  }

  if edit @in_doubt.get(pair) is some(leaves) {
    leaves = leaves.filter(leaf => not agree_in(first, second, leaf))
    return leaves.is_empty()
  }

  does_agree = first.all((leaf, _) => agree_in(first, second, leaf))
    and second.all((leaf, _) => agree_in(first, second, leaf))
  if does_agree { @in_doubt[pair] = Set() }
  does_agree
}

// A bucket that has heard of no writes is as good as none.
fn agree_in(first: Saved, second: Saved, leaf: Branch) -> Bool {
  claim if result {
    every stamp: Stamp {
      (first.get(leaf) is some(ours) and ours.seen.has(stamp))
          == (second.get(leaf) is some(theirs) and theirs.seen.has(stamp))
        and first.get(leaf)?.versions.get(stamp) == second.get(leaf)?.versions.get(stamp)
    }
  }

  if first.get(leaf) is some(ours) and second.get(leaf) is some(theirs) { return ours == theirs }
  is_blank(first, leaf) and is_blank(second, leaf)
}

fn is_blank(disk: Saved, leaf: Branch) -> Bool {
  bucket = disk.get(leaf) else return true
  bucket.seen.latest.is_empty()
}
