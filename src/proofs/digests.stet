part of digests

// A tree and the buckets that it's up to date with.
pub spec fn Tree.is_of(self, saved: Map<Branch, Bucket>) -> Bool {
  every leaf: Branch {
    if leaf.level == @depth { @describes(leaf, saved.get(leaf)) }
  }
}

// What a branch's fingerprint is a hash of, which is nothing if the branch is blank.
spec fn Tree.source(self, saved: Map<Branch, Bucket>, branch: Branch) -> [u8] {
  if not @fingerprints.has(branch) { return [] }
  if branch.level < @depth { return joined(@fingerprints, branch, 16) }
  if saved.get(branch) is some(bucket) { spelling(bucket) } else { [] }
}

spec fn hash_of(source: [u8]) -> [u8] {
  if source.is_empty() { blank } else { sha256.sha256_of(source) }
}

// Says whether the two trees have hashed different bytes to the same fingerprint at this branch.
// That takes a collision in SHA-256, or a hash that's all zeros.
pub spec fn collide_at(
  first: Tree,
  first_saved: Map<Branch, Bucket>,
  second: Tree,
  second_saved: Map<Branch, Bucket>,
  branch: Branch,
) -> Bool {
  (ours, theirs) = (first.source(first_saved, branch), second.source(second_saved, branch))
  ours != theirs and hash_of(ours) == hash_of(theirs)
}

// A missing bucket counts as one that has heard of no writes.
pub spec fn have_same_stamps(first: Bucket?, second: Bucket?) -> Bool {
  match (first, second) {
    (some(ours), some(theirs)) => ours.has_same_stamps(theirs)
    (some(only), none) | (none, some(only)) => only.seen.latest.is_empty()
    (none, none) => true
  }
}

// Equal fingerprints anywhere above a leaf mean that its buckets have the same stamps. Each level
// has hashed the same bytes on both sides, and those include the next level's fingerprint.
pub proof fn a_match_hides_nothing(
  first: Tree,
  first_saved: Map<Branch, Bucket>,
  second: Tree,
  second_saved: Map<Branch, Bucket>,
  leaf: Branch,
  level: Int,
) {
  require first.is_of(first_saved), second.is_of(second_saved)
  require 0 <= level <= leaf.level, leaf.level == first.depth, leaf.level == second.depth
  require every above in 0..=leaf.level {
    not collide_at(first, first_saved, second, second_saved, leaf.ancestor(above))
  }

  require first.fingerprint(leaf.ancestor(level)) == second.fingerprint(leaf.ancestor(level))
  decreases leaf.level - level

  claim have_same_stamps(first_saved.get(leaf), second_saved.get(leaf))

  branch = leaf.ancestor(level)
  hashes_its_source(first, first_saved, branch)
  hashes_its_source(second, second_saved, branch)
  prove not collide_at(first, first_saved, second, second_saved, branch)
  prove first.source(first_saved, branch) == second.source(second_saved, branch)
  if level < leaf.level {
    child = leaf.ancestor(level + 1)
    prove child == branch.child(child.prefix % 16)
    if first.fingerprints.has(branch) {
      joined_reads_back(first.fingerprints, second.fingerprints, branch, 16, child.prefix % 16)
    }

    prove first.fingerprint(child) == second.fingerprint(child)
    a_match_hides_nothing(first, first_saved, second, second_saved, leaf, level + 1)
  } else if first_saved.get(leaf) is some(ours) and second_saved.get(leaf) is some(theirs) {
    spelling_is_faithful(ours, theirs)
  }
}

// If all the buckets under a branch have the same stamps, its children match, and so it does too.
pub proof fn a_mismatch_has_a_cause(
  first: Tree,
  first_saved: Map<Branch, Bucket>,
  second: Tree,
  second_saved: Map<Branch, Bucket>,
  branch: Branch,
) {
  require first.is_of(first_saved), second.is_of(second_saved)
  require branch.level <= first.depth, first.depth == second.depth
  require every leaf: Branch {
    if leaf.level == first.depth and branch.covers(leaf) {
      have_same_stamps(first_saved.get(leaf), second_saved.get(leaf))
    }
  }

  decreases first.depth - branch.level

  claim first.fingerprints.get(branch) == second.fingerprints.get(branch)

  if branch.level < first.depth {
    prove every digit in 0..16 {
      first.fingerprints.get(branch.child(digit)) == second.fingerprints.get(branch.child(digit))
    } by {
      prove every leaf: Branch {
        if branch.child(digit).covers(leaf) { branch.covers(leaf) }
      }

      a_mismatch_has_a_cause(first, first_saved, second, second_saved, branch.child(digit))
    }

    joined_reads_only_children(first.fingerprints, second.fingerprints, branch, 16)
  } else {
    prove branch.covers(branch)
    if first_saved.get(branch) is some(ours) and second_saved.get(branch) is some(theirs) {
      spelling_is_faithful(ours, theirs)
      ours.seen.is_set_by_its_stamps(theirs.seen)
    }
  }
}

proof fn hashes_its_source(tree: Tree, saved: Map<Branch, Bucket>, branch: Branch) {
  require tree.is_of(saved), branch.level <= tree.depth

  claim tree.fingerprint(branch) == hash_of(tree.source(saved, branch))
  claim tree.source(saved, branch).is_empty() == not tree.fingerprints.has(branch)
}

proof fn joined_reads_back(
  first: Fingerprints,
  second: Fingerprints,
  branch: Branch,
  count: Int,
  digit: Int,
) {
  require branch.level < 15, 0 <= digit < count <= 16
  require joined(first, branch, count) == joined(second, branch, count)

  claim (first.get(branch.child(digit)) else blank) == (second.get(branch.child(digit)) else blank)

  if digit < count - 1 { joined_reads_back(first, second, branch, count - 1, digit) }
}

// Two buckets are spelled with the same bytes exactly when they have the same stamps. So their
// fingerprints can only be wrong if SHA-256 collides.
proof fn spelling_is_faithful(first: Bucket, second: Bucket) {
  claim (spelling(first) == spelling(second)) == first.has_same_stamps(second)

  lists_the_stamps(first)
  lists_the_stamps(second)
  if first.has_same_stamps(second) {
    first.seen.is_set_by_its_stamps(second.seen)
    same_members_sorted(latest_stamps(first), latest_stamps(second), (a, b) => a < b)
    same_members_sorted(held_stamps(first), held_stamps(second), (a, b) => a < b)
    same_members_sorted(gap_stamps(first), gap_stamps(second), (a, b) => a < b)
  }

  if spelling(first) == spelling(second) {
    reads_back(
      latest_stamps(first),
      spelled(held_stamps(first)) + spelled(gap_stamps(first)),
      latest_stamps(second),
      spelled(held_stamps(second)) + spelled(gap_stamps(second)),
    )
    reads_back(
      held_stamps(first),
      spelled(gap_stamps(first)),
      held_stamps(second),
      spelled(gap_stamps(second)),
    )
    reads_back(gap_stamps(first), [], gap_stamps(second), [])
    prove every id: DiskId { first.seen.latest.get(id) == second.seen.latest.get(id) }
  }
}

proof fn lists_the_stamps(bucket: Bucket) {
  claim latest_stamps(bucket).size == bucket.seen.latest.size
  claim held_stamps(bucket).size == bucket.versions.size
  claim latest_stamps(bucket).strictly_sorted((a, b) => a < b)
  claim held_stamps(bucket).strictly_sorted((a, b) => a < b)
  claim every stamp: Stamp { held_stamps(bucket).has(stamp) == bucket.versions.has(stamp) }
  claim gap_stamps(bucket).size == bucket.seen.gaps.size
  claim gap_stamps(bucket).strictly_sorted((a, b) => a < b)
  claim every stamp: Stamp { gap_stamps(bucket).has(stamp) == bucket.seen.gaps.has(stamp) }
  claim every stamp in latest_stamps(bucket) {
    bucket.seen.latest.get(stamp.author) == stamp.serial
  }

  claim every author, serial in bucket.seen.latest {
    latest_stamps(bucket).has(Stamp { author, serial })
  }
}

// The size in front says where a list of stamps ends.
proof fn reads_back(first: [Stamp], first_rest: [u8], second: [Stamp], second_rest: [u8]) {
  require first.size < 1 << 64, second.size < 1 << 64
  require spelled(first) + first_rest == spelled(second) + second_rest

  claim first == second and first_rest == second_rest

  stamps_read_back(first, first_rest, second, second_rest)
}

proof fn stamps_read_back(first: [Stamp], first_rest: [u8], second: [Stamp], second_rest: [u8]) {
  require first.size == second.size
  require first.flat_map(stamp => stamp_bytes(stamp)) + first_rest
    == second.flat_map(stamp => stamp_bytes(stamp)) + second_rest

  claim first == second and first_rest == second_rest

  if first.last() is some(ours) and second.last() is some(theirs) {
    last = first.size - 1
    stamps_read_back(
      first[..last],
      stamp_bytes(ours) + first_rest,
      second[..last],
      stamp_bytes(theirs) + second_rest,
    )
  }
}
