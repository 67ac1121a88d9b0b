part of mirrors

// A repair is a conversation between two mirrors, which take turns:
//
//   compare   the root's fingerprint, then the children of each branch that differs, level by level
//   ask       at a leaf that differs: "this is what I've seen"
//   offer     a patch with what the asker lacks
//   finish    a patch the other way, if one is needed
//
// Neither side remembers a conversation, so there's nothing to time out or to resume after a crash.
// If a message is lost, the next repair finds whatever still differs.
//
// `poll` and `tell` are for a mirror that has to know how far its repairs have got. See surveys.
pub type Message =
  | compare(List<Digest>)
  | ask(Branch, Seen)
  | offer(Branch, Patch)
  | finish(Branch, Patch)
  | poll(List<Branch>)
  | tell(List<Digest>)

pub data Digest { branch: Branch, fingerprint: Fingerprint }

pub Message is Shown {
  fn text(self) -> Text {
    match self {
      :compare(listed) => "compare {outline(listed.map(digest => digest.branch))}"
      :ask(leaf, _) => "ask {leaf}"
      :offer(leaf, patch) => "offer {leaf}: {summarize(patch)}"
      :finish(leaf, patch) => "finish {leaf}: {summarize(patch)}"
      :poll(branches) => "poll {outline(branches)}"
      :tell(listed) => "tell {outline(listed.map(digest => digest.branch))}"
    }
  }
}

fn outline(branches: [Branch]) -> Text {
  match branches {
    [only] => "{only}"
    [first, .., last] => "{first} to {last}"
    [] => "nothing"
  }
}

fn summarize(patch: Patch) -> Text {
  news = patch.news.map((_, version) => match version.content {
    :image(_) => "image {version.tile}"
    :marker => "marker {version.tile}"
  })

  "new [{news.join(", ")}], {patch.kept.size} kept"
}

pub fn Mirror.digest(self, branch: Branch) -> Digest {
  Digest { branch, fingerprint: @index.tree.fingerprint(branch) }
}

// The one thing that's assumed of SHA-256: that these two mirrors haven't hit on a collision on the
// way to this leaf.
pub spec fn Mirror.has_no_collision(self, other: Mirror, leaf: Branch) -> Bool {
  every level in 0..=leaf.level {
    not digests.collide_at(
      @index.tree,
      @buckets,
      other.index.tree,
      other.buckets,
      leaf.ancestor(level),
    )
  }
}

// Says whether the two have seen the same stamps in a leaf, and hold the same ones.
pub spec fn Mirror.has_same_stamps(self, other: Mirror, leaf: Branch) -> Bool {
  every stamp: Stamp {
    @has_seen(leaf, stamp) == other.has_seen(leaf, stamp)
      and (@held(leaf, stamp) is none) == (other.held(leaf, stamp) is none)
  }
}

// If two mirrors differ in a leaf, their fingerprints differ all the way from the root to it.
pub proof fn differences_show(first: Mirror, second: Mirror, leaf: Branch) {
  require leaf.level == first.policy.depth, leaf.level == second.policy.depth
  require first.has_no_collision(second, leaf), not first.has_same_stamps(second, leaf)

  claim every level in 0..=leaf.level {
    first.digest(leaf.ancestor(level)) != second.digest(leaf.ancestor(level))
  } by {
    if first.digest(leaf.ancestor(level)) == second.digest(leaf.ancestor(level)) {
      digests.a_match_hides_nothing(
        first.index.tree, first.buckets, second.index.tree, second.buckets, leaf, level,
      )
    }
  }
}

// If they differ in no leaf under a branch, its fingerprints agree, in whatever order they heard of
// the writes.
pub proof fn only_differences_show(first: Mirror, second: Mirror, branch: Branch) {
  require branch.level <= first.policy.depth, first.policy.depth == second.policy.depth
  require every leaf: Branch {
    if branch.covers(leaf) { first.has_same_stamps(second, leaf) }
  }

  claim first.digest(branch) == second.digest(branch)

  prove every leaf: Branch {
    if branch.covers(leaf) {
      digests.have_same_stamps(first.buckets.get(leaf), second.buckets.get(leaf))
    }
  } by {
    if first.buckets.get(leaf) is some(bucket) { bucket.seen.is_empty_without_stamps() }
    if second.buckets.get(leaf) is some(bucket) { bucket.seen.is_empty_without_stamps() }
  }

  digests.a_mismatch_has_a_cause(
    first.index.tree, first.buckets, second.index.tree, second.buckets, branch,
  )
}

pub fn Mirror.begin_repair(self) -> Message {
  claim result is :compare([only]) and only == @digest(digests.root)

  :compare([@digest(digests.root)])
}

// Says whether this is the earlier mirror after it has learned all that a patch's sender knew of
// one leaf. All else is as it was.
pub spec fn Mirror.has_applied(self, earlier: Mirror, patched: Branch, patch: Patch) -> Bool {
  every leaf: Branch, stamp: Stamp {
    before = earlier.held(leaf, stamp)
    if leaf != patched or not patch.seen.has(stamp) {
      @has_seen(leaf, stamp) == earlier.has_seen(leaf, stamp) and @held(leaf, stamp) == before
    } else if earlier.has_seen(leaf, stamp) {
      @has_seen(leaf, stamp)
        and @held(leaf, stamp) == if patch.holds(stamp) { before } else { none }
    } else {
      @has_seen(leaf, stamp) and @held(leaf, stamp) == patch.news.get(stamp)
    }
  }
}

// A patch only makes sense to a mirror that has such a leaf, and has seen all the versions that it
// leaves out.
pub spec fn Mirror.can_apply(self, leaf: Branch, patch: Patch) -> Bool {
  leaf.level == @policy.depth and every stamp in patch.kept { @has_seen(leaf, stamp) }
}

pub spec fn Mirror.knows_the_same(self, other: Mirror, leaf: Branch) -> Bool {
  every stamp: Stamp {
    @has_seen(leaf, stamp) == other.has_seen(leaf, stamp)
      and @held(leaf, stamp) == other.held(leaf, stamp)
  }
}

// Says whether a message goes one step into a branch: to its children's fingerprints, or at a leaf,
// to what this mirror has seen there.
pub spec fn Mirror.is_descent(self, message: Message, branch: Branch) -> Bool {
  if branch.level < @policy.depth {
    message is :compare(ours)
      and ours.size == 16
      and every digit, digest in ours { digest == @digest(branch.child(digit)) }
  } else {
    message is :ask(leaf, seen)
      and leaf == branch
      and every stamp: Stamp { seen.has(stamp) == @has_seen(leaf, stamp) }
  }
}

// Says whether there's one descent for each of their fingerprints that isn't ours, and no more.
pub spec fn Mirror.are_descents(self, replies: [Message], theirs: [Digest]) -> Bool {
  disputed = theirs.filter(digest => digest != @digest(digest.branch))
  replies.size == disputed.size
    and every at, reply in replies { @is_descent(reply, disputed[at].branch) }
}

// Says whether a patch tells all that this mirror knows of a leaf, and carries just the versions
// that the peer hasn't seen.
pub spec fn Mirror.is_patch_for(self, patch: Patch, leaf: Branch, peer: Seen) -> Bool {
  every stamp: Stamp {
    patch.seen.has(stamp) == @has_seen(leaf, stamp)
      and patch.kept.has(stamp) == (peer.has(stamp) and @held(leaf, stamp) is not none)
      and patch.news.get(stamp) == if peer.has(stamp) { none } else { @held(leaf, stamp) }
  }
}

pub spec fn Mirror.is_level_with(self, leaf: Branch, patch: Patch) -> Bool {
  every stamp: Stamp {
    @has_seen(leaf, stamp) == patch.seen.has(stamp)
      and (@held(leaf, stamp) is not none) == patch.holds(stamp)
  }
}

// Says whether these are the replies that a message calls for, once it has been taken in.
pub spec fn Mirror.are_replies(self, replies: [Message], message: Message) -> Bool {
  match message {
    :compare(theirs) => @are_descents(replies, theirs)
    :ask(asked, seen) =>
      replies is [:offer(leaf, patch)] and leaf == asked and @is_patch_for(patch, leaf, seen)
    :offer(offered, theirs) => if @is_level_with(offered, theirs) {
      replies.is_empty()
    } else {
      replies is [:finish(leaf, patch)]
        and leaf == offered
        and @is_patch_for(patch, leaf, theirs.seen)
    }
    :poll(branches) => replies is [:tell(ours)]
      and ours.size == branches.size
      and every at, digest in ours { digest == @digest(branches[at]) }
    :finish(_, _) | :tell(_) => replies.is_empty()
  }
}

// The patch is for a branch that isn't a leaf here, so its sender's tree has another depth.
pub type NotALeaf {}

// Returns the replies for the message's sender. It only fails if it's given a patch that was meant
// for another mirror.
pub fn Mirror.receive(edit self, message: Message) -> List<Message> {
  // Only a patch changes a mirror, and one that's refused changes nothing that it knows.
  claim match message {
    :compare(_) | :ask(_, _) | :poll(_) | :tell(_) => succeeds and identical(self, old self)
    :offer(leaf, patch) | :finish(leaf, patch) => if (old self).can_apply(leaf, patch) {
      succeeds and @has_applied(old self, leaf, patch)
    } else {
      fails and every other: Branch { @knows_the_same(old self, other) }
    }
  }

  // No message takes a version away, unless its sender had seen that very version and dropped it.
  claim every leaf: Branch, stamp: Stamp {
    if (old self).held(leaf, stamp) is some(held) and @held(leaf, stamp) != held {
      message is :offer(patched, patch) | :finish(patched, patch)
        and patched == leaf
        and patch.has_retired(stamp)
    }
  }

  // Every difference is followed up, and only differences travel.
  claim if succeeds { @are_replies(result, message) }

  match message {
    :compare(theirs) => @compare(theirs)
    :ask(leaf, seen) => [:offer(leaf, @patch_for(leaf, seen))]
    :offer(leaf, patch) => {
      @apply(leaf, patch)
      if @buckets[leaf].is_ahead_of(patch) {
        [:finish(leaf, @patch_for(leaf, patch.seen))]
      } else {
        []
      }
    }
    :finish(leaf, patch) => {
      @apply(leaf, patch)
      []
    }
    :poll(branches) => [:tell(branches.map(branch => @digest(branch)))]
    :tell(_) => []
  }
}

fn Mirror.compare(self, theirs: [Digest]) -> List<Message> {
  claim @are_descents(result, theirs)

  theirs.filter(digest => digest != @digest(digest.branch)).map(digest => @descend(digest.branch))
}

pub fn Mirror.descend(self, branch: Branch) -> Message {
  claim @is_descent(result, branch)

  if branch.level < @policy.depth {
    :compare(branch.children().map(child => @digest(child)))
  } else {
    :ask(branch, @buckets.get(branch)?.seen else Seen.new())
  }
}

// Says whether a peer that has seen this much of a leaf has heard of all that this mirror has
// there.
pub fn Mirror.is_covered_by(self, leaf: Branch, peer: Seen) -> Bool {
  claim result == every stamp: Stamp {
    if @has_seen(leaf, stamp) { peer.has(stamp) }
  }

  bucket = @buckets.get(leaf) else return true
  peer.has_all(bucket.seen)
}

pub fn Mirror.patch_for(self, leaf: Branch, peer: Seen) -> Patch {
  claim @is_patch_for(result, leaf, peer)

  if @buckets.get(leaf) is some(bucket) {
    bucket.patch_for(peer)
  } else {
    Bucket.new().patch_for(peer)
  }
}

fn Mirror.apply(edit self, leaf: Branch, patch: Patch) {
  claim succeeds == (old self).can_apply(leaf, patch)
  claim if succeeds { @has_applied(old self, leaf, patch) }
  claim if fails {
    every other: Branch { @knows_the_same(old self, other) }
  }

  if leaf.level != @policy.depth { fail NotALeaf {} }
  edit bucket = @buckets.get_or_insert(leaf, Bucket.new())
  spec before = bucket.seen
  bucket.apply(patch)

  // It forgets nothing, so if it's empty now, it was empty before.
  prove if bucket.seen.latest.is_empty() { before.latest.is_empty() } by {
    before.is_empty_without_stamps()
    bucket.seen.is_empty_without_stamps()
  }

  @index.update(leaf, bucket)
}

// Each round, a mirror begins a repair with the next of its peers. Taking them in turn, and not at
// random, bounds how long any two mirrors go without talking.
pub fn partner(id: MirrorId, mirror_count: Size, round: Size) -> MirrorId {
  require id < mirror_count, mirror_count >= 2
  claim result < mirror_count and result != id

  (id + 1 + round % (mirror_count - 1)) % mirror_count
}

// From any round on, a mirror begins a repair with each of its peers within one round for each.
pub proof fn every_peer_has_a_turn(id: MirrorId, peer: MirrorId, mirror_count: Size, start: Size) {
  require id < mirror_count, peer < mirror_count, id != peer, start + mirror_count <= 1 << 56

  claim any round in start..start + mirror_count - 1 { partner(id, mirror_count, round) == peer }

  peers = mirror_count - 1
  offset = if peer > id { peer - id - 1 } else { peer + peers - id }
  cycle = if offset >= start % peers { start / peers } else { start / peers + 1 }
  round = cycle * peers + offset

  // That's the first round from `start` on that falls at the peer's place in the cycle.
  prove start <= round < start + peers and round % peers == offset
  prove partner(id, mirror_count, round) == peer
}
