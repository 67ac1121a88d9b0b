// How a filling mirror finds out that it has caught up with its peers, and a leaving one that a
// peer has caught up with it.
//
// It can't wait for their roots to match its own, which may never happen while publishers write.
// So for each peer it keeps the branches that are still *open*, at first just the root:
//
//   poll   "what are your fingerprints for these branches?"
//   tell   the answer. A branch that matches is closed, and any other gives way to its children
//   ask    at an open leaf that differs, an ordinary repair, whose patch can close the leaf
//
// What publishers write afterward doesn't reopen a branch, so there's only so much to do. But a
// leaving mirror reopens a leaf when it takes a patch from another that's leaving, and the loss of
// a peer's disk can undo some or all of a survey.
//
// A survey has to outlast a crash. It isn't in Saved, so a mirror's Node keeps it beside that.
import ./digests { Branch }
import ./mirrors { Digest, Message, Mirror }
import ./rosters { Edition, Roster }
import ./stamps { MirrorId, Seen, Stamp }

// After this many rounds with no answer, a peer is only polled about one branch until it answers.
// Otherwise each round of a long absence would cost as much as all that's open.
const patience = 10

type Goal = fill | hand_over

pub type Survey {
  goal: Goal,
  // A `tell` that was sent before this closes nothing. Nor does a patch, except in a handover.
  since: Edition,
  open: Map<MirrorId, Set<Branch>> = Map(),  // It has no entry for a peer until it begins with it.
  unanswered: Map<MirrorId, Int> = Map(),    // Rounds since each peer last answered a poll.
}

pub fn Survey.to_fill(edition: Edition) -> Survey { Survey { goal: :fill, since: edition } }

pub fn Survey.to_hand_over(edition: Edition) -> Survey {
  Survey { goal: :hand_over, since: edition }
}

// Says whether the survey has yet to settle a leaf with a peer.
spec fn Survey.awaits(self, peer: MirrorId, leaf: Branch) -> Bool {
  if @open.get(peer) is some(open) { is_open(open, leaf) } else { true }
}

// Says whether a peer's message is grounds to settle a leaf, once the mirror has taken it in.
spec fn Survey.is_settled_by(self, message: Message, mirror: Mirror, leaf: Branch) -> Bool {
  match message {
    :tell(theirs) => is_matched(mirror, theirs, leaf)
    :offer(patched, patch) | :finish(patched, patch) => patched.covers(leaf)
      and every stamp: Stamp {
        match @goal {
          :fill => if patch.seen.has(stamp) { mirror.has_seen(patched, stamp) }
          :hand_over => if mirror.has_seen(patched, stamp) { patch.seen.has(stamp) }
        }
      }
    :compare(_) | :ask(_, _) | :poll(_) => false
  }
}

fn Survey.is_done_with(self, peer: MirrorId) -> Bool {
  @open.get(peer) is some(branches) and branches.is_empty()
}

// Says whether there's more to find out from another member.
pub fn Survey.needs(self, peer: MirrorId, roster: Roster) -> Bool {
  not @is_done_with(peer) and (@goal is :fill or roster.is_staying(peer))
}

// Says whether the mirror may begin to serve, or may go.
pub fn Survey.is_over(self, id: MirrorId, roster: Roster) -> Bool {
  claim if result and @goal is :fill {
    every peer in roster.members {
      peer == id or every leaf: Branch { not @awaits(peer, leaf) }
    }
  }

  claim if result and @goal is :hand_over {
    any peer in roster.members {
      roster.is_staying(peer) and every leaf: Branch { not @awaits(peer, leaf) }
    }
  }

  match @goal {
    :fill => roster.members.all(peer => peer == id or @is_done_with(peer))
    :hand_over => roster.members.any(peer => roster.is_staying(peer) and @is_done_with(peer))
  }
}

// Call this when a peer's disk has been wiped, or is gone.
pub fn Survey.note_loss(edit self, peer: MirrorId, edition: Edition) {
  match @goal {
    // What it still had for this mirror may have passed to any other, even one that was done with.
    :fill => if not @is_done_with(peer) {
      @since = edition
      @open.clear()
    }
    :hand_over => _ = @open.swap_remove(peer)
  }
}

// Returns a round's polls. It begins with one peer in a round, and not with all of them at once, or
// each would send an empty mirror the whole map.
pub fn Survey.polls(edit self, partner: MirrorId, roster: Roster) -> List<(MirrorId, Message)> {
  claim every peer: MirrorId, leaf: Branch {
    if (old self).awaits(peer, leaf) { @awaits(peer, leaf) }
  }

  _ = @open.get_or_insert(partner, Set.of([digests.root]))
  var polls = List<(MirrorId, Message)>()
  for peer, open in @open {
    if not @needs(peer, roster) { continue }

    edit unanswered = @unanswered.get_or_insert(peer, 0)
    polls.push((peer, :poll(if unanswered < patience { open.keys() } else { [open.key_at(0)] })))
    unanswered += 1
  }

  polls
}

// Takes the place of Mirror.receive while the survey lasts.
pub fn Survey.receive(
  edit self,
  edit mirror: Mirror,
  roster: Roster,
  sender: MirrorId,
  sent_under: Edition,
  message: Message,
) -> List<Message> {
  // A leaf is only settled with a peer by a recent message from that peer, which bears it out.
  claim every peer: MirrorId, leaf: Branch {
    if leaf.level == mirror.policy.depth
        and (old self).awaits(peer, leaf)
        and not @awaits(peer, leaf) {
      peer == sender
        and (sent_under >= @since or @goal is :hand_over)
        and @is_settled_by(message, mirror, leaf)
    }
  }

  // Whatever a leaving mirror learns, it has to hand on, whichever peer it hands over to.
  claim if @goal is :hand_over {
    every peer: MirrorId, leaf: Branch, stamp: Stamp {
      if mirror.has_seen(leaf, stamp) and not (old mirror).has_seen(leaf, stamp) {
        @awaits(peer, leaf)
      }
    }
  }

  match message {
    :tell(theirs) if sent_under >= @since => {
      @unanswered[sender] = 0
      edit open = @open.get(sender) else return []
      narrow(edit open, mirror, theirs)
    }
    :offer(leaf, patch) | :finish(leaf, patch) => match @goal {
      :fill => @fill_leaf(edit mirror, sender, sent_under, leaf, message)
      :hand_over => @hand_over_leaf(edit mirror, roster, sender, leaf, patch.seen, message)
    }
    :compare(_) | :ask(_, _) | :poll(_) | :tell(_) => mirror.receive(message)
  }
}

// A filling mirror takes in every patch, and a recent one closes its leaf.
fn Survey.fill_leaf(
  edit self,
  edit mirror: Mirror,
  sender: MirrorId,
  sent_under: Edition,
  leaf: Branch,
  message: Message,
) -> List<Message> {
  replies = mirror.receive(message)
  if sent_under >= @since { @close(sender, leaf) }
  replies
}

// A leaving mirror closes a leaf once a staying peer has seen all that it has there. The patch may
// be of any age, since a disk never forgets what it has seen.
fn Survey.hand_over_leaf(
  edit self,
  edit mirror: Mirror,
  roster: Roster,
  sender: MirrorId,
  leaf: Branch,
  sender_has_seen: Seen,
  message: Message,
) -> List<Message> {
  // What it takes from another leaving mirror has to be handed on too.
  if not roster.is_staying(sender) {
    @reopen(leaf)
    return mirror.receive(message)
  }

  // It takes nothing from those that stay, or it could always have more to hand on.
  if mirror.is_covered_by(leaf, sender_has_seen) {
    @close(sender, leaf)
  } else if message is :offer(_, _) {
    return [:finish(leaf, mirror.patch_for(leaf, sender_has_seen))]
  }

  []
}

fn Survey.reopen(edit self, leaf: Branch) {
  claim every peer: MirrorId, other: Branch {
    if other == leaf or (old self).awaits(peer, other) { @awaits(peer, other) }
  }

  for _, edit open in @open { open.add(leaf) }
}

fn Survey.close(edit self, peer: MirrorId, leaf: Branch) {
  if edit @open.get(peer) is some(open) { open.swap_remove(leaf) }
}

spec fn is_open(open: Set<Branch>, leaf: Branch) -> Bool {
  any branch in open { branch.covers(leaf) }
}

spec fn is_matched(mirror: Mirror, theirs: [Digest], leaf: Branch) -> Bool {
  any digest in theirs {
    digest.branch.covers(leaf) and digest == mirror.digest(digest.branch)
  }
}

// Closes the open branches that match, and returns the messages that follow up the rest.
fn narrow(edit open: Set<Branch>, mirror: Mirror, theirs: [Digest]) -> List<Message> {
  // No leaf is skipped. It stays open unless the peer's fingerprint matched, there or above it.
  claim every leaf: Branch {
    if leaf.level == mirror.policy.depth and is_open(old open, leaf) {
      is_open(open, leaf) or is_matched(mirror, theirs, leaf)
    }
  }

  var replies = List<Message>(), deeper = List<Branch>()
  for digest in theirs {
    branch = digest.branch
    if not open.has(branch) { continue }

    if digest == mirror.digest(branch) {
      open.swap_remove(branch)
    } else if branch.level < mirror.policy.depth {
      open_children(edit open, branch)
      deeper.append(branch.children())
    } else {
      replies.push(mirror.descend(branch))
    }
  }

  if not deeper.is_empty() { replies.push(:poll(deeper)) }
  replies
}

fn open_children(edit open: Set<Branch>, branch: Branch) {
  require branch.level < 15
  claim every leaf: Branch {
    if leaf.level > branch.level and is_open(old open, leaf) { is_open(open, leaf) }
  } by {
    if branch.covers(leaf) {
      spec child = leaf.ancestor(branch.level + 1)
      prove child == branch.child(child.prefix % 16)
    }
  }

  open.swap_remove(branch)
  open.extend(branch.children())
}
