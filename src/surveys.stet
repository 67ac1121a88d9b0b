// How a filling mirror finds out that it has caught up with its peers.
//
// It can't wait for their roots to match its own, which may never happen while publishers write.
// So for each peer it keeps the branches that are still *open*, at first just the root:
//
//   poll   "what are your fingerprints for these branches?"
//   tell   the answer. A branch that matches is closed, and one that doesn't gives way to its children
//   ask    at an open leaf that differs, an ordinary repair, whose patch closes the leaf
//
// Later writes don't reopen a branch, so there's only so much to do. A survey is saved with the
// buckets, and outlasts a crash.
import ./digests { Branch }
import ./mirrors { Digest, Message, Mirror }
import ./rosters { Edition, Roster }
import ./stamps { MirrorId }

pub type Survey {
  since: Edition,  // Messages that were sent under an earlier one close nothing.
  open: Map<MirrorId, Set<Branch>> = Map(),  // It has no entry for a peer until it begins with it.
}

pub fn Survey.to_fill(edition: Edition) -> Survey { Survey { since: edition } }

pub fn Survey.is_done_with(self, peer: MirrorId) -> Bool {
  @open.get(peer) is some(branches) and branches.is_empty()
}

// Says whether the mirror may begin to serve.
pub fn Survey.is_over(self, id: MirrorId, roster: Roster) -> Bool {
  roster.members.all(peer => peer == id or @is_done_with(peer))
}

// Call this when a peer's disk has been wiped. What it still had for this mirror may have passed to
// any other peer, even one that was done with, so the survey begins again.
pub fn Survey.note_loss(edit self, peer: MirrorId, edition: Edition) {
  if not @is_done_with(peer) {
    @since = edition
    @open.clear()
  }
}

// Returns a round's polls. It begins with one peer in a round, and not with all of them at once, or
// each would send an empty mirror the whole map.
pub fn Survey.polls(edit self, partner: MirrorId) -> List<(MirrorId, Message)> {
  _ = @open.get_or_insert(partner, Set.of([digests.root]))
  @open.filter_map((peer, branches) => {
    if branches.is_empty() { none } else { (peer, Message.poll(branches.keys())) }
  })
}

// Takes the place of Mirror.receive while the survey lasts.
pub fn Survey.receive(
  edit self,
  edit mirror: Mirror,
  sender: MirrorId,
  sent_under: Edition,
  message: Message,
) -> List<Message> {
  replies = mirror.receive(message)
  if sent_under < @since { return replies }

  edit open = @open.get(sender) else return replies
  match message {
    :tell(theirs) => return narrow(edit open, mirror, theirs)
    :offer(leaf, _) | :finish(leaf, _) => _ = open.swap_remove(leaf)
    :compare(_) | :ask(_, _) | :poll(_) => {}
  }

  replies
}

// Closes the open branches that match, and returns the messages that follow up the rest.
fn narrow(edit open: Set<Branch>, mirror: Mirror, theirs: [Digest]) -> List<Message> {
  var replies = List<Message>(), deeper = List<Branch>()
  for digest in theirs {
    branch = digest.branch
    if not open.has(branch) { continue }

    if digest == mirror.digest(branch) {
      open.swap_remove(branch)
    } else if branch.level < mirror.policy.depth {
      open.swap_remove(branch)
      open.extend(branch.children())
      deeper.append(branch.children())
    } else {
      replies.push(mirror.descend(branch))
    }
  }

  if not deeper.is_empty() { replies.push(:poll(deeper)) }
  replies
}
