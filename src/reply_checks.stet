// The referee's checks on messages. A reply is judged by the message that it answers, so nothing
// is remembered from one to the next. They can stop a run, and have no other effect on it.
import ./buckets { Patch }
import ./digests { Branch }
import ./mirrors { Digest, Message, Mirror }
import ./stamps { MirrorId, Seen }
import ./violations { Violation }

// Checks that only differences travel. Call this with a mirror's replies to each message.
pub fn inspect_replies(mirror: Mirror, heard: Message, replies: [Message]) {
  if replies.is_empty() { return }  // That's all that a quiet round has.

  disputed = disputed_in(heard, mirror)
  for reply in replies {
    branch = subject_of(reply)
    match (heard, reply) {
      (:compare(_), :compare(ours)) if are_children(ours, branch) =>
        inspect_descent(mirror.id, disputed, branch)
      (:compare(_) | :tell(_), :ask(_, _)) => inspect_descent(mirror.id, disputed, branch)
      (:tell(_), :poll(deeper)) => {
        for parent in Set.of(deeper.map(child => child.parent() else digests.root)) {
          inspect_descent(mirror.id, disputed, parent)
        }
      }
      (:poll(asked), :tell(ours)) if ours.map(digest => digest.branch) == asked => {}
      (:ask(leaf, seen), :offer(_, patch)) if leaf == branch =>
        inspect_patch(mirror.id, seen, patch)
      (:offer(leaf, theirs), :finish(_, patch)) if leaf == branch =>
        inspect_patch(mirror.id, theirs.seen, patch)
      else => fail Violation { mirror: mirror.id, place: :branch(branch), offense: :uncalled_for }
    }
  }
}

// The branch that a reply descends into, or the leaf that it repairs.
fn subject_of(reply: Message) -> Branch {
  match reply {
    :compare(ours) | :tell(ours) => ours.first()?.branch.parent() else digests.root
    :poll(branches) => branches.first()?.parent() else digests.root
    :ask(leaf, _) | :offer(leaf, _) | :finish(leaf, _) => leaf
  }
}

fn are_children(sent: [Digest], branch: Branch) -> Bool {
  sent.all(digest => digest.branch.parent() == branch)
}

// The branches for which a message has a fingerprint that isn't the mirror's own.
fn disputed_in(heard: Message, mirror: Mirror) -> Set<Branch> {
  var disputed = Set<Branch>()
  if heard is :compare(theirs) | :tell(theirs) {
    for digest in theirs {
      if digest != mirror.digest(digest.branch) { disputed.add(digest.branch) }
    }
  }

  disputed
}

fn inspect_descent(mirror: MirrorId, disputed: Set<Branch>, branch: Branch) {
  if not disputed.has(branch) {
    fail Violation { mirror, place: :branch(branch), offense: :needless_descent }
  }
}

fn inspect_patch(mirror: MirrorId, known: Seen, patch: Patch) {
  for stamp, version in patch.news {
    if known.has(stamp) {
      fail Violation { mirror, place: :tile(version.tile), offense: :needless_version }
    }
  }
}
