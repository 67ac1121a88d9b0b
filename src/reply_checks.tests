// These tests make up a mirror's replies, mostly faulty ones.
import ./digests { root }
import ./helpers { harbor, mirror_with_harbor }

fn other_than(digest: Digest) -> Digest { Digest { ..digest, fingerprint: [7; 32] } }

test "a mirror may descend only into a branch whose fingerprint it was sent, and disputes" {
  mirror = mirror_with_harbor()
  leaf = mirror.leaf_of(harbor)
  (branch, reply) = each(
    (root, Message.compare(root.children().map(child => mirror.digest(child)))),
    (leaf, Message.ask(leaf, mirror.buckets[leaf].seen)),
  )

  ours = mirror.digest(branch)
  elsewhere = other_than(mirror.digest(Branch { level: 1, prefix: 15 - leaf.prefix }))
  inspect_replies(mirror, :compare([elsewhere, other_than(ours)]), [reply])

  needless = Violation { mirror: 0, place: :branch(branch), offense: :needless_descent }
  expect inspect_replies(mirror, :compare([elsewhere, ours]), [reply]) fails needless
  expect inspect_replies(mirror, :compare([elsewhere]), [reply]) fails needless
}

test "a survey may descend only into a branch that it disputes" {
  mirror = mirror_with_harbor()
  leaf = mirror.leaf_of(harbor)
  (branch, reply) = each((root, Message.poll(root.children())), (leaf, mirror.descend(leaf)))
  ours = mirror.digest(branch)
  inspect_replies(mirror, :tell([other_than(ours)]), [reply])

  needless = Violation { mirror: 0, place: :branch(branch), offense: :needless_descent }
  expect inspect_replies(mirror, :tell([ours]), [reply]) fails needless
}

test "a patch may not carry a version that the peer said it had seen" {
  mirror = mirror_with_harbor()
  leaf = mirror.leaf_of(harbor)
  bucket = mirror.buckets[leaf]
  (whole, lean) = (bucket.patch_for(Seen.new()), bucket.patch_for(bucket.seen))
  inspect_replies(mirror, :ask(leaf, Seen.new()), [:offer(leaf, whole)])
  inspect_replies(mirror, :ask(leaf, bucket.seen), [:offer(leaf, lean)])
  inspect_replies(mirror, :offer(leaf, lean), [:finish(leaf, lean)])

  needless = Violation { mirror: 0, place: :tile(harbor), offense: :needless_version }
  expect inspect_replies(mirror, :ask(leaf, bucket.seen), [:offer(leaf, whole)]) fails needless
  expect inspect_replies(mirror, :offer(leaf, lean), [:finish(leaf, whole)]) fails needless
}

test "a reply may not skip a step, change the subject or go on after the finish" {
  mirror = mirror_with_harbor()
  leaf = mirror.leaf_of(harbor)
  patch = mirror.buckets[leaf].patch_for(Seen.new())
  disputed = Message.compare([other_than(mirror.digest(root))])
  (heard, reply) = each(
    (disputed, Message.offer(leaf, patch)),
    (disputed, mirror.begin_repair()),
    (Message.poll([root]), Message.tell([mirror.digest(leaf)])),
    (Message.ask(root, Seen.new()), Message.offer(leaf, patch)),
    (Message.offer(root, patch), Message.finish(leaf, patch)),
    (Message.finish(leaf, patch), Message.finish(leaf, patch)),
  )

  expect inspect_replies(mirror, heard, [reply]) fails Violation { offense: :uncalled_for, .. }
}
