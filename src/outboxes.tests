import ./buckets { Bucket }
import ./digests { root }
import ./mirrors { Digest }
import ./stamps { Seen }

test "each step about each branch goes to each peer, but only once" {
  patch = Bucket.new().patch_for(Seen.new())
  var outbox = Outbox.new()
  for is_first in [true, false] {
    for branch in root.children() {
      compare = Message.compare(branch.children()
        .map(child => Digest { branch: child, fingerprint: [0; 32] }))
      for reply in [
        compare,
        :ask(branch, Seen.new()),
        :offer(branch, patch),
        :finish(branch, patch),
        :poll([branch]),
        :tell([Digest { branch, fingerprint: [0; 32] }]),
      ] {
        for peer in 0..2 { expect outbox.admit(peer, reply) == is_first }
      }
    }
  }
}
