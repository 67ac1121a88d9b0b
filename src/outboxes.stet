// Keeps a mirror from repeating itself. A repair takes a message for each level of the tree, so if
// every copy of a repeated one were answered, the traffic could double at each level.
//
// A reply that's held back is no different from one that the network lost.
import ./digests { Branch }
import ./mirrors { Message }
import ./stamps { MirrorId }

// One step of a repair. A message that lists branches is known by the first.
type Topic =
  | compare(Branch?)
  | ask(Branch)
  | offer(Branch)
  | finish(Branch)
  | poll(Branch?)
  | tell(Branch?)

fn topic_of(message: Message) -> Topic {
  match message {
    :compare(digests) => :compare(digests.first()?.branch)
    :ask(leaf, _) => :ask(leaf)
    :offer(leaf, _) => :offer(leaf)
    :finish(leaf, _) => :finish(leaf)
    :poll(branches) => :poll(branches.first())
    :tell(digests) => :tell(digests.first()?.branch)
  }
}

// The replies that a mirror has sent in this round. It gets a new one each round, so that a repair
// which was cut short can be tried again.
pub type Outbox { sent: Set<(MirrorId, Topic)> = Set() }

pub fn Outbox.new() -> Outbox { Outbox {} }

// Returns true only for the first reply to that peer on each topic.
pub fn Outbox.admit(edit self, peer: MirrorId, reply: Message) -> Bool {
  @sent.add((peer, topic_of(reply)))
}
