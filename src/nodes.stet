// A node is the simulated machine that one mirror runs on.
import ./mirrors { Message, Mirror, Saved }
import ./network { Packet }
import ./outboxes { Outbox }
import ./rosters { Edition, Roster }
import ./surveys { Survey }

// What a member is doing. Like its buckets, this outlasts a crash.
type Phase = serving | filling(Survey, since: Duration) | leaving(Survey)

// All of a mirror's own condition. The roster only has what its peers know of it.
type Condition = running(Mirror, Phase) | crashed(Saved, Phase) | gone

// A mirror's condition, as a script names it.
pub type Status = serving | filling | leaving | down | gone

pub type Node {
  condition: Condition,
  pub readonly clock_at_start: Moment,
  pub outbox: Outbox = Outbox.new(),
}

pub fn Node.new(take mirror: Mirror, clock_at_start: Moment) -> Node {
  Node { condition: :running(mirror, :serving), clock_at_start }
}

pub fn Node.status(self) -> Status {
  match @condition {
    :running(_, :serving) => :serving
    :running(_, :filling(_, _)) => :filling
    :running(_, :leaving(_)) => :leaving
    :crashed(_, _) => :down
    :gone => :gone
  }
}

pub fn Node.is_running(self) -> Bool { @condition is :running(_, _) }

pub fn Node.mirror(self) -> edit Mirror {
  :running(mirror, _) = edit @condition else panic("the mirror isn't running")
  mirror
}

pub fn Node.disk(self) -> read Saved {
  match @condition {
    :running(mirror, _) => mirror.buckets
    :crashed(saved, _) => saved
    :gone => panic("only members have disks")
  }
}

fn Node.phase(self) -> edit Phase {
  :running(_, phase) | :crashed(_, phase) = edit @condition else panic("the mirror is gone")
  phase
}

// A member has one while it's filling or leaving, even if it's down.
pub fn Node.survey(self) -> edit Survey? {
  :running(_, phase) | :crashed(_, phase) = edit @condition else return none
  if edit phase is :filling(survey, _) | :leaving(survey) { survey } else { none }
}

pub fn Node.filling_since(self) -> Duration? {
  if @phase() is :filling(_, since) { since } else { none }
}

// If it's filling already, its survey begins again, but that still counts as the same filling.
pub fn Node.begin_filling(edit self, edition: Edition, now: Duration) {
  since = @filling_since() else now
  @phase() = :filling(Survey.to_fill(edition), since)
}

pub fn Node.begin_serving(edit self) { @phase() = :serving }

pub fn Node.begin_leaving(edit self, edition: Edition) {
  @phase() = :leaving(Survey.to_hand_over(edition))
}

pub fn Node.go(edit self) {
  @condition = :gone
  @outbox = Outbox.new()
}

// Moves the phase out, for a new condition to have. A copy would be slow if its survey is large.
fn Node.take_phase(edit self) -> Phase { replace(edit @phase(), :serving) }

pub fn Node.crash(edit self) {
  phase = @take_phase()
  @condition = :crashed(@disk(), phase)
  @outbox = Outbox.new()  // It's only kept in memory.
}

// Runs a mirror that has been started from this node's disk.
pub fn Node.restart(edit self, take mirror: Mirror) {
  phase = @take_phase()
  @condition = :running(mirror, phase)
}

// Returns the mirror's replies, or none if the message is a patch for a disk that it has lost.
pub fn Node.receive(edit self, packet: Packet, roster: Roster) -> List<Message>? {
  :running(mirror, phase) = edit @condition else panic("only a running mirror gets messages")
  match edit phase {
    :serving => mirror.receive(packet.message)
    :filling(survey, _) | :leaving(survey) =>
      survey.receive(edit mirror, roster, packet.from, packet.sent_under, packet.message)
  } catch _ {
    if roster.predates_disk(packet.to, packet.sent_under) { return none }
    panic("patches go to the mirror that asked for them, and only a wipe makes it forget")
  }
}
