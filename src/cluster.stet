// Runs mirrors on the simulated network, in simulated time, while the referee watches. Any method
// that changes a mirror fails with a Violation if that breaks a rule.
//
// This file has the cluster's state, and what its parts share. Each part is one job.
import random
import ./agreements { Agreements }
import ./backups { Backup }
import ./buckets { Content, Image, Version }
import ./digests { Branch }
import ./mirrors { Message, Mirror, Policy, Saved }
import ./network { Faults, Network, Packet, Span }
import ./nodes { Node, Status }
import ./outboxes { Outbox }
import ./referee { Referee }
import ./reply_checks
import ./rosters { Roster }
import ./seeds { Stream }
import ./stamps { MirrorId, Seen, Stamp }
import ./tiles { Tile }
import ./turns { Turn, round_length }
import ./violations { Violation }
import ./write_log { WriteLog }

part cluster/writes, cluster/outages, cluster/filling, cluster/leaving, cluster/wipes
part cluster/restores, cluster/rounds, cluster/settling, cluster/tracing

// `skew` is the most that two mirrors' clocks differ by.
pub data Setup { seed: Int, policy: Policy, faults: Faults, skew: Span, is_traced: Bool = false }

pub type Names = List<Text> where it.size >= 2

pub table Refusal     | description: Str {
  serving             | "the mirror is serving"
  down                | "the mirror is down"
  filling             | "the mirror is filling"
  leaving             | "the mirror is leaving"
  gone                | "the mirror is gone"
  already_leaving     | "the mirror is already leaving"
  too_few_would_stay  | "two mirrors must stay"
  already_running     | "the mirror is already running"
  nothing_to_withdraw | "the mirror has no image of that tile"
  no_backup           | "there is no backup"
}

// Why a mirror refuses a request that needs it to have some other status.
table refusal_when(status: Status) -> Refusal {
  :serving => :serving
  :filling => :filling
  :leaving => :leaving
  :down    => :down
  :gone    => :gone
}

pub type Cluster {
  pub readonly names: Names,
  pub readonly now: Duration = 0s,
  pub readonly network: Network,
  pub readonly log: WriteLog = WriteLog.new(),
  pub readonly referee: Referee,
  pub readonly roster: Roster,
  pub readonly longest_filling: Duration = 0s,
  setup: Setup,
  nodes: List<Node>,
  agreements: Agreements = Agreements.new(),
  backups: Map<MirrorId, Backup> = Map(),  // Each mirror's latest, which outlasts its disk.
  clock_rng: random.Rng,                   // Sets the clocks of mirrors that join.
  next_turn: Turn,
}

pub fn Cluster.new(names: Names, setup: Setup) -> Cluster {
  var rng = Stream.network.open(setup.seed)
  nodes = List.filled_by(names.size, id => {
    Node.new(Mirror.start(id, id, setup.policy, Map()), draw_clock(edit rng, setup.skew))
  })

  Cluster {
    names,
    network: Network.new(setup.faults, rng),
    referee: Referee.new(names.size),
    roster: Roster.new(names.size),
    setup,
    nodes,
    clock_rng: Stream.joining_clocks.open(setup.seed),
    next_turn: Turn.first(names.size),
  }
}

// Returns what a new mirror's clock showed when the run began.
fn draw_clock(edit rng: random.Rng, skew: Span) -> Moment {
  Moment.epoch() + network.random_span(edit rng, skew)
}

pub fn Cluster.status(self, id: MirrorId) -> Status { @nodes[id].status() }

fn Cluster.refuse_if_gone(self, id: MirrorId) {
  if @status(id) is :gone { fail Refusal.gone }
}

fn Cluster.refuse_unless(self, id: MirrorId, needed: Status) {
  if @status(id) != needed { fail refusal_when(@status(id)) }
}

fn Cluster.clock(self, id: MirrorId) -> Moment { @nodes[id].clock_at_start + @now }

// Call this whenever a bucket may have changed.
fn Cluster.inspect(edit self, id: MirrorId, leaf: Branch) {
  @agreements.note_change(id, leaf)

  // There may be none, if a leaving mirror has declined a patch.
  bucket = @nodes[id].disk().get(leaf) else return
  @referee.inspect(@log, id, leaf, bucket.versions)
}

fn Cluster.start_mirror(self, id: MirrorId, saved: Saved) -> Mirror {
  Mirror.start(id, @roster.disk_of(id), @setup.policy, saved)
}
