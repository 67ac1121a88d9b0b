// Runs mirrors on the simulated network, in simulated time, while the referee watches. Any method
// that changes a mirror fails with a Violation if that breaks a rule.
import random
import ./buckets { Content, Image, Version }
import ./digests { Branch }
import ./mirrors { Message, Mirror, Policy, Saved }
import ./network { Faults, Network, Packet, Span }
import ./outboxes { Outbox }
import ./referee { Referee, Violation }
import ./stamps { MirrorId, Stamp }
import ./tiles { Tile }

// Each mirror purges and begins a repair once in this time.
const round_length = 1s

// `skew` is the most that two mirrors' clocks differ by.
pub data Setup { seed: Int, policy: Policy, faults: Faults, skew: Span, is_traced: Bool = false }

pub type Names = List<Text> where it.size >= 2

type State = running(Mirror) | crashed(Saved)

data Node { state: State, clock_at_start: Moment, outbox: Outbox = Outbox.new() }

pub table Refusal     | description: Str {
  down                | "the mirror is down"
  already_running     | "the mirror is already running"
  nothing_to_withdraw | "the mirror has no image of that tile"
}

pub type Cluster {
  pub readonly names: Names,
  pub readonly now: Duration = 0s,
  pub readonly network: Network,
  pub readonly referee: Referee,
  setup: Setup,
  nodes: List<Node>,
  turns_taken: Size = 0,
}

pub fn Cluster.new(names: Names, setup: Setup) -> Cluster {
  var rng = random.new(setup.seed)
  nodes = List.filled_by(names.size, id => Node {
    state: :running(Mirror.start(id, id, setup.policy, Map())),
    clock_at_start: Moment.epoch() + network.random_span(edit rng, setup.skew),
  })

  Cluster {
    names,
    network: Network.new(setup.faults, rng),
    referee: Referee.new(names.size),
    setup,
    nodes,
  }
}

// Returns none while the mirror is down.
pub fn Cluster.mirror(self, id: MirrorId) -> edit Mirror? {
  if edit @nodes[id].state is :running(mirror) { mirror } else { none }
}

fn Cluster.clock(self, id: MirrorId) -> Moment { @nodes[id].clock_at_start + @now }

pub fn Cluster.publish(edit self, id: MirrorId, tile: Tile, image: Image) {
  now = @clock(id)
  edit mirror = @mirror(id) else fail Refusal.down
  stamp = mirror.publish(tile, image, now)
  @record(id, stamp, Version { tile, content: :image(image), written_at: now, written_by: id })
}

pub fn Cluster.withdraw(edit self, id: MirrorId, tile: Tile) {
  now = @clock(id)
  edit mirror = @mirror(id) else fail Refusal.down
  stamp = mirror.withdraw(tile, now) else fail Refusal.nothing_to_withdraw
  @record(id, stamp, Version { tile, content: :marker, written_at: now, written_by: id })
}

fn Cluster.record(edit self, id: MirrorId, stamp: Stamp, version: Version) {
  leaf = digests.leaf_of(version.tile, @setup.policy.depth)
  @referee.record(id, leaf, stamp, version)
  @inspect(id, leaf)
}

fn Cluster.inspect(edit self, id: MirrorId, leaf: Branch) {
  :running(mirror) = @nodes[id].state else panic("only a running mirror changes")
  @referee.inspect(id, leaf, mirror.buckets[leaf].versions)
}

pub fn Cluster.crash(edit self, id: MirrorId) {
  mirror = @mirror(id) else fail Refusal.down
  @nodes[id].state = :crashed(mirror.buckets)
  @nodes[id].outbox = Outbox.new()  // It's only kept in memory.
}

pub fn Cluster.restart(edit self, id: MirrorId) {
  :crashed(saved) = @nodes[id].state else fail Refusal.already_running
  @nodes[id].state = :running(Mirror.start(id, id, @setup.policy, saved))
}

// Cuts these mirrors off from the rest, in place of any earlier split.
pub fn Cluster.split(edit self, ids: [MirrorId]) { @network.cut_off = Set.of(ids) }

pub fn Cluster.heal(edit self) { @network.cut_off.clear() }

pub fn Cluster.run_for(edit self, span: Duration) {
  end = @now + span
  loop {
    // The mirrors' turns are spread evenly over each round.
    next_turn = round_length * (@turns_taken + 1) / @nodes.size
    if @network.land(min(next_turn, end)) is some(flight) {
      @now = flight.arrival
      @deliver(flight.packet)
    } else if next_turn <= end {
      @now = next_turn
      @take_turn(@turns_taken % @nodes.size, @turns_taken / @nodes.size)
      @turns_taken += 1
    } else {
      @now = end
      return
    }
  }
}

fn Cluster.take_turn(edit self, id: MirrorId, round: Size) {
  now = @clock(id)
  @nodes[id].outbox = Outbox.new()
  edit mirror = @mirror(id) else return
  purged = mirror.purge(now)
  message = mirror.begin_repair()
  for leaf in purged {
    if @setup.is_traced { @announce("  {@names[id]} purges markers in {leaf}") }
    @inspect(id, leaf)
  }

  @send(Packet { from: id, to: mirrors.partner(id, @nodes.size, round), message })
}

fn Cluster.deliver(edit self, packet: Packet) {
  if not @network.connects(packet.from, packet.to) or @mirror(packet.to) is none {
    @network.count_stopped()
    @trace_packet("-x", packet)
    return
  }

  @trace_packet("->", packet)
  edit mirror = @mirror(packet.to) else panic("it's running")
  replies = mirror.receive(packet.message) catch _ {
    panic("patches go to the mirror that asked for them, and it forgets nothing")
  }

  referee.inspect_replies(mirror, packet.message, replies)
  if packet.message is :offer(leaf, _) | :finish(leaf, _) { @inspect(packet.to, leaf) }
  for message in take replies {
    if @nodes[packet.to].outbox.admit(packet.from, message) {
      @send(Packet { from: packet.to, to: packet.from, message })
    }
  }
}

fn Cluster.send(edit self, packet: Packet) {
  if not @network.send(@now, packet) { @trace_packet("-x", packet) }
}

fn Cluster.trace_packet(self, arrow: Str, packet: Packet) {
  if @setup.is_traced {
    @announce("  {@names[packet.from]} {arrow} {@names[packet.to]}  {packet.message}")
  }
}

// The mirrors still differed, or held markers, long after the last thing that could explain it.
pub type NeverSettled {}

// Pauses the network's faults until the running mirrors on each side of any split agree. Messages
// that were delayed earlier may still be on their way. Returns how long it took.
pub fn Cluster.settle(edit self) -> Duration { @run_calmly_until(cluster => cluster.agrees()) }

// Ends a run. Brings every mirror back, lets the network settle and all markers expire, and has the
// referee check what's left. Returns how long the mirrors took to first agree.
pub fn Cluster.finish(edit self) -> Duration {
  @heal()

  // It only refuses if the mirror is running.
  for id in 0..@nodes.size {
    @restart(id) catch _ {}
  }

  time_to_agree = @settle()
  _ = @run_calmly_until(cluster => cluster.is_at_rest())

  nothing = Map<Stamp, Version>()
  for leaf in @referee.leaves() {
    for id, node in @nodes {
      :running(mirror) = node.state else panic("every mirror was restarted")
      @referee.audit(id, leaf, mirror.buckets.get(leaf)?.versions else nothing)
    }
  }

  time_to_agree
}

fn Cluster.run_calmly_until(edit self, is_done: fn(Cluster) -> Bool) -> Duration {
  // Once the last delayed message has landed and the last marker has expired, it takes a round to
  // purge and to empty the outboxes. Then each mirror meets all of the others in fewer rounds than
  // there are mirrors.
  start = @now
  quiet_from = max(start + @setup.policy.marker_life + @setup.skew, @network.last_delayed_arrival)
  deadline = quiet_from + round_length * (@nodes.size + 2)

  @network.is_calm = true
  while not is_done(self) {
    if @now > deadline { fail NeverSettled {} }
    @run_for(round_length)
  }

  @network.is_calm = false
  @now - start
}

// This compares the buckets themselves, since the fingerprints are among the things on trial.
fn Cluster.agrees(self) -> Bool {
  var firsts = Map<Bool, MirrorId>()  // The first running mirror on each side of the split.
  for id in 0..@nodes.size {
    mirror = @mirror(id) else continue
    first = @mirror(firsts.get_or_insert(@network.cut_off.has(id), id)) else panic("it's running")
    if first.id != id and not (is_matched_in(mirror, first) and is_matched_in(first, mirror)) {
      return false
    }
  }

  true
}

// A bucket that has heard of no writes is as good as none.
fn is_matched_in(mirror: Mirror, other: Mirror) -> Bool {
  mirror.buckets.all(
    (leaf, bucket) => bucket.seen.latest.is_empty() or other.buckets.get(leaf) == bucket
  )
}

fn Cluster.is_at_rest(self) -> Bool {
  @now >= @network.last_delayed_arrival
    and not @nodes.any(node => node.state is :running(mirror) and mirror.has_markers())
    and @agrees()  // This comes last because it reads every version.
}

// Prints a line that begins with the simulated time.
pub fn Cluster.announce(self, text: Str) {
  Console.print("{@now.float_seconds().to_fixed(3).pad_start(9)}s  {text}")
}

pub fn Cluster.explain(self, violation: Violation) -> Text {
  Violation { mirror, place, offense } = violation
  "a rule was broken at {@now}, for {place}: {@names[mirror]} {offense.description}"
}
