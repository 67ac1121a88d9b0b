// Runs mirrors on the simulated network, in simulated time, while the referee watches. Any method
// that changes a mirror fails with a Violation if that breaks a rule.
import random
import ./agreements { Agreements }
import ./backups { Backup }
import ./buckets { Content, Image, Version }
import ./digests { Branch }
import ./mirrors { Message, Mirror, Policy, Saved }
import ./network { Faults, Network, Packet, Span }
import ./outboxes { Outbox }
import ./referee { Referee }
import ./reply_checks
import ./rosters { Roster }
import ./stamps { MirrorId, Seen, Stamp }
import ./surveys { Survey }
import ./tiles { Tile }
import ./violations { Violation }
import ./write_log { WriteLog }

// Each mirror purges and begins a repair once in this time.
const round_length = 1s

// `skew` is the most that two mirrors' clocks differ by.
pub data Setup { seed: Int, policy: Policy, faults: Faults, skew: Span, is_traced: Bool = false }

pub type Names = List<Text> where it.size >= 2

type State = running(Mirror) | crashed(Saved) | gone

data Node {
  state: State,
  clock_at_start: Moment,
  outbox: Outbox = Outbox.new(),
  survey: Survey? = none,  // It has one while it's filling or leaving.
  filling_since: Duration? = none,
}

fn Node.disk(self) -> read Saved {
  match @state {
    :running(mirror) => mirror.buckets
    :crashed(saved) => saved
    :gone => panic("only members have disks")
  }
}

pub table Status | refusal: Refusal? {
  serving        | none
  filling        | :filling
  leaving        | :leaving
  down           | :down
  gone           | :gone
}

pub table Refusal     | description: Str {
  serving             | "the mirror is serving"
  down                | "the mirror is down"
  filling             | "the mirror is filling"
  leaving             | "the mirror is leaving"
  gone                | "the mirror is gone"
  already_leaving     | "the mirror is already leaving"
  too_few_would_stay  | "two mirrors must stay"
  already_running     | "the mirror is already running"
  nothing_to_withdraw | "the mirror has no image of that tile"
  no_backup           | "there is no backup"
}

pub type Cluster {
  pub readonly names: Names,
  pub readonly now: Duration = 0s,
  pub readonly network: Network,
  pub readonly log: WriteLog = WriteLog.new(),
  pub readonly referee: Referee,
  pub readonly roster: Roster,
  pub readonly longest_filling: Duration = 0s,
  setup: Setup,
  nodes: List<Node>,
  agreements: Agreements = Agreements.new(),
  backups: Map<MirrorId, Backup> = Map(),  // Each mirror's latest, which outlasts its disk.
  clock_rng: random.Rng,                   // Sets the clocks of mirrors that join.
  round: Size = 0,
  turn: MirrorId = 0,
  turn_count: Size,  // A mirror that joins has its first turn in the next round.
}

pub fn Cluster.new(names: Names, setup: Setup) -> Cluster {
  var rng = random.new(setup.seed)
  nodes = List.filled_by(names.size, id => Node {
    state: :running(Mirror.start(id, id, setup.policy, Map())),
    clock_at_start: Moment.epoch() + network.random_span(edit rng, setup.skew),
  })

  Cluster {
    names,
    network: Network.new(setup.faults, rng),
    referee: Referee.new(names.size),
    roster: Roster.new(names.size),
    setup,
    nodes,
    clock_rng: random.stream(setup.seed, 2),
    turn_count: names.size,
  }
}

// Returns none while the mirror is down, and once it's gone.
pub fn Cluster.mirror(self, id: MirrorId) -> edit Mirror? {
  if edit @nodes[id].state is :running(mirror) { mirror } else { none }
}

pub fn Cluster.status(self, id: MirrorId) -> Status {
  match @nodes[id].state {
    :gone => :gone
    :crashed(_) => :down
    :running(_) if not @roster.is_staying(id) => :leaving
    :running(_) => if @nodes[id].survey is none { :serving } else { :filling }
  }
}

fn Cluster.refuse_if_gone(self, id: MirrorId) {
  if @status(id) is :gone { fail Refusal.gone }
}

fn Cluster.refuse_unless_serving(self, id: MirrorId) {
  if @status(id).refusal is some(refusal) { fail refusal }
}

// Returns what a reader gets.
pub fn Cluster.look_up(self, id: MirrorId, tile: Tile) -> Content? {
  @refuse_unless_serving(id)
  (@mirror(id) else panic("it's serving")).look_up(tile)
}

fn Cluster.clock(self, id: MirrorId) -> Moment { @nodes[id].clock_at_start + @now }

pub fn Cluster.publish(edit self, id: MirrorId, tile: Tile, image: Image) {
  @write(id, tile, :image(image))
}

pub fn Cluster.withdraw(edit self, id: MirrorId, tile: Tile) { @write(id, tile, :marker) }

fn Cluster.write(edit self, id: MirrorId, tile: Tile, take content: Content) {
  @refuse_unless_serving(id)
  now = @clock(id)
  edit mirror = @mirror(id) else panic("it's serving")
  leaf = digests.leaf_of(tile, mirror.policy.depth)
  overwrote = write_log.held_of(mirror.buckets, leaf, tile)
  stamp = match content {
    :image(image) => mirror.publish(tile, image, now)
    :marker => mirror.withdraw(tile, now) else fail Refusal.nothing_to_withdraw
  }

  version = Version { tile, content, written_at: now, written_by: id }
  referee.inspect_stamp(@log, leaf, stamp, version)
  @log.record(leaf, stamp, version, overwrote)
  @inspect(id, leaf)
}

// Call this whenever a bucket may have changed.
fn Cluster.inspect(edit self, id: MirrorId, leaf: Branch) {
  @agreements.note_change(id, leaf)
  :running(mirror) = @nodes[id].state else panic("only a running mirror changes")
  bucket = mirror.buckets.get(leaf) else return  // A leaving mirror may have declined the patch.
  @referee.inspect(@log, id, leaf, bucket.versions)
}

pub fn Cluster.crash(edit self, id: MirrorId) {
  @refuse_if_gone(id)
  mirror = @mirror(id) else fail Refusal.down
  @nodes[id].state = :crashed(mirror.buckets)
  @nodes[id].outbox = Outbox.new()  // It's only kept in memory.
}

pub fn Cluster.restart(edit self, id: MirrorId) {
  @refuse_if_gone(id)
  :crashed(saved) = @nodes[id].state else fail Refusal.already_running
  @nodes[id].state = :running(Mirror.start(id, @roster.disk_of(id), @setup.policy, saved))
  @agreements.forget(id)
}

pub fn Cluster.join(edit self, name: Text) {
  id = @roster.join()
  @names.push(name)
  clock_at_start = Moment.epoch() + network.random_span(edit @clock_rng, @setup.skew)
  @nodes.push(@empty_node(id, clock_at_start))
  @referee.begin_filling(@log, id)
}

fn Cluster.empty_node(self, id: MirrorId, clock_at_start: Moment) -> Node {
  Node {
    state: :running(Mirror.start(id, @roster.disk_of(id), @setup.policy, Map())),
    clock_at_start,
    survey: Survey.to_fill(@roster.edition),
    filling_since: @now,
  }
}

// Call this when any filling ends, or is cut short.
fn Cluster.time_filling(edit self, id: MirrorId) {
  if @nodes[id].filling_since.take() is some(start) {
    @longest_filling = max(@longest_filling, @now - start)
  }
}

// Destroys a mirror's disk. Returns the writes that were lost, in the order that they were made.
pub fn Cluster.wipe(edit self, id: MirrorId) -> List<Version> {
  @refuse_if_gone(id)
  lost = @known_only_to(id)
  if @roster.is_staying(id) {
    @time_filling(id)
    @roster.replace_disk(id)
    @note_loss(id)
    @nodes[id] = @empty_node(id, @nodes[id].clock_at_start)
    @referee.begin_filling(@log, id)
  } else {
    @remove(id)
  }

  @referee.inspect_losses(@log, lost)
  @log.write_off(lost)
}

pub fn Cluster.retire(edit self, id: MirrorId) {
  @refuse_if_gone(id)
  if not @roster.is_staying(id) { fail Refusal.already_leaving }
  if not @roster.retire(id) { fail Refusal.too_few_would_stay }
  @time_filling(id)
  @nodes[id].survey = Survey.to_hand_over(@roster.edition)
}

fn Cluster.remove(edit self, id: MirrorId) {
  @roster.remove(id)
  @nodes[id] = Node { state: :gone, clock_at_start: @nodes[id].clock_at_start }
  @note_loss(id)
}

// Finds the writes that no other member has heard of. Only the simulator can tell, by reading every
// disk, and the mirrors never learn of it.
fn Cluster.known_only_to(self, id: MirrorId) -> Map<Branch, Set<Stamp>> {
  var found = Map<Branch, Set<Stamp>>()
  for leaf, bucket in @nodes[id].disk() {
    var elsewhere = Seen.new()
    for peer in @roster.members {
      if peer != id and @nodes[peer].disk().get(leaf) is some(theirs) {
        elsewhere.add_all(theirs.seen)
      }
    }

    stamps = bucket.seen.beyond(elsewhere)
    if not stamps.is_empty() { found[leaf] = Set.of(stamps) }
  }

  found
}

// The list of members is known at once, so this reaches the mirrors that are down too.
fn Cluster.note_loss(edit self, id: MirrorId) {
  @agreements.forget(id)
  @referee.forget(id)
  for edit node in @nodes {
    if edit node.survey is some(survey) { survey.note_loss(id, @roster.edition) }
  }
}

pub fn Cluster.back_up(edit self, id: MirrorId) {
  @refuse_if_gone(id)
  @backups[id] = Backup.of(@nodes[id].disk())
}

// Adds the source's latest backup to a filling mirror's disk, and begins its survey again. Returns
// how many tiles the backup has.
pub fn Cluster.restore(edit self, id: MirrorId, source: MirrorId) -> Int {
  status = @status(id)
  if status is not :filling { fail (status.refusal else Refusal.serving) }
  backup = @backups.get(source) else fail Refusal.no_backup

  :running(mirror) = edit @nodes[id].state else panic("it's filling")
  for leaf, patch in backup.patches {
    sound = patch.without(@log.ledger(leaf).lineage().left_out(patch.seen))
    _ = mirror.receive(:finish(leaf, sound)) catch _ { panic("a backup suits any mirror") }
    @agreements.note_change(id, leaf)
    @referee.inspect(@log, id, leaf, mirror.buckets[leaf].versions)
    referee.inspect_restore(@log, mirror, leaf, patch.seen)
  }

  // The backup may have images that a peer has withdrawn since this mirror caught up with it.
  @roster.note_restore()
  @nodes[id].survey = Survey.to_fill(@roster.edition)
  @referee.begin_filling(@log, id)
  backup.tile_count()
}

// Cuts these mirrors off from the rest, in place of any earlier split.
pub fn Cluster.split(edit self, ids: [MirrorId]) {
  for id in ids { @refuse_if_gone(id) }
  @network.cut_off = Set.of(ids)
}

pub fn Cluster.heal(edit self) { @network.cut_off.clear() }

pub fn Cluster.run_for(edit self, span: Duration) {
  end = @now + span
  loop {
    // The mirrors' turns are spread evenly over each round.
    next_turn = round_length * @round + round_length * (@turn + 1) / @turn_count
    if @network.land(min(next_turn, end)) is some(flight) {
      @now = flight.arrival
      @deliver(flight.packet)
    } else if next_turn <= end {
      @now = next_turn
      @take_turn(@turn)
      @turn += 1
      if @turn == @turn_count {
        @round += 1
        @turn = 0
        @turn_count = @nodes.size
      }
    } else {
      @now = end
      return
    }
  }
}

fn Cluster.take_turn(edit self, id: MirrorId) {
  now = @clock(id)
  @nodes[id].outbox = Outbox.new()
  edit mirror = @mirror(id) else return
  purged = mirror.purge(now)
  message = mirror.begin_repair()
  for leaf in purged {
    if @setup.is_traced { @announce("  {@names[id]} purges markers in {leaf}") }
    @inspect(id, leaf)
  }

  partner = @roster.partner(id, @round)
  @send(id, partner, message)

  edit survey = @nodes[id].survey else return
  for (peer, poll) in survey.polls(partner, @roster) { @send(id, peer, poll) }
}

fn Cluster.deliver(edit self, packet: Packet) {
  if not @network.connects(packet.from, packet.to)
      or @mirror(packet.to) is none
      or not @roster.heeds(packet.from, packet.sent_under) {
    @network.count_stopped()
    @trace_packet("-x", packet)
    return
  }

  @trace_packet("->", packet)
  edit node = @nodes[packet.to]
  :running(mirror) = edit node.state else panic("it's running")
  replies = (if edit node.survey is some(survey) {
    survey.receive(edit mirror, @roster, packet.from, packet.sent_under, packet.message)
  } else {
    mirror.receive(packet.message)
  }) catch _ {
    if packet.sent_under < mirror.disk { return }  // The patch was made for the disk that it lost.
    panic("patches go to the mirror that asked for them, and only a wipe makes it forget")
  }

  reply_checks.inspect_replies(mirror, packet.message, replies)
  if packet.message is :offer(leaf, _) | :finish(leaf, _) { @inspect(packet.to, leaf) }
  for message in take replies {
    if @nodes[packet.to].outbox.admit(packet.from, message) {
      @send(packet.to, packet.from, message)
    }
  }

  if @nodes[packet.to].survey is some(survey) and survey.is_over(packet.to, @roster) {
    @end_survey(packet.to, packet.from)
  }
}

// A filling mirror begins to serve, and a leaving one goes, after a message from that peer.
fn Cluster.end_survey(edit self, id: MirrorId, peer: MirrorId) {
  :running(mirror) = @nodes[id].state else panic("it has just had a message")
  if @roster.is_staying(id) {
    @referee.end_filling(@log, mirror)
    @nodes[id].survey = none
    @time_filling(id)
  } else {
    referee.inspect_handover(
      mirror,
      if @roster.is_staying(peer) { @nodes[peer].disk() } else { Saved() },
    )
    @remove(id)
  }

  if @setup.is_traced { @announce("  {@names[id]} is {@status(id).name}") }
}

fn Cluster.send(edit self, from: MirrorId, to: MirrorId, take message: Message) {
  packet = Packet { from, to, sent_under: @roster.edition, message }
  if not @network.send(@now, packet) { @trace_packet("-x", packet) }
}

fn Cluster.trace_packet(self, arrow: Str, packet: Packet) {
  if @setup.is_traced {
    @announce("  {@names[packet.from]} {arrow} {@names[packet.to]}  {packet.message}")
  }
}

// The mirrors still differed, or held markers, long after the last thing that could explain it.
pub type NeverSettled {}

// Pauses the network's faults until the running mirrors on each side of any split agree, and their
// surveys have gone as far as they can. Messages that were delayed earlier may still be on their
// way. Returns how long it took.
pub fn Cluster.settle(edit self) -> Duration {
  @run_calmly_until((edit cluster) => not cluster.can_survey_further() and cluster.agrees())
}

// Ends a run. Brings every mirror back, lets the network settle and all markers expire, and has the
// referee check what's left. Returns how long the mirrors took to first agree.
pub fn Cluster.finish(edit self) -> Duration {
  @heal()

  // It only refuses if the mirror is running.
  for id in copy @roster.members {
    @restart(id) catch _ {}
  }

  time_to_agree = @settle()
  _ = @run_calmly_until((edit cluster) => cluster.is_at_rest())

  nothing = Map<Stamp, Version>()
  for leaf in @referee.leaves() {
    for id in @roster.members {
      :running(mirror) = @nodes[id].state else panic("every member was restarted")
      @referee.audit(@log, id, leaf, mirror.buckets.get(leaf)?.versions else nothing)
    }
  }

  time_to_agree
}

fn Cluster.run_calmly_until(edit self, is_done: fn(edit Cluster) -> Bool) -> Duration {
  // Once the last delayed message has landed and the last marker has expired, it takes a round to
  // purge and to empty the outboxes. Then each mirror meets all of the others in fewer rounds than
  // there are mirrors. A survey may need to meet them all a few times more.
  start = @now
  quiet_from = max(start + @setup.policy.marker_life + @setup.skew, @network.last_delayed_arrival)
  meetings = 1 + 3 * @nodes.count(node => node.survey is not none)
  deadline = quiet_from + round_length * (@nodes.size + 2) * meetings

  @network.is_calm = true
  while not is_done(edit self) {
    if @now > deadline { fail NeverSettled {} }
    @run_for(round_length)
  }

  @network.is_calm = false
  @now - start
}

fn Cluster.can_survey_further(self) -> Bool {
  running = @roster.members.filter(id => @mirror(id) is not none)
  running.any(
    id => @nodes[id].survey is some(survey)
      and running.any(
        peer => peer != id and @network.connects(id, peer) and survey.needs(peer, @roster)
      )
  )
}

fn Cluster.agrees(edit self) -> Bool {
  var firsts = Map<Bool, MirrorId>()  // The first running mirror on each side of the split.
  for id in 0..@nodes.size {
    if @mirror(id) is none { continue }

    first = firsts.get_or_insert(@network.cut_off.has(id), id)
    if first != id and not @agreements.check((first, id), @nodes[first].disk(), @nodes[id].disk()) {
      return false
    }
  }

  true
}

fn Cluster.is_at_rest(edit self) -> Bool {
  @now >= @network.last_delayed_arrival
    and not @nodes.any(node => node.state is :running(mirror) and mirror.has_markers())
    and @agrees()  // This comes last because it reads the disks.
}

// Prints a line that begins with the simulated time.
pub fn Cluster.announce(self, text: Str) {
  Console.print("{@now.float_seconds().to_fixed(3).pad_start(9)}s  {text}")
}

pub fn Cluster.explain(self, violation: Violation) -> Text {
  Violation { mirror, place, offense } = violation
  "a rule was broken at {@now}, for {place}: {@names[mirror]} {offense.description}"
}
