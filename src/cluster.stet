// Runs mirrors on the simulated network, in simulated time, while the referee watches. Any method
// that changes a mirror fails with a Violation if that breaks a rule.
import random
import ./agreements { Agreements }
import ./backups { Backup }
import ./buckets { Content, Image, Version }
import ./digests { Branch }
import ./mirrors { Message, Mirror, Policy, Saved }
import ./network { Faults, Network, Packet, Span }
import ./nodes { Node, Status }
import ./outboxes { Outbox }
import ./referee { Referee }
import ./reply_checks
import ./rosters { Roster }
import ./stamps { MirrorId, Seen, Stamp }
import ./tiles { Tile }
import ./turns { Turn, round_length }
import ./violations { Violation }
import ./write_log { WriteLog }

// `skew` is the most that two mirrors' clocks differ by.
pub data Setup { seed: Int, policy: Policy, faults: Faults, skew: Span, is_traced: Bool = false }

pub type Names = List<Text> where it.size >= 2

pub table Refusal     | description: Str {
  serving             | "the mirror is serving"
  down                | "the mirror is down"
  filling             | "the mirror is filling"
  leaving             | "the mirror is leaving"
  gone                | "the mirror is gone"
  already_leaving     | "the mirror is already leaving"
  too_few_would_stay  | "two mirrors must stay"
  already_running     | "the mirror is already running"
  nothing_to_withdraw | "the mirror has no image of that tile"
  no_backup           | "there is no backup"
}

// Why a mirror refuses a request that needs it to have some other status.
table refusal_when(status: Status) -> Refusal {
  :serving => :serving
  :filling => :filling
  :leaving => :leaving
  :down    => :down
  :gone    => :gone
}

pub type Cluster {
  pub readonly names: Names,
  pub readonly now: Duration = 0s,
  pub readonly network: Network,
  pub readonly log: WriteLog = WriteLog.new(),
  pub readonly referee: Referee,
  pub readonly roster: Roster,
  pub readonly longest_filling: Duration = 0s,
  setup: Setup,
  nodes: List<Node>,
  agreements: Agreements = Agreements.new(),
  backups: Map<MirrorId, Backup> = Map(),  // Each mirror's latest, which outlasts its disk.
  clock_rng: random.Rng,                   // Sets the clocks of mirrors that join.
  next_turn: Turn,
}

pub fn Cluster.new(names: Names, setup: Setup) -> Cluster {
  var rng = random.new(setup.seed)
  nodes = List.filled_by(names.size, id => {
    Node.new(Mirror.start(id, id, setup.policy, Map()), draw_clock(edit rng, setup.skew))
  })

  Cluster {
    names,
    network: Network.new(setup.faults, rng),
    referee: Referee.new(names.size),
    roster: Roster.new(names.size),
    setup,
    nodes,
    clock_rng: random.stream(setup.seed, 2),
    next_turn: Turn.first(names.size),
  }
}

// Returns what a new mirror's clock showed when the run began.
fn draw_clock(edit rng: random.Rng, skew: Span) -> Moment {
  Moment.epoch() + network.random_span(edit rng, skew)
}

pub fn Cluster.status(self, id: MirrorId) -> Status { @nodes[id].status() }

fn Cluster.refuse_if_gone(self, id: MirrorId) {
  if @status(id) is :gone { fail Refusal.gone }
}

fn Cluster.refuse_unless(self, id: MirrorId, needed: Status) {
  if @status(id) != needed { fail refusal_when(@status(id)) }
}

// Returns what a reader gets.
pub fn Cluster.look_up(self, id: MirrorId, tile: Tile) -> Content? {
  @refuse_unless(id, :serving)
  @nodes[id].mirror().look_up(tile)
}

fn Cluster.clock(self, id: MirrorId) -> Moment { @nodes[id].clock_at_start + @now }

pub fn Cluster.publish(edit self, id: MirrorId, tile: Tile, image: Image) {
  @write(id, tile, :image(image))
}

pub fn Cluster.withdraw(edit self, id: MirrorId, tile: Tile) { @write(id, tile, :marker) }

fn Cluster.write(edit self, id: MirrorId, tile: Tile, take content: Content) {
  @refuse_unless(id, :serving)
  now = @clock(id)
  edit mirror = @nodes[id].mirror()
  leaf = digests.leaf_of(tile, mirror.policy.depth)
  overwrote = write_log.held_of(mirror.buckets, leaf, tile)
  stamp = match content {
    :image(image) => mirror.publish(tile, image, now)
    :marker => mirror.withdraw(tile, now) else fail Refusal.nothing_to_withdraw
  }

  version = Version { tile, content, written_at: now, written_by: id }
  referee.inspect_stamp(@log, leaf, stamp, version)
  @log.record(leaf, stamp, version, overwrote)
  @inspect(id, leaf)
}

// Call this whenever a bucket may have changed.
fn Cluster.inspect(edit self, id: MirrorId, leaf: Branch) {
  @agreements.note_change(id, leaf)

  // There may be none, if a leaving mirror has declined a patch.
  bucket = @nodes[id].disk().get(leaf) else return
  @referee.inspect(@log, id, leaf, bucket.versions)
}

pub fn Cluster.crash(edit self, id: MirrorId) {
  if not @nodes[id].is_running() { fail refusal_when(@status(id)) }
  @nodes[id].crash()
}

pub fn Cluster.restart(edit self, id: MirrorId) {
  @refuse_if_gone(id)
  if @nodes[id].is_running() { fail Refusal.already_running }
  @nodes[id].restart(@start_mirror(id, @nodes[id].disk()))
  @agreements.forget(id)
}

fn Cluster.start_mirror(self, id: MirrorId, saved: Saved) -> Mirror {
  Mirror.start(id, @roster.disk_of(id), @setup.policy, saved)
}

pub fn Cluster.join(edit self, name: Text) {
  id = @roster.join()
  @names.push(name)
  @nodes.push(Node.new(@start_mirror(id, Map()), draw_clock(edit @clock_rng, @setup.skew)))
  @begin_filling(id)
}

// Call this when a mirror joins, starts again after a wipe, or is restored.
fn Cluster.begin_filling(edit self, id: MirrorId) {
  @nodes[id].begin_filling(@roster.edition, @now)
  @referee.begin_filling(@log, id)
}

// Call this just before any filling ends, or is cut short.
fn Cluster.time_filling(edit self, id: MirrorId) {
  if @nodes[id].filling_since() is some(start) {
    @longest_filling = max(@longest_filling, @now - start)
  }
}

// Destroys a mirror's disk. Returns the writes that were lost, in the order that they were made.
pub fn Cluster.wipe(edit self, id: MirrorId) -> List<Version> {
  @refuse_if_gone(id)
  lost = @known_only_to(id)
  if @roster.is_staying(id) { @replace_disk(id) } else { @remove(id) }
  @referee.inspect_losses(@log, lost)
  @log.write_off(lost)
}

fn Cluster.replace_disk(edit self, id: MirrorId) {
  @time_filling(id)
  @roster.replace_disk(id)
  @note_loss(id)
  @nodes[id] = Node.new(@start_mirror(id, Map()), @nodes[id].clock_at_start)
  @begin_filling(id)
}

pub fn Cluster.retire(edit self, id: MirrorId) {
  @refuse_if_gone(id)
  if not @roster.is_staying(id) { fail Refusal.already_leaving }
  if not @roster.retire(id) { fail Refusal.too_few_would_stay }
  @time_filling(id)
  @nodes[id].begin_leaving(@roster.edition)
}

fn Cluster.remove(edit self, id: MirrorId) {
  @roster.remove(id)
  @nodes[id].go()
  @note_loss(id)
}

// Finds the writes that no other member has heard of. Only the simulator can tell, by reading every
// disk, and the mirrors never learn of it.
fn Cluster.known_only_to(self, id: MirrorId) -> Map<Branch, Set<Stamp>> {
  var found = Map<Branch, Set<Stamp>>()
  for leaf, bucket in @nodes[id].disk() {
    var elsewhere = Seen.new()
    for peer in @roster.members {
      if peer != id and @nodes[peer].disk().get(leaf) is some(theirs) {
        elsewhere.add_all(theirs.seen)
      }
    }

    stamps = bucket.seen.beyond(elsewhere)
    if not stamps.is_empty() { found[leaf] = Set.of(stamps) }
  }

  found
}

// The list of members is known at once, so this reaches the mirrors that are down too.
fn Cluster.note_loss(edit self, id: MirrorId) {
  @agreements.forget(id)
  @referee.forget(id)
  for edit node in @nodes {
    if edit node.survey() is some(survey) { survey.note_loss(id, @roster.edition) }
  }
}

pub fn Cluster.back_up(edit self, id: MirrorId) {
  @refuse_if_gone(id)
  @backups[id] = Backup.of(@nodes[id].disk())
}

// Adds the source's latest backup to a filling mirror's disk, and begins its survey again. Returns
// how many tiles the backup has.
pub fn Cluster.restore(edit self, id: MirrorId, source: MirrorId) -> Int {
  @refuse_unless(id, :filling)
  if not @backups.has(source) { fail Refusal.no_backup }
  for leaf in @backups[source].patches.keys() { @restore_leaf(id, source, leaf) }

  // The backup may have images that a peer has withdrawn since this mirror caught up with it.
  @roster.note_restore()
  @begin_filling(id)
  @backups[source].tile_count()
}

fn Cluster.restore_leaf(edit self, id: MirrorId, source: MirrorId, leaf: Branch) {
  patch = @backups[source].patches[leaf]
  sound = patch.without(@log.ledger(leaf).lineage().left_out(patch.seen))
  edit mirror = @nodes[id].mirror()
  _ = mirror.receive(:finish(leaf, sound)) catch _ { panic("a backup suits any mirror") }
  referee.inspect_restore(@log, mirror, leaf, patch.seen)
  @inspect(id, leaf)
}

// Cuts these mirrors off from the rest, in place of any earlier split.
pub fn Cluster.split(edit self, ids: [MirrorId]) {
  for id in ids { @refuse_if_gone(id) }
  @network.cut_off = Set.of(ids)
}

pub fn Cluster.heal(edit self) { @network.cut_off.clear() }

pub fn Cluster.run_for(edit self, span: Duration) {
  end = @now + span
  loop {
    turn_time = @next_turn.time()
    if @network.land(min(turn_time, end)) is some(flight) {
      @now = flight.arrival
      @land(flight.packet)
    } else if turn_time <= end {
      @now = turn_time
      @take_turn(@next_turn.mirror)
      @next_turn.advance(@nodes.size)
    } else {
      @now = end
      return
    }
  }
}

fn Cluster.take_turn(edit self, id: MirrorId) {
  if not @nodes[id].is_running() { return }

  now = @clock(id)
  @nodes[id].outbox = Outbox.new()
  edit mirror = @nodes[id].mirror()
  purged = mirror.purge(now)
  message = mirror.begin_repair()
  for leaf in purged {
    if @setup.is_traced { @announce("  {@names[id]} purges markers in {leaf}") }
    @inspect(id, leaf)
  }

  partner = @roster.partner(id, @next_turn.round)
  @send(id, partner, message)

  edit survey = @nodes[id].survey() else return
  for (peer, poll) in survey.polls(partner, @roster) { @send(id, peer, poll) }
}

// A message has crossed the network, but things may have changed since it was sent.
fn Cluster.land(edit self, packet: Packet) {
  if @network.connects(packet.from, packet.to)
      and @nodes[packet.to].is_running()
      and @roster.heeds(packet.from, packet.sent_under) {
    @trace_packet("->", packet)
    @deliver(packet)
  } else {
    @network.count_stopped()
    @trace_packet("-x", packet)
  }
}

fn Cluster.deliver(edit self, packet: Packet) {
  (id, peer) = (packet.to, packet.from)
  replies = @nodes[id].receive(packet, @roster) else return
  @inspect_delivery(id, packet.message, replies)
  @reply(id, peer, replies)
  if @nodes[id].survey() is some(survey) and survey.is_over(id, @roster) { @end_survey(id, peer) }
}

fn Cluster.inspect_delivery(edit self, id: MirrorId, heard: Message, replies: [Message]) {
  reply_checks.inspect_replies(@nodes[id].mirror(), heard, replies)
  if heard is :offer(leaf, _) | :finish(leaf, _) { @inspect(id, leaf) }
}

fn Cluster.reply(edit self, id: MirrorId, peer: MirrorId, take replies: List<Message>) {
  for message in take replies {
    if @nodes[id].outbox.admit(peer, message) { @send(id, peer, message) }
  }
}

// A filling mirror begins to serve, and a leaving one goes, after a message from that peer.
fn Cluster.end_survey(edit self, id: MirrorId, peer: MirrorId) {
  if @status(id) is :filling { @end_filling(id) } else { @end_leaving(id, peer) }
  if @setup.is_traced { @announce("  {@names[id]} is {@status(id).name}") }
}

fn Cluster.end_filling(edit self, id: MirrorId) {
  @referee.end_filling(@log, @nodes[id].mirror())
  @time_filling(id)
  @nodes[id].begin_serving()
}

// Unlike a wipe, this loses no write, since the heir has heard of them all.
fn Cluster.end_leaving(edit self, id: MirrorId, heir: MirrorId) {
  // An heir that isn't staying can keep nothing, so it counts as having an empty disk.
  referee.inspect_handover(
    @nodes[id].mirror(),
    if @roster.is_staying(heir) { @nodes[heir].disk() } else { Saved() },
  )
  @remove(id)
}

fn Cluster.send(edit self, from: MirrorId, to: MirrorId, take message: Message) {
  packet = Packet { from, to, sent_under: @roster.edition, message }
  if @network.send(@now, packet) is some(lost) { @trace_packet("-x", lost) }
}

fn Cluster.trace_packet(self, arrow: Str, packet: Packet) {
  if @setup.is_traced {
    @announce("  {@names[packet.from]} {arrow} {@names[packet.to]}  {packet.message}")
  }
}

// The mirrors still differed, or held markers, long after the last thing that could explain it.
pub type NeverSettled {}

// Pauses the network's faults until the running mirrors on each side of any split agree, and their
// surveys have gone as far as they can. Messages that were delayed earlier may still be on their
// way. Returns how long it took.
pub fn Cluster.settle(edit self) -> Duration {
  @run_calmly_until((edit cluster) => not cluster.can_survey_further() and cluster.agrees())
}

// Ends a run. Brings every mirror back, lets the network settle and all markers expire, and has the
// referee check what's left. Returns how long the mirrors took to first agree.
pub fn Cluster.finish(edit self) -> Duration {
  @heal()

  // It only refuses if the mirror is running.
  for id in copy @roster.members {
    @restart(id) catch _ {}
  }

  time_to_agree = @settle()
  _ = @run_calmly_until((edit cluster) => cluster.is_at_rest())

  nothing = Map<Stamp, Version>()
  for leaf in @referee.leaves() {
    for id in @roster.members {
      @referee.audit(@log, id, leaf, @nodes[id].disk().get(leaf)?.versions else nothing)
    }
  }

  time_to_agree
}

fn Cluster.run_calmly_until(edit self, is_done: fn(edit Cluster) -> Bool) -> Duration {
  // Once the last delayed message has landed and the last marker has expired, it takes a round to
  // purge and to empty the outboxes. Then each mirror meets all of the others in fewer rounds than
  // there are mirrors. A survey may need to meet them all a few times more.
  start = @now
  quiet_from = max(start + @setup.policy.marker_life + @setup.skew, @network.last_delayed_arrival)
  meetings = 1 + 3 * @nodes.count(node => node.survey() is not none)
  deadline = quiet_from + round_length * (@nodes.size + 2) * meetings

  @network.is_calm = true
  while not is_done(edit self) {
    if @now > deadline { fail NeverSettled {} }
    @run_for(round_length)
  }

  @network.is_calm = false
  @now - start
}

fn Cluster.can_survey_further(self) -> Bool {
  running = @roster.members.filter(id => @nodes[id].is_running())
  running.any(
    id => @nodes[id].survey() is some(survey)
      and running.any(
        peer => peer != id and @network.connects(id, peer) and survey.needs(peer, @roster)
      )
  )
}

fn Cluster.agrees(edit self) -> Bool {
  var firsts = Map<Bool, MirrorId>()  // The first running mirror on each side of the split.
  for id in 0..@nodes.size {
    if not @nodes[id].is_running() { continue }

    first = firsts.get_or_insert(@network.cut_off.has(id), id)
    if first != id and not @agreements.check((first, id), @nodes[first].disk(), @nodes[id].disk()) {
      return false
    }
  }

  true
}

fn Cluster.is_at_rest(edit self) -> Bool {
  @now >= @network.last_delayed_arrival
    and not @nodes.any(node => node.is_running() and node.mirror().has_markers())
    and @agrees()  // This comes last because it reads the disks.
}

// Prints a line that begins with the simulated time.
pub fn Cluster.announce(self, text: Str) {
  Console.print("{@now.float_seconds().to_fixed(3).pad_start(9)}s  {text}")
}

pub fn Cluster.explain(self, violation: Violation) -> Text {
  Violation { mirror, place, offense } = violation
  "a rule was broken at {@now}, for {place}: {@names[mirror]} {offense.description}"
}
