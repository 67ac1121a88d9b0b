part of cluster

// The event loop. Time passes from one event to the next: a mirror's turn, or a message that lands.

pub fn Cluster.run_for(edit self, span: Duration) {
  end = @now + span
  loop {
    turn_time = @next_turn.time()
    if @network.land(min(turn_time, end)) is some(flight) {
      @now = flight.arrival
      @land(flight.packet)
    } else if turn_time <= end {
      @now = turn_time
      @take_turn(@next_turn.mirror)
      @next_turn.advance(@nodes.size)
    } else {
      @now = end
      return
    }
  }
}

fn Cluster.take_turn(edit self, id: MirrorId) {
  if not @nodes[id].is_running() { return }

  now = @clock(id)
  @nodes[id].outbox = Outbox.new()
  edit mirror = @nodes[id].mirror()
  purged = mirror.purge(now)
  message = mirror.begin_repair()
  for leaf in purged {
    if @setup.is_traced { @announce("  {@names[id]} purges markers in {leaf}") }
    @inspect(id, leaf)
  }

  partner = @roster.partner(id, @next_turn.round)
  @send(id, partner, message)

  edit survey = @nodes[id].survey() else return
  for (peer, poll) in survey.polls(partner, @roster) { @send(id, peer, poll) }
}

fn Cluster.send(edit self, from: MirrorId, to: MirrorId, take message: Message) {
  packet = Packet { from, to, sent_under: @roster.edition, message }
  if @network.send(@now, packet) is some(lost) { @trace_packet("-x", lost) }
}

// A message has crossed the network, but things may have changed since it was sent.
fn Cluster.land(edit self, packet: Packet) {
  if @network.connects(packet.from, packet.to)
      and @nodes[packet.to].is_running()
      and @roster.heeds(packet.from, packet.sent_under) {
    @trace_packet("->", packet)
    @deliver(packet)
  } else {
    @network.count_stopped()
    @trace_packet("-x", packet)
  }
}

fn Cluster.deliver(edit self, packet: Packet) {
  (id, peer) = (packet.to, packet.from)
  replies = @nodes[id].receive(packet, @roster) else return
  @inspect_delivery(id, packet.message, replies)
  @reply(id, peer, replies)
  if @nodes[id].survey() is some(survey) and survey.is_over(id, @roster) { @end_survey(id, peer) }
}

fn Cluster.inspect_delivery(edit self, id: MirrorId, heard: Message, replies: [Message]) {
  reply_checks.inspect_replies(@nodes[id].mirror(), heard, replies)
  if heard is :offer(leaf, _) | :finish(leaf, _) { @inspect(id, leaf) }
}

fn Cluster.reply(edit self, id: MirrorId, peer: MirrorId, take replies: List<Message>) {
  for message in take replies {
    if @nodes[id].outbox.admit(peer, message) { @send(id, peer, message) }
  }
}

// A filling mirror begins to serve, and a leaving one goes, after a message from that peer.
fn Cluster.end_survey(edit self, id: MirrorId, peer: MirrorId) {
  if @status(id) is :filling { @end_filling(id) } else { @end_leaving(id, peer) }
  if @setup.is_traced { @announce("  {@names[id]} is {@status(id).name}") }
}
