part of cluster

// Running until the mirrors agree, in a `settle` or at the end of a run.

// The mirrors still differed, or held markers, long after the last thing that could explain it.
pub type NeverSettled {}

// Pauses the network's faults until the running mirrors on each side of any split agree, and their
// surveys have gone as far as they can. Messages that were delayed earlier may still be on their
// way. Returns how long it took.
pub fn Cluster.settle(edit self) -> Duration {
  @run_calmly_until((edit cluster) => not cluster.can_survey_further() and cluster.agrees())
}

// Ends a run. Brings every mirror back, lets the network settle and all markers expire, and has the
// referee check what's left. Returns how long the mirrors took to first agree.
pub fn Cluster.finish(edit self) -> Duration {
  @heal()

  // It only refuses if the mirror is running.
  for id in copy @roster.members {
    @restart(id) catch _ {}
  }

  time_to_agree = @settle()
  _ = @run_calmly_until((edit cluster) => cluster.is_at_rest())

  nothing = Map<Stamp, Version>()
  for leaf in @referee.leaves() {
    for id in @roster.members {
      @referee.audit(@log, id, leaf, @nodes[id].disk().get(leaf)?.versions else nothing)
    }
  }

  time_to_agree
}

fn Cluster.run_calmly_until(edit self, is_done: fn(edit Cluster) -> Bool) -> Duration {
  // Once the last delayed message has landed and the last marker has expired, it takes a round to
  // purge and to empty the outboxes. Then each mirror meets all of the others in fewer rounds than
  // there are mirrors. A survey may need to meet them all a few times more.
  start = @now
  quiet_from = max(start + @setup.policy.marker_life + @setup.skew, @network.last_delayed_arrival)
  meetings = 1 + 3 * @nodes.count(node => node.survey() is not none)
  deadline = quiet_from + round_length * (@nodes.size + 2) * meetings

  @network.is_calm = true
  while not is_done(edit self) {
    if @now > deadline { fail NeverSettled {} }
    @run_for(round_length)
  }

  @network.is_calm = false
  @now - start
}

fn Cluster.can_survey_further(self) -> Bool {
  running = @roster.members.filter(id => @nodes[id].is_running())
  running.any(
    id => @nodes[id].survey() is some(survey)
      and running.any(
        peer => peer != id and @network.connects(id, peer) and survey.needs(peer, @roster)
      )
  )
}

fn Cluster.agrees(edit self) -> Bool {
  var firsts = Map<Bool, MirrorId>()  // The first running mirror on each side of the split.
  for id in 0..@nodes.size {
    if not @nodes[id].is_running() { continue }

    first = firsts.get_or_insert(@network.cut_off.has(id), id)
    if first != id and not @agreements.check((first, id), @nodes[first].disk(), @nodes[id].disk()) {
      return false
    }
  }

  true
}

fn Cluster.is_at_rest(edit self) -> Bool {
  @now >= @network.last_delayed_arrival
    and not @nodes.any(node => node.is_running() and node.mirror().has_markers())
    and @agrees()  // This comes last because it reads the disks.
}
